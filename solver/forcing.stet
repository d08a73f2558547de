// The extra cost of forcing a pair: how much the best total rises if that pair has to be made.
//
// It has two parts. One is the pair's *slack*, which is how much more it costs than its two prices.
// The other is the repair, which looks after the two partners that the pair has left behind.
//
// The repair is a distance in the graph of swaps. A network usually stands for that graph with a
// few edges for each item. But if each item has one clearly best partner, hardly any edge can be
// left out, and then none is kept.

import parallel
import ../model/checker { Answer, Flaw, check, has_fair_prices, is_truthful, nothing_is_cheaper }
import ../model/heights { Heights }
import ../model/items { Pair }
import ../model/lane { Lane, fits_lanes, is_narrow }
import ../model/meaning { is_extra_cost }
import ../model/problem { Problem }
import ../model/repairs { distances_give_extra_costs }
import ../model/swaps { Swaps }
import ./direct { Direct }
import ./landmarks { are_landmarks_of, choose_landmarks, has_few_shortcuts }
import ./network { Landmark, Network, survey }
import ./shortcuts { find_shortcuts }
import ./slacks { Slacks }

// With more landmarks than this, going through them takes longer than the search that they save.
const landmarks_for_all = 16

// A network is built if at most one pair in this many needs an edge. Building it takes about 55
// bytes an edge, so that's no more than the cost matrix may take.
const pairs_per_edge = 16

// The same for `all`, whose result takes 16 bytes a pair anyway. With more edges than that, a
// network is no faster than a direct search.
const pairs_per_edge_for_all = 3

pub type ExtraCosts { left_count: Size, right_count: Size, extras: AnyExtras }
  claim @left_count == @extras.swaps().left_count()
    and @right_count == @extras.swaps().right_count()

type AnyExtras = narrow(Extras<i32>) | wide(Extras<Int>)

spec fn AnyExtras.swaps(self) -> Swaps {
  match self {
    :narrow(narrow) => narrow.slacks.swaps
    :wide(wide) => wide.slacks.swaps
  }
}

// The problem that these are the extra costs of, and its lowest total.
pub spec fn ExtraCosts.problem(self) -> Problem { @extras.swaps().problem }
pub spec fn ExtraCosts.total(self) -> Int { @extras.swaps().answer.total }

// The row has the left item's extra cost with each right item.
pub spec fn are_extra_costs(problem: Problem, total: Int, left: Size, row: [Int?]) -> Bool {
  row.size == problem.right.size
    and every right, extra in row { is_extra_cost(problem, total, Pair { left, right }, extra) }
}

// Fails unless the answer passes the checker, since the extra costs are worked out from its prices.
pub fn ExtraCosts.new(problem: Problem, answer: Answer) -> ExtraCosts fails Flaw {
  claim succeeds == (is_truthful(problem, answer) and has_fair_prices(problem, answer))
  claim if succeeds { nothing_is_cheaper(problem, answer.total) }
  claim if succeeds {
    identical(result.problem(), problem) and result.total() == answer.total
  }

  // So a caller can prove that the items that it asks about exist.
  claim if succeeds {
    result.left_count == problem.left.size and result.right_count == problem.right.size
  }

  check(problem, answer)
  swaps = Swaps(problem, answer)
  extras: AnyExtras = if is_narrow(problem) {
    :narrow(Extras<i32>.new(swaps))
  } else {
    :wide(Extras<Int>.new(swaps))
  }

  ExtraCosts { left_count: problem.left.size, right_count: problem.right.size, extras }
}

// Returns none if the pair isn't allowed, and 0 if it's pinned or some cheapest pairing has it.
// This takes as long as `of_left`, so use that to ask about several partners for one item.
pub fn ExtraCosts.of_pair(self, pair: Pair) -> Int? {
  require pair.left < @left_count, pair.right < @right_count
  claim is_extra_cost(@problem(), @total(), pair, result)

  @of_left(pair.left)[pair.right]
}

// The extra cost of giving this left item each of the right items.
pub fn ExtraCosts.of_left(self, left: Size) -> List<Int?> {
  require left < @left_count
  claim are_extra_costs(@problem(), @total(), left, result)

  match @extras {
    :narrow(narrow) => narrow.of_left(left, narrow.repairs)
    :wide(wide) => wide.of_left(left, wide.repairs)
  }
}

// The extra cost of every pair, as a row for each left item.
pub fn ExtraCosts.all(self) -> List<List<Int?>> {
  claim result.size == @problem().left.size
    and every left, row in result { are_extra_costs(@problem(), @total(), left, row) }

  match @extras {
    :narrow(narrow) => narrow.all()
    :wide(wide) => wide.all()
  }
}

type Extras<N: Lane> { slacks: Slacks<N>, repairs: Repairs<N> }
  claim @repairs.stand_for(@slacks.swaps)

// Where the distances come from. A direct search keeps the landmarks for `all`.
type Repairs<N: Lane> = network(Network) | direct(Direct<N>, List<Landmark>)

// A network has to have the same distances as the graph with every edge.
spec fn Repairs.stand_for(self, swaps: Swaps) -> Bool {
  match self {
    :network(network) => network.node_count() == swaps.node_count()
      and every heights: Heights { network.admits(heights) == swaps.admits(heights) }
    :direct(_, rough) => rough.size > 0 and are_landmarks_of(swaps, rough)
  }
}

fn Repairs.new(slacks: Slacks<N>, rough: [Landmark], least_pairs_per_edge: Size) -> Repairs<N> {
  proved require rough.size > 0, are_landmarks_of(slacks.swaps, rough)
  claim result.stand_for(slacks.swaps)

  if not has_few_shortcuts(slacks.swaps, rough, least_pairs_per_edge) {
    return :direct(Direct<N>.new(slacks.swaps.problem), copy rough)
  }

  node_count = slacks.swaps.node_count()
  edges = find_shortcuts(slacks, rough) + slacks.swaps.leftover_edges()
  landmarks = survey(node_count, edges, rough, [])
  :network(Network(node_count, edges, landmarks))
}

fn Extras.new(take swaps: Swaps) -> Extras<N> {
  proved require fits_lanes<N>(swaps.problem)
  claim identical(result.slacks.swaps, old swaps)

  rough = choose_landmarks<N>(swaps)
  slacks = Slacks<N>.new(swaps)
  repairs = Repairs<N>.new(slacks, rough, pairs_per_edge)
  Extras { slacks, repairs }
}

fn Extras.all(self) -> List<List<Int?>> {
  spec swaps = @slacks.swaps
  claim result.size == swaps.left_count() and every left, row in result {
    are_extra_costs(swaps.problem, swaps.answer.total, left, row)
  }

  count = @slacks.swaps.left_count()
  var repairs = match @repairs {
    :network(_) => copy @repairs
    :direct(_, rough) => Repairs<N>.new(@slacks, rough, pairs_per_edge_for_all)
  }

  if repairs is :network(network) {
    repairs = :network(network.with_landmarks(min(count / 64, landmarks_for_all)))
  }

  parallel.filled_by(count, left => @of_left(left, repairs))
}

fn Extras.of_left(self, left: Size, repairs: Repairs<N>) -> List<Int?> {
  proved require repairs.stand_for(@slacks.swaps)
  claim are_extra_costs(@slacks.swaps.problem, @slacks.swaps.answer.total, left, result)

  swaps = @slacks.swaps
  distances = match repairs {
    :network(network) => network.distances_from(swaps.nodes[left])
    :direct(direct, _) => direct.distances_from(swaps, left)
  }

  row = @slacks.plus(left, distances)
  prove every right, extra in row {
    is_extra_cost(swaps.problem, swaps.answer.total, Pair { left, right }, extra)
  } by {
    if extra is not none {
      distances_give_extra_costs(swaps, Pair { left, right }, distances)
    }
  }

  row
}
