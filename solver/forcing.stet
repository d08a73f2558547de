// The extra cost of forcing a pair: how much the best total rises if that pair has to be made.
//
// It has two parts. One is the pair's *slack*, which is how much more it costs than its two prices.
// The other is the repair, which looks after the two partners that the pair has left behind.
//
// The repair is a distance in the graph of swaps.

import parallel
import ../model/checker { Answer, Flaw, check, has_fair_prices, is_truthful, nothing_is_cheaper }
import ../model/heights { Heights }
import ../model/lane { Lane, fits_lanes, is_narrow }
import ../model/problem { Pair, Problem }
import ../model/swaps { Swaps }
import ./network { Network, survey }
import ./scout { choose_landmarks }
import ./shortcuts { find_shortcuts }
import ./slacks { Slacks }

// With more landmarks than this, going through them takes longer than the search that they save.
const landmarks_for_all = 16

pub type ExtraCosts { left_count: Size, right_count: Size, extras: AnyExtras }

type AnyExtras = narrow(Extras<i32>) | wide(Extras<Int>)

// Fails unless the answer passes the checker, since the extra costs are worked out from its prices.
pub fn ExtraCosts.new(problem: Problem, answer: Answer) -> ExtraCosts fails Flaw {
  claim succeeds == (is_truthful(problem, answer) and has_fair_prices(problem, answer))
  claim if succeeds { nothing_is_cheaper(problem, answer.total) }

  check(problem, answer)
  swaps = Swaps(problem, answer)
  extras: AnyExtras = if is_narrow(problem) {
    :narrow(Extras<i32>.new(swaps))
  } else {
    :wide(Extras<Int>.new(swaps))
  }

  ExtraCosts { left_count: problem.left.size, right_count: problem.right.size, extras }
}

// Returns none if the pair isn't allowed, and 0 if some cheapest pairing has it. This takes as long
// as `of_left`, so use that to ask about several partners for one item.
pub fn ExtraCosts.of_pair(self, pair: Pair) -> Int? {
  require pair.left < @left_count, pair.right < @right_count

  @of_left(pair.left)[pair.right]
}

// The extra cost of giving this left item each of the right items.
pub fn ExtraCosts.of_left(self, left: Size) -> List<Int?> {
  require left < @left_count

  match @extras {
    :narrow(narrow) => narrow.of_left(left, narrow.repairs)
    :wide(wide) => wide.of_left(left, wide.repairs)
  }
}

// The extra cost of every pair, as a row for each left item.
pub fn ExtraCosts.all(self) -> List<List<Int?>> {
  match @extras {
    :narrow(narrow) => narrow.all()
    :wide(wide) => wide.all()
  }
}

type Extras<N: Lane> { slacks: Slacks<N>, repairs: Network }
  claim stands_for(@repairs, @slacks.swaps)

// The network has the same distances as the graph with every edge.
spec fn stands_for(network: Network, swaps: Swaps) -> Bool {
  network.node_count() == swaps.leftovers() + 1
    and every heights: Heights { network.admits(heights) == swaps.admits(heights) }
}

fn Extras.new(take swaps: Swaps) -> Extras<N> {
  proved require fits_lanes<N>(swaps.problem)

  node_count = swaps.leftovers() + 1
  rough = choose_landmarks<N>(swaps)
  slacks = Slacks<N>.new(swaps)
  edges = find_shortcuts(slacks, rough) + slacks.swaps.leftover_edges()
  landmarks = survey(node_count, edges, rough, [])
  Extras { slacks, repairs: Network(node_count, edges, landmarks) }
}

fn Extras.all(self) -> List<List<Int?>> {
  count = @slacks.swaps.nodes.size
  network = @repairs.with_landmarks(min(count / 64, landmarks_for_all))
  parallel.filled_by(count, left => @of_left(left, network))
}

fn Extras.of_left(self, left: Size, network: Network) -> List<Int?> {
  @slacks.plus(left, network.distances_from(@slacks.swaps.nodes[left]))
}
