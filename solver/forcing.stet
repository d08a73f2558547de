// The extra cost of forcing a pair: how much the best total rises if that pair has to be made.
//
// It has two parts. One is the pair's *slack*, which is how much more it costs than its two prices.
// The other is the repair, which looks after the two partners that the pair has left behind.
//
// The repair is a distance in a network. Each right item is a node, along with its partner, and one
// more node stands for being left over. An edge hands one node's right item to another node's left
// item, and is as long as their slack. An item's slack with being left over is its penalty less its
// price. So a path from the forced left item to the forced right one is a chain of swaps.

import parallel
import ../model/checker { Answer, Flaw, check, has_fair_prices, is_truthful, nothing_is_cheaper }
import ../model/heights { Edge }
import ../model/lane { Lane, is_narrow }
import ../model/problem { Pair, Problem }
import ./grid { Grid }
import ./lineup { Lineup }
import ./network { Landmark, Network, survey }
import ./prices { Prices }
import ./shortlist { Costs, Offer, Shortlist }

// The first landmarks are surveyed along about this many edges into each node.
const first_edge_count = 12

// Each survey may double the landmarks, and each landmark adds a little to every question's time.
const most_surveys = 5

// With more landmarks than this, going through them takes longer than the search that they save.
const landmarks_for_all = 16

pub type ExtraCosts { left_count: Size, right_count: Size, extras: AnyExtras }

type AnyExtras = narrow(Extras<i32>) | wide(Extras<Int>)

// Fails unless the answer passes the checker, since the extra costs are worked out from its prices.
pub fn ExtraCosts.new(problem: Problem, answer: Answer) -> ExtraCosts fails Flaw {
  claim succeeds == (is_truthful(problem, answer) and has_fair_prices(problem, answer))
  claim if succeeds { nothing_is_cheaper(problem, answer.total) }

  check(problem, answer)
  extras: AnyExtras = if is_narrow(problem) {
    :narrow(Extras<i32>.new(problem, answer))
  } else {
    :wide(Extras<Int>.new(problem, answer))
  }

  ExtraCosts { left_count: problem.left.size, right_count: problem.right.size, extras }
}

// Returns none if the pair isn't allowed, and 0 if some cheapest pairing has it. This takes as long
// as `of_left`, so use that to ask about several partners for one item.
pub fn ExtraCosts.of_pair(self, pair: Pair) -> Int? {
  require pair.left < @left_count, pair.right < @right_count

  @of_left(pair.left)[pair.right]
}

// The extra cost of giving this left item each of the right items.
pub fn ExtraCosts.of_left(self, left: Size) -> List<Int?> {
  require left < @left_count

  match @extras {
    :narrow(narrow) => narrow.of_left(left, narrow.repairs)
    :wide(wide) => wide.of_left(left, wide.repairs)
  }
}

// The extra cost of every pair, as a row for each left item.
pub fn ExtraCosts.all(self) -> List<List<Int?>> {
  match @extras {
    :narrow(narrow) => narrow.all()
    :wide(wide) => wide.all()
  }
}

type Extras<N: Lane> { slacks: Slacks<N>, repairs: Network }

fn Extras.new(problem: Problem, answer: Answer) -> Extras<N> {
  slacks = Slacks<N>.new(problem, answer)
  Extras { repairs: slacks.network(problem), slacks }
}

fn Extras.all(self) -> List<List<Int?>> {
  count = @slacks.nodes.size
  network = @repairs.with_landmarks(min(count / 64, landmarks_for_all))
  parallel.filled_by(count, left => @of_left(left, network))
}

simd fn Extras.of_left(self, left: Size, network: Network) -> List<Int?> {
  row = @slacks.rows.places[left]
  own_price = @slacks.row_prices.at(row)
  repairs = network.distances_from(@slacks.nodes[row])
  var extras = List<Int?>.filled(@slacks.prices.size, none)
  @slacks.costs.each_offer(row, @slacks.prices, N.barred, offer => {
    extras[@slacks.columns.items[offer.column]] = offer.net - own_price + repairs[offer.column]
  })

  extras
}

// The rows are the left items. A column's node is its place, and the leftovers' node comes last.
type Slacks<N: Lane> {
  rows: Lineup,
  columns: Lineup,
  costs: Costs<N>,
  mirrored: Costs<N>,
  prices: Prices<N>,
  row_prices: Prices<N>,
  // Each row's node.
  nodes: List<Size>,
}

fn Slacks.new(problem: Problem, answer: Answer) -> Slacks<N> {
  (rows, columns) = Lineup.both(problem, :left)
  var nodes = List<Size>.filled(rows.items.size, columns.items.size)
  for pair in answer.pairs { nodes[rows.places[pair.left]] = columns.places[pair.right] }
  (by_row, by_column) = Grid<N>.both(problem, rows, columns)
  Slacks {
    costs: :computed(by_row),
    mirrored: :computed(by_column),
    prices: Prices<N>.new(columns.items.map(item => N.from_int(answer.right_prices[item]))),
    row_prices: Prices<N>.new(rows.items.map(item => N.from_int(answer.left_prices[item]))),
    rows,
    columns,
    nodes,
  }
}

// A network that has the same distances as the one with every edge. It starts from each row's
// shortlist, and then adds each edge that's shorter than the way through the row's nearest
// landmark.
fn Slacks.network(self, problem: Problem) -> Network {
  node_count = @prices.size + 1
  var pending = List<Size>.filled_by(@nodes.size, row => row), edges = @leftover_edges(problem)
  nearby = parallel.map(pending, row => {
    list = Shortlist<N>.scan(@costs, row, @prices, N.barred, wanted: first_edge_count)
    List.filled_by(list.size, at => @edge(row, list.offer(at, @prices)))
  })

  for list in nearby { edges.extend(list) }

  var new = @paired_among(pending, 1)
  edges.extend(@edges_at(new))
  var landmarks = survey(node_count, edges, [], [@prices.size] + new.map(row => @nodes[row]))
  var shortcuts = List.filled(@nodes.size, List<Edge>()), surveys = 1
  while not pending.is_empty() {
    // Rows that have more shortcuts than a list holds are given landmarks nearer to them, for as
    // long as that seems worth it.
    is_last = surveys == most_surveys or @are_few(pending)
    detours = parallel.map(landmarks, mark => @prices_by_way_of(mark))
    found = parallel.map(pending, row => @shortcuts(row, landmarks, detours, is_last))
    var crowded = List<Size>()
    for at, (more, is_complete) in take found {
      shortcuts[pending[at]] = more
      if not is_complete { crowded.push(pending[at]) }
    }

    pending = crowded
    if not pending.is_empty() and @are_few(pending) { continue }
    new = @paired_among(pending, landmarks.size)
    edges = shortcuts.flatten() + @edges_at(new)
    landmarks = survey(node_count, edges, landmarks, new.map(row => @nodes[row]))
    surveys += 1
  }

  Network(node_count, shortcuts.flatten(), landmarks)
}

fn Slacks.are_few(self, rows: [Size]) -> Bool { rows.size * 16 <= @nodes.size }

// Each column's price plus its distance to the landmark.
fn Slacks.prices_by_way_of(self, mark: Landmark) -> Prices<N> {
  Prices<N>.new(List.filled_by(@prices.size, at => N.from_int(@prices.at(at) + mark.inward[at])))
}

// Edges into this row that beat its nearest landmark, and whether that's all of them.
fn Slacks.shortcuts(
  self,
  row: Size,
  landmarks: [Landmark],
  detours: [Prices<N>],
  needs_all: Bool,
) -> (List<Edge>, Bool) {
  node = @nodes[row]
  nearest = landmarks.find_min_by(mark => mark.inward[node] + mark.outward[node])
    else panic("the leftovers' node is a landmark")
  mark = landmarks[nearest]
  prices = detours[nearest]
  limit = N.from_int(@row_prices.at(row) + mark.outward[node])
  var offers = List<Offer>(), is_complete = true
  if needs_all {
    offers = @costs.offers_below(row, prices, limit)
  } else {
    list = Shortlist<N>.scan(@costs, row, prices, limit)
    offers = List.filled_by(list.size, at => list.offer(at, prices))
    is_complete = list.bound == limit.int()
  }

  var edges =
    offers.map(offer => @edge(row, Offer { ..offer, net: offer.net + mark.inward[offer.column] }))
  for other in landmarks { edges.retain(edge => other.is_beaten_by(edge)) }
  (edges, is_complete)
}

fn Slacks.edge(self, row: Size, offer: Offer) -> Edge {
  Edge { from: u32(offer.column), to: u32(@nodes[row]), length: offer.net - @row_prices.at(row) }
}

fn Slacks.leftover_edges(self, problem: Problem) -> List<Edge> {
  leftovers = u32(@prices.size)
  var lengths = List.filled(@prices.size + 1, 0), edges = List<Edge>()
  for row, item in @rows.items {
    lengths[@nodes[row]] = problem.left[item].penalty - @row_prices.at(row)
  }

  for column, item in @columns.items {
    slack = problem.right[item].penalty - @prices.at(column)
    edges.push(Edge { from: u32(column), to: leftovers, length: slack })
    edges.push(Edge { from: leftovers, to: u32(column), length: lengths[column] })
  }

  edges
}

// Every edge into or out of these rows' nodes. Without them, a node that's on nobody's shortlist
// would seem far from each landmark.
fn Slacks.edges_at(self, rows: [Size]) -> List<Edge> {
  parallel
    .map(rows, row => {
      column = @nodes[row]
      inward = @costs.offers_below(row, @prices, N.barred).map(offer => @edge(row, offer))
      outward = @mirrored.offers_below(column, @row_prices, N.barred).map(offer => {
        Edge {
          from: u32(column),
          to: u32(@nodes[offer.column]),
          length: offer.net - @prices.at(column),
        }
      })

      inward + outward
    })
    .flatten()
}

// Up to this many of the rows that have partners, evenly spread.
fn Slacks.paired_among(self, rows: [Size], most: Size) -> List<Size> {
  paired = rows.filter(row => @nodes[row] < @prices.size)
  count = min(most, paired.size)
  List.filled_by(count, at => paired[(2 * at + 1) * paired.size / (2 * count)])
}
