// Chooses landmarks for the graph of swaps, with the solver's scans.

import parallel
import ../model/heights { Edge }
import ../model/lane { Lane }
import ../model/swaps { Swaps }
import ./grid { Grid }
import ./lineup { Lineup }
import ./network { Landmark, Network, survey }
import ./prices { Prices }
import ./shortlist { Costs, Offer, Shortlist }

// The first landmarks are surveyed along about this many edges into each node.
const first_edge_count = 12

// Each survey may double the landmarks, and each landmark adds a little to every question's time.
const most_surveys = 5

// The rows are the left items.
pub type Scout<N: Lane> {
  rows: Lineup,
  columns: Lineup,
  costs: Costs<N>,
  mirrored: Costs<N>,
  prices: Prices<N>,
  row_prices: Prices<N>,
  // Each row's node.
  nodes: List<Size>,
}

pub fn Scout.new(swaps: Swaps) -> Scout<N> {
  problem = swaps.problem
  answer = swaps.answer
  (rows, columns) = Lineup.both(problem, :left)
  nodes = rows.items.map(item => swaps.nodes[item])
  (by_row, by_column) = Grid<N>.both(problem, rows, columns)
  Scout {
    costs: :computed(by_row),
    mirrored: :computed(by_column),
    prices: Prices<N>.new(columns.items.map(item => N.from_int(answer.right_prices[item]))),
    row_prices: Prices<N>.new(rows.items.map(item => N.from_int(answer.left_prices[item]))),
    rows,
    columns,
    nodes,
  }
}

// A network that has the same distances as the one with every edge. It starts from each row's
// shortlist, and then adds each edge that's shorter than the way through the row's nearest
// landmark.
pub fn Scout.network(self, swaps: Swaps) -> Network {
  node_count = @prices.size + 1
  var pending = List<Size>.filled_by(@nodes.size, row => row), edges = swaps.leftover_edges()
  nearby = parallel.map(pending, row => {
    list = Shortlist<N>.scan(@costs, row, @prices, N.barred, wanted: first_edge_count)
    List.filled_by(list.size, at => @edge(row, list.offer(at, @prices)))
  })

  for list in nearby { edges.extend(list) }

  var new = @paired_among(pending, 1)
  edges.extend(@edges_at(new))
  var landmarks = survey(node_count, edges, [], [@prices.size] + new.map(row => @nodes[row]))
  var shortcuts = List.filled(@nodes.size, List<Edge>()), surveys = 1
  while not pending.is_empty() {
    // Rows that have more shortcuts than a list holds are given landmarks nearer to them, for as
    // long as that seems worth it.
    is_last = surveys == most_surveys or @are_few(pending)
    detours = parallel.map(landmarks, mark => @prices_by_way_of(mark))
    found = parallel.map(pending, row => @shortcuts(row, landmarks, detours, is_last))
    var crowded = List<Size>()
    for at, (more, is_complete) in take found {
      shortcuts[pending[at]] = more
      if not is_complete { crowded.push(pending[at]) }
    }

    pending = crowded
    if not pending.is_empty() and @are_few(pending) { continue }
    new = @paired_among(pending, landmarks.size)
    edges = shortcuts.flatten() + @edges_at(new)
    landmarks = survey(node_count, edges, landmarks, new.map(row => @nodes[row]))
    surveys += 1
  }

  Network(node_count, shortcuts.flatten(), landmarks)
}

fn Scout.are_few(self, rows: [Size]) -> Bool { rows.size * 16 <= @nodes.size }

// Each column's price plus its distance to the landmark.
fn Scout.prices_by_way_of(self, mark: Landmark) -> Prices<N> {
  Prices<N>.new(
    List.filled_by(@prices.size, at => N.from_int(@prices.at(at) + mark.inward[@columns.items[at]]))
  )
}

// Edges into this row that beat its nearest landmark, and whether that's all of them.
fn Scout.shortcuts(
  self,
  row: Size,
  landmarks: [Landmark],
  detours: [Prices<N>],
  needs_all: Bool,
) -> (List<Edge>, Bool) {
  node = @nodes[row]
  nearest = landmarks.find_min_by(mark => mark.inward[node] + mark.outward[node])
    else panic("the leftovers' node is a landmark")
  mark = landmarks[nearest]
  prices = detours[nearest]
  limit = N.from_int(@row_prices.at(row) + mark.outward[node])
  var offers = List<Offer>(), is_complete = true
  if needs_all {
    offers = @costs.offers_below(row, prices, limit)
  } else {
    list = Shortlist<N>.scan(@costs, row, prices, limit)
    offers = List.filled_by(list.size, at => list.offer(at, prices))
    is_complete = list.bound == limit.int()
  }

  var edges = offers.map(offer => @edge(row, Offer {
    ..offer,
    net: offer.net + mark.inward[@columns.items[offer.column]],
  }))

  for other in landmarks { edges.retain(edge => other.is_beaten_by(edge)) }
  (edges, is_complete)
}

fn Scout.edge(self, row: Size, offer: Offer) -> Edge {
  Edge {
    from: u32(@columns.items[offer.column]),
    to: u32(@nodes[row]),
    length: offer.net - @row_prices.at(row),
  }
}

// Every edge into or out of these rows' nodes. Without them, a node that's on nobody's shortlist
// would seem far from each landmark.
fn Scout.edges_at(self, rows: [Size]) -> List<Edge> {
  parallel
    .map(rows, row => {
      column = @columns.places[@nodes[row]]
      inward = @costs.offers_below(row, @prices, N.barred).map(offer => @edge(row, offer))
      outward = @mirrored.offers_below(column, @row_prices, N.barred).map(offer => {
        Edge {
          from: u32(@nodes[row]),
          to: u32(@nodes[offer.column]),
          length: offer.net - @prices.at(column),
        }
      })

      inward + outward
    })
    .flatten()
}

// Up to this many of the rows that have partners, evenly spread.
fn Scout.paired_among(self, rows: [Size], most: Size) -> List<Size> {
  paired = rows.filter(row => @nodes[row] < @prices.size)
  count = min(most, paired.size)
  List.filled_by(count, at => paired[(2 * at + 1) * paired.size / (2 * count)])
}
