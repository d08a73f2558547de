// Finds distances in the graph of swaps with no list of its edges, for problems where too many of
// them beat the landmarks to be kept. Each search works out the pairs' costs again.
//
// The solver's scans suggest the shortest paths. They aren't proved, so only the pairs are taken
// from them, and the checker's proved pass confirms that no other pair gives a shorter one.

import ../model/heights { Length, far, heights_of }
import ../model/items { Pair }
import ../model/lane { Lane }
import ../model/problem { Problem }
import ../model/sieve { find_cheaper_pair }
import ../model/swaps { Swaps }
import ./costs { Costs }
import ./graph { Graph }
import ./grid { Grid }
import ./lineup { Lineup }
import ./prices { Prices }

// The rows are the right items, since an edge goes from a right item to a left one.
pub type Direct<N: Lane> { rows: Lineup, columns: Lineup, costs: Costs<N> }

pub fn Direct.new(problem: Problem) -> Direct<N> {
  (rows, columns) = Lineup.both(problem, :right)
  Direct { costs: :computed(Grid<N>.new(problem, rows, columns)), rows, columns }
}

// The distances from this left item's node.
pub fn Direct.distances_from(self, swaps: Swaps, left: Size) -> List<Length> {
  require left < swaps.left_count()
  claim swaps.has_distances(swaps.nodes[left], result)

  node_count = swaps.node_count()
  graph = Graph(node_count, swaps.edges_of(@path_pairs(swaps, left)) + swaps.leftover_edges())
  distances = graph.distances(swaps.nodes[left], List<Length>.filled(node_count, far))
  if distances.has(far) { panic("every node can be reached by way of the leftovers") }
  if not fit_every_pair(swaps, distances) { panic("the search has missed a shorter path") }
  distances
}

// Move each price by its node's distance. Then the distances fit a pair's edge just if it still
// costs at least its two prices.
fn fit_every_pair(swaps: Swaps, distances: [Length]) -> Bool {
  require distances.size == swaps.node_count()
  claim if result { swaps.pairs_admit(heights_of(distances)) }

  // Counted from the leftovers' node, they're a cheapest answer's prices, which fit in a lane.
  base = distances[swaps.leftovers_node()]
  left_prices = List.filled_by(swaps.left_count(), left => {
    swaps.answer.left_prices[left] + distances[swaps.nodes[left]] - base
  })

  right_prices = List.filled_by(swaps.right_count(), right => {
    swaps.answer.right_prices[right] - distances[right] + base
  })

  find_cheaper_pair(swaps.problem, left_prices, right_prices) is none
}

// What a search has in place of a distance, for an item that it needn't go on from.
const closed = Int.max_value()

// Tightening a search's prices takes as long as a scan, so it's only done once in this many.
const scans_per_tightening = 64

// Dijkstra's search, in which each left item goes by its place among the columns.
type Search<N: Lane> {
  // Each left item's price plus its distance so far, and the right item that it was reached from.
  prices: Prices<N>,
  via: List<Size?>,
  leftovers_distance: Int,
  // The distance of each paired left item, and last of the leftovers' node, until it's settled.
  open: List<Int>,
}

// The pairs along the shortest paths from this left item's node.
simd fn Direct.path_pairs(self, swaps: Swaps, source: Size) -> List<Pair> {
  var search = Search<N>.new(swaps, @columns, source)
  for done in 0..=swaps.answer.pairs.size - swaps.problem.pinned.size {
    (place, distance) = search.settle_nearest()
    if @columns.items.get(place) is some(left) {
      @follow_edges(edit search, swaps, swaps.nodes[left], distance)
    } else {
      for other, left in @columns.items {
        search.lower(swaps, left, other, distance + swaps.leftover_slack(:left, left))
      }

      for right in swaps.answer.right_leftovers {
        @follow_edges(edit search, swaps, right, distance)
      }
    }

    if done % scans_per_tightening == 0 { search.prices.tighten() }
  }

  var pairs = List<Pair>()
  for place, left in @columns.items {
    if search.via[place] is some(right) { pairs.push(Pair { left, right }) }
  }

  pairs
}

// Follows the edges out of a right item, which is at this distance.
inline fn Direct.follow_edges(
  self,
  edit search: Search<N>,
  swaps: Swaps,
  right: Size,
  distance: Int,
) {
  search.lower_leftovers(distance + swaps.leftover_slack(:right, right))
  limit = swaps.answer.right_prices[right] - distance
  for offer in @costs.offers_below(@rows.place_of(right), search.prices, N.from_int(limit)) {
    left = @columns.items[offer.column]
    cost = offer.net + search.prices.at(offer.column)
    search.lower(swaps, left, offer.column, cost - limit - swaps.answer.left_prices[left])
    search.via[offer.column] = right
  }
}

// Each distance starts as that by way of the leftovers' node, which keeps the prices within a lane.
fn Search.new(swaps: Swaps, columns: Lineup, source: Size) -> Search<N> {
  start = if has_partner(swaps, source) {
    swaps.leftover_slack(:right, swaps.nodes[source])
  } else {
    0
  }

  open = columns.items.map(left => {
    if has_partner(swaps, left) { start + swaps.leftover_slack(:left, left) } else { closed }
  })

  var search = Search {
    prices: Prices<N>.new(columns.map(swaps.problem, item => N.from_int(item.penalty + start))),
    via: List<Size?>.filled(columns.items.size, none),
    leftovers_distance: start,
    open: open + [start],
  }

  // From a pinned item's node, the only way is by the leftovers'.
  if columns.places[source] is some(place) { search.lower(swaps, source, place, 0) }
  search
}

// Returns its place and its distance. A heap could come to hold an entry for every pair.
inline fn Search.settle_nearest(edit self) -> (Size, Int) {
  var least = closed
  for distance in @open { least = min(least, distance) }
  place = @open.find(least) else panic("the least is one of them")
  @open[place] = closed
  (place, least)
}

inline fn Search.lower(edit self, swaps: Swaps, left: Size, place: Size, distance: Int) {
  price = swaps.answer.left_prices[left] + distance
  if price >= @prices.at(place) { return }
  @prices.set(place, price)
  if has_partner(swaps, left) { @open[place] = distance } else { @lower_leftovers(distance) }
}

inline fn Search.lower_leftovers(edit self, distance: Int) {
  if distance >= @leftovers_distance { return }
  @leftovers_distance = distance
  @open[@open.size - 1] = distance
}

inline fn has_partner(swaps: Swaps, left: Size) -> Bool { swaps.nodes[left] < swaps.right_count() }
