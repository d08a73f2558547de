// Suggests the pairs that landmarks should be surveyed along. Nothing here is proved. A poor
// suggestion makes the extra costs slow, but not wrong.

import parallel
import ../model/items { Pair, Side }
import ../model/lane { Lane }
import ../model/swaps { Swaps }
import ./lineup { Lineup }
import ./network { Landmark, nearest_to }
import ./prices { Prices }
import ./scanner { Scanner }

// It scans the items that are paired and aren't pinned, and its rows are always the left ones.
pub type Scout<N: Lane> { paired: Scanner<N> }

pub fn Scout.new(swaps: Swaps) -> Scout<N> {
  pairs = swaps.answer.pairs.filter(pair => not swaps.problem.pinned.has(pair))
  (lefts, rights) = parallel.both_complete(
    () => Lineup.among(swaps.problem, :left, pairs.map(pair => pair.left)),
    () => Lineup.among(swaps.problem, :right, pairs.map(pair => pair.right)),
  )

  Scout { paired: Scanner<N>.new(swaps, lefts, rights) }
}

// The left items that it can suggest pairs for.
pub fn Scout.lefts(self) -> [Size] { @paired.rows.items }

// The left item's pairs with the least slack.
pub fn Scout.nearby_pairs(self, left: Size) -> List<Pair> { @paired.nearest_pairs(left) }

// For each paired item on the other side, its pair with the least slack among this side's
// leftovers. Those are all at the leftovers' landmark, or no distance from it. So once a survey has
// these edges, none of a leftover's beats that landmark, however many leftovers there are.
pub fn Scout.pairs_with_leftovers(self, swaps: Swaps, side: Side) -> List<Pair> {
  leftovers = if side is :left { swaps.answer.left_leftovers } else { swaps.answer.right_leftovers }
  if leftovers.is_empty() { return [] }
  others = if side is :left { @paired.columns } else { @paired.rows }
  scanner = Scanner<N>.new(swaps, others, Lineup.among(swaps.problem, side, leftovers))
  parallel.map(others.items, item => scanner.nearest_pair(item)).filter_map(pair => pair)
}

// For each landmark, the right items' prices, each raised by its distance to that landmark.
pub fn Scout.raised_prices(self, landmarks: [Landmark]) -> List<Prices<N>> {
  rights = @paired.columns.items
  parallel.map(
    landmarks,
    mark => Prices<N>.new(
      List.filled_by(rights.size, at => N.from_int(@paired.prices.at(at) + mark.inward[rights[at]]))
    ),
  )
}

// Some of a left item's pairs whose edges beat every landmark. If it's crowded, there may be more.
pub data Suggestion { pairs: List<Pair>, is_crowded: Bool }

pub fn Scout.suggest(
  self,
  swaps: Swaps,
  left: Size,
  landmarks: [Landmark],
  raised_prices: [Prices<N>],
) -> Suggestion {
  // A net that's below this limit is a pair that beats the nearest landmark.
  nearest = nearest_to(landmarks, swaps.nodes[left])
  prices = raised_prices[nearest]
  limit = swaps.answer.left_prices[left] + landmarks[nearest].outward[swaps.nodes[left]]
  list = @paired.scan_at(left, prices, limit)

  var pairs = List<Pair>()
  for at in 0..list.size {
    offer = list.offer(at, prices)
    pair = @paired.pair_of(left, offer.column)
    edge = swaps.edge_of(pair, offer.net + prices.at(offer.column))
    if landmarks.all(mark => mark.is_beaten_by(edge)) { pairs.push(pair) }
  }

  Suggestion { pairs, is_crowded: list.bound != limit }
}
