// The proof that no pairing with a forced pair costs less than its extra cost says.
//
// Heights that fit the graph of swaps move the prices to others that are still a floor under every
// pairing. Under those, the forced pair's slack is the whole extra cost.

import ./duality {
  are_within_costs, are_within_penalties, each_price_counts_once, price_if_unpaired, price_of,
  prices_are_a_floor, slack_of,
}
import ./heights { Heights }
import ./items { Pair }
import ./meaning { is_floor_with, is_pairing, total_of }
import ./swaps { Swaps }

pub proof fn heights_give_a_floor(swaps: Swaps, heights: Heights, forced: Pair) {
  require swaps.admits(heights),
    forced.left < swaps.left_count(),
    forced.right < swaps.right_count()
  claim is_floor_with(
    swaps.problem,
    forced,
    swaps.answer.total
      + swaps.slack(forced)
      + heights.at(forced.right)
      - heights.at(swaps.nodes[forced.left]),
  )

  base = heights.at(swaps.leftovers_node())
  rises = swaps.nodes.map(node => heights.at(node) - base)
  falls = range_list(0, swaps.right_count()).map(right => heights.at(right) - base)
  left_prices = moved(swaps.answer.left_prices, rises, 1)
  right_prices = moved(swaps.answer.right_prices, falls, -1)
  rises_cover_falls(swaps, rises, falls)

  // The moved prices are still a floor, and one that's no lower.
  prove left_prices.sum() + right_prices.sum() >= swaps.answer.total
  prove are_within_penalties(swaps.problem, :left, left_prices)
  prove are_within_penalties(swaps.problem, :right, right_prices)
  prove are_within_costs(swaps.problem, left_prices, right_prices)
  prove every pairs: List<Pair> {
    if is_pairing(swaps.problem, pairs) and pairs.has(forced) {
      swaps.answer.total + slack_of(swaps.problem, left_prices, right_prices, forced)
        <= total_of(swaps.problem, pairs)
    }
  } by {
    prices_are_a_floor(swaps.problem, left_prices, right_prices, pairs)
  }
}

spec fn moved(prices: [Int], moves: [Int], sign: Int) -> [Int] {
  require moves.size == prices.size, sign == 1 or sign == -1
  decreases prices.size
  claim result.size == prices.size and result.sum() == prices.sum() + sign * moves.sum()
  claim every at in 0..prices.size { result[at] == prices[at] + sign * moves[at] }

  if prices.is_empty() { return [] }
  last = prices.size - 1
  moved(prices[..last], moves[..last], sign) + [prices[last] + sign * moves[last]]
}

// A pair's two prices move by the same amount, and no leftover's price comes down.
proof fn rises_cover_falls(swaps: Swaps, rises: [Int], falls: [Int]) {
  spec pairs = swaps.answer.pairs

  require rises.size == swaps.left_count(), falls.size == swaps.right_count()
  require every pair in pairs { price_of(rises, pair.left) == price_of(falls, pair.right) }
  require every left in 0..rises.size { price_if_unpaired(rises, pairs, :left, left) == 0 }
  require every right in 0..falls.size { price_if_unpaired(falls, pairs, :right, right) <= 0 }

  claim rises.sum() >= falls.sum()

  each_price_counts_once(rises, pairs, :left)
  each_price_counts_once(falls, pairs, :right)
}
