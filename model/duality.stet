// The proof that prices put a floor under every pairing's total.

import ./items { Pair, Side }
import ./meaning {
  cost_of, is_allowed, is_paired, is_pairing, is_pinned, item_of, items_of, leftovers_of,
  penalty_of, total_of, uses_items_once,
}
import ./problem { Problem }

// Each item has a price. That's at most its penalty, unless it's pinned and so can't be left over.
pub spec fn are_within_penalties(problem: Problem, side: Side, prices: [Int]) -> Bool {
  items = items_of(problem, side)
  prices.size == items.size and every at in 0..items.size {
    prices[at] <= items[at].penalty or is_pinned(problem, side, at)
  }
}

// No allowed pair costs less than its two prices.
pub spec fn are_within_costs(problem: Problem, left_prices: [Int], right_prices: [Int]) -> Bool {
  every pair: Pair {
    if pair.left < left_prices.size
        and pair.right < right_prices.size
        and is_allowed(problem, pair) {
      left_prices[pair.left] + right_prices[pair.right] <= cost_of(problem, pair)
    }
  }
}

pub proof fn prices_are_a_floor(
  problem: Problem,
  left_prices: [Int],
  right_prices: [Int],
  pairs: [Pair],
) {
  require are_within_penalties(problem, :left, left_prices)
  require are_within_penalties(problem, :right, right_prices)
  require are_within_costs(problem, left_prices, right_prices)
  require is_pairing(problem, pairs)
  claim left_prices.sum() + right_prices.sum() <= total_of(problem, pairs)

  // Each pair raises the floor by its slack.
  claim every pair in pairs {
    left_prices.sum() + right_prices.sum() + slack_of(problem, left_prices, right_prices, pair)
      <= total_of(problem, pairs)
  }

  side_is_covered(problem, left_prices, pairs, :left)
  side_is_covered(problem, right_prices, pairs, :right)
  sum_le(
    pairs,
    pair => price_of(left_prices, item_of(pair, :left))
      + price_of(right_prices, item_of(pair, :right)),
    pair => cost_of(problem, pair),
  )

  prove pairs.sum(pair => slack_of(problem, left_prices, right_prices, pair))
    == pairs.sum(pair => cost_of(problem, pair))
      - pairs.sum(pair => price_of(left_prices, item_of(pair, :left)))
      - pairs.sum(pair => price_of(right_prices, item_of(pair, :right)))
  prove left_prices.sum()
      + right_prices.sum()
      + pairs.sum(pair => slack_of(problem, left_prices, right_prices, pair))
    <= total_of(problem, pairs)
  prove every at in 0..pairs.size {
    slack_of(problem, left_prices, right_prices, pairs[at])
      <= pairs.sum(pair => slack_of(problem, left_prices, right_prices, pair))
  } by {
    sum_without(pairs, at, pair => slack_of(problem, left_prices, right_prices, pair))
  }
}

// How much more a pair costs than its two prices.
pub spec fn slack_of(problem: Problem, left_prices: [Int], right_prices: [Int], pair: Pair) -> Int {
  cost_of(problem, pair) - price_of(left_prices, pair.left) - price_of(right_prices, pair.right)
}

pub spec fn price_of(prices: [Int], at: Int) -> Int { prices.get(at) else 0 }

// One side's prices are covered by those of its paired items and the penalties of the rest.
proof fn side_is_covered(problem: Problem, prices: [Int], pairs: [Pair], side: Side) {
  require are_within_penalties(problem, side, prices), is_pairing(problem, pairs)

  spec items = items_of(problem, side)
  claim prices.sum()
    <= pairs.sum(pair => price_of(prices, item_of(pair, side)))
      + leftovers_of(items.size, pairs, side).sum(at => penalty_of(items, at))

  each_price_counts_once(prices, pairs, side)

  // No pinned item is left over.
  prove every at in 0..items.size {
    is_paired(at, pairs, side) or price_of(prices, at) <= penalty_of(items, at)
  }

  sum_le(
    range_list(0, items.size),
    at => price_if_unpaired(prices, pairs, side, at),
    at => if not is_paired(at, pairs, side) { penalty_of(items, at) } else { 0 },
  )
}

pub spec fn price_if_unpaired(prices: [Int], pairs: [Pair], side: Side, at: Int) -> Int {
  if is_paired(at, pairs, side) { 0 } else { price_of(prices, at) }
}

// Adding a pair moves one price from the unpaired items to the paired ones.
pub proof fn each_price_counts_once(prices: [Int], pairs: [Pair], side: Side) {
  require uses_items_once(prices.size, pairs, side)
  decreases pairs.size
  claim prices.sum()
    == pairs.sum(pair => price_of(prices, item_of(pair, side)))
      + range_list(0, prices.size).sum(at => price_if_unpaired(prices, pairs, side, at))

  if pairs.last() is some(last) {
    earlier = pairs[..pairs.size - 1]
    each_price_counts_once(prices, earlier, side)
    sum_differs_at(
      range_list(0, prices.size),
      item_of(last, side),
      at => price_if_unpaired(prices, earlier, side, at),
      at => price_if_unpaired(prices, pairs, side, at),
    )
  }
}
