// The checker's pass over every pair. Vector loops clear a left item with a block of right items at
// a time, and the plain code only looks at the blocks that they can't clear.

import parallel
import ./blocks { block_of, block_size }
import ./duality { are_within_costs }
import ./items { Pair }
import ./lane { Lane, fits_lanes, is_narrow }
import ./meaning { cost_of, is_allowed }
import ./problem { Problem }
import ./stripe { Stripe }

// The first allowed pair that costs less than its two prices, by its left item and then its right.
pub fn find_cheaper_pair(problem: Problem, left_prices: [Int], right_prices: [Int]) -> Pair? {
  require left_prices.size == problem.left.size, right_prices.size == problem.right.size
  claim never panics
  claim if result is none { are_within_costs(problem, left_prices, right_prices) }
  claim if result is some(pair) { is_cheaper(problem, left_prices, right_prices, pair) }

  if left_prices.is_empty() { return none }
  narrow = is_narrow(problem)
  found = parallel.filled_by(right_prices.size.ceil_div(block_size), block => {
    from = block * block_size
    if narrow {
      find_in_block<i32>(problem, left_prices, right_prices, from)
    } else {
      find_in_block<Int>(problem, left_prices, right_prices, from)
    }
  })

  first = found.filter_map(pair => pair).min_by(pair => pair.left)
  prove if first is none {
    every right in 0..right_prices.size {
      found[right / block_size] is none and every left in 0..left_prices.size {
        is_clear(problem, left, left_prices[left], right_prices, right)
      }
    }
  }

  first
}

spec fn is_cheaper(problem: Problem, left_prices: [Int], right_prices: [Int], pair: Pair) -> Bool {
  pair.left < left_prices.size
    and pair.right < right_prices.size
    and not is_clear(problem, pair.left, left_prices[pair.left], right_prices, pair.right)
}

// The pair isn't allowed, or it costs at least its two prices.
spec fn is_clear(
  problem: Problem,
  left: Size,
  left_price: Int,
  right_prices: [Int],
  right: Size,
) -> Bool {
  pair = Pair { left, right }
  if is_allowed(problem, pair) {
    left_price + (right_prices.get(right) else 0) <= cost_of(problem, pair)
  }
}

// Looks among the block of right items that starts at `from`.
simd fn find_in_block<N: Lane>(
  problem: Problem,
  left_prices: [Int],
  right_prices: [Int],
  from: Size,
) -> Pair? {
  require left_prices.size == problem.left.size,
    from < right_prices.size,
    right_prices.size == problem.right.size
  proved require fits_lanes<N>(problem)
  claim never panics
  claim if result is some(pair) { is_cheaper(problem, left_prices, right_prices, pair) }
  claim if result is none {
    every left in 0..left_prices.size {
      every right in from..min(from + block_size, right_prices.size) {
        is_clear(problem, left, left_prices[left], right_prices, right)
      }
    }
  }

  stripe = Stripe<N>.new(problem, from)
  to = stripe.to
  prices = small_prices<N>(right_prices[from..to])
  for left, left_price in left_prices {
    if prices is some(small) and is_small<N>(left_price) {
      costs = stripe.costs(problem, left)
      if are_covered(costs, N.from_int(left_price), small) { continue }
    }

    if find_in_row(problem, left, left_price, right_prices, from, to) is some(pair) { return pair }
  }

  none
}

// Two small prices add up in a lane. In a cheapest answer, only a pinned item's can be large.
inline fn is_small<N: Lane>(price: Int) -> Bool {
  -N.barred.int() / 2 <= price <= N.barred.int() / 2
}

fn small_prices<N: Lane>(prices: [Int]) -> [N; block_size]? {
  claim if result is some(block) {
    prices.size <= block_size
      and every k in 0..prices.size { block[k].int() == prices[k] and is_small<N>(prices[k]) }
  }

  if not prices.all(price => is_small<N>(price)) { return none }
  block_of(prices.map(price => N.from_int(price)))
}

// Says whether each cost is at least its two prices.
inline fn are_covered<N: Lane>(costs: [N; block_size], own: N, others: [N; block_size]) -> Bool {
  claim if result {
    every k in 0..block_size { costs[k] >= own.plus(others[k]) }
  }

  var cheaper: N = 0
  for k in 0..block_size {
    cheaper = if costs[k] < own.plus(others[k]) { N.from_int(1) } else { cheaper }
  }

  cheaper == 0
}

fn find_in_row(
  problem: Problem,
  left: Size,
  left_price: Int,
  right_prices: [Int],
  from: Size,
  to: Size,
) -> Pair? {
  proved require left < problem.left.size,
    to <= right_prices.size,
    right_prices.size == problem.right.size
  claim never panics
  claim if result is some(pair) {
    pair.left == left
      and from <= pair.right < to
      and not is_clear(problem, left, left_price, right_prices, pair.right)
  }

  claim if result is none {
    every right in from..to { is_clear(problem, left, left_price, right_prices, right) }
  }

  for right in from..to {
    pair = Pair { left, right }
    if problem.cost(pair) < i128(left_price) + right_prices[right] and problem.allows(pair) {
      return pair
    }
  }

  none
}
