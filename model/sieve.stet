// The checker's pass over every pair. Vector loops clear a left item with a block of right items at
// a time, and the plain code only looks at the blocks that they can't clear.

import hint
import parallel
import ./blocks { block_of, block_size, charge, enforce }
import ./duality { are_within_costs }
import ./lane { Lane, is_narrow }
import ./problem { Pair, Problem }

// The first allowed pair that costs less than its two prices, by its left item and then its right.
pub fn find_cheaper_pair(problem: Problem, left_prices: [Int], right_prices: [Int]) -> Pair? {
  require left_prices.size == problem.left.size, right_prices.size == problem.right.size
  tested claim if result is none { are_within_costs(problem, left_prices, right_prices) }

  if left_prices.is_empty() { return none }
  narrow = is_narrow(problem)
  found = parallel.filled_by(right_prices.size.ceil_div(block_size), block => {
    from = block * block_size
    to = min(from + block_size, right_prices.size)
    if narrow {
      find_in_block<i32>(problem, left_prices, right_prices, from, to)
    } else {
      find_in_block<Int>(problem, left_prices, right_prices, from, to)
    }
  })

  found.filter_map(pair => pair).min_by(pair => pair.left)
}

simd fn find_in_block<N: Lane>(
  problem: Problem,
  left_prices: [Int],
  right_prices: [Int],
  from: Size,
  to: Size,
) -> Pair? {
  items = problem.right[from..to]
  measured =
    problem.terms.map(term => block_of(items.map(item => N.from_int(item.attributes[term.right]))))
  compared = problem.requirements.map(
    rule => block_of(items.map(item => N.from_int(item.attributes[rule.right])))
  )
  are_small = right_prices[from..to].all(price => is_small<N>(price))
  prices =
    block_of(right_prices[from..to].map(price => if are_small { N.from_int(price) } else { 0 }))

  for left, item in problem.left {
    if are_small and is_small<N>(left_prices[left]) {
      var costs: [N; block_size] = [0; block_size]
      for at, term in problem.terms {
        charge(
          edit costs,
          N.from_int(term.weight),
          N.from_int(item.attributes[term.left]),
          term.measure,
          measured[at],
        )
      }

      for at, rule in problem.requirements {
        enforce(edit costs, N.from_int(item.attributes[rule.left]), rule.relation, compared[at])
      }

      price = N.from_int(left_prices[left])
      var cheaper: N = 0
      for k in 0..block_size {
        cheaper = if costs[k] < price.plus(prices[k]) { N.from_int(1) } else { cheaper }
      }

      if cheaper == 0 { continue }
    }

    if find_in_row(problem, left, left_prices[left], right_prices, from, to) is some(pair) {
      return pair
    }
  }

  none
}

// Two such prices add up in a lane. All of a cheapest answer's prices are small.
inline fn is_small<N: Lane>(price: Int) -> Bool {
  -N.barred.int() / 2 <= price <= N.barred.int() / 2
}

fn find_in_row(
  problem: Problem,
  left: Size,
  left_price: Int,
  right_prices: [Int],
  from: Size,
  to: Size,
) -> Pair? {
  hint.no_inline()
  for right in from..to {
    pair = Pair { left, right }
    if problem.cost(pair) < i128(left_price) + right_prices[right] and problem.allows(pair) {
      return pair
    }
  }

  none
}
