// The checker's pass over every pair. Vector loops clear a left item with a block of right items at
// a time, and the plain code only looks at the blocks that they can't clear.

import parallel
import ./blocks { block_of, block_size, charge, enforce }
import ./duality { are_within_costs }
import ./lane { Lane, is_narrow }
import ./meaning { attribute_of, charge_of, cost_of, is_allowed, size_of }
import ./problem { Item, Pair, Problem }

// The first allowed pair that costs less than its two prices, by its left item and then its right.
pub fn find_cheaper_pair(problem: Problem, left_prices: [Int], right_prices: [Int]) -> Pair? {
  require left_prices.size == problem.left.size, right_prices.size == problem.right.size
  claim if result is none { are_within_costs(problem, left_prices, right_prices) }
  claim if result is some(pair) { is_cheaper(problem, left_prices, right_prices, pair) }

  if left_prices.is_empty() { return none }
  narrow = is_narrow(problem)
  found = parallel.filled_by(right_prices.size.ceil_div(block_size), block => {
    from = block * block_size
    if narrow {
      find_in_block<i32>(problem, left_prices, right_prices, from)
    } else {
      find_in_block<Int>(problem, left_prices, right_prices, from)
    }
  })

  first = found.filter_map(pair => pair).min_by(pair => pair.left)
  prove if first is none {
    every right in 0..right_prices.size {
      found[right / block_size] is none and every left in 0..left_prices.size {
        is_clear(problem, left, left_prices[left], right_prices, right)
      }
    }
  }

  first
}

spec fn is_cheaper(problem: Problem, left_prices: [Int], right_prices: [Int], pair: Pair) -> Bool {
  pair.left < left_prices.size
    and pair.right < right_prices.size
    and not is_clear(problem, pair.left, left_prices[pair.left], right_prices, pair.right)
}

// The pair isn't allowed, or it costs at least its two prices.
spec fn is_clear(
  problem: Problem,
  left: Size,
  left_price: Int,
  right_prices: [Int],
  right: Size,
) -> Bool {
  pair = Pair { left, right }
  if is_allowed(problem, pair) {
    left_price + (right_prices.get(right) else 0) <= cost_of(problem, pair)
  }
}

// Looks among the block of right items that starts at `from`.
simd fn find_in_block<N: Lane>(
  problem: Problem,
  left_prices: [Int],
  right_prices: [Int],
  from: Size,
) -> Pair? {
  require left_prices.size == problem.left.size,
    from < right_prices.size,
    right_prices.size == problem.right.size
  proved require problem.cost_bound <= N.barred.int()
  claim if result is some(pair) { is_cheaper(problem, left_prices, right_prices, pair) }
  claim if result is none {
    every left in 0..left_prices.size {
      every right in from..min(from + block_size, right_prices.size) {
        is_clear(problem, left, left_prices[left], right_prices, right)
      }
    }
  }

  to = min(from + block_size, right_prices.size)
  measured = problem.terms.map(term => attributes_of<N>(problem.right, from, to, term.right))
  compared = problem.requirements.map(rule => attributes_of<N>(problem.right, from, to, rule.right))
  prices = small_prices<N>(right_prices[from..to])
  for left, left_price in left_prices {
    if prices is some(small) and is_small<N>(left_price) {
      costs = costs_of(problem, left, from, to, measured, compared)
      if are_covered(costs, N.from_int(left_price), small) { continue }
    }

    if find_in_row(problem, left, left_price, right_prices, from, to) is some(pair) { return pair }
  }

  none
}

spec fn holds_attributes<N: Lane>(
  block: [N; block_size],
  items: [Item],
  from: Int,
  to: Int,
  attribute: Int,
) -> Bool {
  every k in 0..min(to - from, block_size) {
    block[k].int() == attribute_of(items, from + k, attribute)
  }
}

fn attributes_of<N: Lane>(items: [Item], from: Size, to: Size, attribute: Size) -> [N; block_size] {
  claim holds_attributes(result, items, from, to, attribute)

  block_of(items[from..to].map(item => N.from_int(item.attributes[attribute])))
}

// Two small prices add up in a lane. All of a cheapest answer's prices are small.
inline fn is_small<N: Lane>(price: Int) -> Bool {
  -N.barred.int() / 2 <= price <= N.barred.int() / 2
}

fn small_prices<N: Lane>(prices: [Int]) -> [N; block_size]? {
  claim if result is some(block) {
    prices.size <= block_size
      and every k in 0..prices.size { block[k].int() == prices[k] and is_small<N>(prices[k]) }
  }

  if not prices.all(price => is_small<N>(price)) { return none }
  block_of(prices.map(price => N.from_int(price)))
}

// What the left item costs with each right item of a block. `measured` and `compared` have their
// attributes, for each term and each requirement.
inline fn costs_of<N: Lane>(
  problem: Problem,
  left: Size,
  from: Size,
  to: Size,
  measured: [[N; block_size]],
  compared: [[N; block_size]],
) -> [N; block_size] {
  proved require problem.cost_bound <= N.barred.int(),
    from <= to <= min(problem.right.size, from + block_size)
  proved require measured.size == problem.terms.size and every at in 0..measured.size {
    holds_attributes(measured[at], problem.right, from, to, problem.terms[at].right)
  }

  proved require compared.size == problem.requirements.size and every at in 0..compared.size {
    holds_attributes(compared[at], problem.right, from, to, problem.requirements[at].right)
  }

  claim every k in 0..to - from {
    pair = Pair { left, right: from + k }
    if is_allowed(problem, pair) { result[k].int() == cost_of(problem, pair) }
  }

  attributes = problem.left[left].attributes
  var costs: [N; block_size] = [0; block_size]
  for at, term in problem.terms {
    invariant every k in 0..to - from {
      pair = Pair { left, right: from + k }
      costs[k].int()
        == problem.terms[..at].sum(done => charge_of(problem.left, problem.right, done, pair))
    }

    prove every k in 0..to - from {
      pair = Pair { left, right: from + k }
      size_of(costs[k].int()) + size_of(charge_of(problem.left, problem.right, term, pair))
        <= problem.cost_bound
    } by {
      sums_are_bounded(problem, Pair { left, right: from + k }, at)
    }

    own = N.from_int(attributes[term.left])
    charge(edit costs, N.from_int(term.weight), own, term.measure, measured[at])
  }

  for at, rule in problem.requirements {
    // An allowed pair meets every requirement, so its cost is never barred.
    invariant every k in 0..to - from {
      pair = Pair { left, right: from + k }
      if is_allowed(problem, pair) { costs[k].int() == cost_of(problem, pair) }
    }

    enforce(edit costs, N.from_int(attributes[rule.left]), rule.relation, compared[at])
  }

  costs
}

// Adding a pair's next term to the sum of its earlier ones stays within the problem's bound.
proof fn sums_are_bounded(problem: Problem, pair: Pair, at: Int) {
  require pair.left < problem.left.size,
    pair.right < problem.right.size,
    0 <= at < problem.terms.size
  claim size_of(problem.terms[..at].sum(term => charge_of(problem.left, problem.right, term, pair)))
      + size_of(charge_of(problem.left, problem.right, problem.terms[at], pair))
    <= problem.cost_bound

  sum_le(
    problem.terms[..at],
    term => charge_of(problem.left, problem.right, term, pair),
    term => size_of(charge_of(problem.left, problem.right, term, pair)),
  )
  prove problem.terms[..at + 1].sum(
    term => size_of(charge_of(problem.left, problem.right, term, pair))
  ) <= problem.cost_bound
}

// Says whether each cost is at least its two prices.
inline fn are_covered<N: Lane>(costs: [N; block_size], own: N, others: [N; block_size]) -> Bool {
  claim if result {
    every k in 0..block_size { costs[k] >= own.plus(others[k]) }
  }

  var cheaper: N = 0
  for k in 0..block_size {
    cheaper = if costs[k] < own.plus(others[k]) { N.from_int(1) } else { cheaper }
  }

  cheaper == 0
}

fn find_in_row(
  problem: Problem,
  left: Size,
  left_price: Int,
  right_prices: [Int],
  from: Size,
  to: Size,
) -> Pair? {
  claim if result is some(pair) {
    pair.left == left
      and from <= pair.right < to
      and not is_clear(problem, left, left_price, right_prices, pair.right)
  }

  claim if result is none {
    every right in from..to { is_clear(problem, left, left_price, right_prices, right) }
  }

  for right in from..to {
    pair = Pair { left, right }
    if problem.cost(pair) < i128(left_price) + right_prices[right] and problem.allows(pair) {
      return pair
    }
  }

  none
}
