import random
import ../test/helpers/basics { Hundreds }
import ../test/helpers/samples { Scale, random_problem, with_pins }

fn plain_find(problem: Problem, left_prices: [Int], right_prices: [Int]) -> Pair? {
  for left, left_price in left_prices {
    for right, right_price in right_prices {
      pair = Pair { left, right }
      if problem.allows(pair) and problem.cost(pair) < i128(left_price) + right_price {
        return pair
      }
    }
  }

  none
}

test "prices that are just too high are found" (seed: u64, scale: Scale, count: Hundreds) {
  bare = random_problem(seed, scale, 3, count)
  problem = if each(false, true) { with_pins(bare, seed) } else { bare }
  var rng = random.new(seed)
  left_prices = List.filled_by(3, _ => rng.below(scale.spread))
  var right_prices = List.filled_by(count, right => {
    allowed =
      List<Size>.filled_by(3, left => left).filter(left => problem.allows(Pair { left, right }))
    allowed.map(left => problem.cost(Pair { left, right }) - left_prices[left]).min() else 0
  })

  expect find_cheaper_pair(problem, left_prices, right_prices) is none
  for _ in 0..min(count, 3) {
    right_prices[rng.below(count)] += 1
    expect find_cheaper_pair(problem, left_prices, right_prices)
      == plain_find(problem, left_prices, right_prices)
  }
}

const extremes = [
  Int.min_value(),
  -(1 << 62),
  -(1 << 30),
  1 - (1 << 30),
  0,
  (1 << 30) - 1,
  1 << 30,
  (1 << 62) - 1,
  Int.max_value(),
]

test "prices of any size are compared exactly" {
  problem = random_problem(5, each(Scale.small, :wide_limit), 2, 2)
  (left_prices, right_prices) = ([each(extremes), -1000], [0, each(extremes)])
  expect find_cheaper_pair(problem, left_prices, right_prices)
    == plain_find(problem, left_prices, right_prices)
}
