import ../model/problem { Pair, Requirement, Term }
import ../tests/samples { Scale, random_problem }

type Count = Int where 0 <= it <= 40

fn expect_plain_savings<N: Lane>(problem: Problem) {
  by_left = Savings<N>.new(problem, :left)
  by_right = Savings<N>.new(problem, :right)
  for left, left_item in problem.left {
    for right, right_item in problem.right {
      pair = Pair { left, right }
      saving = left_item.penalty + right_item.penalty - problem.cost(pair)
      expected = if problem.allows(pair) { max(saving, 0) } else { 0 }
      expect by_left.row(left)[right].int() == expected
      expect by_right.row(right)[left].int() == expected
    }
  }
}

test "the table has each pair's saving" (seed: u64, scale: Scale, lefts: Count, rights: Count) {
  problem = random_problem(seed, scale, lefts, rights)
  expect_plain_savings<Int>(problem)
  if scale is not :wide_limit { expect_plain_savings<i32>(problem) }
}

test "a table of several bands has each pair's saving" {
  expect_plain_savings<i32>(random_problem(7, :small, 300, 500))
}

const extremes = [Int.min_value(), Int.min_value() + 1, -1, 0, Int.max_value() - 1, Int.max_value()]

test "requirements are exact for any attributes" (relation: Relation) {
  items = extremes.map(value => Item { attributes: [value], penalty: 1 })
  expect_plain_savings<i32>(
    Problem(items, items, [], [Requirement { left: 0, relation, right: 0 }])
  )
}

test "costs are exact for any attributes that are accepted" {
  left = Item { attributes: [each(extremes)], penalty: 50 }
  right = Item { attributes: [each(extremes)], penalty: 50 }
  term = Term { measure: each(Measure.all), left: 0, right: 0, weight: 7 }
  expect_plain_savings<i32>(Problem([left], [right], [term]) catch :costs_too_large { return })
}
