import ./formulas { Measure, Relation }

const first = Pair { left: 0, right: 0 }
const lowest = Int.min_value()
const highest = Int.max_value()

fn one(value: Int, penalty: Int = 0) -> List<Item> { [Item { attributes: [value], penalty }] }

fn term(measure: Measure, weight: Int) -> Term { Term { measure, left: 0, right: 0, weight } }

fn cost_of(left: Int, measure: Measure, right: Int, weight: Int) -> Int {
  Problem(one(left), one(right), [term(measure, weight)]).cost(first)
}

fn is_allowed(left: Int, relation: Relation, right: Int) -> Bool {
  Problem(one(left), one(right), [], [Requirement { left: 0, relation, right: 0 }]).allows(first)
}

test cost_of {
  3, :distance, 10, 2                => 14
  10, :distance, -3, -1              => -13
  3, :squared_distance, 10, 2        => 98
  10, :excess, 3, 5                  => 35
  3, :excess, 10, 5                  => 0
  3, :shortfall, 10, 5               => 35
  10, :shortfall, 3, 5               => 0
  4, :mismatch, 4, 9                 => 0
  lowest, :mismatch, highest, 9      => 9
  -4, :product, 6, 2                 => -48
  highest, :distance, highest - 5, 1 => 5
  lowest, :excess, highest, 1        => 0
  0, :distance, max_amount, 1        => max_amount
}

test is_allowed {
  4, :equal, 4                      => true
  4, :equal, 5                      => false
  4, :different, 4                  => false
  4, :different, 5                  => true
  4, :at_least, 4                   => true
  4, :at_least, 5                   => false
  4, :at_most, 4                    => true
  5, :at_most, 4                    => false
  4, :within(3), 7                  => true
  8, :within(3), 4                  => false
  4, :within(-1), 4                 => false
  lowest, :within(highest), highest => false
  7, :has_bits_of, 5                => true
  5, :has_bits_of, 7                => false
  5, :bits_are_in, -1               => true
  7, :bits_are_in, 5                => false
}

test "a cost adds up its terms, each on its own attributes" {
  left = Item { attributes: [1, 20], penalty: 0 }
  right = Item { attributes: [300, 4000], penalty: 0 }
  terms = [
    Term { measure: :distance, left: 0, right: 1 },
    Term { measure: :product, left: 1, right: 0, weight: 10 },
  ]

  expect Problem([left], [right], terms).cost(first) == 3999 + 60_000
}

test "only the listed pair is forbidden" {
  problem = Problem(one(1), one(1) + one(1), [], forbidden: [first])
  expect not problem.allows(first)
  expect problem.allows(Pair { left: 0, right: 1 })
}

test "a problem can't name an attribute or an item that's missing" {
  expect Problem(one(1), one(1), [
    Term { measure: :distance, left: 1, right: 0 },
  ]) fails :missing_attribute(:left, 0, 1)
  expect Problem(
    [],
    one(1),
    [],
    [Requirement { left: 0, relation: :equal, right: 2 }],
  ) fails :missing_attribute(:right, 0, 2)
  expect Problem(one(1), [], [], forbidden: [first]) fails :no_such_pair(_)
  expect Problem([], one(1), [], forbidden: [first]) fails :no_such_pair(_)
}

// The claims and the other tests take the limit from the code, so only this holds it to
// README.md's.
expect max_amount == Int(10).pow(17)

test "amounts beyond the limit are refused" {
  expect Problem(one(0, max_amount), one(0, -max_amount), []) succeeds
  expect Problem(one(0, max_amount + 1), [], []) fails :penalty_too_large(:left, 0)
  expect Problem([], one(0, lowest), []) fails :penalty_too_large(:right, 0)
  expect cost_of(0, :distance, max_amount + 1, 1) fails :costs_too_large
  expect cost_of(lowest, :squared_distance, highest, 0) fails :costs_too_large
  expect cost_of(lowest, :product, lowest, lowest) fails :costs_too_large
  expect Problem(one(0), one(max_amount), [
    term(:distance, 1),
    term(:mismatch, -1),
  ]) fails :costs_too_large
}

test "a mismatch that no pair has adds nothing to the bound on costs" {
  expect cost_of(4, :mismatch, 4, highest) == 0
  terms = [term(:product, max_amount), term(:mismatch, 1)]
  expect Problem(one(1), one(1), terms).cost(first) == max_amount
}

test "no cost overflows in a problem that's accepted" (
  lefts: (Int, Int),
  rights: (Int, Int),
  parts: List<(Measure, Int)>,
) {
  left = one(lefts.0) + one(lefts.1)
  right = one(rights.0) + one(rights.1)
  problem = Problem(left, right, parts.map(part => term(part.0, part.1))) catch :costs_too_large {
    return
  }

  for at in 0..4 {
    expect problem.cost(Pair { left: at / 2, right: at % 2 }).abs() <= max_amount
  }
}
