import pairing { InvalidProblem, Item, Problem, Table, Term, max_amount, solve }
import ./helpers/basics { Dozens, Few, pair, points }
import ./helpers/checks {
  expect_exhaustive_answers, expect_plain_answers, expect_same_answers, extra_costs,
}
import ./helpers/examples { couple, roads, town }
import ./helpers/samples {
  Scale, as_table, extreme_problem, narrow_limit, random_problem, with_tables,
}

test "a table gives the costs, and a blank rules a pair out" {
  answer = solve(town())
  expect answer.pairs == [pair(0, 2), pair(1, 0)] and answer.right_leftovers == [1]
  expect answer.total == 120
  expect extra_costs(town()) == [[28, 4, 0], [0, 28, none]]
  expect not town().allows(pair(1, 2)) and town().cost(pair(1, 2)) == 0
}

test "a blank rules a pair out even if the weight is 0" {
  answer = solve(town([1], [2], weight: 0))
  expect answer.pairs.is_empty() and answer.total == 100
}

test "a cost adds up its terms and its tables, each on its own attributes" {
  problem = Problem(
    [(1, 0), (0, 1), (1, 1)].map(((a, b)) => Item { attributes: [a, b], penalty: 0 }),
    [(0, 0), (0, 0), (1, 0)].map(((a, b)) => Item { attributes: [a, b], penalty: 100 }),
    [Term { measure: :mismatch, left: 0, right: 0, weight: 5 }],
    tables: [Table(roads, 0, 0, weight: 2), Table([[-6], [1]], 1, 1, weight: -1)],
  )

  costs = List.filled_by(3, left => List.filled_by(3, right => problem.cost(pair(left, right))))
  expect costs == [[17, 17, 46], [7, 7, 22], [10, 10, 39]]
  expect solve(problem).total == 49
  expect extra_costs(problem) == [[0, 0, 14], [14, 14, 0], [0, 0, 14]]
}

test "every item has to pick a row or a column, of a table whose rows are even" {
  expect town(couriers: [0, 2]) fails :outside_table(0, :left, 1)
  expect town(orders: [0, 1, each(-1, 3, Int.min_value())]) fails :outside_table(0, :right, 2)
  expect town(rows: [[4, 9, 7], [3, 20]]) fails :uneven_row(0, 1)
  expect town(rows: []) fails :outside_table(0, :left, 0)
  expect town(rows: [[], []]) fails :outside_table(0, :right, 0)
  expect couple([Table(roads, 0, 0), Table([], 0, 0)]) fails :outside_table(1, :left, 0)
  expect couple([Table(roads, 0, 1)]) fails :missing_attribute(:right, 0, 1)
  expect "{InvalidProblem.uneven_row(2, 1)}" == "rows 0 and 1 of table 2 differ in length"
  expect "{InvalidProblem.outside_table(2, :right, 1)}" == "right item 1 picks no column of table 2"
}

test "if a list is empty, no row or column is missing, but the other rules still hold" {
  expect solve(town(couriers: [], rows: [])).total == 300
  expect extra_costs(town(couriers: [-1, 7], orders: [])) == [[], []]
  expect town(couriers: [], rows: [[1], []]) fails :uneven_row(0, 1)
  expect town(couriers: [], rows: [[max_amount]]) fails :costs_too_large
  expect Problem([], points([0], 1), [], tables: [Table([], 0, 1)]) fails :missing_attribute(
    :right,
    0,
    1,
  )
}

test "an entry has to be within the limit, even if it has no weight and isn't picked" {
  beyond = each(max_amount + 1, -max_amount - 1, Int.min_value())
  expect town(rows: roads + [[beyond, 0, 0]], weight: 0) fails :costs_too_large
  expect solve(town(rows: [[max_amount, 0, 0], [0, -max_amount, 0]], weight: 0)).total == 100
}

test "the bound on costs adds up the terms and each table at its largest" {
  half = Table([[1, -max_amount / 4]], 0, 0, weight: -2)
  expect solve(couple([half, half])).total == -4
  expect couple([half, half, Table([[1]], 0, 0)]) fails :costs_too_large
  expect couple([Table([[max_amount]], 0, 0, Int.min_value())]) fails :costs_too_large
  expect solve(couple([Table([[0, none]], 0, 0, Int.min_value())])).total == 0

  terms = [Term { measure: :mismatch, left: 0, right: 0 }]
  (left, right) = (points([0], 0), points([1], 0))
  expect Problem(left, right, terms, tables: [half, half]) fails :costs_too_large
}

test "with tables, no pairing is cheaper and every extra cost is exact" (
  seed: u64,
  scale: Scale,
  lefts: Few,
  rights: Few,
) {
  expect_exhaustive_answers(with_tables(random_problem(seed, scale, lefts, rights), seed, scale))
}

test "with tables, the answers are a plain solver's" (
  seed: u64,
  scale: Scale,
  lefts: Dozens,
  rights: Dozens,
) {
  set_time_limit(120s)
  expect_plain_answers(with_tables(random_problem(seed, scale, lefts, rights), seed, scale))
}

test "with tables, a problem of several blocks has a plain solver's answers" {
  set_time_limit(120s)
  (seed, scale) = (u64(each(0..2)), each(Scale.small, :wide_limit))
  (lefts, rights) = each((130, 150), (150, 130))
  expect_plain_answers(with_tables(random_problem(seed, scale, lefts, rights), seed, scale))
}

test "a table of a formula's costs gives its answers, right up to either lane's limit" (
  seed: u64,
  lefts: Dozens,
  rights: Dozens,
) {
  set_time_limit(120s)
  problem = extreme_problem(seed, each(narrow_limit(), 3 * max_amount), 2 * lefts, 2 * rights)
  expect_same_answers(as_table(problem), problem)
}

test "a table that's changed or built from its fields is checked like any other" {
  var reweighted = Table([[1, max_amount / 2]], 0, 0)
  expect solve(couple([Table { ..reweighted, weight: 2 }])).total == 2
  reweighted.weight = 3
  expect couple([reweighted]) fails :costs_too_large

  by_fields = Table { rows: reweighted.rows, left: 0, right: 0, weight: 1 }
  expect solve(couple([by_fields])).total == 1
  expect couple([Table { ..by_fields, weight: 3 }]) fails :costs_too_large
  expect couple([Table { ..by_fields, rows: Frozen.of([[1], []]) }]) fails :uneven_row(0, 1)
}
