// A small problem with a table, and checks that the tests of tables, quotes and pins share.

import pairing { ExtraCosts, Item, Pair, Problem, Table, max_amount }
import ./plain { all_plain_extras, exhaustive_total, plain_total }

pub const roads: List<List<Int?>> = [[4, 9, 7], [3, 20, none]]

pub fn pair(left: Size, right: Size) -> Pair { Pair { left, right } }

pub fn in_zones(zones: [Int], penalty: Int) -> List<Item> {
  zones.map(zone => Item { attributes: [zone], penalty })
}

pub fn town(
  couriers: [Int] = [0, 1],
  orders: [Int] = [0, 1, 2],
  take rows: List<List<Int?>> = roads,
  weight: Int = 2,
) -> Problem {
  Problem(in_zones(couriers, 0), in_zones(orders, 100), [], tables: [Table(rows, 0, 0, weight)])
}

// One item on each side, which are both worth pairing at any cost.
pub fn couple(take tables: List<Table>) -> Problem {
  Problem(in_zones([0], max_amount), in_zones([0], max_amount), [], tables: tables)
}

// The extra costs of the best answer, which every way of asking has to agree on.
pub fn extra_costs(problem: Problem) -> List<List<Int?>> {
  extras = ExtraCosts(problem, pairing.solve(problem))
  all = extras.all()
  for left, row in all {
    expect extras.of_left(left) == row
    for right, extra in row.first_items(5) { expect extras.of_pair(pair(left, right)) == extra }
  }

  all
}

pub fn expect_exhaustive_answers(problem: Problem) {
  total = pairing.solve(problem).total
  expect total == exhaustive_total(problem)
  for left, row in extra_costs(problem) {
    for right, extra in row {
      expect extra.map(cost => total + cost) == exhaustive_total(problem, pair(left, right))
    }
  }
}

pub fn expect_plain_answers(problem: Problem) {
  answer = pairing.solve(problem)
  expect answer.total == plain_total(problem)
  expect extra_costs(problem) == all_plain_extras(problem, answer)
}

pub fn expect_same_answers(problem: Problem, other: Problem) {
  expect pairing.solve(problem).total == pairing.solve(other).total
  expect extra_costs(problem) == extra_costs(other)
}
