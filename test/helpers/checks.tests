// Checks of a problem's total and extra costs, which suit any problem.

import pairing { ExtraCosts, Problem }
import ./basics { pair }
import ./plain { all_plain_extras, exhaustive_total, plain_total }

// The extra costs of the best answer, which every way of asking has to agree on.
pub fn extra_costs(problem: Problem) -> List<List<Int?>> {
  extras = ExtraCosts(problem, pairing.solve(problem))
  all = extras.all()
  for left, row in all {
    expect extras.of_left(left) == row
    for right, extra in row.first_items(5) { expect extras.of_pair(pair(left, right)) == extra }
  }

  all
}

pub fn expect_exhaustive_answers(problem: Problem) {
  total = pairing.solve(problem).total
  expect total == exhaustive_total(problem)
  for left, row in extra_costs(problem) {
    for right, extra in row {
      expect extra.map(cost => total + cost) == exhaustive_total(problem, pair(left, right))
    }
  }
}

pub fn expect_plain_answers(problem: Problem) {
  answer = pairing.solve(problem)
  expect answer.total == plain_total(problem)
  expect extra_costs(problem) == all_plain_extras(problem, answer)
}

pub fn expect_same_answers(problem: Problem, other: Problem) {
  expect pairing.solve(problem).total == pairing.solve(other).total
  expect extra_costs(problem) == extra_costs(other)
}
