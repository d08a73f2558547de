import random
import ../model/formulas { Term }
import ../model/items { Item }
import ../test/helpers/plain { all_plain_extras }
import ../test/helpers/samples { Scale, clustered_problem }
import ./solver { find_answer }

// The same places in both lists. The more axes that they have, the more edges beat the landmarks.
fn twins(axis_count: Size, weight: Int) -> Problem {
  var rng = random.new(1)
  items = List.filled_by(200, _ => Item {
    attributes: List.filled_by(axis_count, _ => rng.below(1000)),
    penalty: 10_000 * weight,
  })

  terms = List.filled_by(axis_count, at => Term { measure: :distance, left: at, right: at, weight })
  Problem(items, items, terms, forbidden: [Pair { left: 3, right: 3 }])
}

// Whether a single row would be found by a direct search, and whether all of them would.
fn are_direct(problem: Problem) -> (Bool, Bool) {
  extras = Extras<Int>.new(Swaps(problem, find_answer(problem)))
  :direct(_, rough) = extras.repairs else return (false, false)
  (true, Repairs<Int>.new(extras.slacks, rough, pairs_per_edge_for_all) is :direct(_, _))
}

// The wrong choice would only cost time or memory, so no test of the values would notice.
test "a network is only built if it leaves out most of the edges" {
  expect are_direct(clustered_problem(1, Scale.large, 400, 400)) == (false, false)
  expect are_direct(twins(1, 1)) == (true, false)
  expect are_direct(twins(8, 1)) == (true, true)
}

test "two lists that match closely have a plain version's extra costs" {
  set_time_limit(120s)
  problem = twins(each(1, 2, 8), each(1, 1_000_000_000))
  answer = find_answer(problem)
  extras = ExtraCosts(problem, answer)
  expected = all_plain_extras(problem, answer)
  expect extras.all() == expected
  for left in [0, 3, 100, 199] { expect extras.of_left(left) == expected[left] }
}
