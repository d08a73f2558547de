import ../test/helpers/basics { by_distance, pair, points }

// Points on a line. The cheapest pair, 4 with 3, isn't part of the best answer.
fn line(forbidden: [Pair] = [], pinned: [Pair] = []) -> Problem {
  (left, right) = (points([0, 4, 90], 10), points([3, 7, -90], 20))
  Problem(left, right, [by_distance], [], forbidden, pinned: pinned)
}

fn best() -> Answer {
  Answer {
    pairs: [pair(0, 0), pair(1, 1)],
    left_leftovers: [2],
    right_leftovers: [2],
    total: 36,
    left_prices: [3, 1, 10],
    right_prices: [0, 2, 20],
  }
}

fn greedy() -> Answer {
  Answer { ..best(), pairs: [pair(1, 0), pair(0, 1)], total: 38 }
}

test "the best answer is accepted" { expect check(line(), best()) succeeds }

test "pairs that aren't a pairing are rejected" {
  expect check(line(), Answer { ..best(), pairs: [pair(3, 0)] }) fails :no_such_item(:left, 3)
  expect check(line(), Answer { ..best(), pairs: [pair(0, 0), pair(0, 1)] }) fails :used_twice(
    :left,
    0,
  )
  expect check(line(), Answer { ..best(), pairs: [pair(0, 1), pair(1, 1)] }) fails :used_twice(
    :right,
    1,
  )
  expect check(line([pair(1, 1)]), best()) fails :forbidden_pair(Pair { left: 1, right: 1 })
}

test "wrong leftovers and a wrong total are rejected" {
  expect check(line(), Answer { ..best(), left_leftovers: [] }) fails :wrong_leftovers(:left)
  expect check(line(), Answer { ..best(), right_leftovers: [1] }) fails :wrong_leftovers(:right)
  expect check(line(), Answer { ..greedy(), total: 36 }) fails :wrong_total
}

test "prices that don't show that the answer is best are rejected" {
  expect check(line(), Answer { ..best(), right_prices: [0, 2] }) fails :wrong_price_count(:right)
  expect check(line(), greedy()) fails :prices_miss_total
  expect check(line(), Answer { ..greedy(), left_prices: [3, 1, 12] }) fails :price_above_penalty(
    :left,
    2,
  )
  expect check(line(), Answer { ..greedy(), left_prices: [3, 3, 10] }) fails :prices_above_cost(
    Pair { left: 1, right: 0 }
  )
}

test "a pair that's forbidden puts no limit on prices" {
  answer = Answer { ..greedy(), left_prices: [5, 1, 10] }
  expect check(line(), answer) fails :prices_above_cost(Pair { left: 0, right: 0 })
  expect check(line([pair(0, 0)]), answer) succeeds
}

test "no prices get a dearer answer accepted" (left: [Int; 3], right: [Int; 3]) {
  answer = Answer { ..greedy(), left_prices: left.list(), right_prices: right.list() }
  expect check(line(), answer) fails _
}

// With the two far points pinned, which costs 150 more than leaving them over.
fn pinned_best() -> Answer {
  Answer {
    pairs: [pair(2, 2), pair(0, 0), pair(1, 1)],
    left_leftovers: [],
    right_leftovers: [],
    total: 186,
    left_prices: [3, 1, 90],
    right_prices: [0, 2, 90],
  }
}

test "only a pinned item's price may be above its penalty" {
  problem = line(pinned: [pair(2, 2)])
  expect check(problem, pinned_best()) succeeds
  expect check(line(), pinned_best()) fails :price_above_penalty(:left, 2)
  lopsided = Answer { ..pinned_best(), left_prices: [13, 11, 90], right_prices: [-10, -8, 90] }
  expect check(problem, lopsided) fails :price_above_penalty(:left, 0)
}

test "an answer that drops a pin is rejected, though it's cheaper" {
  expect check(line(pinned: [pair(2, 2)]), best()) fails :dropped_pin(Pair { left: 2, right: 2 })
  expect check(line(pinned: [pair(1, 0)]), best()) fails :dropped_pin(Pair { left: 1, right: 0 })
  expect "{Flaw.dropped_pin(pair(1, 0))}" == "the pin (1, 0) isn't among the pairs"
}

test "a pinned item's other pairs put no limit on prices" {
  answer = Answer { ..greedy(), left_prices: [5, 1, 10] }
  expect check(line(pinned: [pair(1, 0)]), answer) succeeds
}

test "a pin's prices can't hide what the other pairs waste" (left: [Int; 3], right: [Int; 3]) {
  problem = line(pinned: [pair(2, 2)])
  dearer = Answer { ..pinned_best(), pairs: greedy().pairs + [pair(2, 2)], total: 188 }
  padded = Answer { ..dearer, left_prices: [3, 1, 92] }
  expect check(problem, padded) fails :prices_above_cost(Pair { left: 2, right: 2 })
  drawn = Answer { ..dearer, left_prices: left.list(), right_prices: right.list() }
  expect check(problem, drawn) fails _
}
