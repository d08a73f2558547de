import pairing { ExtraCosts, InvalidProblem, Pair, check, max_amount, solve }
import ./callers/example { workers_and_jobs }
import ./helpers/basics { Few, pair, quote, rebuilt }
import ./helpers/checks { expect_exhaustive_answers, expect_plain_answers, extra_costs }
import ./helpers/examples { town }
import ./helpers/plain { all_plain_extras, plain_total }
import ./helpers/samples {
  Scale, clustered_problem, extreme_problem, narrow_limit, pinned_problem, with_pins,
}

// Pinned items stay out of the search, so these lists are longer than other tests' dozens.
type UpToSixty = Int where 0 <= it <= 60

test "a pin rules out its items' other pairs, and changes no cost" (
  seed: u64,
  scale: Scale,
  lefts: Few,
  rights: Few,
) {
  problem = pinned_problem(seed, scale, lefts, rights)
  bare = rebuilt(problem, pinned: [])
  for left in 0..lefts {
    for right in 0..rights {
      made = pair(left, right)
      is_taken = problem.pinned.any(pin => (pin.left == left) != (pin.right == right))
      expect problem.allows(made) == (bare.allows(made) and not is_taken)
      expect problem.cost(made) == bare.cost(made)
    }
  }
}

test "a pin can't name a missing item" {
  (no_left, no_right) = ([pair(2, 0)], [pair(1, 1), pair(0, 3)])
  expect rebuilt(town(), pinned: no_left) fails :no_such_pinned_pair(Pair { left: 2, right: 0 })
  expect rebuilt(town(), pinned: no_right) fails :no_such_pinned_pair(Pair { left: 0, right: 3 })
  expect rebuilt(town(orders: []), pinned: [pair(0, 0)]) fails :no_such_pinned_pair(_)
  expect "{InvalidProblem.no_such_pinned_pair(pair(2, 0))}" == "the pin (2, 0) names a missing item"
}

test "two pins can't share an item, but one may be listed twice" {
  jobs = workers_and_jobs()
  (same_left, same_right) = ([pair(0, 0), pair(0, 1)], [pair(1, 0), pair(0, 0)])
  expect rebuilt(jobs, pinned: same_left) fails :pins_share_item(_, Pair { left: 0, right: 1 })
  expect rebuilt(jobs, pinned: same_right) fails :pins_share_item(Pair { left: 1, right: 0 }, _)
  expect rebuilt(jobs, pinned: [pair(1, 0), pair(1, 0)]).pinned.keys() == [pair(1, 0)]
  expect "{InvalidProblem.pins_share_item(pair(1, 0), pair(1, 2))}"
    == "the pins (1, 0) and (1, 2) share an item"
}

test "a pin can't bring in a pair that's ruled out" {
  jobs = workers_and_jobs()
  expect rebuilt(jobs, forbidden: [pair(1, 0)], pinned: [pair(1, 0)]) fails :pin_ruled_out(_)
  pinned = [pair(1, 0), pair(0, 2)]
  expect rebuilt(jobs, pinned: pinned) fails :pin_ruled_out(Pair { left: 0, right: 2 })
  expect rebuilt(town(weight: each(2, 0)), pinned: [pair(1, 2)]) fails :pin_ruled_out(_)

  bids = rebuilt(town(), quotes: [quote(0, 0, 0)], quoted_only: true)
  expect rebuilt(bids, pinned: [pair(0, 0)]) succeeds
  expect rebuilt(bids, pinned: [pair(0, 1)]) fails :pin_ruled_out(_)
  expect "{InvalidProblem.pin_ruled_out(pair(0, 1))}"
    == "the pin (0, 1) is a pair that isn't allowed"
}

test "a pinned pair is made, and the other items are paired around it" {
  problem = rebuilt(workers_and_jobs(), pinned: [pair(1, 0)])
  answer = solve(problem)
  expect answer.pairs == [pair(0, 1), pair(1, 0)] and answer.total == 180
  expect answer.left_leftovers == [] and answer.right_leftovers == [2]
  expect not problem.allows(pair(0, 0)) and problem.cost(pair(0, 0)) == 30
  expect extra_costs(problem) == [[none, 0, none], [0, none, none]]

  unpinned = solve(workers_and_jobs())
  expect unpinned.total == 160
  expect check(problem, unpinned) fails :dropped_pin(Pair { left: 1, right: 0 })
}

test "a pinned pair is made even if leaving both items over is cheaper" {
  unpinned = solve(workers_and_jobs(penalty: 10))
  expect unpinned.pairs == [pair(1, 0)] and unpinned.total == 40

  problem = rebuilt(workers_and_jobs(penalty: 10), pinned: [pair(0, 1)])
  answer = solve(problem)
  expect problem.cost(pair(0, 1)) == 70
  expect answer.pairs == [pair(0, 1), pair(1, 0)] and answer.total == 90
  expect check(problem, answer) succeeds
  expect check(problem, unpinned) fails :dropped_pin(Pair { left: 0, right: 1 })
}

test "a pinned pair's entry and quote count in the total" {
  problem = rebuilt(town(), quotes: [quote(1, 1, 5)], pinned: [pair(1, 1)])
  expect solve(problem).pairs == [pair(0, 0), pair(1, 1)] and solve(problem).total == 153
  expect extra_costs(problem) == [[0, none, 6], [none, 0, none]]
}

test "an extra cost keeps the pins, even one that would have been made anyway" {
  problem = rebuilt(town(), pinned: [pair(0, 2)])
  for answer in [solve(town()), solve(problem)] {
    expect answer.pairs == [pair(0, 2), pair(1, 0)] and answer.total == 120
  }

  expect extra_costs(town())[1][1] == 28
  expect extra_costs(problem) == [[none, none, 0], [0, 34, none]]
}

test "pinned pairs are listed in the usual order" {
  answer = solve(rebuilt(town(), pinned: [pair(1, 1), pair(0, 0)]))
  expect answer.pairs == [pair(0, 0), pair(1, 1)] and answer.right_leftovers == [2]
  expect answer.total == 148
}

test "with pins, the answers are an exhaustive search's" (
  seed: u64,
  scale: Scale,
  lefts: Few,
  rights: Few,
) {
  expect_exhaustive_answers(pinned_problem(seed, scale, lefts, rights))
}

test "with pins in any order, or listed twice, the answers are a plain solver's" (
  seed: u64,
  scale: Scale,
  lefts: UpToSixty,
  rights: UpToSixty,
) {
  set_time_limit(120s)
  problem = pinned_problem(seed, scale, lefts, rights)
  expect_plain_answers(problem)

  answer = solve(problem)
  pinned = problem.pinned.keys()
  expect answer.pairs.map(made => made.left).is_sorted()
  expect solve(rebuilt(problem, pinned: pinned.reversed() + pinned)) == answer
}

test "an extra cost is what one more pin adds" (
  seed: u64,
  scale: Scale,
  lefts: UpToSixty,
  rights: UpToSixty,
) {
  set_time_limit(120s)
  problem = pinned_problem(seed, scale, lefts + 1, rights)
  answer = solve(problem)
  row = ExtraCosts(problem, answer).of_left(lefts)
  right = row.find_where(extra => extra is not none) else return
  total = solve(rebuilt(problem, pinned: problem.pinned.keys() + [pair(lefts, right)])).total
  expect row[right] == Int(total - answer.total)
  expect total == plain_total(problem, pair(lefts, right))
}

test "with pins, a problem of several blocks has a plain version's extra costs" {
  set_time_limit(120s)
  (seed, scale) = (u64(each(0..4)), each(Scale.small, :wide_limit))
  problem = if seed < 2 {
    with_pins(clustered_problem(seed, scale, 200, 270), seed)
  } else {
    pinned_problem(seed, scale, 270, 200)
  }

  expect extra_costs(problem) == all_plain_extras(problem, solve(problem))
}

test "pins are exact right up to either lane's limit" (
  seed: u64,
  lefts: UpToSixty,
  rights: UpToSixty,
) {
  set_time_limit(120s)
  problem = extreme_problem(seed, each(narrow_limit(), 3 * max_amount), lefts, rights)
  expect_plain_answers(with_pins(problem, seed))
}

test "a pin's cost may be split between its two prices in any way" {
  problem = rebuilt(town(), pinned: [pair(0, 2)])
  large = each(14, 1 << 31, 1 << 62, Int.max_value())
  var answer = solve(problem)
  (answer.left_prices[0], answer.right_prices[2]) = each((large, 14 - large), (14 - large, large))
  expect ExtraCosts(problem, answer).all() == [[none, none, 0], [0, 34, none]]
}
