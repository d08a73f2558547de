import ./test/helpers/basics { Dozens, Few, Hundreds, by_distance, pair, points, rebuilt }
import ./test/helpers/plain { all_plain_extras, exhaustive_total, plain_extras, plain_total }
import ./test/helpers/samples {
  Scale, clustered_problem, extreme_problem, narrow_limit, random_problem, with_prices_shifted,
}

// Enough to fill a shortlist, and often more than a block.
type Many = Int where 50 <= it <= 160

test "the cheapest pair is passed over when that lowers the total" {
  answer = solve(Problem(points([0, 4], 100), points([3, 7], 100), [by_distance]))
  expect answer.pairs == [pair(0, 0), pair(1, 1)]
  expect answer.total == 6
}

test "items are left over when their penalties are less than any pair's cost" {
  answer = solve(Problem(points([0, 50, 90], 5), points([200, 52], 7), [by_distance]))
  expect answer.pairs == [pair(1, 1)]
  expect answer.left_leftovers == [0, 2] and answer.right_leftovers == [0]
  expect answer.total == 2 + 5 + 5 + 7
}

test "a pair that saves nothing isn't made" {
  expect solve(Problem(points([0], 5), points([10], 5), [by_distance])).pairs.is_empty()
}

test "a forbidden pair isn't made, whatever it would save" {
  items = points([0], max_amount)
  expect solve(Problem(items, items, [], forbidden: [pair(0, 0)])).pairs.is_empty()
  rule = Requirement { left: 0, relation: :different, right: 0 }
  expect solve(Problem(items, items, [], [rule])).pairs.is_empty()
}

test "either list may be empty" {
  expect solve(Problem([], [], [by_distance])).total == 0
  expect solve(Problem(points([1, 2], 3), [], [by_distance])).left_leftovers == [0, 1]
  expect solve(Problem([], points([1, 2], 3), [by_distance])).total == 6
}

test "a total may be more than an Int holds" {
  answer = solve(Problem(points(List.filled(201, 0), max_amount), points([1], 0), [by_distance]))
  expect answer.total == i128(max_amount) * 200 + 1
}

test "no pairing at all is cheaper" (seed: u64, scale: Scale, lefts: Few, rights: Few) {
  problem = random_problem(seed, scale, lefts, rights)
  answer = solve(problem)
  expect answer.total == exhaustive_total(problem)
  expect check(problem, answer) succeeds
}

test "the total is a plain solver's" (seed: u64, scale: Scale, lefts: Dozens, rights: Dozens) {
  problem = random_problem(seed, scale, lefts, rights)
  answer = solve(problem)
  expect answer.total == plain_total(problem)
  expect answer.pairs.map(made => made.left).is_sorted()
  for made in answer.pairs {
    expect problem.cost(made) < problem.left[made.left].penalty + problem.right[made.right].penalty
  }
}

test "the same problem gets the same answer, in whatever order its forbidden pairs are listed" (
  seed: u64,
  lefts: Many,
  rights: Many,
) {
  problem = random_problem(seed, :tiny, lefts, rights, most_forbidden: 300)
  forbidden = problem.forbidden.keys().reversed()
  expect solve(rebuilt(problem, forbidden: forbidden)) == solve(problem)
}

test "the total is a plain solver's when a row is longer than a block of the scan" {
  problem = random_problem(each(3, 4), each(Scale.small, :wide_limit), 30, 270)
  expect solve(problem).total == plain_total(problem)
}

// A row's floors are worked out for 16,384 items at a time.
test "a few couriers find their orders all along a very long list" {
  set_time_limit(120s)
  orders = points(List.filled_by(40_000, at => 10 * at), 0)
  couriers = points(List.filled_by(40, at => 10_000 * at + 5003), 100)
  is_near = Requirement { left: 0, relation: :within(30_000), right: 0 }
  problem = Problem(couriers, orders, [by_distance], [is_near])
  answer = solve(problem)
  expect answer.pairs == List.filled_by(40, at => pair(at, 1000 * at + 500))
  expect ExtraCosts(problem, answer).of_left(39) == plain_extras(problem, answer, 39)
  expect solve(Problem(orders, couriers, [by_distance], [is_near])).total == 40 * 3
}

test "the extra cost of a pair includes rehousing the partners that it leaves" {
  problem = Problem(points([0, 4], 100), points([3, 7, 50], 20), [by_distance], [], [pair(1, 2)])
  extras = ExtraCosts(problem, solve(problem))
  expect extras.of_pair(pair(0, 0)) == 0
  expect extras.of_pair(pair(1, 0)) == (1 + 7) - (3 + 3)
  expect extras.of_pair(pair(0, 2)) == (50 + 1) - (3 + 3)
  expect extras.of_pair(pair(1, 2)) is none
}

test "extra costs are refused for an answer that isn't the best" {
  problem = Problem(points([0, 4], 100), points([3, 7], 100), [by_distance])
  greedy = Answer { ..solve(problem), pairs: [pair(0, 1), pair(1, 0)], total: 8 }
  expect ExtraCosts(problem, greedy) fails :prices_miss_total
}

test "extra costs are refused just as the checker refuses" (
  seed: u64,
  scale: Scale,
  lefts: Dozens,
  rights: Hundreds,
) {
  problem = random_problem(seed, scale, lefts + 1, rights + 1)
  var answer = solve(problem)

  // Moving an amount between two prices keeps their sum.
  pair = answer.pairs.first() else Pair { left: 0, right: 0 }
  amount = each(1, -1, scale.spread, 1 << 31, 1 << 62)
  answer.left_prices[pair.left] += amount
  answer.right_prices[each(pair.right, rights)] -= amount

  expected = {
    check(problem, answer)
    ""
  } catch flaw {
    "{flaw}"
  }

  found = {
    _ = ExtraCosts(problem, answer)
    ""
  } catch flaw {
    "{flaw}"
  }

  expect found == expected
}

test "extra costs work from any best answer, even one with a pair that saves nothing" {
  problem = Problem(points([0], 5), points([10, 13], 5), [by_distance])
  other = Answer { ..solve(problem), pairs: [pair(0, 0)], left_leftovers: [], right_leftovers: [1] }
  expect ExtraCosts(problem, other).of_left(0) == [some(0), some(3)]
}

test "every extra cost is exact" (seed: u64, scale: Scale, lefts: Few, rights: Few) {
  problem = random_problem(seed, scale, lefts, rights)
  answer = solve(problem)
  extras = ExtraCosts(problem, answer).all()
  expect extras.size == lefts
  for left, row in extras {
    expect row == plain_extras(problem, answer, left)
    expect row.size == rights
    for right, extra in row {
      expect extra.map(cost => answer.total + cost) == exhaustive_total(problem, pair(left, right))
    }
  }
}

test "an extra cost is a plain solver's" (seed: u64, scale: Scale, lefts: Dozens, rights: Dozens) {
  problem = random_problem(seed, scale, lefts + 1, rights + 1)
  answer = solve(problem)
  extras = ExtraCosts(problem, answer)
  for at in 0..3 {
    forced = pair(at * lefts / 2, (at * 7 + lefts) % (rights + 1))
    extra = extras.of_pair(forced)
    expect (extra is not none) == problem.allows(forced)
    if extra is some(cost) { expect answer.total + cost == plain_total(problem, forced) }
  }
}

test "crowded problems have a plain version's extra costs" (
  seed: u64,
  scale: Scale,
  lefts: Many,
  rights: Many,
) {
  set_time_limit(120s)
  problem = clustered_problem(seed, scale, lefts, rights)
  answer = solve(problem)
  extras = ExtraCosts(problem, answer)
  for left in [0, lefts - 1] {
    expect extras.of_left(left) == plain_extras(problem, answer, left)
  }
}

// `all` has a landmark for every 64 left items, up to 16 of them.
test "every extra cost of a problem with several landmarks is a plain version's" {
  set_time_limit(120s)
  seed = u64(each(0..6))
  (lefts, rights) = each((260, 250), (1030, 140))
  problem = if seed < 4 {
    clustered_problem(seed, Scale.all[Int(seed) + 2], lefts, rights)
  } else {
    random_problem(seed, :small, lefts, rights, most_forbidden: 3000)
  }

  answer = solve(problem)
  extras = ExtraCosts(problem, answer)
  expected = all_plain_extras(problem, answer)
  expect extras.all() == expected
  for left, row in expected { expect extras.of_left(left) == row }
}

test "amounts at the limit of either lane give exact extra costs" (
  seed: u64,
  lefts: Many,
  rights: Many,
) {
  set_time_limit(120s)
  problem = extreme_problem(seed, each(narrow_limit(), 3 * max_amount), lefts, rights)
  answer = solve(problem)
  expect ExtraCosts(problem, answer).all()[lefts / 2] == plain_extras(problem, answer, lefts / 2)
}

test "extra costs are the same from the most lopsided prices" (seed: u64, count: Dozens) {
  problem = extreme_problem(seed, each(narrow_limit(), 3 * max_amount), count, count)
  answer = solve(problem)
  shifted = with_prices_shifted(problem, answer, each(1, -1))
  expect ExtraCosts(problem, shifted).all() == all_plain_extras(problem, answer)
}

test "a crowded problem of several blocks has a plain solver's total" {
  set_time_limit(120s)
  problem = clustered_problem(3, each(Scale.small, :narrow_limit, :wide_limit), 140, 130)
  expect solve(problem).total == plain_total(problem)
}

test "a failure says which item is at fault" {
  bare = Item { attributes: [], penalty: 1 }
  refusal = {
    _ = Problem(points([0], 1), [bare], [by_distance])
    ""
  } catch e {
    "{e}"
  }

  expect refusal == "right item 0 has no attribute 0"
  expect "{Flaw.used_twice(:left, 4)}" == "left item 4 is in two pairs"
}

test "the refusal for large costs names every part of a cost" {
  expect "{InvalidProblem.costs_too_large}"
    == "these weights, attributes, entries and quotes could give a cost beyond ±100000000000000000"
}

test "a mismatch that no pair has may have any weight" {
  items = points(List.filled(140, 7), 5)
  term = Term { measure: :mismatch, left: 0, right: 0, weight: each(9, Int.min_value()) }
  problem = Problem(items, items, [term])
  answer = solve(problem)
  expect answer.total == 0 and ExtraCosts(problem, answer).of_pair(pair(0, 139)) == 0
}
