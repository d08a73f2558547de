import ../model/checker { Answer }
import ../model/formulas { Term }
import ../model/items { Item, max_amount }
import ../model/lane { is_narrow }
import ../test/helpers/basics { Dozens }
import ../test/helpers/plain { plain_extras }
import ../test/helpers/samples {
  Scale, clustered_problem, extreme_problem, narrow_limit, pinned_problem, random_problem,
  with_pins, with_prices_shifted,
}
import ./slacks { Slacks }
import ./solver { find_answer }

fn extras_in<N: Lane>(swaps: Swaps, left: Size) -> List<Int?> {
  Slacks<N>.new(swaps).plus(left, Direct<N>.new(swaps.problem).distances_from(swaps, left))
}

fn expect_plain_extras(problem: Problem, answer: Answer) {
  swaps = Swaps(problem, answer)
  for left in [0, problem.left.size / 2, answer.left_leftovers.first() else 0] {
    found = if is_narrow(problem) {
      extras_in<i32>(swaps, left)
    } else {
      extras_in<Int>(swaps, left)
    }

    expect found == plain_extras(problem, answer, left)
  }
}

test "a direct search gives a plain version's extra costs" (
  seed: u64,
  scale: Scale,
  lefts: Dozens,
  rights: Dozens,
) {
  problem = random_problem(seed, scale, lefts + 1, rights)
  expect_plain_extras(problem, find_answer(problem))
}

test "a direct search is exact in a crowded problem of several blocks" {
  set_time_limit(120s)
  (lefts, rights) = each((300, 140), (140, 300))
  problem = clustered_problem(u64(each(0..3)), each(Scale.small, :wide_limit), lefts, rights)
  expect_plain_extras(problem, find_answer(problem))
}

test "a direct search is exact at the limit of either lane, from any prices" (
  seed: u64,
  lefts: Dozens,
  rights: Dozens,
) {
  set_time_limit(120s)
  problem = extreme_problem(seed, each(narrow_limit(), 3 * max_amount), lefts + 1, rights)
  expect_plain_extras(problem, with_prices_shifted(problem, find_answer(problem), each(0, 1, -1)))
}

test "a direct search keeps the pins" (seed: u64, scale: Scale, lefts: Dozens, rights: Dozens) {
  set_time_limit(120s)
  problem = if each(true, false) {
    pinned_problem(seed, scale, lefts + 1, rights)
  } else {
    with_pins(extreme_problem(seed, each(narrow_limit(), 3 * max_amount), lefts + 1, rights), seed)
  }

  expect_plain_extras(problem, with_prices_shifted(problem, find_answer(problem), each(0, 1, -1)))
}

test "distances that a pair's edge would shorten are noticed" {
  items = [0, 4].map(place => Item { attributes: [place], penalty: 100 })
  problem = Problem(items, items, [Term { measure: :distance, left: 0, right: 0 }])
  swaps = Swaps(problem, find_answer(problem))
  var distances = Direct<i32>.new(problem).distances_from(swaps, 0)
  expect fit_every_pair(swaps, distances)
  distances[1] += 1
  expect not fit_every_pair(swaps, distances)
}
