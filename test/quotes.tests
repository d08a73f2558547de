import pairing { InvalidProblem, Pair, Problem, Table, check, max_amount, solve }
import ./callers/example { workers_and_jobs }
import ./helpers/basics { Dozens, Few, pair, points, quote, rebuilt }
import ./helpers/checks {
  expect_exhaustive_answers, expect_plain_answers, expect_same_answers, extra_costs,
}
import ./helpers/examples { couple, town }
import ./helpers/samples {
  Scale, as_quotes, extreme_problem, narrow_limit, quoted_problem, random_problem,
}

test "a quote is added to its pair's cost, but can't bring in a pair that's ruled out" {
  earlier = solve(workers_and_jobs())
  expect earlier.pairs == [pair(0, 0), pair(1, 1)] and earlier.total == 160

  quotes = [quote(1, 0, -30), quote(0, 2, -1000)]
  problem = rebuilt(workers_and_jobs(), quotes: quotes)
  expect solve(problem).pairs == [pair(0, 1), pair(1, 0)] and solve(problem).total == 150
  expect extra_costs(problem) == [[10, 0, none], [0, 10, none]]
  expect check(problem, earlier) fails :prices_above_cost(Pair { left: 1, right: 0 })
  expect not problem.allows(pair(0, 2)) and problem.cost(pair(0, 2)) == 50 - 1000

  stricter = rebuilt(problem, forbidden: [pair(1, 0)])
  expect solve(stricter).total == 160
  expect extra_costs(stricter) == [[0, 210, none], [none, 0, none]]
}

test "with quoted pairs only, a pair needs a quote, which may be 0" {
  quotes = [quote(0, 0, 0), quote(1, 0, 5), quote(1, 1, 1), quote(1, 2, -50)]
  problem = rebuilt(town(), quotes: quotes, quoted_only: true)
  expect solve(problem).pairs == [pair(0, 0), pair(1, 1)] and solve(problem).total == 149
  expect extra_costs(problem) == [[0, none, none], [62, 0, none]]
  expect problem.cost(pair(1, 2)) == -50
  expect check(problem, solve(town())) fails :forbidden_pair(Pair { left: 0, right: 2 })

  unquoted = solve(rebuilt(town(), quotes: [], quoted_only: true))
  expect unquoted.pairs.is_empty() and unquoted.total == 300
}

test "a quote can't name a missing item, or a pair that has one already" {
  (no_left, no_right) = ([quote(2, 0, 5)], [quote(0, 3, 5)])
  expect rebuilt(town(), quotes: no_left) fails :no_such_quoted_pair(Pair { left: 2, right: 0 })
  expect rebuilt(town(), quotes: no_right) fails :no_such_quoted_pair(Pair { left: 0, right: 3 })
  twice = [quote(0, 1, 5), quote(1, 1, 5), quote(0, 1, each(5, 6))]
  expect rebuilt(town(), quotes: twice) fails :quoted_twice(Pair { left: 0, right: 1 })
  expect "{InvalidProblem.quoted_twice(pair(0, 1))}" == "the pair (0, 1) is quoted twice"
  expect "{InvalidProblem.no_such_quoted_pair(pair(2, 0))}"
    == "the quote for (2, 0) names a missing item"
}

test "the bound on costs adds the largest quote by size, once" {
  dear = couple([Table([[49_999_999_999_999_995]], 0, 0, weight: 2)])
  answer = solve(rebuilt(dear, quotes: [quote(0, 0, 10)]))
  expect answer.pairs == [pair(0, 0)] and answer.total == max_amount
  expect rebuilt(dear, quotes: [quote(0, 0, -11)]) fails :costs_too_large

  free = Problem(points([0, 0], 1), points([0, 0], 1), [])
  expect solve(rebuilt(free, quotes: [quote(0, 0, -max_amount), quote(1, 1, -max_amount)])).total
    == -2 * max_amount
  beyond = quote(0, 0, each(max_amount + 1, Int.min_value()))
  expect rebuilt(free, quotes: [beyond]) fails :costs_too_large
}

// The plain solvers take each pair's cost from the package, so this works them out again.
test "each pair's cost, and whether it's allowed, come from its parts" (
  seed: u64,
  scale: Scale,
  lefts: Few,
  rights: Few,
) {
  bare = random_problem(seed, scale, lefts, rights)
  problem = quoted_problem(seed, scale, lefts, rights)
  for left, own in problem.left {
    for right, other in problem.right {
      made = pair(left, right)
      quoted = problem.quotes.filter(one => one.pair == made)
      var cost = bare.cost(made) + quoted.sum(one => one.amount)
      var is_allowed = bare.allows(made) and not (problem.quoted_only and quoted.is_empty())
      for table in problem.tables {
        entry = table.rows[own.attributes[table.left]][other.attributes[table.right]]
        if entry is some(amount) { cost += table.weight * amount } else { is_allowed = false }
      }

      expect problem.cost(made) == cost and problem.allows(made) == is_allowed
    }
  }
}

test "with quotes, no pairing is cheaper and every extra cost is exact" (
  seed: u64,
  scale: Scale,
  lefts: Few,
  rights: Few,
) {
  expect_exhaustive_answers(quoted_problem(seed, scale, lefts, rights))
}

test "with quotes in any order, the answers are a plain solver's" (
  seed: u64,
  scale: Scale,
  lefts: Dozens,
  rights: Dozens,
) {
  set_time_limit(120s)
  problem = quoted_problem(seed, scale, lefts, rights)
  expect_plain_answers(problem)
  expect solve(rebuilt(problem, quotes: problem.quotes.reversed())) == solve(problem)
}

test "with quotes, a problem of several blocks has a plain solver's answers" {
  set_time_limit(120s)
  (lefts, rights) = each((130, 150), (150, 130))
  expect_plain_answers(
    quoted_problem(u64(each(0..4)), each(Scale.small, :wide_limit), lefts, rights)
  )
}

test "quotes of a formula's costs give its answers, right up to either lane's limit" (
  seed: u64,
  lefts: Dozens,
  rights: Dozens,
) {
  set_time_limit(120s)
  problem = extreme_problem(seed, each(narrow_limit(), 3 * max_amount), 2 * lefts, 2 * rights)
  expect_same_answers(as_quotes(problem), problem)
}
