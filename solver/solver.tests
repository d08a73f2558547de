import ../model/checker { check }
import ../tests/plain { plain_total }
import ../tests/samples { Scale, random_problem }

type Dozens = Int where 0 <= it <= 40

test "the auction doesn't change the total" (
  seed: u64,
  scale: Scale,
  lefts: Dozens,
  rights: Dozens,
) {
  problem = random_problem(seed, scale, lefts, rights)
  answer = find_answer(problem, most_without_auction: each(0, 1000))
  expect answer.total == plain_total(problem)
  expect check(problem, answer) succeeds
}

test "the auction leads to the best answer when a row is longer than a block" {
  problem = random_problem(each(3, 4), each(Scale.small, :wide_limit), 270, 280)
  expect check(problem, find_answer(problem, most_without_auction: each(0, 1000))) succeeds
}
