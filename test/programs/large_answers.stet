// Cross-checks every workload at a large size, and prints the six rounds' answers.

import pairing { ExtraCosts, Pair, Problem }
import parallel
import ../../problems/rounds { Round }
import ../../problems/workloads { Workload }

// It's odd, so that every vector loop has some items left at its end.
const item_count = 3001

fn main() {
  for workload in Workload.all { cross_check(workload) }
  for round in Round.all {
    problem = round.problem(1)
    answer = pairing.solve(problem)
    sum = round.sum_of_asked(ExtraCosts(problem, answer))
    Console.print("{round}: total {answer.total}, and the extra costs add up to {sum}")
  }
}

// Has the checker confirm the answer, and compares an extra cost with what solving again gives.
fn cross_check(workload: Workload) {
  problem = workload.problem(item_count)
  answer = pairing.solve(problem)
  pairing.check(problem, answer)

  extra_costs = ExtraCosts(problem, answer)
  if not agree(extra_costs) { panic("{workload}: `all` and `of_left` differ") }

  extras = extra_costs.of_left(0)
  right = extras.find_last_where(extra => extra is not none) else panic("item 0 has no partner")
  forced = Pair { left: 0, right }
  total = problem.cost(forced) + pairing.solve(without(problem, forced)).total
  if extras[right] != Int(total - answer.total) {
    panic("{workload}: an extra cost isn't what solving again gives")
  }
}

// `all` adds landmarks, so the two take different ways to each extra cost.
fn agree(extras: ExtraCosts) -> Bool {
  all = extras.all()
  parallel.filled_by(all.size, left => all[left] == extras.of_left(left)).all(is_same => is_same)
}

// The workloads list no forbidden pairs, so there are none to renumber.
fn without(problem: Problem, pair: Pair) -> Problem {
  var left = copy problem.left, right = copy problem.right
  _ = left.remove(pair.left)
  _ = right.remove(pair.right)
  Problem(left, right, problem.terms, problem.requirements)
}
