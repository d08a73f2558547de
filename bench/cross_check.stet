// Solves every workload at a large size, has the checker confirm each answer, and compares an extra
// cost with what solving again gives. test/large.sh runs it.

import pairing { ExtraCosts, Pair, Problem }
import parallel
import ./workloads { Workload }

// It's odd, so that every vector loop has some items left at its end.
const item_count = 3001

fn main() -> u8 {
  for workload in Workload.all {
    problem = workload.problem(item_count)
    answer = pairing.solve(problem)
    pairing.check(problem, answer)

    extra_costs = ExtraCosts(problem, answer)
    if not agree(extra_costs) {
      Log.line("{workload}: `all` and `of_left` differ")
      return 1
    }

    extras = extra_costs.of_left(0)
    right = extras.find_last_where(extra => extra is not none) else panic("item 0 has no partner")
    forced = Pair { left: 0, right }
    total = problem.cost(forced) + pairing.solve(without(problem, forced)).total
    if extras[right] != Int(total - answer.total) {
      Log.line("{workload}: an extra cost isn't what solving again gives")
      return 1
    }
  }

  0
}

// `all` adds landmarks, so the two take different ways to each extra cost.
fn agree(extras: ExtraCosts) -> Bool {
  all = extras.all()
  parallel.filled_by(all.size, left => all[left] == extras.of_left(left)).all(is_same => is_same)
}

// The workloads list no forbidden pairs, so there are none to renumber.
fn without(problem: Problem, pair: Pair) -> Problem {
  var left = copy problem.left, right = copy problem.right
  _ = left.remove(pair.left)
  _ = right.remove(pair.right)
  Problem(left, right, problem.terms, problem.requirements)
}
