// Solves a problem, has the answer checked and asks about single pairs.

import pairing { Pair }
import ./example { workers_and_jobs }

fn main() {
  problem = workers_and_jobs()
  pairing.check(problem, pairing.solve(problem))
  Console.print("accepted")

  easy = Pair { left: 0, right: 1 }
  Console.print("worker 0 on job 1 costs {problem.cost(easy)}, allowed: {problem.allows(easy)}")
  Console.print("worker 0 on job 2, allowed: {problem.allows(Pair { left: 0, right: 2 })}")
}
