// Makes each call that needs its items to exist, where it's plain that they do. slow/programs.sh
// adds `must only panic explicitly`, which in this folder would cover the package's own code too.

import pairing { ExtraCosts, Pair }
import ./example { print_row, workers_and_jobs }

fn main() {
  problem = workers_and_jobs()
  extras = ExtraCosts(problem, pairing.solve(problem))
  for left in 0..problem.left.size {
    print_row(left, extras.of_left(left))
    for right in 0..problem.right.size {
      pair = Pair { left, right }
      if problem.allows(pair) and extras.of_pair(pair) is some(extra) {
        Console.print("job {right} costs {problem.cost(pair)}, and would add {extra}")
      }
    }
  }
}
