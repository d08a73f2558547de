// Asks for every extra cost at once.

import pairing { ExtraCosts }
import ./example { print_row, workers_and_jobs }

fn main() {
  problem = workers_and_jobs()
  for worker, extras in ExtraCosts(problem, pairing.solve(problem)).all() {
    print_row(worker, extras)
  }
}
