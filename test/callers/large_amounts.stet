// Asks for one worker's extra costs, with amounts that don't fit in 32 bits.

import pairing { ExtraCosts }
import ./example { print_row, workers_and_jobs }

fn main() {
  problem = workers_and_jobs(weight: 10_000_000_000, penalty: 100_000_000_000)
  answer = pairing.solve(problem)
  Console.print("total {answer.total}")
  print_row(1, ExtraCosts(problem, answer).of_left(1))
}
