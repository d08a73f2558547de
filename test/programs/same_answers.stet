// Prints a hash of all that the package says about each workload, down to its prices.

import pairing { ExtraCosts }
import ../../problems/workloads { Workload }

fn main() {
  for workload in Workload.all {
    problem = workload.problem(1100)
    answer = pairing.solve(problem)
    var hash = 0
    for pair in answer.pairs { hash = mixed(mixed(hash, pair.left), pair.right) }
    for price in answer.left_prices + answer.right_prices { hash = mixed(hash, price) }
    for row in ExtraCosts(problem, answer).all() {
      for extra in row { hash = mixed(hash, extra else -1) }
    }

    Console.print("{workload}: {hash}")
  }
}

fn mixed(hash: Int, number: Int) -> Int { hash *% 1_000_003 +% number }
