// Asks for extra costs with an answer whose total has been changed.

import pairing { Answer, ExtraCosts }
import ./example { workers_and_jobs }

fn main() {
  problem = workers_and_jobs()
  answer = Answer { ..pairing.solve(problem), total: 159 }
  _ = ExtraCosts(problem, answer) catch flaw { return Console.print("refused: {flaw}") }
  Console.print("accepted")
}
