// Times the six rounds. The totals go to standard output, so that two builds can be compared, and
// the times go to standard error.

import pairing { ExtraCosts }
import ../problems/rounds { Round }

fn main() {
  seed = Env.args().first()?.to_u64() else 1
  start = Clock.monotonic()
  for round in Round.all { play(round, seed) }
  Log.line("in all {(Clock.monotonic() - start).ms()} ms")
}

fn play(round: Round, seed: u64) {
  start = Clock.monotonic()
  problem = round.problem(seed)
  described = Clock.monotonic()
  answer = pairing.solve(problem)
  solved = Clock.monotonic()
  (total, unpaired) = (answer.total, answer.right_leftovers.size)
  extras = ExtraCosts(problem, answer)
  prepared = Clock.monotonic()
  sum = round.sum_of_asked(extras)
  asked = Clock.monotonic()
  Console.print("{round}: total {total}, and the extra costs add up to {sum}")
  Log.line(
    "{round}: describe {(described - start).micros()} us, solve {(solved - described).micros()} us, prepare {(prepared - solved).micros()} us, ask {(asked - prepared).micros()} us, {unpaired} unserved"
  )
}
