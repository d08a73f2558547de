// Times one large problem whose costs are in a table or in quotes, and says what memory it took.

import pairing { ExtraCosts }
import ../problems/listed { Listed }
import ./meter { peak_bytes }

fn main() -> u8 {
  [name] = Env.args() else return usage()
  shape = Listed.from_name(name.utf8_lossy()) else return usage()
  problem = shape.problem()
  start = Clock.monotonic()
  answer = pairing.solve(problem)
  solved = Clock.monotonic()
  peak = peak_bytes()
  extras = ExtraCosts(problem, answer)
  prepared = Clock.monotonic()
  _ = extras.of_left(0)
  asked = Clock.monotonic()
  Console.print(
    "{shape}: solve {(solved - start).ms()} ms and {peak / 1_000_000} MB,"
      + " prepare {(prepared - solved).ms()} ms, ask {(asked - prepared).ms()} ms,"
      + " {peak_bytes() / 1_000_000} MB in all"
  )
  0
}

fn usage() -> u8 {
  Log.line("usage: listed SHAPE")
  2
}
