// Solves one large problem whose costs are in a table or in quotes, asks for some extra costs, and
// fails if the whole run took 1 GB.

import pairing { ExtraCosts }
import ../../bench/meter { peak_bytes }
import ../../problems/listed { Listed }

const most_bytes = 1_000_000_000

fn main() -> u8 {
  [name] = Env.args() else return usage()
  shape = Listed.from_name(name.utf8_lossy()) else return usage()
  problem = shape.problem()
  answer = pairing.solve(problem)
  _ = ExtraCosts(problem, answer).of_left(0)

  Console.print("{shape}: total {answer.total}")
  if not problem.pinned.is_empty() { Console.print("{shape}: {answer.pairs.size} pairs") }
  Log.line("{shape}: {peak_bytes() / 1_000_000} MB")
  u8(peak_bytes() >= most_bytes)
}

fn usage() -> u8 {
  Log.line("usage: tables_and_quotes SHAPE")
  2
}
