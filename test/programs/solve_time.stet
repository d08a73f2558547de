// Solves one large problem that has many ties, and fails if that takes far longer than it should.
// Give it one core, since a core that waits for the others uses time too.

import pairing { Answer, ExtraCosts, Pair, Problem }
import ../../bench/meter { processor_time }
import ../../problems/patterns { Pattern }
import ../../problems/ties { Ties }

// That's a few seconds for each of four cores.
const most_time_for_ties = 20s

// It's about three times what the slowest of them takes.
const most_time_for_patterns = 6s

fn main() -> u8 {
  match Env.args().map(argument => argument.utf8_lossy()) {
    ["ties", name] => try_ties(Ties.from_name(name) else return usage())
    ["pattern", name, number] => {
      pattern = Pattern.from_name(name) else return usage()
      seed = number.to_u64() else return usage()
      _ = solve_within(most_time_for_patterns, "{pattern} {seed}", pattern.problem(seed))
    }
    else => return usage()
  }

  0
}

fn usage() -> u8 {
  Log.line("usage: solve_time ties NAME | pattern NAME SEED")
  2
}

fn solve_within(most_time: Duration, name: LogLine, problem: Problem) -> Answer {
  before = processor_time()
  answer = pairing.solve(problem)
  used = processor_time() - before
  Log.line("{name}: {used.ms()} ms of processor time")
  if used > most_time { panic("that's longer than {most_time}") }
  answer
}

fn try_ties(ties: Ties) {
  problem = ties.problem()
  answer = solve_within(most_time_for_ties, "{ties}", problem)
  Console.print("{ties}: {answer.pairs.size} pairs, total {answer.total}")
  if ties is :blank_row {
    extra = ExtraCosts(problem, answer).of_pair(Pair { left: 1, right: 2 })
    Console.print("{answer.left_leftovers} left over, and (1, 2) would add {extra else -1}")
  }

  if ties is :one_courier_out {
    Console.print("left item 0 has right item {answer.pairs[0].right}")
  }
}
