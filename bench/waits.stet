// Solves one of the owner's large problems that once took minutes, and fails if that took more than
// a few seconds for each of four cores. test/waits.sh runs this for each shape.

import pairing { ExtraCosts, Item, Pair, Problem, Requirement, Table, Term }
import ./stopwatch

// These have a charge for lateness, and one item that gets no partner.
type Shape = blank_row | cheap_blank_row | odd_left | odd_right | forbidden_left | missing_left

const item_count = 5000
const most_time = 20s

fn main() -> u8 {
  [name] = Env.args() else return usage()
  shape = Shape.from_name(name.utf8_lossy()) else return usage()
  problem = shape.problem()
  (start, used_before) = (Clock.monotonic(), stopwatch.used())
  answer = pairing.solve(problem)
  used = stopwatch.used() - used_before
  Log.line("{shape}: {(Clock.monotonic() - start).ms()} ms, and {used.ms()} ms of processor time")

  Console.print("{shape}: {answer.pairs.size} pairs, total {answer.total}")
  if shape is :blank_row {
    extra = ExtraCosts(problem, answer).of_pair(Pair { left: 1, right: 2 })
    Console.print("{answer.left_leftovers} left over, and (1, 2) would add {extra else -1}")
  }

  u8(used > most_time)
}

fn Shape.problem(self) -> Problem {
  match self {
    :blank_row => late_by_table(1_000_000, 10_000_000_000)
    :cheap_blank_row => late_by_table(100, 1_000_000)
    :odd_left => late(in_line(odd: 0), in_line())
    :odd_right => late(in_line(), in_line(odd: item_count - 1))
    :forbidden_left => {
      late(in_line(), in_line(), List.filled_by(item_count, right => Pair { left: 0, right }))
    }
    :missing_left => late(in_line()[1..], in_line())
  }
}

fn in_line(odd: Size? = none, penalty: Int = 10_000_000_000) -> List<Item> {
  List.filled_by(item_count, at => Item { attributes: [at, Int(at == odd)], penalty })
}

fn late(left: [Item], right: [Item], forbidden: [Pair] = []) -> Problem {
  lateness = Term { measure: :shortfall, left: 0, right: 0, weight: 1_000_000 }
  Problem(left, right, [lateness], [Requirement { left: 1, relation: :equal, right: 1 }], forbidden)
}

fn late_by_table(weight: Int, penalty: Int) -> Problem {
  rows = List.filled_by(item_count, i => List<Int?>.filled_by(item_count, j => {
    if i == 0 { none } else { some(max(j - i, 0)) }
  }))

  items = in_line(penalty: penalty)
  Problem(items, items, [], tables: [Table(rows, 0, 0, weight)])
}

fn usage() -> u8 {
  Log.line("usage: waits SHAPE")
  2
}
