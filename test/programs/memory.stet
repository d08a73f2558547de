// Works out some of one large problem's extra costs, and fails if they take more memory than
// README.md promises.

import io
import pairing { Answer, ExtraCosts, Pair, Problem }
import ../../bench/meter { peak_bytes }
import ../../problems/lopsided { Extreme }
import ../../problems/matched { Form }

const bytes_a_pair = 8
const bytes_an_item = 1000
const bytes_an_entry = 9
const bytes_a_quote = 24

fn main() -> u8 {
  match Env.args().map(argument => argument.utf8_lossy()) {
    ["matched", seed, form] => {
      problem = if seed == "same_ids" {
        matched.same_ids()
      } else {
        matched.drawn(seed.to_u64() else return usage())
      }

      try_matched((Form.from_name(form) else return usage()).of(problem))
    }
    ["extreme", name] => try_extreme(Extreme.from_name(name) else return usage())
    ["solve_lopsided", seed] =>
      print(pairing.solve(lopsided.drawn(seed.to_u64() else return usage()).0))
    ["lopsided", seed] => try_lopsided(seed.to_u64() else return usage())
    else => return usage()
  }

  0
}

fn usage() -> u8 {
  Log.line("usage: memory matched SEED FORM | extreme NAME | solve_lopsided SEED | lopsided SEED")
  2
}

// Returns these left items' extra costs, and fails if they raised the peak by more than is
// promised.
fn extra_costs_within_promise(problem: Problem, answer: Answer, lefts: [Size]) -> List<List<Int?>> {
  before = peak_bytes()
  extras = ExtraCosts(problem, answer)
  rows = lefts.map(left => extras.of_left(left))
  item_bytes = bytes_an_item * (problem.left.size + problem.right.size)
  check_use(
    "the extra costs",
    peak_bytes() - before,
    pair_bytes(problem) + item_bytes + quote_bytes(problem),
  )
  rows
}

fn pair_bytes(problem: Problem) -> Int { bytes_a_pair * problem.left.size * problem.right.size }
fn quote_bytes(problem: Problem) -> Int { bytes_a_quote * problem.quotes.size }

fn table_bytes(problem: Problem) -> Int {
  bytes_an_entry * problem.tables.sum(table => table.rows.sum(row => row.size))
}

fn check_use(subject: LogLine, used: Int, allowed: Int) {
  Log.line("{subject} took {used / 1_000_000} MB, of {allowed / 1_000_000} allowed")
  if used > allowed { panic("that's too much memory") }
}

fn try_matched(problem: Problem) {
  _ = extra_costs_within_promise(problem, pairing.solve(problem), [0, problem.left.size / 3])

  // The peak from solving hides some of that rise, so the whole run has a limit too. It has room
  // for the caller's table or quotes, and for one copy of them.
  given_bytes = table_bytes(problem) + quote_bytes(problem)
  check_use("the whole run", peak_bytes(), pair_bytes(problem) + 2 * given_bytes)
}

fn try_extreme(extreme: Extreme) {
  problem = extreme.problem()
  answer = pairing.solve(problem)
  extras = extra_costs_within_promise(problem, answer, [1])[0]
  chosen = match extreme {
    :long_right => [0, extras.size - 1].map(right => extras[right])
    :long_left => Set.of(extras).keys()
    :half_forbidden => copy extras[..3]
  }

  shown = chosen.map(extra => if extra is some(cost) { "{cost}" } else { "none" })
  Console.print("{extreme}: total {answer.total}, extra costs {shown.join(", ")}")
}

// This reads the answer that another run printed, so the peak from solving hides nothing.
fn try_lopsided(seed: u64) {
  (problem, forbidden) = lopsided.drawn(seed)
  extras = extra_costs_within_promise(problem, read_answer(), [1])[0]

  // Had this list been dropped any sooner, the peak from making it would hide as much again.
  if forbidden.any(pair => pair.left == 1 and extras[pair.right] is not none) {
    panic("a forbidden pair has an extra cost")
  }
}

fn print(answer: Answer) {
  print_line(answer.pairs.map(pair => pair.left))
  print_line(answer.pairs.map(pair => pair.right))
  print_line(answer.left_leftovers)
  print_line(answer.right_leftovers)
  print_line(answer.left_prices)
  print_line(answer.right_prices)
}

fn print_line<T: Shown>(numbers: [T]) { Console.print(numbers.map(number => "{number}").join(" ")) }

fn read_answer() -> Answer {
  var lines = List<List<Int>>()
  io.each_stdin_line(line => {
    lines.push(line.words().map(word => word.to_int() else panic("an answer is all numbers")))
  })

  Answer {
    pairs: List.filled_by(lines[0].size, at => Pair { left: lines[0][at], right: lines[1][at] }),
    left_leftovers: lines[2].map(item => Size(item)),
    right_leftovers: lines[3].map(item => Size(item)),
    total: (lines[4] + lines[5]).sum(price => i128(price)),
    left_prices: lines[4],
    right_prices: lines[5],
  }
}
