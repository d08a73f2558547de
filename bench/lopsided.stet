// Draws a problem whose lists have any lengths, and any share of whose pairs is forbidden. It's
// solved in one run, which prints the answer, and its extra costs are measured in another, which
// reads that. So the peak from solving hides none of their memory. test/lopsided.sh runs both for
// each seed.

import io
import pairing { Answer, Item, Measure, Pair, Problem, Term }
import random
import ./promise

const lengths: List<(Size, Size)> = [
  (2, 100_000),
  (16, 100_000),
  (40, 60_000),
  (100, 30_000),
  (300, 10_000),
  (2000, 2000),
]

// How a list's items lie. Two that are in line match closely, so each item has one best partner.
type Layout = in_line | scattered | alike

fn main() -> u8 {
  [argument, run] = Env.args() else return usage()
  (problem, forbidden) = drawn(argument.to_u64() else return usage())
  if run == "solve" {
    print(pairing.solve(problem))
    return 0
  }

  extras = promise.extra_costs_within(problem, read_answer()) else return 1

  // Had this list been dropped any sooner, the peak from making it would hide as much again.
  u8(forbidden.any(pair => pair.left == 1 and extras[pair.right] is not none))
}

fn drawn(seed: u64) -> (Problem, List<Pair>) {
  var rng = random.new(seed)
  (short, long) = lengths[Int(seed) / 2 % lengths.size]
  (lefts, rights) = if seed % 2 == 0 { (short, long) } else { (long, short) }
  penalties = [(1_000_000_000, 0), (0, 1_000_000_000), (1_000_000_000, 1_000_000_000), (20, 20)]
  (left_penalty, right_penalty) = penalties[rng.below(penalties.size)]
  (left, right) = (items(edit rng, lefts, left_penalty), items(edit rng, rights, right_penalty))
  measure = [Measure.distance, :distance, :squared_distance, :mismatch, :product][rng.below(5)]
  terms = List.filled_by(1 + rng.below(2), axis => Term { measure, left: axis, right: axis })

  sixteenths = [0, 0, 8, 15, 16][rng.below(5)]
  var forbidden = List<Pair>()
  forbidden.reserve(lefts * rights * sixteenths / 15)
  for at in 0..lefts * rights {
    if rng.below(16) < sixteenths {
      forbidden.push(Pair { left: at / rights, right: at % rights })
    }
  }

  (Problem(left, right, terms, forbidden: forbidden), forbidden)
}

fn items(edit rng: random.Rng, count: Size, penalty: Int) -> List<Item> {
  layout = [Layout.in_line, :in_line, :scattered, :alike][rng.below(4)]
  List.filled_by(count, at => Item {
    attributes: match layout {
      :in_line => [at % 10_000, at * 7 % 100]
      :scattered => [rng.below(10_000), rng.below(10_000)]
      :alike => [0, 0]
    },
    penalty,
  })
}

fn print(answer: Answer) {
  print_line(answer.pairs.map(pair => pair.left))
  print_line(answer.pairs.map(pair => pair.right))
  print_line(answer.left_leftovers)
  print_line(answer.right_leftovers)
  print_line(answer.left_prices)
  print_line(answer.right_prices)
}

fn print_line<T: Shown>(numbers: [T]) { Console.print(numbers.map(number => "{number}").join(" ")) }

fn read_answer() -> Answer {
  var lines = List<List<Int>>()
  io.each_stdin_line(line => {
    lines.push(line.words().map(word => word.to_int() else panic("an answer is all numbers")))
  })

  Answer {
    pairs: List.filled_by(lines[0].size, at => Pair { left: lines[0][at], right: lines[1][at] }),
    left_leftovers: lines[2].map(item => Size(item)),
    right_leftovers: lines[3].map(item => Size(item)),
    total: (lines[4] + lines[5]).sum(price => i128(price)),
    left_prices: lines[4],
    right_prices: lines[5],
  }
}

fn usage() -> u8 {
  Log.line("usage: lopsided SEED solve | lopsided SEED measure")
  2
}
