// Solves one of the owner's problems whose extra costs once took too much memory, and fails if they
// still do. A process only has one peak, so test/overruns.sh runs this for each shape.

import pairing { Item, Pair, Problem, Term }
import ./promise

type Shape = long_right | long_left | half_forbidden

fn main() -> u8 {
  [name] = Env.args() else return usage()
  shape = Shape.from_name(name.utf8_lossy()) else return usage()
  problem = shape.problem()
  answer = pairing.solve(problem)
  extras = promise.extra_costs_within(problem, answer) else return 1
  chosen = match shape {
    :long_right => [0, extras.size - 1].map(right => extras[right])
    :long_left => Set.of(extras).keys()
    :half_forbidden => copy extras[..3]
  }

  shown = chosen.map(extra => if extra is some(cost) { "{cost}" } else { "none" })
  Console.print("{shape}: total {answer.total}, extra costs {shown.join(", ")}")
  0
}

fn Shape.problem(self) -> Problem {
  match self {
    :long_right => Problem(in_line(100, 1_000_000_000), in_line(200_000, 0), distances(1))
    :long_left => {
      left = List.filled_by(1_000_000, at => {
        Item { attributes: [7919 * at % 10_007, 4001 * at % 10_009], penalty: 1_000_000_000 }
      })

      Problem(
        left,
        List.filled(32, Item { attributes: [0, 0], penalty: 1_000_000_000 }),
        distances(2),
      )
    }
    :half_forbidden => {
      (left, right) = (scattered(7919), scattered(4001))
      forbidden = List.filled_by(4000 * 2000, at => {
        Pair { left: at / 2000, right: 2 * (at % 2000) + at / 2000 % 2 }
      })

      Problem(left, right, distances(1), forbidden: forbidden)
    }
  }
}

fn in_line(count: Size, penalty: Int) -> List<Item> {
  List.filled_by(count, at => Item { attributes: [at], penalty })
}

fn scattered(stride: Int) -> List<Item> {
  List.filled_by(4000, at => Item { attributes: [stride * at % 10_007], penalty: 10_000 })
}

fn distances(axis_count: Size) -> List<Term> {
  List.filled_by(axis_count, axis => Term { measure: :distance, left: axis, right: axis })
}

fn usage() -> u8 {
  Log.line("usage: overruns SHAPE")
  2
}
