// Uses a table and quotes. As for no_guards.stet, slow/programs.sh adds
// `must only panic explicitly`.

import pairing { ExtraCosts, Item, Pair, Problem, Quote, Table }
import ./example { print_row }

fn main() {
  // A caller may give a table that it has kept another weight.
  roads = Table([[4, 9, 7], [3, 20, none]], left: 0, right: 0)
  problem = Problem(
    [0, 1].map(zone => Item { attributes: [zone], penalty: 0 }),
    [0, 1, 2].map(zone => Item { attributes: [zone], penalty: 100 }),
    [],
    tables: [Table { ..roads, weight: 2 }],
    quotes: [quote(0, 0, 0), quote(1, 0, 5), quote(1, 1, 1), quote(1, 2, -50)],
    quoted_only: true,
  )

  answer = pairing.solve(problem)
  Console.print("total {answer.total}")
  extras = ExtraCosts(problem, answer)
  for left in 0..problem.left.size { print_row(left, extras.of_left(left)) }
}

fn quote(left: Size, right: Size, amount: Int) -> Quote {
  Quote { pair: Pair { left, right }, amount }
}
