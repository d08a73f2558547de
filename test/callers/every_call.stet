// Makes every public call, and so reaches all of the package that any program can. It draws
// problems with small and large amounts, and compares each extra cost with solving again.

// README.md says that no call runs forever, so a program may ask for that too.
must terminate

import pairing {
  ExtraCosts, Item, Measure, Pair, Problem, Quote, Requirement, Table, Term, max_amount,
}
import random

// The longest right list takes more than one block of the vector loops.
const shapes: List<(Size, Size)> = [(0, 2), (1, 1), (6, 9), (9, 6), (3, 300)]

// No measure of two attributes is over 100, so the last weight lets costs reach their limit.
const weights: List<Int> = [1, 1000, 10_000_000_000, max_amount / 100]

fn main() {
  var rng = random.new(1), count = 0
  for measure in Measure.all {
    for weight in weights {
      for (lefts, rights) in shapes {
        problem = Problem(
          draw_items(edit rng, lefts, weight),
          draw_items(edit rng, rights, weight),
          [Term { measure, left: 0, right: 0, weight }],
          [Requirement { left: 1, relation: :within(6), right: 1 }],
          List.filled_by(lefts, left => Pair { left, right: rng.below(rights) }),
        )

        count += confirm_extra_costs(problem)
      }
    }
  }

  for weight in weights {
    for (lefts, rights) in shapes {
      for quoted_only in [false, true] {
        problem = draw_listed(edit rng, lefts, rights, weight, quoted_only)
        count += confirm_extra_costs(problem) + confirm_extra_costs(with_pins(problem))
      }
    }
  }

  // Two lists that are the same take the extra costs' other way, with no network.
  twins = List.filled_by(80, _ => {
    Item { attributes: List.filled_by(8, _ => rng.below(1000)), penalty: 10_000 }
  })

  terms = List.filled_by(8, at => Term { measure: :distance, left: at, right: at })
  matched = Problem(twins, twins, terms)
  count += confirm_extra_costs(matched) + confirm_extra_costs(with_pins(matched))
  Console.print("{count} extra costs are exact")
}

fn draw_items(edit rng: random.Rng, count: Size, weight: Int) -> List<Item> {
  List.filled_by(count, _ => Item {
    attributes: [rng.below(11), rng.below(11)],
    penalty: rng.below(30 * weight),
  })
}

// A problem with a table that has some blanks, and a quote for every other pair.
fn draw_listed(
  edit rng: random.Rng,
  lefts: Size,
  rights: Size,
  weight: Int,
  quoted_only: Bool,
) -> Problem {
  rows = List.filled_by(11, _ => List.filled_by(11, _ => {
    if rng.below(5) == 0 { none } else { some(rng.below(50) - 10) }
  }))

  quotes = List.filled_by(lefts * rights / 2, at => Quote {
    pair: Pair { left: 2 * at / rights, right: 2 * at % rights },
    amount: (rng.below(100) - 50) * weight,
  })

  Problem(
    draw_items(edit rng, lefts, weight),
    draw_items(edit rng, rights, weight),
    [Term { measure: :distance, left: 0, right: 0, weight }],
    tables: [Table(rows, 0, 1, weight)],
    quotes: quotes,
    quoted_only: quoted_only,
  )
}

// Pins every third left item to the right item after its own position, if that's allowed.
fn with_pins(problem: Problem) -> Problem {
  count = min(problem.left.size, problem.right.size) / 3
  pairs = List.filled_by(count, at => Pair { left: 3 * at, right: 3 * at + 1 })
  Problem(
    problem.left,
    problem.right,
    problem.terms,
    problem.requirements,
    problem.forbidden.keys(),
    problem.tables,
    problem.quotes,
    problem.quoted_only,
    pairs.filter(pair => problem.allows(pair)),
  )
}

// Returns how many there were, and panics at a wrong one.
fn confirm_extra_costs(problem: Problem) -> Int {
  answer = pairing.solve(problem)
  pairing.check(problem, answer)
  extras = ExtraCosts(problem, answer)
  var count = 0
  for left, row in extras.all() {
    if extras.of_left(left) != row { panic("`all` and `of_left` differ") }
    for right, extra in row {
      pair = Pair { left, right }
      if extras.of_pair(pair) != extra { panic("`all` and `of_pair` differ") }
      if extra.map(cost => answer.total + cost) != total_with(problem, pair) {
        panic("an extra cost isn't what solving again gives")
      }

      count += 1
    }
  }

  count
}

// The lowest total of a pairing that has this pair, or none if it isn't allowed.
fn total_with(problem: Problem, fixed: Pair) -> i128? {
  if not problem.allows(fixed) { return none }

  var left = copy problem.left, right = copy problem.right
  _ = left.remove(fixed.left)
  _ = right.remove(fixed.right)
  forbidden = problem.forbidden.filter_map(pair => renumbered(pair, fixed))
  quotes =
    problem.quotes.filter_map(quote => Quote { ..quote, pair: try renumbered(quote.pair, fixed) })
  pinned = problem.pinned.filter_map(pin => renumbered(pin, fixed))
  rest = Problem(
    left, right, problem.terms, problem.requirements, forbidden, problem.tables, quotes,
    problem.quoted_only, pinned,
  )
  problem.cost(fixed) + pairing.solve(rest).total
}

// What a pair becomes once the fixed pair's items are gone, unless it has one of them.
fn renumbered(pair: Pair, fixed: Pair) -> Pair? {
  if pair.left == fixed.left or pair.right == fixed.right { return none }
  Pair {
    left: pair.left - Int(pair.left > fixed.left),
    right: pair.right - Int(pair.right > fixed.right),
  }
}
