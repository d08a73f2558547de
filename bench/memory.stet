// Solves a problem and asks for some extra costs, and fails if that took more memory than the
// largest cost table would. A process only has one peak, so test/memory.sh runs this for each seed.

import pairing {
  ExtraCosts, Item, Measure, Pair, Problem, Quote, Relation, Requirement, Table, Term,
}
import random
import ./meter { peak_bytes }

const item_count = 4000
const table_bytes = 8 * item_count * item_count
const entry_bytes = 9
const quote_bytes = 24

fn main() -> u8 {
  arguments = Env.args()
  var problem = if arguments.first()?.to_u64() is some(seed) { drawn(seed) } else { same_ids() }
  if arguments.has("table") { problem = as_table(problem) }
  if arguments.has("quotes") { problem = as_quotes(problem) }
  if arguments.has("pins") { problem = with_pins(problem) }

  // There's room for the caller's table or quotes, and for one copy of them.
  entry_count = problem.tables.size * item_count * item_count
  most_bytes = table_bytes + 2 * (entry_bytes * entry_count + quote_bytes * problem.quotes.size)
  extras = ExtraCosts(problem, pairing.solve(problem))
  for left in [0, item_count / 3] { _ = extras.of_left(left) }

  peak = peak_bytes()
  Console.print("{peak / 1_000_000} MB, of {most_bytes / 1_000_000} allowed")
  u8(peak > most_bytes)
}

// The same costs and allowed pairs, from one full table.
fn as_table(problem: Problem) -> Problem {
  rows = List.filled_by(item_count, left => List.filled_by(item_count, right => {
    pair = Pair { left, right }
    if problem.allows(pair) { some(problem.cost(pair)) } else { none }
  }))

  items = List.filled_by(item_count, at => {
    Item { attributes: [at], penalty: problem.left[at].penalty }
  })

  Problem(items, items, [], tables: [Table(rows, 0, 0)])
}

// The same costs, from quotes for a quarter of the pairs.
fn as_quotes(take problem: Problem) -> Problem {
  quotes = List.filled_by(item_count * item_count / 4, at => {
    left = at % item_count
    pair = Pair { left, right: at / item_count * 4 + left % 4 }
    Quote { pair, amount: problem.cost(pair) }
  })

  Problem(problem.left, problem.right, [], problem.requirements, quotes: quotes, quoted_only: true)
}

// Pins every third left item to the right item at its position, if that's allowed.
fn with_pins(take problem: Problem) -> Problem {
  pairs = List.filled_by(item_count / 3, at => Pair { left: 3 * at, right: 3 * at })
  pinned = pairs.filter(pair => problem.allows(pair))
  Problem(problem.left, problem.right, problem.terms, problem.requirements, pinned: pinned)
}

// Each item has one perfect partner, and all the others are equally bad.
fn same_ids() -> Problem {
  items = List.filled_by(item_count, id => Item { attributes: [id], penalty: 1000 })
  Problem(items, items, [Term { measure: :mismatch, left: 0, right: 0 }])
}

// The right list is the left one with noise, which may be anything from none to all of its spread.
fn drawn(seed: u64) -> Problem {
  var rng = random.new(seed)
  attribute_count = 1 + rng.below(8)
  spread = [4, 50, 1000][rng.below(3)]
  noise = [0, 0, spread / 50, spread / 10, spread][rng.below(5)]
  penalty = [spread / 4, 10_000_000][rng.below(2)]
  left = List.filled_by(item_count, _ => Item {
    attributes: List.filled_by(attribute_count, _ => rng.below(spread)),
    penalty,
  })

  right = left.map(item => Item {
    attributes: item.attributes.map(value => value + rng.below(noise + 1)),
    penalty,
  })

  measure = Measure.all[Int(seed) % Measure.all.size]
  terms = List.filled_by(attribute_count, at => Term { measure, left: at, right: at })
  relation = [Relation.at_least, :within(spread / 2), :has_bits_of][rng.below(3)]
  is_fit = Requirement { left: 0, relation, right: 0 }
  Problem(left, right, terms, if rng.below(3) == 0 { [is_fit] } else { [] })
}
