// Problems whose lists are of one length and may match closely. The more closely they do, the less
// the extra costs' graph can be cut down.

import pairing { Item, Measure, Pair, Problem, Quote, Relation, Requirement, Table, Term }
import random

const item_count = 4000

// Each item has one perfect partner, and all the others are equally bad.
pub fn same_ids() -> Problem {
  items = List.filled_by(item_count, id => Item { attributes: [id], penalty: 1000 })
  Problem(items, items, [Term { measure: :mismatch, left: 0, right: 0 }])
}

// The right list is the left one with noise, which may be anything from none to all of its spread.
pub fn drawn(seed: u64) -> Problem {
  var rng = random.new(seed)
  attribute_count = 1 + rng.below(8)
  spread = [4, 50, 1000][rng.below(3)]
  noise = [0, 0, spread / 50, spread / 10, spread][rng.below(5)]
  penalty = [spread / 4, 10_000_000][rng.below(2)]
  left = List.filled_by(item_count, _ => Item {
    attributes: List.filled_by(attribute_count, _ => rng.below(spread)),
    penalty,
  })

  right = left.map(item => Item {
    attributes: item.attributes.map(value => value + rng.below(noise + 1)),
    penalty,
  })

  measure = Measure.all[Int(seed) % Measure.all.size]
  terms = List.filled_by(attribute_count, at => Term { measure, left: at, right: at })
  relation = [Relation.at_least, :within(spread / 2), :has_bits_of][rng.below(3)]
  is_fit = Requirement { left: 0, relation, right: 0 }
  Problem(left, right, terms, if rng.below(3) == 0 { [is_fit] } else { [] })
}

// How one of those problems is put to the package.
pub type Form = terms | table | quotes | pins

pub fn Form.of(self, take problem: Problem) -> Problem {
  match self {
    :terms => problem
    :table => as_table(problem)
    :quotes => as_quotes(problem)
    :pins => with_pins(problem)
  }
}

// The same costs and allowed pairs, from one full table.
fn as_table(problem: Problem) -> Problem {
  rows = List.filled_by(item_count, left => List.filled_by(item_count, right => {
    pair = Pair { left, right }
    if problem.allows(pair) { some(problem.cost(pair)) } else { none }
  }))

  items = List.filled_by(item_count, at => {
    Item { attributes: [at], penalty: problem.left[at].penalty }
  })

  Problem(items, items, [], tables: [Table(rows, 0, 0)])
}

// The same costs, from quotes for a quarter of the pairs.
fn as_quotes(take problem: Problem) -> Problem {
  quotes = List.filled_by(item_count * item_count / 4, at => {
    left = at % item_count
    pair = Pair { left, right: at / item_count * 4 + left % 4 }
    Quote { pair, amount: problem.cost(pair) }
  })

  Problem(problem.left, problem.right, [], problem.requirements, quotes: quotes, quoted_only: true)
}

// Pins every third left item to the right item at its position, if that's allowed.
fn with_pins(take problem: Problem) -> Problem {
  pairs = List.filled_by(item_count / 3, at => Pair { left: 3 * at, right: 3 * at })
  pinned = pairs.filter(pair => problem.allows(pair))
  Problem(problem.left, problem.right, problem.terms, problem.requirements, pinned: pinned)
}
