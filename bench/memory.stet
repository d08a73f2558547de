// Solves a problem and asks for some extra costs, and fails if that took more memory than the
// largest cost table would. A process only has one peak, so test/memory.sh runs this for each seed.

import pairing { ExtraCosts, Item, Measure, Problem, Relation, Requirement, Term }
import random
import unix { Process }

const item_count = 4000
const most_bytes = 8 * item_count * item_count

fn main() -> u8 {
  problem = if Env.args().first()?.to_u64() is some(seed) { drawn(seed) } else { same_ids() }
  extras = ExtraCosts(problem, pairing.solve(problem))
  for left in [0, item_count / 3] { _ = extras.of_left(left) }

  :ok(_, _, peak) = Process.resource_usage() else panic("the system doesn't say what was used")
  Console.print("{peak / 1_000_000} MB, of {most_bytes / 1_000_000} allowed")
  u8(peak > most_bytes)
}

// Each item has one perfect partner, and all the others are equally bad.
fn same_ids() -> Problem {
  items = List.filled_by(item_count, id => Item { attributes: [id], penalty: 1000 })
  Problem(items, items, [Term { measure: :mismatch, left: 0, right: 0 }])
}

// The right list is the left one with noise, which may be anything from none to all of its spread.
fn drawn(seed: u64) -> Problem {
  var rng = random.new(seed)
  attribute_count = 1 + rng.below(8)
  spread = [4, 50, 1000][rng.below(3)]
  noise = [0, 0, spread / 50, spread / 10, spread][rng.below(5)]
  penalty = [spread / 4, 10_000_000][rng.below(2)]
  left = List.filled_by(item_count, _ => Item {
    attributes: List.filled_by(attribute_count, _ => rng.below(spread)),
    penalty,
  })

  right = left.map(item => Item {
    attributes: item.attributes.map(value => value + rng.below(noise + 1)),
    penalty,
  })

  measure = Measure.all[Int(seed) % Measure.all.size]
  terms = List.filled_by(attribute_count, at => Term { measure, left: at, right: at })
  relation = [Relation.at_least, :within(spread / 2), :has_bits_of][rng.below(3)]
  is_fit = Requirement { left: 0, relation, right: 0 }
  Problem(left, right, terms, if rng.below(3) == 0 { [is_fit] } else { [] })
}
