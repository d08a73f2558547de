// Solves a problem and asks for some extra costs, and fails if that took more memory than the
// largest cost table would. test/memory.sh runs it.

import pairing { ExtraCosts, Item, Problem, Term }
import unix { Process }

const item_count = 4000
const most_bytes = 8 * item_count * item_count

fn main() -> u8 {
  problem = same_ids()
  extras = ExtraCosts(problem, pairing.solve(problem))
  for left in [0, item_count / 3] { _ = extras.of_left(left) }

  :ok(_, _, peak) = Process.resource_usage() else panic("the system doesn't say what was used")
  Console.print("{peak / 1_000_000} MB, of {most_bytes / 1_000_000} allowed")
  u8(peak > most_bytes)
}

// Each item has one perfect partner, and all the others are equally bad.
fn same_ids() -> Problem {
  items = List.filled_by(item_count, id => Item { attributes: [id], penalty: 1000 })
  Problem(items, items, [Term { measure: :mismatch, left: 0, right: 0 }])
}
