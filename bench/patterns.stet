// Draws a problem whose items fall in a pattern, and fails if solving it takes far longer than one
// of its size should. Random points have few ties and no long chains of swaps, and these have both.
// test/patterns.sh runs this for each seed.

import pairing { Item, Measure, Problem, Requirement, Term, max_amount }
import random
import ./stopwatch

const item_count = 3000

// It's about four times what the slowest of them takes.
const most_time = 6s

// How one attribute runs along a list.
type Layout = steps | runs | scattered

// What keeps a few items from having partners.
type Lack = barred | missing

fn main() -> u8 {
  [argument] = Env.args() else return usage()
  seed = argument.to_u64() else return usage()
  problem = drawn(seed)
  before = stopwatch.used()
  _ = pairing.solve(problem)
  used = stopwatch.used() - before
  Console.print("{seed}: {used.ms()} ms")
  u8(used > most_time)
}

fn drawn(seed: u64) -> Problem {
  var rng = random.new(seed)
  layouts = List.filled_by(2, _ => [Layout.steps, :steps, :steps, :runs, :scattered][rng.below(5)])
  measure = [Measure.shortfall, :excess, :shortfall, :excess, :distance, :product][rng.below(6)]

  // The amounts are counted in any unit that fits, and a penalty needn't be a multiple of it.
  largest = if measure is :product { item_count * item_count } else { item_count }
  times_largest = [1, 2, 20, 100_000][rng.below(4)]
  unit = min([1, 10_000, 1_000_000_000_000][rng.below(3)], max_amount / largest / times_largest / 2)
  penalty = largest * times_largest * unit + rng.below(2)
  var one = items(edit rng, layouts[0], penalty)
  var other = items(edit rng, layouts[1], [penalty, penalty, 0][rng.below(3)])

  lack = Lack.all[rng.below(Lack.all.size)]
  lack.apply(edit rng, edit one)
  (left, right) = if rng.below(2) == 0 { (one, other) } else { (other, one) }
  term = Term { measure, left: 0, right: 0, weight: unit }
  Problem(left, right, [term], [Requirement { left: 1, relation: :equal, right: 1 }])
}

fn items(edit rng: random.Rng, layout: Layout, penalty: Int) -> List<Item> {
  List.filled_by(item_count, at => {
    place = match layout {
      :steps => at
      :runs => at / 10 * 10
      :scattered => rng.below(item_count)
    }

    Item { attributes: [place, 0], penalty }
  })
}

fn Lack.apply(self, edit rng: random.Rng, edit listed: List<Item>) {
  count = [1, 1, 3, 50][rng.below(4)]
  first = [0, item_count / 2, item_count - count][rng.below(3)]
  match self {
    :barred => for at in first..first + count { listed[at].attributes[1] = 1 }
    :missing => listed.remove_range(first, first + count)
  }
}

fn usage() -> u8 {
  Log.line("usage: patterns SEED")
  2
}
