// Draws a problem whose items fall in a pattern, and fails if solving it takes far longer than one
// of its size should. Random points have few ties and no long chains of swaps, and these have both.
// test/patterns.sh runs this for each seed.

import pairing { Item, Measure, Problem, Requirement, Term, max_amount }
import random
import ./meter

const item_count = 3000

// It's about three times what the slowest of them takes.
const most_time = 6s

// From this seed on, one list's items are alike.
const first_alike_seed = 100

// How one attribute runs along a list.
type Layout = steps | runs | scattered | depots | near_depots | one_out

// What keeps a few items from having partners.
type Lack = barred | missing | nothing

fn main() -> u8 {
  [argument] = Env.args() else return usage()
  seed = argument.to_u64() else return usage()
  problem = drawn(seed)
  before = meter.processor_time()
  _ = pairing.solve(problem)
  used = meter.processor_time() - before
  Console.print("{seed}: {used.ms()} ms")
  u8(used > most_time)
}

fn drawn(seed: u64) -> Problem {
  var rng = random.new(seed)
  var layouts =
    List.filled_by(2, _ => [Layout.steps, :steps, :steps, :runs, :scattered][rng.below(5)])
  are_alike = seed >= first_alike_seed
  if are_alike {
    layouts[0] = [Layout.depots, :near_depots, :one_out][rng.below(3)]
  }

  measure = [Measure.shortfall, :excess, :shortfall, :excess, :distance, :product][rng.below(6)]

  // The amounts are counted in any unit that fits, and a penalty needn't be a multiple of it.
  largest = if measure is :product { item_count * item_count } else { item_count }
  times_largest = [1, 2, 20, 100_000][rng.below(4)]
  unit = min([1, 10_000, 1_000_000_000_000][rng.below(3)], max_amount / largest / times_largest / 2)
  penalty = largest * times_largest * unit + rng.below(2)
  var one = items(edit rng, layouts[0], penalty)
  var other = items(edit rng, layouts[1], [penalty, penalty, 0][rng.below(3)])

  lack = Lack.all[rng.below(if are_alike { 3 } else { 2 })]
  lack.apply(edit rng, edit one)
  (left, right) = if rng.below(2) == 0 { (one, other) } else { (other, one) }
  var terms: List<Term> = [Term { measure, left: 0, right: 0, weight: unit }]

  // A small charge beside a large one leaves the amounts with no common unit.
  if are_alike and rng.below(2) == 0 { terms.push(Term { measure: :mismatch, left: 2, right: 2 }) }
  Problem(left, right, terms, [Requirement { left: 1, relation: :equal, right: 1 }])
}

fn items(edit rng: random.Rng, layout: Layout, penalty: Int) -> List<Item> {
  depot_count = if layout is :depots | :near_depots { [1, 2, 5][rng.below(3)] } else { 0 }
  depots = List.filled_by(depot_count, _ => rng.below(item_count - 2))
  List.filled_by(item_count, at => {
    place = match layout {
      :steps => at
      :runs => at / 10 * 10
      :scattered => rng.below(item_count)
      :depots => depots[rng.below(depot_count)]
      :near_depots => depots[rng.below(depot_count)] + rng.below(3)
      :one_out => Int(at == 0)
    }

    Item { attributes: [place, 0, at % 7], penalty }
  })
}

fn Lack.apply(self, edit rng: random.Rng, edit listed: List<Item>) {
  count = [1, 1, 3, 50][rng.below(4)]
  first = [0, item_count / 2, item_count - count][rng.below(3)]
  match self {
    :barred => for at in first..first + count { listed[at].attributes[1] = 1 }
    :missing => listed.remove_range(first, first + count)
    :nothing => {}
  }
}

fn usage() -> u8 {
  Log.line("usage: patterns SEED")
  2
}
