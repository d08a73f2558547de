// Drawn problems whose items fall in a pattern. Random points have few ties and no long chains of
// swaps, and these have both.

import pairing { Item, Measure, Problem, Requirement, Term, max_amount }
import random

const item_count = 3000

pub type Pattern =
  | chain  // Both lists run along a line, and a few items get no partner.
  | alike  // One list's items are in just a few places.

// How one attribute runs along a list.
type Layout = steps | runs | scattered | depots | near_depots | one_out

// What keeps a few items from having partners.
type Lack = barred | missing | nothing

pub fn Pattern.problem(self, seed: u64) -> Problem {
  var rng = random.new(seed)
  (layout, other_layout) = @layouts(edit rng)
  measure = [Measure.shortfall, :excess, :shortfall, :excess, :distance, :product][rng.below(6)]

  // The amounts are counted in any unit that fits, and a penalty needn't be a multiple of it.
  largest = if measure is :product { item_count * item_count } else { item_count }
  times_largest = [1, 2, 20, 100_000][rng.below(4)]
  unit = min([1, 10_000, 1_000_000_000_000][rng.below(3)], max_amount / largest / times_largest / 2)
  penalty = largest * times_largest * unit + rng.below(2)
  var one = items(edit rng, layout, penalty)
  var other = items(edit rng, other_layout, [penalty, penalty, 0][rng.below(3)])

  lack = @lack(edit rng)
  lack.apply(edit rng, edit one)
  (left, right) = if rng.below(2) == 0 { (one, other) } else { (other, one) }
  var terms: List<Term> = [Term { measure, left: 0, right: 0, weight: unit }]

  // A small charge beside a large one leaves the amounts with no common unit.
  if self is :alike and rng.below(2) == 0 {
    terms.push(Term { measure: :mismatch, left: 2, right: 2 })
  }

  Problem(left, right, terms, [Requirement { left: 1, relation: :equal, right: 1 }])
}

fn Pattern.layouts(self, edit rng: random.Rng) -> (Layout, Layout) {
  lines = List.filled_by(2, _ => [Layout.steps, :steps, :steps, :runs, :scattered][rng.below(5)])
  match self {
    :chain => (lines[0], lines[1])
    :alike => ([Layout.depots, :near_depots, :one_out][rng.below(3)], lines[1])
  }
}

fn Pattern.lack(self, edit rng: random.Rng) -> Lack {
  match self {
    :chain => [Lack.barred, :missing][rng.below(2)]
    :alike => [Lack.barred, :missing, :nothing][rng.below(3)]
  }
}

fn items(edit rng: random.Rng, layout: Layout, penalty: Int) -> List<Item> {
  depot_count = if layout is :depots | :near_depots { [1, 2, 5][rng.below(3)] } else { 0 }
  depots = List.filled_by(depot_count, _ => rng.below(item_count - 2))
  List.filled_by(item_count, at => {
    place = match layout {
      :steps => at
      :runs => at / 10 * 10
      :scattered => rng.below(item_count)
      :depots => depots[rng.below(depot_count)]
      :near_depots => depots[rng.below(depot_count)] + rng.below(3)
      :one_out => Int(at == 0)
    }

    Item { attributes: [place, 0, at % 7], penalty }
  })
}

fn Lack.apply(self, edit rng: random.Rng, edit listed: List<Item>) {
  count = [1, 1, 3, 50][rng.below(4)]
  first = [0, item_count / 2, item_count - count][rng.below(3)]
  match self {
    :barred => for at in first..first + count { listed[at].attributes[1] = 1 }
    :missing => listed.remove_range(first, first + count)
    :nothing => {}
  }
}
