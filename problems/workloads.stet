// Large random problems, in shapes that are easy and hard for the Hungarian method.

import pairing { Item, Problem, Requirement, Term }
import random

pub type Workload =
  | city  // Both lists are spread over one city, and a pair costs its distance along the streets.
  | downtown  // The left items are all in one quarter of it, so they compete for the same partners.
  | spare  // The right list has a fifth more items than it needs.
  | picky  // Penalties are low, so only near neighbors pair up.
  | skills  // The left item's level has to be at least the right one's.
  | ties  // The city has only a hundred places.
  | squared  // A pair costs the square of its straight distance.
  | wages  // A pair costs hours times a rate, so every item likes the same partner best.
  | wide  // Penalties are so large that the solver needs 64-bit lanes.

// Each item's attributes.
const x = 0
const y = 1
const level = 2

pub fn Workload.problem(self, count: Size) -> Problem {
  var rng = random.new(1)
  spread = match self {
    :ties => 10
    :squared | :wages => 3000
    else => 10_000
  }

  penalty = match self {
    :picky => 400
    :wide => 1_000_000_000_000
    else => 20_000_000
  }

  left = items(edit rng, count, if self is :downtown { spread / 2 } else { spread }, penalty)
  right = items(edit rng, if self is :spare { count * 6 / 5 } else { count }, spread, penalty)
  terms: List<Term> = match self {
    :wages => [Term { measure: :product, left: x, right: x }]
    :squared => [x, y].map(axis => Term { measure: :squared_distance, left: axis, right: axis })
    else => [x, y].map(axis => Term { measure: :distance, left: axis, right: axis })
  }

  is_skilled = Requirement { left: level, relation: :at_least, right: level }
  Problem(left, right, terms, if self is :skills { [is_skilled] } else { [] })
}

fn items(edit rng: random.Rng, count: Size, spread: Int, penalty: Int) -> List<Item> {
  List.filled_by(count, _ => Item {
    attributes: List.filled_by(3, _ => rng.below(spread)),
    penalty,
  })
}
