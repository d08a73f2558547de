// The items in the two lists, and how one of them or a pair is named.

import ./meaning { size_of }
import ./refusal { InvalidProblem }

// The largest size of a penalty or of a pair's cost. It leaves the solver room to add up several
// of them in 64 bits.
pub const max_amount = 100_000_000_000_000_000

pub type Side = left | right

pub fn Side.other(self) -> Side {
  if self is :left { :right } else { :left }
}

// The penalty is what it costs to leave the item without a partner.
pub data Item { attributes: List<Int>, penalty: Int }

// The positions of two items, one in each list.
pub data Pair { left: Size, right: Size }

pub fn Pair.on(self, side: Side) -> Size {
  match side {
    :left => @left
    :right => @right
  }
}

// Checks that each item has these attributes, and a penalty that's within the limit.
pub fn check_items(items: [Item], side: Side, needed: [Size]) fails InvalidProblem {
  claim succeeds == every item in items {
    size_of(item.penalty) <= max_amount
      and every attribute in needed { attribute < item.attributes.size }
  }

  for at, item in items {
    if not -max_amount <= item.penalty <= max_amount { fail :penalty_too_large(side, at) }
    for attribute in needed {
      if attribute >= item.attributes.size { fail :missing_attribute(side, at, attribute) }
    }
  }
}
