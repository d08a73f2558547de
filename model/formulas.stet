// Terms and requirements, each of which reads one attribute from each item of a pair.

import ./items { Side, max_amount }
import ./meaning { size_of }

// A way to make one number from an attribute of the left item and one of the right item.
pub type Measure =
  | distance          // |left - right|
  | squared_distance  // (left - right)²
  | excess            // How far left is above right, or 0.
  | shortfall         // How far left is below right, or 0.
  | mismatch          // 1 if they differ, or 0.
  | product           // left × right

// One part of a pair's cost. `left` and `right` are positions in the items' attributes.
pub data Term { measure: Measure, left: Size, right: Size, weight: Int = 1 }

pub fn Term.on(self, side: Side) -> Size {
  if side is :left { @left } else { @right }
}

// How an attribute of the left item has to compare with one of the right item.
pub type Relation =
  | equal
  | different
  | at_least
  | at_most
  | within(Int)  // They're at most this far apart.
  | has_bits_of  // Left has every bit that right has, as for a set of skills.
  | bits_are_in  // Right has every bit that left has.

// A test that every pair has to pass. `left` and `right` are positions in the items' attributes.
pub data Requirement { left: Size, relation: Relation, right: Size }

pub fn Requirement.on(self, side: Side) -> Size {
  if side is :left { @left } else { @right }
}

internal fn Measure.of(self, left: Int, right: Int) -> Int {
  proved require size_of(meaning.measured(left, self, right)) <= max_amount
  claim never panics
  claim result == meaning.measured(left, self, right)

  match self {
    :distance => (left - right).abs()
    :squared_distance => (left - right) * (left - right)
    :excess => if left > right { left - right } else { 0 }
    :shortfall => if left < right { right - left } else { 0 }
    :mismatch => Int(left != right)
    :product => left * right
  }
}

internal fn Relation.holds(self, left: Int, right: Int) -> Bool {
  claim result == meaning.is_related(left, self, right)

  match self {
    :equal => left == right
    :different => left != right
    :at_least => left >= right
    :at_most => left <= right
    :within(limit) => (i128(left) - right).abs() <= limit
    :has_bits_of => (left & right) == right
    :bits_are_in => (left & right) == left
  }
}
