// The integer types that the vector loops run on. A vector holds twice as many i32s as Ints.

import ./items { Item, Side, max_amount }
import ./problem { Problem }

pub trait Lane: Number + Owned {
  // What stands for the cost of a pair that isn't allowed. It's more than any other number.
  const barred: Self

  from_int(n: Int) -> Self
  from_offset(offset: u16) -> Self
  int(self) -> Int
  low_bits(self) -> u16
  has_bits_of(self, other: Self) -> Bool

  // These leave out the overflow guard, which would cost a vector loop more than its work.
  // `is_narrow` says why nothing overflows. For a Stripe and the checker, that's proved. For the
  // solver's scans it's tested at the limit, and nothing that they find is trusted.
  plus(self, other: Self) -> Self
  minus(self, other: Self) -> Self
  times(self, other: Self) -> Self
}

pub i32 is Lane {
  barred = i32.max_value()

  fn from_int(n: Int) -> i32 { i32(n) }
  fn int(self) -> Int { Int(self) }
  fn from_offset(offset: u16) -> i32 { i32(offset) }
  fn low_bits(self) -> u16 { u16.wrap(self) }
  fn has_bits_of(self, other: i32) -> Bool { (other & ~self) == 0 }
  fn plus(self, other: i32) -> i32 { self +% other }
  fn minus(self, other: i32) -> i32 { self -% other }
  fn times(self, other: i32) -> i32 { self *% other }
}

pub Int is Lane {
  barred = Int.max_value()

  fn from_int(n: Int) -> Int { n }
  fn int(self) -> Int { self }
  fn from_offset(offset: u16) -> Int { Int(offset) }
  fn low_bits(self) -> u16 { u16.wrap(self) }
  fn has_bits_of(self, other: Int) -> Bool { (other & ~self) == 0 }
  fn plus(self, other: Int) -> Int { self +% other }
  fn minus(self, other: Int) -> Int { self -% other }
  fn times(self, other: Int) -> Int { self *% other }
}

// Every number that goes into a cost fits in a lane, and no cost can be taken for N.barred.
pub spec fn fits_lanes<N: Lane>(problem: Problem) -> Bool {
  problem.cost_bound < N.barred.int()
    and (every term in problem.terms {
      fits_lane<N>(term.weight)
        and column_fits<N>(problem.left, term.left)
        and column_fits<N>(problem.right, term.right)
    })
    and every rule in problem.requirements {
      column_fits<N>(problem.left, rule.left) and column_fits<N>(problem.right, rule.right)
    }
}

pub spec fn column_fits<N: Lane>(items: [Item], attribute: Size) -> Bool {
  every item in items {
    attribute < item.attributes.size and fits_lane<N>(item.attributes[attribute])
  }
}

spec fn fits_lane<N: Lane>(n: Int) -> Bool { -N.barred.int() - 1 <= n <= N.barred.int() }

// Says whether a problem can be solved in 32-bit lanes. No number that goes in a lane is more than
// twice the sum of the largest cost and the two sides' largest penalties. With `max_amount` on
// each of the three, 64 bits are always enough.
pub fn is_narrow(problem: Problem) -> Bool {
  claim never panics
  claim if result { fits_lanes<i32>(problem) }

  amounts = problem.cost_bound + penalty_bound(problem.left) + penalty_bound(problem.right)
  amounts < 1 << 30
    and problem.terms.all(term => fits(term.weight))
    and [Side.left, :right].all(side => problem.items(side).all(item => {
      problem.terms.all(term => fits(item.attributes[term.on(side)]))
        and problem.requirements.all(rule => fits(item.attributes[rule.on(side)]))
    }))
}

fn fits(n: Int) -> Bool { i32.of(n) is not none }

fn penalty_bound(items: [Item]) -> Int {
  proved require every item in items { -max_amount <= item.penalty <= max_amount }
  claim never panics
  claim 0 <= result <= max_amount

  items.map(item => item.penalty.abs()).max() else 0
}
