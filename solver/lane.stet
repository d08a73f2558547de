// The integer types that the solver's vector loops run on. Those loops wait on memory, so a
// problem whose savings fit in 32 bits is solved about twice as fast with i32 as with Int.

pub trait Lane: Number + Owned {
  // More than four times the largest saving that's kept in this type. The solver's largest number
  // is less than three times this, so nothing that it adds up can overflow.
  const far: Self

  from_int(n: Int) -> Self
  int(self) -> Int

  // These leave out the overflow guard, which would cost a vector loop more than its work.
  narrowed(n: Int) -> Self
  plus(self, other: Self) -> Self
  minus(self, other: Self) -> Self
}

pub i32 is Lane {
  far = 1 << 29

  fn from_int(n: Int) -> i32 { i32(n) }
  fn int(self) -> Int { Int(self) }
  fn narrowed(n: Int) -> i32 { i32.wrap(n) }
  fn plus(self, other: i32) -> i32 { self +% other }
  fn minus(self, other: i32) -> i32 { self -% other }
}

pub Int is Lane {
  far = 1 << 61

  fn from_int(n: Int) -> Int { n }
  fn int(self) -> Int { self }
  fn narrowed(n: Int) -> Int { n }
  fn plus(self, other: Int) -> Int { self +% other }
  fn minus(self, other: Int) -> Int { self -% other }
}

pub fn can_hold<N: Lane>(largest_saving: Int) -> Bool { largest_saving < N.far.int() / 4 }
