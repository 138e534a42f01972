// The kinds of value that can be a global total.

pub module

// A run adds a round's contributions from left to right, in order of node. So `plus` needs no zero,
// and needn't be associative. For several totals, or a largest value, opt in a record of your own.
pub trait Summable: Owned + Copy { plus(self, other: Self) -> Self uses nothing }

pub Int is Summable {
  fn plus(self, other: Int) -> Int { self + other }
}

pub F64 is Summable {
  fn plus(self, other: F64) -> F64 { self + other }
}

// The total of an algorithm that doesn't keep one.
pub type NoTotal = ()

pub NoTotal is Summable {
  fn plus(self, _other: ()) -> () { () }
}
