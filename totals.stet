// The kinds of value that can be a global total.

pub module

// A run adds a round's contributions from left to right, in order of node. So `add` needs no zero,
// and needn't be associative. It works in place, so that a total that grows is never copied. For
// several totals, or a largest value, opt in a record of your own.
pub trait Summable: Owned + Copy { add(edit self, other: Self) uses nothing }

pub Int is Summable {
  fn add(edit self, other: Int) { self += other }
}

pub F64 is Summable {
  fn add(edit self, other: F64) { self += other }
}

// The total of an algorithm that doesn't keep one.
pub type NoTotal = ()

pub NoTotal is Summable {
  fn add(edit self, _other: ()) {}
}
