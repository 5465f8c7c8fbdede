// Products of hits and costs. The search uses Ints if a list's totals are small enough for that to
// be exact, as they nearly always are, and i128s otherwise.

pub trait Amount {
  product(a: Int, b: Int) -> Self
  plus(self, other: Self) -> Self
  minus(self, other: Self) -> Self
  quotient(self, divisor: Int) -> Int
}

pub Int is Amount {
  fn product(a: Int, b: Int) -> Int { a * b }
  fn plus(self, other: Int) -> Int { self + other }
  fn minus(self, other: Int) -> Int { self - other }
  fn quotient(self, divisor: Int) -> Int { self / divisor }
}

pub i128 is Amount {
  fn product(a: Int, b: Int) -> i128 { i128(a) * b }
  fn plus(self, other: i128) -> i128 { self + other }
  fn minus(self, other: i128) -> i128 { self - other }
  fn quotient(self, divisor: Int) -> Int { Int(self / divisor) }
}
