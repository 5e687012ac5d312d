// What the solver needs of whole numbers of any size, beyond what the library has.
import big { Integer }

// Lets a claim range over every whole number, since `every n: Int` stops at 64 bits.
pub spec data AnyInt { n: Int }

pub fn whole(n: Int) -> Integer { Integer.from_int(n) }

pub fn square(n: Integer) -> Integer { n.mul(n) }

pub fn is_less(a: Integer, b: Integer) -> Bool { a.compare(b) < 0 }

pub fn floor_div(n: Integer, divisor: Integer) -> Integer {
  (n.div_rem_floor(divisor) else panic("division by zero")).quotient
}

// The remainder has the sign of the divisor.
pub fn floor_mod(n: Integer, divisor: Integer) -> Integer {
  (n.div_rem_floor(divisor) else panic("division by zero")).remainder
}

// Returns none if the division would leave a fraction.
pub fn whole_quotient(n: Integer, divisor: Integer) -> Integer? {
  claim divisor.value() != 0
  claim if result is some(quotient) { quotient.value() * divisor.value() == n.value() }
  claim (result is none) == (n.value() % divisor.value() != 0)

  division = n.div_rem_floor(divisor) else panic("division by zero")
  if division.remainder.is_zero() { division.quotient } else { none }
}

// For a divisor that is known to be a factor.
pub fn exact_div(n: Integer, factor: Integer) -> Integer {
  claim factor.value() != 0 and result.value() * factor.value() == n.value()

  whole_quotient(n, factor) else panic("the divisor isn't a factor")
}

// Never negative, and zero only if all the numbers are.
pub fn gcd(numbers: [Integer]) -> Integer {
  var common = big.Nat.zero()
  for n in numbers { common = common.gcd(n.magnitude) }
  common.to_integer()
}

// Returns u and v for which au + bv is the greatest common divisor of a and b.
pub fn bezout(a: Integer, b: Integer) -> (Integer, Integer) {
  var larger = (a, whole(1), whole(0)), smaller = (b, whole(0), whole(1))
  while not smaller.0.is_zero() {
    times = floor_div(larger.0, smaller.0)
    rest = (
      larger.0.sub(times.mul(smaller.0)),
      larger.1.sub(times.mul(smaller.1)),
      larger.2.sub(times.mul(smaller.2)),
    )

    larger = replace(edit smaller, rest)
  }

  if larger.0.negative { (larger.1.neg(), larger.2.neg()) } else { (larger.1, larger.2) }
}

// Rounds down.
pub fn square_root(n: Integer) -> Integer {
  require not n.negative

  // The searches take millions of roots, and an Int's is much quicker.
  if n.to_int() is some(small) { whole(small.isqrt()) } else { n.magnitude.sqrt().to_integer() }
}

// Returns none unless the number is a perfect square.
pub fn exact_square_root(n: Integer) -> Integer? {
  if n.negative { return none }
  root = square_root(n)
  if square(root) == n { root } else { none }
}

pub proof fn zero_product(factor: Int, n: Int) {
  require factor != 0
  claim (factor * n == 0) == (n == 0)
}

pub proof fn multiple_divides(times: Int, factor: Int) {
  require factor != 0
  claim times * factor % factor == 0
}

test "division rounds down, and a fraction is no whole quotient" {
  expect floor_div(whole(-7), whole(2)) == whole(-4)
  expect floor_mod(whole(-7), whole(2)) == whole(1)
  expect whole_quotient(whole(-7), whole(2)) is none
  expect whole_quotient(whole(-8), whole(2)) == whole(-4)
}

test "the greatest common divisor ignores signs and zeros" {
  expect gcd([whole(-12), whole(0), whole(18)]) == whole(6)
  expect gcd([whole(0), whole(0)]) == whole(0)
}

test "a square root rounds down, on both sides of 64 bits" (n: u64) {
  root = whole(1).add(big.Nat.from_u64(n).to_integer())
  expect square_root(square(root)) == root
  expect square_root(square(root).sub_int(1)) == root.sub_int(1)
}

test "Bezout's numbers combine to the greatest common divisor" (a: Int, b: Int) {
  (u, v) = bezout(whole(a), whole(b))
  expect u.mul_int(a).add(v.mul_int(b)) == gcd([whole(a), whole(b)])
}
