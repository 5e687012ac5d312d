// What the solver needs of whole numbers of any size, beyond what the library has.
import big { Integer }
import ./divisibility { divides, divides_combination, is_multiple }

// Lets a claim range over every whole number, since `every n: Int` stops at 64 bits.
pub spec data AnyInt { n: Int }

pub spec fn is_square(n: Int) -> Bool {
  any root: AnyInt { root.n * root.n == n }
}

pub fn whole(n: Int) -> Integer { Integer.from_int(n) }

pub fn square(n: Integer) -> Integer { n.mul(n) }

// Use this in place of the field `negative`. It runs the same, but the prover can't tell from the
// field alone that the value is below zero, and not zero itself.
pub fn is_negative(n: Integer) -> Bool {
  claim result == (n.value() < 0)

  proof n.equals_by_value(whole(0))
  n.negative
}

pub fn is_less(a: Integer, b: Integer) -> Bool { a.compare(b) < 0 }

pub fn floor_div(n: Integer, divisor: Integer) -> Integer {
  claim divisor.value() != 0 and result.value() == n.value().floor_div(divisor.value())

  (n.div_rem_floor(divisor) else panic("division by zero")).quotient
}

// The remainder has the sign of the divisor.
pub fn floor_mod(n: Integer, divisor: Integer) -> Integer {
  claim divisor.value() != 0 and result.value() == n.value().floor_mod(divisor.value())

  (n.div_rem_floor(divisor) else panic("division by zero")).remainder
}

// Returns none if the division would leave a fraction.
pub fn whole_quotient(n: Integer, divisor: Integer) -> Integer? {
  claim divisor.value() != 0
  claim if result is some(quotient) { quotient.value() * divisor.value() == n.value() }
  claim (result is none) == (n.value() % divisor.value() != 0)
  claim (result is not none) == divides(divisor.value(), n.value())

  division = n.div_rem_floor(divisor) else panic("division by zero")
  if division.remainder.is_zero() { division.quotient } else { none }
}

// For a divisor that is known to be a factor.
pub fn exact_div(n: Integer, factor: Integer) -> Integer {
  claim factor.value() != 0 and result.value() * factor.value() == n.value()

  whole_quotient(n, factor) else panic("the divisor isn't a factor")
}

// Never negative, and zero only if all the numbers are.
pub fn gcd(numbers: [Integer]) -> Integer {
  var common = big.Nat.zero()
  for n in numbers { common = common.gcd(n.magnitude) }
  common.to_integer()
}

// For two numbers a and b, `sum` is au + bv.
pub data Combination { sum: Integer, u: Integer, v: Integer }

pub spec fn Combination.is_of(self, a: Integer, b: Integer) -> Bool {
  @sum.value() == a.value() * @u.value() + b.value() * @v.value()
}

// The combination whose sum is the greatest common divisor of a and b.
pub fn bezout(a: Integer, b: Integer) -> Combination {
  claim result.is_of(a, b) and result.sum.value() >= 0
  claim divides(result.sum.value(), a.value()) and divides(result.sum.value(), b.value())

  var larger = Combination { sum: a, u: whole(1), v: whole(0) }
  var smaller = Combination { sum: b, u: whole(0), v: whole(1) }
  while not smaller.sum.is_zero() {
    invariant larger.is_of(a, b) and smaller.is_of(a, b)
    invariant every factor: AnyInt {
      if divides(factor.n, larger.sum.value()) and divides(factor.n, smaller.sum.value()) {
        divides(factor.n, a.value()) and divides(factor.n, b.value())
      }
    }

    times = floor_div(larger.sum, smaller.sum)
    rest = Combination {
      sum: larger.sum.sub(times.mul(smaller.sum)),
      u: larger.u.sub(times.mul(smaller.u)),
      v: larger.v.sub(times.mul(smaller.v)),
    }

    prove every factor: AnyInt {
      if divides(factor.n, smaller.sum.value()) and divides(factor.n, rest.sum.value()) {
        divides(factor.n, larger.sum.value())
      }
    } by {
      divides_combination(factor.n, smaller.sum.value(), rest.sum.value(), times.value(), 1)
    }

    larger = replace(edit smaller, rest)
  }

  spec common = AnyInt { n: larger.sum.value().abs() }
  proof is_multiple(larger.sum.value(), if is_negative(larger.sum) { -1 } else { 1 }, common.n)
  proof is_multiple(0, 0, common.n)
  if not is_negative(larger.sum) { return larger }
  Combination { sum: larger.sum.neg(), u: larger.u.neg(), v: larger.v.neg() }
}

// Rounds down.
pub fn square_root(n: Integer) -> Integer {
  require not is_negative(n)
  claim result.value() >= 0
  claim result.value() * result.value() <= n.value() < (result.value() + 1) * (result.value() + 1)

  root_and_exactness(n).0
}

fn root_and_exactness(n: Integer) -> (Integer, Bool) {
  spec root_value = result.0.value()
  claim root_value >= 0
    and root_value * root_value <= n.value() < (root_value + 1) * (root_value + 1)
  claim result.1 == (root_value * root_value == n.value())

  // The searches take millions of roots, and an Int's is much quicker.
  if n.to_int() is some(small) {
    root = small.isqrt()
    return (whole(root), root * root == small)
  }

  // The library doesn't prove its root, and a wrong one would cut a search short.
  root = n.magnitude.sqrt().to_integer()
  excess = n.sub(square(root))
  if is_negative(excess) or is_less(root.mul_int(2), excess) { panic("the square root is wrong") }
  (root, excess.is_zero())
}

// Returns none unless the number is a perfect square.
pub fn exact_square_root(n: Integer) -> Integer? {
  claim if result is some(root) {
    root.value() >= 0 and root.value() * root.value() == n.value()
  }

  claim if result is none { not is_square(n.value()) }

  if is_negative(n) { return none }
  (root, is_exact) = root_and_exactness(n)
  if is_exact { root } else { none }
}

pub proof fn squared_is_square(n: Int) {
  claim is_square(n * n)

  root = AnyInt { n }
  prove root.n * root.n == n * n
}

// The square root of a whole number is whole or irrational, since a fraction for it would always
// give another with a smaller denominator.
pub proof fn no_fractional_root(top: Int, bottom: Int, n: Int) {
  decreases bottom.abs()
  require bottom != 0, top * top == n * bottom * bottom
  claim is_square(n)

  (times, rest) = (top / bottom, top % bottom)
  if rest == 0 {
    squared_is_square(times)
  } else {
    next = n * bottom - times * top
    no_fractional_root(next, rest, n)
  }
}

pub proof fn sign_of_product(a: Int, b: Int) { claim (a * b).sign() == a.sign() * b.sign() }

pub proof fn zero_product(factor: Int, n: Int) {
  require factor != 0
  claim (factor * n == 0) == (n == 0)
}

pub proof fn multiple_divides(times: Int, factor: Int) {
  require factor != 0
  claim times * factor % factor == 0
}

test "division rounds down, and a fraction is no whole quotient" {
  expect floor_div(whole(-7), whole(2)) == whole(-4)
  expect floor_mod(whole(-7), whole(2)) == whole(1)
  expect whole_quotient(whole(-7), whole(2)) is none
  expect whole_quotient(whole(-8), whole(2)) == whole(-4)
}

test "the greatest common divisor ignores signs and zeros" {
  expect gcd([whole(-12), whole(0), whole(18)]) == whole(6)
  expect gcd([whole(0), whole(0)]) == whole(0)
}

test "a square root rounds down, on both sides of 64 bits" (n: u64) {
  root = whole(1).add(big.Nat.from_u64(n).to_integer())
  expect square_root(square(root)) == root
  expect square_root(square(root).sub_int(1)) == root.sub_int(1)
  expect exact_square_root(square(root)) == root
  expect exact_square_root(square(root).add_int(1)) is none
}

test "Bezout's numbers combine to the greatest common divisor" (a: Int, b: Int) {
  Combination { sum, u, v } = bezout(whole(a), whole(b))
  expect sum == gcd([whole(a), whole(b)])
  expect u.mul_int(a).add(v.mul_int(b)) == gcd([whole(a), whole(b)])
}
