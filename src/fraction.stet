// Exact arithmetic on the fractions that an expression multiplies out to. An operation fails with a
// Refusal if its result would be beyond what the solver takes.
part proofs/fraction

import big { Integer, power }
import ./algebra { Linear, Pair, Quadratic }
import ./denominators { Split, product_at, split }
import ./whole { exact_div, gcd, sign_of_product, whole, zero_product }

// The spec's "modest coefficients". Without a limit, a short power could fill the memory.
pub const max_digits = 100
const too_large: Integer = whole(10).pow(max_digits)

pub type Degree = one | two

pub type Refusal =
  | too_many_digits
  | product_degree            // A numerator's degree is above the one that was allowed.
  | denominator_degree        // A denominator's degree is above two.
  | term_degree(start: Size)  // So is this term's, once its sum has a common denominator.
  | divisor_degree            // A divisor is neither a number nor a polynomial of degree one.
  | zero_divisor

// Its numbers are in lowest terms, but a factor with an unknown is never canceled.
pub type Fraction {
  numerator: Quadratic,
  denominator: Integer = whole(1),
  pub readonly factors: List<Linear> = [],  // The rest of the denominator.
  // In a sum, the term of the highest degree, even if it has canceled.
  highest: Summand = Summand {},
}
  claim @denominator.value() > 0

// A term of a sum. `degree` is its numerator's minus its denominator's, and `start` is only kept to
// say which term is refused.
type Summand { start: Size = 0, degree: Int = 0 }

// Whether its value at this pair is top/bottom, or else neither has a value.
pub spec fn Fraction.equals(self, pair: Pair, top: Int, bottom: Int) -> Bool {
  (@bottom(pair) == 0) == (bottom == 0) and @top(pair) * bottom == top * @bottom(pair)
}

pub spec fn Fraction.is_product_of(self, left: Fraction, right: Fraction) -> Bool {
  every pair: Pair {
    @equals(pair, left.top(pair) * right.top(pair), left.bottom(pair) * right.bottom(pair))
  }
}

pub spec fn Fraction.is_power_of(self, base: Fraction, n: Int) -> Bool {
  every pair: Pair {
    @equals(pair, base.top(pair).power(n), base.bottom(pair).power(n))
  }
}

pub spec fn Fraction.top(self, pair: Pair) -> Int { @numerator.value(pair) }

pub spec fn Fraction.bottom(self, pair: Pair) -> Int {
  @denominator.value() * product_at(@factors, pair)
}

pub fn Fraction.of(take numerator: Quadratic) -> Fraction { Fraction { numerator } }

// The same value, as one term of a sum. Both sides of `add` have to be terms, or sums of them.
pub fn Fraction.as_term(take self, start: Size) -> Fraction {
  highest = Summand { start, degree: @numerator.degree() - @factors.size }
  Fraction { ..self, highest }
}

pub fn Fraction.negated(self) -> Fraction {
  claim every pair: Pair { result.equals(pair, -@top(pair), @bottom(pair)) }

  Fraction { ..self, numerator: @numerator.scaled(whole(-1)) }
}

pub fn add(left: Fraction, right: Fraction) -> Fraction {
  claim if succeeds {
    every pair: Pair {
      result.equals(
        pair,
        left.top(pair) * right.bottom(pair) + right.top(pair) * left.bottom(pair),
        left.bottom(pair) * right.bottom(pair),
      )
    }
  }

  claim if succeeds {
    result.factors.size <= left.factors.size + right.factors.size
  }

  Split { shared, only_left, only_right } = split(left.factors, right.factors)
  factors = joined(left.factors, only_right)
  highest = if right.highest.degree > left.highest.degree { right.highest } else { left.highest }
  if highest.degree + factors.size > 2 { fail Refusal.term_degree(highest.start) }

  first = times_all(left.numerator, only_right).scaled(right.denominator)
  second = times_all(right.numerator, only_left).scaled(left.denominator)
  total = lowest_terms(first.plus(second), left.denominator.mul(right.denominator), factors)
  prove every pair: Pair {
    total.equals(
      pair,
      left.top(pair) * right.bottom(pair) + right.top(pair) * left.bottom(pair),
      left.bottom(pair) * right.bottom(pair),
    )
  } by {
    common = product_at(shared, pair)
    top = first.value(pair) + second.value(pair)
    bottom = left.denominator.value() * right.denominator.value() * product_at(factors, pair)
    prove total.equals(pair, top, bottom)
    prove top * common == left.top(pair) * right.bottom(pair) + right.top(pair) * left.bottom(pair)
    prove bottom * common == left.bottom(pair) * right.bottom(pair)
    prove if common == 0 { bottom == 0 }
    equals_scaled(total, pair, top, bottom, common)
  }

  Fraction { ..total, highest }
}

// The factors of a product of two denominators.
fn joined(left: [Linear], right: [Linear]) -> List<Linear> {
  claim if succeeds {
    every pair: Pair {
      product_at(result, pair) == product_at(left, pair) * product_at(right, pair)
    }
  }

  if left.size + right.size > 2 { fail Refusal.denominator_degree }
  left + right
}

// The product's degree mustn't be above two.
fn times_all(quadratic: Quadratic, factors: [Linear]) -> Quadratic {
  claim every pair: Pair {
    result.value(pair) == quadratic.value(pair) * product_at(factors, pair)
  }

  var total = copy quadratic
  for factor in factors {
    total = factor.times(total.to_linear() else panic("a term's degree is above two"))
  }

  total
}

pub fn multiply(left: Fraction, right: Fraction, max_degree: Degree) -> Fraction {
  claim if succeeds { result.is_product_of(left, right) }

  numerator = quadratic_product(left.numerator, right.numerator) else fail Refusal.product_degree
  if max_degree == :one and numerator.to_linear() is none { fail Refusal.product_degree }
  factors = joined(left.factors, right.factors)
  lowest_terms(numerator, left.denominator.mul(right.denominator), factors)
}

pub fn raise(base: Fraction, exponent: big.Nat, max_degree: Degree) -> Fraction {
  claim if succeeds { result.is_power_of(base, exponent.value()) }

  var total = Fraction { numerator: Quadratic.constant(whole(1)) }
  for bit in reverse 0..exponent.bit_length() {
    invariant total.is_power_of(base, exponent.value() / power(2, bit))

    spec done = exponent.value() / power(2, bit + 1)
    spec before = total
    total = multiply(total, total, max_degree)
    proof exponents_add(base, before, done, before, done, total)
    if exponent.has_bit(bit) {
      spec squared = total
      total = multiply(total, base, max_degree)
      proof exponents_add(base, squared, 2 * done, base, 1, total)
    }

    prove exponent.value() / power(2, bit) / 2 == done
  }

  total
}

// Returns none if the product's degree is above two.
fn quadratic_product(left: Quadratic, right: Quadratic) -> Quadratic? {
  claim if result is some(product) {
    every pair: Pair { product.value(pair) == left.value(pair) * right.value(pair) }
  }

  if left.to_constant() is some(factor) { return right.scaled(factor) }
  if right.to_constant() is some(factor) { return left.scaled(factor) }
  (try left.to_linear()).times(try right.to_linear())
}

pub fn reciprocal(fraction: Fraction) -> Fraction {
  claim if succeeds {
    every pair: Pair {
      result.equals(pair, fraction.bottom(pair), fraction.top(pair))
    }
  }

  (number, factors) = divisor_parts(fraction)
  if number.is_zero() { fail Refusal.zero_divisor }
  Fraction {
    numerator: Quadratic.constant(fraction.denominator.mul_int(number.sign())),
    denominator: number.abs(),
    factors,
  }
}

// A divisor's numerator, as a number times at most one factor of degree one.
fn divisor_parts(divisor: Fraction) -> (Integer, List<Linear>) {
  claim if succeeds { divisor.factors.is_empty() }
  claim if succeeds {
    every pair: Pair {
      divisor.top(pair) == result.0.value() * product_at(result.1, pair)
    }
  }

  if not divisor.factors.is_empty() { fail Refusal.divisor_degree }
  linear = divisor.numerator.to_linear() else fail Refusal.divisor_degree
  if divisor.numerator.to_constant() is some(number) { return (number, []) }
  (linear.content(), [linear.divided(linear.content())])
}

fn lowest_terms(numerator: Quadratic, denominator: Integer, factors: [Linear]) -> Fraction {
  proved require denominator.value() > 0
  claim if succeeds {
    every pair: Pair {
      result.equals(pair, numerator.value(pair), denominator.value() * product_at(factors, pair))
    }
  }

  common = gcd([numerator.content(), denominator])
  reduced = Fraction {
    numerator: numerator.divided(common),
    denominator: exact_div(denominator, common),
    factors,
  }

  numbers = reduced.numerator.coefficients() + [reduced.denominator]
  if numbers.any(n => n.abs().compare(too_large) >= 0) { fail Refusal.too_many_digits }
  reduced
}

// The equation left = right, multiplied through.
pub fn equate(left: Fraction, right: Fraction) -> Quadratic {
  // Wherever both sides have a value, clearing the denominators neither adds nor loses a solution.
  claim if succeeds {
    every pair: Pair {
      if left.bottom(pair) != 0 and right.bottom(pair) != 0 {
        result.holds_at(pair) == left.equals(pair, right.top(pair), right.bottom(pair))
      }
    }
  }

  difference = add(left, right.negated())
  prove every pair: Pair {
    if left.bottom(pair) != 0 and right.bottom(pair) != 0 {
      difference.numerator.holds_at(pair) == left.equals(pair, right.top(pair), right.bottom(pair))
    }
  } by {
    zero_product(left.bottom(pair) * right.bottom(pair), difference.top(pair))
    zero_product(
      difference.bottom(pair),
      left.top(pair) * right.bottom(pair) - right.top(pair) * left.bottom(pair),
    )
  }

  difference.numerator
}

// The left minus the right, times a positive number. Neither may have a term of degree two.
pub fn gap_between(left: Fraction, right: Fraction) -> Linear {
  require left.factors.is_empty() and right.factors.is_empty()
  claim if succeeds {
    every pair: Pair {
      result.value(pair).sign()
        == (left.top(pair) * right.bottom(pair) - right.top(pair) * left.bottom(pair)).sign()
    }
  }

  difference = add(left, right.negated())
  gap = difference.numerator.to_linear() else panic("no term has a degree above one")
  prove difference.factors.is_empty()
  prove every pair: Pair {
    gap.value(pair).sign()
      == (left.top(pair) * right.bottom(pair) - right.top(pair) * left.bottom(pair)).sign()
  } by {
    crossed = left.top(pair) * right.bottom(pair) - right.top(pair) * left.bottom(pair)
    prove gap.value(pair) * (left.bottom(pair) * right.bottom(pair))
      == crossed * difference.bottom(pair)
    sign_of_product(left.bottom(pair), right.bottom(pair))
    sign_of_product(gap.value(pair), left.bottom(pair) * right.bottom(pair))
    sign_of_product(crossed, difference.bottom(pair))
  }

  gap
}
