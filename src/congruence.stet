// Finds every t that makes a polynomial a multiple of a number, from that number's prime factors.
part proofs/congruence, proofs/fermat

import big { Integer }
import ./budget { Budget }
import ./divisibility {
  cofactor, divides, divides_combination, divides_through, is_multiple, is_prime,
  prime_divides_a_factor,
}
import ./factors { PrimePower, are_prime, divide_out, product_of }
import ./polynomial { Polynomial }
import ./whole {
  AnyInt, Combination, bezout, exact_div, floor_div, floor_mod, square, whole, whole_quotient,
  zero_product,
}

// The numbers that leave this remainder, which is from zero up to just below the modulus.
pub type Residue { pub readonly remainder: Integer, pub readonly modulus: Integer }
  claim 0 <= @remainder.value() < @modulus.value()

pub spec fn Residue.has(self, t: Int) -> Bool { divides(@modulus.value(), t - @remainder.value()) }

pub spec fn is_in_any(t: Int, residues: [Residue]) -> Bool {
  any residue in residues { residue.has(t) }
}

// Whether they have every t that makes the polynomial a multiple of `modulus`.
pub spec fn has_every_root(residues: [Residue], polynomial: Polynomial, modulus: Int) -> Bool {
  every t: AnyInt {
    if divides(modulus, polynomial.value(t.n)) { is_in_any(t.n, residues) }
  }
}

spec fn has_remainder(remainders: [Integer], t: Int, modulus: Int) -> Bool {
  any remainder in remainders { divides(modulus, t - remainder.value()) }
}

const every_number = Residue { remainder: whole(0), modulus: whole(1) }

// The residues don't overlap. Each is as wide as it can be while the number still divides every
// coefficient of `polynomial.along(residue.modulus, residue.remainder)`.
pub fn roots(polynomial: Polynomial, factors: [PrimePower], edit budget: Budget) -> List<Residue> {
  proved require are_prime(factors)
  claim fails == (Budget.spend failed)
  claim if succeeds { has_every_root(result, polynomial, product_of(factors)) }

  spec modulus = product_of(factors)

  // If one prime has no root, it's best to know before the others' roots multiply.
  var per_prime = List<List<Residue>>()
  for at, factor in factors {
    invariant every residues in per_prime { has_every_root(residues, polynomial, modulus) }

    residues = prime_power_roots(polynomial, factor.prime, factor.exponent, edit budget)
    proof roots_of_a_multiple(residues, polynomial, factors, at)
    if residues.is_empty() { return [] }
    per_prime.push(residues)
  }

  var combined: List<Residue> = [every_number]
  for residues in per_prime { combined = intersections(combined, residues, edit budget) }

  combined.sort_with((first, second) => first.remainder.compare(second.remainder) < 0)
  combined
}

fn intersections(firsts: [Residue], seconds: [Residue], edit budget: Budget) -> List<Residue> {
  claim fails == (Budget.spend failed)
  claim if succeeds {
    every t: AnyInt {
      if is_in_any(t.n, firsts) and is_in_any(t.n, seconds) { is_in_any(t.n, result) }
    }
  }

  var both = List<Residue>()
  for first in firsts {
    for second in seconds {
      budget.spend_on_pair(first.modulus)
      both.push(intersection(first, second))
    }
  }

  both
}

// The Chinese remainder theorem. The moduli have no common factor.
fn intersection(first: Residue, second: Residue) -> Residue {
  claim every t: AnyInt {
    if first.has(t.n) and second.has(t.n) { result.has(t.n) }
  }

  gap = second.remainder.sub(first.remainder)
  strides = divide_modulo(gap, first.modulus, second.modulus)
  both = Residue {
    remainder: first.remainder.add(strides.mul(first.modulus)),
    modulus: first.modulus.mul(second.modulus),
  }

  prove every t: AnyInt {
    if first.has(t.n) and second.has(t.n) { both.has(t.n) }
  } by {
    k = AnyInt { n: cofactor(t.n - first.remainder.value(), first.modulus.value()) }
    is_multiple(
      t.n - both.remainder.value(),
      cofactor(k.n - strides.value(), second.modulus.value()),
      both.modulus.value(),
    )
  }

  both
}

// Settles one digit of t in base `prime`, and then the rest of them.
fn prime_power_roots(
  polynomial: Polynomial,
  prime: Integer,
  exponent: Size,
  edit budget: Budget,
) -> List<Residue> {
  proved require is_prime(prime.value())
  claim fails == (Budget.spend failed)
  claim if succeeds {
    has_every_root(result, polynomial, prime.value().power(exponent))
  }

  spec modulus = prime.value().power(exponent)
  proof every_number_has_every_root([every_number], polynomial, modulus)
  if exponent == 0 { return [every_number] }
  budget.spend_on_pair(polynomial.c)
  if polynomial.whole_quotient(prime) is some(quotient) {
    proof prime_cancels(polynomial, quotient, prime.value(), exponent)
    return prime_power_roots(quotient, prime, exponent - 1, edit budget)
  }

  var residues = List<Residue>()
  digits = prime_roots(polynomial, prime)
  for at, digit in digits {
    invariant every t: AnyInt {
      if divides(modulus, polynomial.value(t.n))
          and has_remainder(digits[..at], t.n, prime.value()) {
        is_in_any(t.n, residues)
      }
    }

    shifted = polynomial.along(prime, digit)
    rests = prime_power_roots(shifted, prime, exponent, edit budget)
    widened = rests.map(rest => rest.with_last_digit(digit, prime))
    prove every t: AnyInt {
      if divides(modulus, polynomial.value(t.n)) and divides(prime.value(), t.n - digit.value()) {
        is_in_any(t.n, widened)
      }
    } by {
      s = AnyInt { n: cofactor(t.n - digit.value(), prime.value()) }
      prove shifted.value(s.n) == polynomial.value(t.n)
      prove is_in_any(s.n, rests)
      prove every i in 0..rests.size {
        if rests[i].has(s.n) { widened[i].has(t.n) }
      }
    }

    residues.append(widened)
  }

  prove every t: AnyInt {
    if divides(modulus, polynomial.value(t.n)) { divides(prime.value(), polynomial.value(t.n)) }
  } by {
    is_multiple(
      polynomial.value(t.n),
      cofactor(polynomial.value(t.n), modulus) * prime.value().power(exponent - 1),
      prime.value(),
    )
  }

  residues
}

fn Residue.with_last_digit(self, digit: Integer, base: Integer) -> Residue {
  proved require 0 <= digit.value() < base.value()
  claim every t: AnyInt {
    if @has(t.n) { result.has(t.n * base.value() + digit.value()) }
  }

  longer = Residue { remainder: @remainder.mul(base).add(digit), modulus: @modulus.mul(base) }
  prove every t: AnyInt {
    if @has(t.n) { longer.has(t.n * base.value() + digit.value()) }
  } by {
    is_multiple(
      (t.n - @remainder.value()) * base.value(),
      cofactor(t.n - @remainder.value(), @modulus.value()),
      longer.modulus.value(),
    )
  }

  longer
}

// The prime mustn't divide every coefficient, so there are two roots at most.
fn prime_roots(polynomial: Polynomial, prime: Integer) -> List<Integer> {
  proved require is_prime(prime.value()), not polynomial.is_multiple_of(prime.value())
  claim has_every_digit(result, polynomial, prime.value())

  Polynomial { a, b, c } = polynomial
  proof prime.equals_by_value(whole(2))
  if prime == whole(2) { return roots_modulo_two(polynomial) }
  if whole_quotient(a, prime) is none { return completed_square_roots(polynomial, prime) }

  prove every t: AnyInt {
    if divides(prime.value(), polynomial.value(t.n)) {
      divides(prime.value(), b.value() * t.n - c.neg().value())
    }
  } by {
    divides_combination(prime.value(), polynomial.value(t.n), a.value(), 1, -t.n * t.n)
  }

  if whole_quotient(b, prime) is none { return [divide_modulo(c.neg(), b, prime)] }

  prove every t: AnyInt { not divides(prime.value(), polynomial.value(t.n)) } by {
    if divides(prime.value(), polynomial.value(t.n)) {
      divides_combination(prime.value(), b.value() * t.n + c.value(), b.value(), 1, -t.n)
    }
  }

  []
}

fn roots_modulo_two(polynomial: Polynomial) -> List<Integer> {
  claim has_every_digit(result, polynomial, 2)

  var digits = List<Integer>()
  if not polynomial.at(whole(0)).magnitude.is_odd() { digits.push(whole(0)) }
  if not polynomial.at(whole(1)).magnitude.is_odd() { digits.push(whole(1)) }
  prove every t: AnyInt {
    if divides(2, polynomial.value(t.n)) { has_remainder(digits, t.n, 2) }
  } by {
    only_parity_matters(polynomial, t.n)
  }

  digits
}

// Times 4a, the polynomial is (2at + b)^2 minus the discriminant.
fn completed_square_roots(polynomial: Polynomial, prime: Integer) -> List<Integer> {
  proved require is_prime(prime.value()), prime.value() != 2
  claim has_every_digit(result, polynomial, prime.value())

  Polynomial { a, b, .. } = polynomial
  n = floor_mod(polynomial.discriminant(), prime)
  signed = square_roots(n, prime)
  digits = signed.map(root => divide_modulo(root.sub(b), a.mul_int(2), prime))
  prove every t: AnyInt {
    if divides(prime.value(), polynomial.value(t.n)) { has_remainder(digits, t.n, prime.value()) }
  } by {
    s = AnyInt { n: 2 * a.value() * t.n + b.value() }
    root_gives_a_square(polynomial, t.n, n.value(), prime.value())
    prove has_remainder(signed, s.n, prime.value())
  }

  digits
}

// The square roots of a remainder modulo an odd prime.
fn square_roots(n: Integer, prime: Integer) -> List<Integer> {
  proved require is_prime(prime.value()), prime.value() != 2, 0 <= n.value() < prime.value()
  claim every s: AnyInt {
    if divides(prime.value(), s.n * s.n - n.value()) { has_remainder(result, s.n, prime.value()) }
  }

  if n.is_zero() {
    prove every s: AnyInt {
      if divides(prime.value(), s.n * s.n) { divides(prime.value(), s.n) }
    } by {
      prime_divides_a_factor(prime.value(), s.n, s.n)
    }

    return [n]
  }

  if not is_square_modulo(n, prime) { return [] }

  root = tonelli_shanks(n, prime)
  if whole_quotient(square(root).sub(n), prime) is none { panic("the square root is wrong") }
  both: List<Integer> = [root, prime.sub(root)]
  prove every s: AnyInt {
    if divides(prime.value(), s.n * s.n - n.value()) { has_remainder(both, s.n, prime.value()) }
  } by {
    two_roots_at_most(s.n, both[0].value(), both[1].value(), n.value(), prime.value())
  }

  both
}

// One square root of a square that isn't zero.
fn tonelli_shanks(n: Integer, prime: Integer) -> Integer {
  var non_square = whole(2), odd_part = prime.sub_int(1)
  while is_square_modulo(non_square, prime) { non_square = non_square.add_int(1) }
  twos = divide_out(edit odd_part, whole(2))

  // root^2 = n * error throughout, and each round halves the greatest order that `error` can have.
  var root = power_modulo(n, exact_div(odd_part.add_int(1), whole(2)), prime)
  var error = power_modulo(n, odd_part, prime)
  var correction = power_modulo(non_square, odd_part, prime)
  for order in reverse 0..twos - 1 {
    if power_modulo(error, whole(2).pow(order), prime) != whole(1) {
      root = floor_mod(root.mul(correction), prime)
      error = floor_mod(error.mul(square(correction)), prime)
    }

    correction = floor_mod(square(correction), prime)
  }

  root
}

// Euler's criterion.
fn is_square_modulo(n: Integer, prime: Integer) -> Bool {
  claim if not result
      and is_prime(prime.value())
      and prime.value() != 2
      and 0 < n.value() < prime.value() {
    every s: AnyInt { not divides(prime.value(), s.n * s.n - n.value()) }
  }

  half_power = power_modulo(n, prime.shr(1), prime)
  proof half_power.equals_by_value(whole(1))
  prove every s: AnyInt {
    if is_prime(prime.value())
        and prime.value() != 2
        and 0 < n.value() < prime.value()
        and divides(prime.value(), s.n * s.n - n.value()) {
      half_power.value() == 1
    }
  } by {
    eulers_criterion(s.n.abs(), n.value(), prime.value())
  }

  half_power == whole(1)
}

// None of the numbers is negative.
fn power_modulo(base: Integer, exponent: Integer, modulus: Integer) -> Integer {
  power = big.pow_mod(base.magnitude, exponent.magnitude, modulus.magnitude)
  (power else panic("the modulus is zero")).to_integer()
}

// The divisor and the modulus have no common factor.
fn divide_modulo(n: Integer, divisor: Integer, modulus: Integer) -> Integer {
  claim if modulus.value() > 0 { 0 <= result.value() < modulus.value() }
  claim every t: AnyInt {
    if divides(modulus.value(), divisor.value() * t.n - n.value()) {
      divides(modulus.value(), t.n - result.value())
    }
  }

  Combination { sum, u, v } = bezout(divisor, modulus)
  if sum != whole(1) { panic("the divisor and the modulus have a common factor") }
  quotient = floor_mod(n.mul(u), modulus)
  prove every t: AnyInt {
    if divides(modulus.value(), divisor.value() * t.n - n.value()) {
      divides(modulus.value(), t.n - quotient.value())
    }
  } by {
    times =
      cofactor(divisor.value() * t.n - n.value(), modulus.value()) * u.value() + v.value() * t.n
    is_multiple(
      t.n - quotient.value(),
      times + floor_div(n.mul(u), modulus).value(),
      modulus.value(),
    )
  }

  quotient
}
