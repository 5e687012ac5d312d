// Finds every t that makes a polynomial a multiple of a number, from that number's prime factors.
import big { Integer }
import ./budget { Budget }
import ./factors { PrimePower, divide_out }
import ./polynomial { Polynomial }
import ./whole { bezout, exact_div, floor_mod, square, whole, whole_quotient }

// The numbers that leave this remainder, which is from zero up to just below the modulus.
pub data Residue { remainder: Integer, modulus: Integer }

const every_number = Residue { remainder: whole(0), modulus: whole(1) }

// The residues don't overlap. Each is as wide as it can be while the number still divides every
// coefficient of `polynomial.along(residue.modulus, residue.remainder)`.
pub fn roots(polynomial: Polynomial, factors: [PrimePower], edit budget: Budget) -> List<Residue> {
  claim fails == (Budget.spend failed)

  // If one prime has no root, it's best to know before the others' roots multiply.
  var per_prime = List<List<Residue>>()
  for factor in factors {
    residues = prime_power_roots(polynomial, factor.prime, factor.exponent, edit budget)
    if residues.is_empty() { return [] }
    per_prime.push(residues)
  }

  var combined: List<Residue> = [every_number]
  for residues in per_prime {
    var next = List<Residue>()
    for earlier in combined {
      for residue in residues {
        budget.spend_on_pair(earlier.modulus)
        next.push(intersection(earlier, residue))
      }
    }

    combined = next
  }

  combined.sort_with((first, second) => first.remainder.compare(second.remainder) < 0)
  combined
}

// The Chinese remainder theorem. The moduli have no common factor.
fn intersection(first: Residue, second: Residue) -> Residue {
  gap = second.remainder.sub(first.remainder)
  strides = divide_modulo(gap, first.modulus, second.modulus)
  Residue {
    remainder: first.remainder.add(strides.mul(first.modulus)),
    modulus: first.modulus.mul(second.modulus),
  }
}

// Settles one digit of t in base `prime`, and then the rest of them.
fn prime_power_roots(
  polynomial: Polynomial,
  prime: Integer,
  exponent: Size,
  edit budget: Budget,
) -> List<Residue> {
  claim fails == (Budget.spend failed)

  if exponent == 0 { return [every_number] }
  budget.spend_on_pair(polynomial.c)
  if polynomial.whole_quotient(prime) is some(quotient) {
    return prime_power_roots(quotient, prime, exponent - 1, edit budget)
  }

  var residues = List<Residue>()
  for digit in prime_roots(polynomial, prime) {
    for rest in prime_power_roots(polynomial.along(prime, digit), prime, exponent, edit budget) {
      residues.push(Residue {
        remainder: rest.remainder.mul(prime).add(digit),
        modulus: rest.modulus.mul(prime),
      })
    }
  }

  residues
}

// The prime mustn't divide every coefficient, so there are two roots at most.
fn prime_roots(polynomial: Polynomial, prime: Integer) -> List<Integer> {
  Polynomial { a, b, c } = polynomial
  if prime == whole(2) {
    return [whole(0), whole(1)].filter(t => not polynomial.at(t).magnitude.is_odd())
  }

  if whole_quotient(a, prime) is not none {
    if whole_quotient(b, prime) is not none { return [] }
    return [divide_modulo(c.neg(), b, prime)]
  }

  square_roots(floor_mod(polynomial.discriminant(), prime), prime)
    .map(root => divide_modulo(root.sub(b), a.mul_int(2), prime))
}

// The square roots of a remainder modulo an odd prime, by the Tonelli-Shanks algorithm.
fn square_roots(n: Integer, prime: Integer) -> List<Integer> {
  if n.is_zero() { return [n] }
  if not is_square_modulo(n, prime) { return [] }

  var non_square = whole(2), odd_part = prime.sub_int(1)
  while is_square_modulo(non_square, prime) { non_square = non_square.add_int(1) }
  twos = divide_out(edit odd_part, whole(2))

  // root^2 = n * error throughout, and each round halves the greatest order that `error` can have.
  var root = power_modulo(n, exact_div(odd_part.add_int(1), whole(2)), prime)
  var error = power_modulo(n, odd_part, prime)
  var correction = power_modulo(non_square, odd_part, prime)
  for order in reverse 0..twos - 1 {
    if power_modulo(error, whole(2).pow(order), prime) != whole(1) {
      root = floor_mod(root.mul(correction), prime)
      error = floor_mod(error.mul(square(correction)), prime)
    }

    correction = floor_mod(square(correction), prime)
  }

  [root, prime.sub(root)]
}

// Euler's criterion.
fn is_square_modulo(n: Integer, prime: Integer) -> Bool {
  power_modulo(n, prime.shr(1), prime) == whole(1)
}

// None of the numbers is negative.
fn power_modulo(base: Integer, exponent: Integer, modulus: Integer) -> Integer {
  power = big.pow_mod(base.magnitude, exponent.magnitude, modulus.magnitude)
  (power else panic("the modulus is zero")).to_integer()
}

// The divisor and the modulus have no common factor.
fn divide_modulo(n: Integer, divisor: Integer, modulus: Integer) -> Integer {
  floor_mod(n.mul(bezout(divisor, modulus).u), modulus)
}
