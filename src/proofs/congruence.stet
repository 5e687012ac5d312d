// Lemmas for the claims that no root is missed.
part of congruence

spec fn has_every_digit(digits: [Integer], polynomial: Polynomial, prime: Int) -> Bool {
  (every digit in digits { 0 <= digit.value() < prime }) and every t: AnyInt {
    if divides(prime, polynomial.value(t.n)) { has_remainder(digits, t.n, prime) }
  }
}

proof fn every_number_has_every_root(residues: [Residue], polynomial: Polynomial, modulus: Int) {
  require residues.size == 1, residues[0] == every_number
  claim has_every_root(residues, polynomial, modulus)
}

proof fn factor_divides_product(factors: [PrimePower], at: Int) {
  require 0 <= at < factors.size
  claim divides(factors[at].value(), product_of(factors))

  earlier = factors[..factors.size - 1]
  if at < earlier.size {
    factor_divides_product(earlier, at)
    divides_through(factors[at].value(), product_of(earlier), product_of(factors))
  }
}

proof fn roots_of_a_multiple(
  residues: [Residue],
  polynomial: Polynomial,
  factors: [PrimePower],
  at: Int,
) {
  require 0 <= at < factors.size, has_every_root(residues, polynomial, factors[at].value())
  claim has_every_root(residues, polynomial, product_of(factors))

  factor_divides_product(factors, at)
  prove every t: AnyInt {
    if divides(product_of(factors), polynomial.value(t.n)) {
      divides(factors[at].value(), polynomial.value(t.n))
    }
  } by {
    divides_through(factors[at].value(), product_of(factors), polynomial.value(t.n))
  }
}

proof fn prime_cancels(polynomial: Polynomial, quotient: Polynomial, prime: Int, exponent: Int) {
  require prime != 0, exponent >= 1
  require every t: AnyInt { quotient.value(t.n) * prime == polynomial.value(t.n) }
  claim every t: AnyInt {
    if divides(prime.power(exponent), polynomial.value(t.n)) {
      divides(prime.power(exponent - 1), quotient.value(t.n))
    }
  } by {
    times = cofactor(polynomial.value(t.n), prime.power(exponent))
    zero_product(prime, quotient.value(t.n) - times * prime.power(exponent - 1))
  }
}

proof fn only_parity_matters(polynomial: Polynomial, t: Int) {
  require divides(2, polynomial.value(t))
  claim divides(2, t - t.floor_mod(2)) and polynomial.value(t.floor_mod(2)) % 2 == 0

  (half, digit) = (t.floor_div(2), t.floor_mod(2))
  is_multiple(t - digit, half, 2)
}

proof fn two_roots_at_most(s: Int, root: Int, other: Int, n: Int, prime: Int) {
  require is_prime(prime),
    root + other == prime,
    divides(prime, s * s - n),
    divides(prime, root * root - n)
  claim divides(prime, s - root) or divides(prime, s - other)

  times = cofactor(s * s - n, prime) - cofactor(root * root - n, prime) - (s - root)
  is_multiple((s - root) * (s - other), times, prime)
  prime_divides_a_factor(prime, s - root, s - other)
}

proof fn root_gives_a_square(polynomial: Polynomial, t: Int, n: Int, prime: Int) {
  spec a = polynomial.a.value()
  spec b = polynomial.b.value()
  spec discriminant = b * b - 4 * a * polynomial.c.value()

  require prime > 0, n == discriminant.floor_mod(prime), divides(prime, polynomial.value(t))

  claim divides(prime, (2 * a * t + b) * (2 * a * t + b) - n)

  is_multiple(discriminant - n, discriminant.floor_div(prime), prime)
  divides_combination(prime, polynomial.value(t), discriminant - n, 4 * a, 1)
}
