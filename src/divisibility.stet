// Terms and lemmas about whole numbers, for claims. Nothing here is built into the program.
import ./whole { AnyInt }

// What `n` is `factor` times, if it's a multiple of it at all.
pub spec fn cofactor(n: Int, factor: Int) -> Int {
  opaque
  if factor == 0 { 0 } else { n / factor }
}

pub spec fn divides(factor: Int, n: Int) -> Bool { n == cofactor(n, factor) * factor }

pub proof fn is_multiple(n: Int, times: Int, factor: Int) {
  require n == times * factor
  claim divides(factor, n)
  claim if factor != 0 { cofactor(n, factor) == times }
}

pub proof fn divides_combination(factor: Int, a: Int, b: Int, u: Int, v: Int) {
  require divides(factor, a), divides(factor, b)
  claim divides(factor, a * u + b * v)

  is_multiple(a * u + b * v, cofactor(a, factor) * u + cofactor(b, factor) * v, factor)
}

pub proof fn root_of_a_square(n: Int, root: Int) {
  require root >= 0, root * root <= n * n < (root + 1) * (root + 1)
  claim root == n.abs()
}

pub proof fn same_square(a: Int, b: Int) {
  require a * a == b * b
  claim a == b or a == -b
}

pub proof fn divides_through(small: Int, middle: Int, large: Int) {
  require divides(small, middle), divides(middle, large)
  claim divides(small, large)

  is_multiple(large, cofactor(large, middle) * cofactor(middle, small), small)
}

pub spec fn has_no_factor_below(n: Int, bound: Int) -> Bool {
  every factor: AnyInt {
    if 2 <= factor.n < bound { not divides(factor.n, n) }
  }
}

pub spec fn is_prime(n: Int) -> Bool { n >= 2 and has_no_factor_below(n, n) }

// Euclid's lemma. If the prime doesn't divide a, then a can be swapped for ever smaller remainders.
pub proof fn prime_divides_a_factor(prime: Int, a: Int, b: Int) {
  require is_prime(prime), divides(prime, a * b)
  claim divides(prime, a) or divides(prime, b)

  rest = a.floor_mod(prime)
  if rest != 0 { prime_divides_the_other(prime, rest, b) }
}

proof fn prime_divides_the_other(prime: Int, a: Int, b: Int) {
  decreases a
  require is_prime(prime), 0 < a < prime, divides(prime, a * b)
  claim divides(prime, b)

  (times, rest) = (prime / a, prime % a)
  if rest == 0 {
    factor = AnyInt { n: a }
    is_multiple(prime, times, factor.n)
    prove a == 1
  } else {
    is_multiple(rest * b, b - times * cofactor(a * b, prime), prime)
    prime_divides_the_other(prime, rest, b)
  }
}

// Numbers u and v for which au + bv divides both a and b.
pub spec fn bezout_numbers(a: Int, b: Int) -> (Int, Int) {
  decreases b.abs()

  if b == 0 { return (a.sign(), 0) }
  (u, v) = bezout_numbers(b, a % b)
  (v, u - a / b * v)
}

pub spec fn greatest_factor(a: Int, b: Int) -> Int {
  a * bezout_numbers(a, b).0 + b * bezout_numbers(a, b).1
}

pub proof fn greatest_factor_divides(a: Int, b: Int) {
  decreases b.abs()
  claim greatest_factor(a, b) >= 0
  claim divides(greatest_factor(a, b), a) and divides(greatest_factor(a, b), b)

  if b != 0 {
    greatest_factor_divides(b, a % b)
    divides_combination(greatest_factor(b, a % b), b, a % b, a / b, 1)
  }
}
