// Fermat's little theorem, from the binomial theorem. It's why Euler's criterion never takes a
// square for a number that isn't one.
part of congruence

spec fn choose(n: Int, k: Int) -> Int {
  decreases n

  if k < 0 { return 0 }
  if n <= 0 {
    return if k == 0 { 1 } else { 0 }
  }

  choose(n - 1, k - 1) + choose(n - 1, k)
}

// The first `count` terms of (1 + a)^n.
spec fn expansion(a: Int, n: Int, count: Int) -> Int {
  decreases count

  if count <= 0 {
    0
  } else {
    expansion(a, n, count - 1) + choose(n, count - 1) * a.power(count - 1)
  }
}

proof fn ends_of_a_row(n: Int, k: Int) {
  require n >= 0, k > n
  claim choose(n, 0) == 1 and choose(n, n) == 1 and choose(n, k) == 0

  if n > 0 {
    ends_of_a_row(n - 1, n)
    ends_of_a_row(n - 1, k - 1)
    ends_of_a_row(n - 1, k)
  }
}

proof fn along_a_row(n: Int, k: Int) {
  require n >= 0
  claim k * choose(n, k) == (n - k + 1) * choose(n, k - 1)

  if n > 0 {
    along_a_row(n - 1, k)
    along_a_row(n - 1, k - 1)
  }
}

proof fn next_row(a: Int, n: Int, count: Int) {
  require n >= 1, count >= 0
  claim expansion(a, n, count + 1)
    == expansion(a, n - 1, count + 1) + a * expansion(a, n - 1, count)

  if count > 0 { next_row(a, n, count - 1) }
}

proof fn binomial_theorem(a: Int, n: Int) {
  require n >= 0
  claim (a + 1).power(n) == expansion(a, n, n + 1)

  if n > 0 {
    binomial_theorem(a, n - 1)
    next_row(a, n, n)
    ends_of_a_row(n - 1, n)
  }
}

proof fn prime_divides_its_row(prime: Int, k: Int) {
  require is_prime(prime), 0 < k < prime
  claim divides(prime, choose(prime, k))

  along_a_row(prime - 1, k)
  is_multiple(k * choose(prime, k), choose(prime - 1, k - 1), prime)
  prime_divides_a_factor(prime, k, choose(prime, k))
}

proof fn inner_terms_vanish(a: Int, prime: Int, count: Int) {
  require is_prime(prime), 1 <= count <= prime
  claim divides(prime, expansion(a, prime, count) - 1)

  if count == 1 {
    ends_of_a_row(prime, prime + 1)
  } else {
    inner_terms_vanish(a, prime, count - 1)
    prime_divides_its_row(prime, count - 1)
    divides_combination(
      prime,
      expansion(a, prime, count - 1) - 1,
      choose(prime, count - 1),
      1,
      a.power(count - 1),
    )
  }
}

proof fn fermat(a: Int, prime: Int) {
  require is_prime(prime), a >= 0
  claim divides(prime, a.power(prime) - a)

  if a > 0 {
    fermat(a - 1, prime)
    binomial_theorem(a - 1, prime)
    inner_terms_vanish(a - 1, prime, prime)
    ends_of_a_row(prime, prime + 1)
    divides_combination(
      prime,
      (a - 1).power(prime) - (a - 1),
      expansion(a - 1, prime, prime) - 1,
      1,
      1,
    )
  }
}

// The library has its own `power`.
proof fn powers_of_a_square(root: Int, n: Int, exponent: Int, modulus: Int) {
  require divides(modulus, root * root - n), exponent >= 0
  claim divides(modulus, root.power(2 * exponent) - big.power(n, exponent))

  if exponent > 0 {
    powers_of_a_square(root, n, exponent - 1, modulus)
    earlier = big.power(n, exponent - 1)

    divides_combination(
      modulus,
      root.power(2 * (exponent - 1)) - earlier,
      root * root - n,
      root * root,
      earlier,
    )
  }
}

proof fn eulers_criterion(root: Int, n: Int, prime: Int) {
  require is_prime(prime), prime != 2, 0 < n < prime, root >= 0, divides(prime, root * root - n)
  claim big.power(n, prime / 2) % prime == 1

  two = AnyInt { n: 2 }
  if prime % 2 == 0 { is_multiple(prime, prime / 2, two.n) }
  if divides(prime, root) { divides_combination(prime, root, root * root - n, root, -1) }

  fermat(root, prime)
  prime_divides_a_factor(prime, root, root.power(prime - 1) - 1)
  powers_of_a_square(root, n, prime / 2, prime)
  half_power = big.power(n, prime / 2)
  divides_combination(prime, root.power(prime - 1) - 1, root.power(prime - 1) - half_power, 1, -1)
}
