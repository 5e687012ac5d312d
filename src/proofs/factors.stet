// Why trial division only finds primes, and why their products are all the divisors.
part of factors

// `trial` has been divided out of `before`, which left `rest`.
proof fn trial_is_done(before: Int, trial: Int, exponent: Int, rest: Int) {
  require trial == 2 or (trial > 2 and trial % 2 == 1), exponent >= 0
  require before >= 1, has_no_factor_below(before, trial)
  require before == rest * trial.power(exponent), not divides(trial, rest)
  claim rest >= 1 and has_no_factor_below(rest, if trial == 2 { 3 } else { trial + 2 })
  claim if exponent > 0 { is_prime(trial) } else { rest == before }

  is_multiple(before, trial.power(exponent), rest)
  factors_are_inherited(rest, before, trial)
  if trial > 2 and divides(trial + 1, rest) {
    two = AnyInt { n: 2 }
    is_multiple(trial + 1, (trial + 1) / 2, two.n)
    divides_through(two.n, trial + 1, rest)
  }

  if exponent > 0 {
    is_multiple(before, rest * trial.power(exponent - 1), trial)
    factors_are_inherited(trial, before, trial)
  }
}

proof fn factors_are_inherited(piece: Int, n: Int, bound: Int) {
  require divides(piece, n), has_no_factor_below(n, bound)
  claim has_no_factor_below(piece, bound)

  prove every factor: AnyInt {
    if divides(factor.n, piece) { divides(factor.n, n) }
  } by {
    divides_through(factor.n, piece, n)
  }
}

proof fn rest_is_prime(rest: Int, trial: Int, root: Int) {
  require rest >= 2,
    has_no_factor_below(rest, trial),
    0 <= root < trial,
    rest < (root + 1) * (root + 1)
  claim is_prime(rest)

  prove every factor: AnyInt {
    if 2 <= factor.n < rest { not divides(factor.n, rest) }
  } by {
    if divides(factor.n, rest) {
      other = AnyInt { n: cofactor(rest, factor.n) }
      is_multiple(rest, factor.n, other.n)
      prove other.n >= 2
      product_grows(root + 1, root + 1, factor.n, other.n)
    }
  }
}

proof fn one_has_one_divisor(numbers: [Integer]) {
  require numbers.size == 1, numbers[0].value() == 1
  claim has_divisors_of(numbers, 1, 1)

  prove every divisor: AnyInt {
    if divisor.n > 1 { not divides(divisor.n, 1) }
  }
}

// Whether each block after the first is the one before it times `prime`.
spec fn is_in_blocks(numbers: [Integer], block: Size, prime: Int) -> Bool {
  every i in block..numbers.size { numbers[i].value() == numbers[i - block].value() * prime }
}

proof fn blocks_have_divisors(numbers: [Integer], block: Size, n: Int, prime: Int, exponent: Int) {
  require is_prime(prime), exponent >= 0, block * (exponent + 1) <= numbers.size
  require is_in_blocks(numbers, block, prime), has_divisors_of(numbers, block, n)
  claim has_divisors_of(numbers, block * (exponent + 1), n * prime.power(exponent))

  if exponent > 0 {
    blocks_have_divisors(numbers, block, n, prime, exponent - 1)
    prove n * prime.power(exponent) == n * prime.power(exponent - 1) * prime
    one_more_block(numbers, block, block * exponent, n * prime.power(exponent - 1), prime)
  }
}

// A divisor of n * prime divides n, or is `prime` times a divisor of n.
proof fn one_more_block(numbers: [Integer], block: Size, size: Int, n: Int, prime: Int) {
  require is_prime(prime), size >= 0, size + block <= numbers.size
  require is_in_blocks(numbers, block, prime), has_divisors_of(numbers, size, n)
  claim has_divisors_of(numbers, size + block, n * prime)

  prove every divisor: AnyInt {
    if divisor.n > 0 and divides(divisor.n, n * prime) {
      any i in 0..size + block { numbers[i].value() == divisor.n }
    }
  } by {
    other = cofactor(n * prime, divisor.n)
    is_multiple(divisor.n * other, n, prime)
    prime_divides_a_factor(prime, divisor.n, other)
    if divides(prime, other) {
      zero_product(prime, n - cofactor(other, prime) * divisor.n)
      is_multiple(n, cofactor(other, prime), divisor.n)
    } else {
      smaller = AnyInt { n: cofactor(divisor.n, prime) }
      zero_product(prime, n - other * smaller.n)
      is_multiple(n, other, smaller.n)
      prove smaller.n > 0
      prove any i in 0..size { numbers[i].value() == smaller.n }
      prove every i in 0..size { numbers[i + block].value() == numbers[i].value() * prime }
    }
  }
}
