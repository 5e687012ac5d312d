// Why trial division only finds primes, and why their products are all the divisors.
part of factors

// `trial` has been divided out of `before`, which left `rest`.
proof fn trial_is_done(before: Int, trial: Int, exponent: Int, rest: Int) {
  require trial == 2 or (trial > 2 and trial % 2 == 1), exponent >= 0
  require before >= 1, has_no_factor_below(before, trial)
  require before == rest * trial.power(exponent), not divides(trial, rest)
  claim rest >= 1 and has_no_factor_below(rest, if trial == 2 { 3 } else { trial + 2 })
  claim if exponent > 0 { is_prime(trial) } else { rest == before }

  factors_are_inherited(rest, before, trial)
  if trial > 2 and divides(trial + 1, rest) {
    two = AnyInt { n: 2 }
    is_multiple(trial + 1, (trial + 1) / 2, two.n)
  }

  if exponent > 0 { is_multiple(before, rest * trial.power(exponent - 1), trial) }
}

proof fn factors_are_inherited(piece: Int, n: Int, bound: Int) {
  require divides(piece, n), has_no_factor_below(n, bound)
  claim has_no_factor_below(piece, bound)

  prove every factor: AnyInt {
    if divides(factor.n, piece) { divides(factor.n, n) }
  } by {
    divides_through(factor.n, piece, n)
  }
}

proof fn rest_is_prime(rest: Int, trial: Int, root: Int) {
  require rest >= 2,
    has_no_factor_below(rest, trial),
    0 <= root < trial,
    rest < (root + 1) * (root + 1)
  claim is_prime(rest) and rest >= trial

  itself = AnyInt { n: rest }
  is_multiple(rest, 1, itself.n)
  prove every factor: AnyInt {
    if 2 <= factor.n < rest { not divides(factor.n, rest) }
  } by {
    if divides(factor.n, rest) {
      other = AnyInt { n: cofactor(rest, factor.n) }
      is_multiple(rest, factor.n, other.n)
      prove other.n >= 2
      product_grows(root + 1, root + 1, factor.n, other.n)
    }
  }
}

proof fn one_has_one_divisor(numbers: [Integer]) {
  require numbers.size == 1, numbers[0].value() == 1
  claim has_divisors_of(numbers, 1, 1)
}

// Whether each block after the first is the one before it times `prime`.
spec fn is_in_blocks(numbers: [Integer], block: Size, prime: Int) -> Bool {
  every i in block..numbers.size { numbers[i].value() == numbers[i - block].value() * prime }
}

proof fn blocks_have_divisors(numbers: [Integer], block: Size, n: Int, prime: Int, exponent: Int) {
  require is_prime(prime), exponent >= 0, block * (exponent + 1) <= numbers.size
  require is_in_blocks(numbers, block, prime), has_divisors_of(numbers, block, n)
  claim has_divisors_of(numbers, block * (exponent + 1), n * prime.power(exponent))

  if exponent > 0 {
    blocks_have_divisors(numbers, block, n, prime, exponent - 1)
    one_more_block(numbers, block, block * exponent, n * prime.power(exponent - 1), prime)
  }
}

// A divisor of n * prime divides n, or is `prime` times a divisor of n.
proof fn one_more_block(numbers: [Integer], block: Size, size: Int, n: Int, prime: Int) {
  require is_prime(prime), size >= 0, size + block <= numbers.size
  require is_in_blocks(numbers, block, prime), has_divisors_of(numbers, size, n)
  claim has_divisors_of(numbers, size + block, n * prime)

  prove every divisor: AnyInt {
    if divisor.n > 0 and divides(divisor.n, n * prime) {
      any i in 0..size + block { numbers[i].value() == divisor.n }
    }
  } by {
    other = cofactor(n * prime, divisor.n)
    is_multiple(divisor.n * other, n, prime)
    prime_divides_a_factor(prime, divisor.n, other)
    if divides(prime, other) {
      is_multiple(n, cofactor(other, prime), divisor.n)
    } else {
      smaller = AnyInt { n: cofactor(divisor.n, prime) }
      is_multiple(n, other, smaller.n)
    }
  }
}

proof fn misses_a_power(prime: Int, n: Int, other: Int, exponent: Int) {
  require is_prime(prime), not divides(prime, n), 0 < other < prime, exponent >= 0
  claim not divides(prime, n * other.power(exponent))

  if exponent > 0 {
    misses_a_power(prime, n, other, exponent - 1)
    if divides(prime, n * other.power(exponent)) {
      prime_divides_a_factor(prime, n * other.power(exponent - 1), other)
    }
  }
}

proof fn misses_smaller_primes(prime: Int, factors: [PrimePower]) {
  require is_prime(prime), every factor in factors { 0 < factor.prime.value() < prime }
  claim not divides(prime, product_of(factors))

  if factors.last() is some(last) {
    earlier = factors[..factors.size - 1]
    misses_smaller_primes(prime, earlier)
    misses_a_power(prime, product_of(earlier), last.prime.value(), last.exponent)
  }
}

// Takes the prime out of the square twice, or out of what the square is multiplied by once.
proof fn square_factor_with_prime(
  factor: Int,
  times: Int,
  root: Int,
  n: Int,
  prime: Int,
  exponent: Int,
) {
  decreases exponent
  require is_prime(prime), not divides(prime, n), holds_square_factors(root, n), exponent >= 0
  require n * prime.power(exponent) == times * (factor * factor)
  claim divides(factor, root * prime.power(exponent / 2))

  if exponent == 0 { return }
  if divides(prime, factor) {
    smaller = cofactor(factor, prime)
    is_multiple(n * prime.power(exponent - 1), times * smaller * smaller, prime)
    square_factor_with_prime(smaller, times, root, n, prime, exponent - 2)
    is_multiple(
      root * prime.power(exponent / 2),
      cofactor(root * prime.power((exponent - 2) / 2), smaller),
      factor,
    )
  } else {
    is_multiple(times * (factor * factor), n * prime.power(exponent - 1), prime)
    prime_divides_a_factor(prime, times, factor * factor)
    if divides(prime, factor * factor) { prime_divides_a_factor(prime, factor, factor) }
    fewer = cofactor(times, prime)
    zero_product(prime, n * prime.power(exponent - 1) - fewer * (factor * factor))
    square_factor_with_prime(factor, fewer, root, n, prime, exponent - 1)
    if exponent % 2 == 0 {
      lower = root * prime.power((exponent - 1) / 2)
      prove prime.power(exponent / 2) == prime * prime.power((exponent - 1) / 2)
      is_multiple(root * prime.power(exponent / 2), cofactor(lower, factor) * prime, factor)
    }
  }
}

proof fn halves_hold_square_factors(halves: [PrimePower], factors: [PrimePower]) {
  decreases factors.size
  require are_prime(factors), are_increasing(factors), halves.size == factors.size
  require every i in 0..factors.size {
    halves[i].prime == factors[i].prime and halves[i].exponent == factors[i].exponent / 2
  }

  claim holds_square_factors(product_of(halves), product_of(factors))

  if factors.last() is some(last) {
    (earlier, earlier_halves) = (factors[..factors.size - 1], halves[..factors.size - 1])
    prime = last.prime.value()
    halves_hold_square_factors(earlier_halves, earlier)
    misses_smaller_primes(prime, earlier)
    prove every factor: AnyInt {
      if divides(factor.n * factor.n, product_of(factors)) { divides(factor.n, product_of(halves)) }
    } by {
      times = cofactor(product_of(factors), factor.n * factor.n)
      square_factor_with_prime(
        factor.n,
        times,
        product_of(earlier_halves),
        product_of(earlier),
        prime,
        last.exponent,
      )
    }
  }
}
