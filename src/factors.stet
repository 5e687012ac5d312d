// Prime factors, by trial division, and the divisors that they make.
part proofs/factors

import big { Integer }
import ./budget { Budget, OutOfWork }
import ./divisibility {
  cofactor, divides, divides_through, has_no_factor_below, is_multiple, is_prime,
  prime_divides_a_factor,
}
import ./whole { AnyInt, is_less, square_root, whole, whole_quotient, zero_product }

pub data PrimePower { prime: Integer, exponent: Size }

pub spec fn PrimePower.value(self) -> Int { @prime.value().power(@exponent) }

pub spec fn product_of(factors: [PrimePower]) -> Int {
  last = factors.last() else return 1
  product_of(factors[..factors.size - 1]) * last.value()
}

pub spec fn are_prime(factors: [PrimePower]) -> Bool {
  every factor in factors { is_prime(factor.prime.value()) }
}

pub spec fn are_increasing(factors: [PrimePower]) -> Bool {
  every j in 0..factors.size {
    every i in 0..j { factors[i].prime.value() < factors[j].prime.value() }
  }
}

// Whether every number whose square divides n is itself a divisor of `root`.
pub spec fn holds_square_factors(root: Int, n: Int) -> Bool {
  every factor: AnyInt {
    if divides(factor.n * factor.n, n) { divides(factor.n, root) }
  }
}

// Whether every positive divisor of n is among the first `size` numbers.
pub spec fn has_divisors_of(numbers: [Integer], size: Int, n: Int) -> Bool {
  every divisor: AnyInt {
    if divisor.n > 0 and divides(divisor.n, n) {
      any i in 0..min(size, numbers.size) { numbers[i].value() == divisor.n }
    }
  }
}

// The factors of |n|, smallest first.
pub fn factorize(n: Integer, edit budget: Budget) -> List<PrimePower> {
  require not n.is_zero()
  claim if succeeds { are_prime(result) and product_of(result) == n.value().abs() }
  claim if succeeds { are_increasing(result) }

  var factors = List<PrimePower>(), rest = n.abs(), trial = 2
  var bound = square_root(rest)
  while not is_less(bound, whole(trial)) {
    invariant are_prime(factors) and product_of(factors) * rest.value() == n.value().abs()
    invariant are_increasing(factors) and every factor in factors { factor.prime.value() < trial }
    invariant trial == 2 or (trial > 2 and trial % 2 == 1)
    invariant rest.value() >= 1 and has_no_factor_below(rest.value(), trial)
    invariant bound.value() >= 0 and rest.value() < (bound.value() + 1) * (bound.value() + 1)

    budget.spend(1)
    spec before = rest.value()
    prime = whole(trial)
    exponent = divide_out(edit rest, prime)
    proof trial_is_done(before, trial, exponent, rest.value())
    if exponent > 0 {
      spec earlier = factors
      factors.push(PrimePower { prime, exponent })
      prove factors[..factors.size - 1] == earlier
      prove product_of(factors) == product_of(earlier) * trial.power(exponent)
      bound = square_root(rest)
    }

    trial += if trial == 2 { 1 } else { 2 }
  }

  proof rest.equals_by_value(whole(1))
  if rest != whole(1) {
    proof rest_is_prime(rest.value(), trial, bound.value())
    factors.push(PrimePower { prime: rest, exponent: 1 })
  }

  factors
}

// Divides by `prime` as often as possible, and returns how often that was. `n` mustn't be zero.
pub fn divide_out(edit n: Integer, prime: Integer) -> Size {
  claim (old n).value() == n.value() * prime.value().power(result)
  claim not divides(prime.value(), n.value())

  var times = 0
  while whole_quotient(n, prime) is some(quotient) {
    n = quotient
    times += 1
  }

  times
}

// The factors of the greatest number whose square divides theirs.
pub fn halved(factors: [PrimePower]) -> List<PrimePower> {
  proved require are_prime(factors), are_increasing(factors)
  claim are_prime(result) and holds_square_factors(product_of(result), product_of(factors))

  halves = factors.map(factor => PrimePower { ..factor, exponent: factor.exponent / 2 })
  proof halves_hold_square_factors(halves, factors)
  halves
}

// The factors of n that are powers of primes that are already known.
pub fn factors_among(known: [PrimePower], n: Integer) -> List<PrimePower> {
  proved require are_prime(known)
  claim are_prime(result) and divides(product_of(result), n.value())

  var factors = List<PrimePower>(), rest = copy n
  for factor in known {
    exponent = divide_out(edit rest, factor.prime)
    factors.push(PrimePower { ..factor, exponent })
  }

  proof is_multiple(n.value(), rest.value(), product_of(factors))
  factors
}

// The positive divisors, in no particular order.
pub fn divisors(factors: [PrimePower], edit budget: Budget) -> List<Integer> {
  claim if succeeds and are_prime(factors) {
    has_divisors_of(result, result.size, product_of(factors))
  }

  var all: List<Integer> = [whole(1)]
  proof one_has_one_divisor(all)
  for at, factor in factors {
    invariant if are_prime(factors) { has_divisors_of(all, all.size, product_of(factors[..at])) }

    // Each new divisor is one more `prime` times the divisor that's a whole block before it.
    block = all.size
    spec before = all
    for earlier in 0..block * factor.exponent {
      invariant all.size == block + earlier
      invariant every i in 0..block { all[i] == before[i] }
      invariant is_in_blocks(all, block, factor.prime.value())

      budget.spend_on_pair(all[earlier])
      all.push(all[earlier].mul(factor.prime))
    }

    prove product_of(factors[..at + 1]) == product_of(factors[..at]) * factor.value()
    prove if are_prime(factors) {
      has_divisors_of(all, all.size, product_of(factors[..at + 1]))
    } by {
      prove has_divisors_of(all, block, product_of(factors[..at]))
      blocks_have_divisors(
        all,
        block,
        product_of(factors[..at]),
        factor.prime.value(),
        factor.exponent,
      )
    }
  }

  all
}

test "the divisors are those that a plain scan finds" {
  var budget = Budget.new(1_000_000)
  for n in 1..=300 {
    found = divisors(factorize(whole(-n), edit budget), edit budget)
    scanned = List.filled_by(n, i => i + 1).filter(d => n % d == 0)
    expect found.filter_map(d => d.to_int()).sorted() == scanned
  }
}

test "a large prime reaches the work limit" {
  var budget = Budget.new(1000)
  expect factorize(whole(1_000_000_007), edit budget) fails OutOfWork {}
}
