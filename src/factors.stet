// Prime factors, by trial division, and the divisors that they make.
import big { Integer }
import ./budget { Budget, OutOfWork }
import ./whole { is_less, square_root, whole, whole_quotient }

pub data PrimePower { prime: Integer, exponent: Size }

// The factors of |n|, smallest first.
pub fn factorize(n: Integer, edit budget: Budget) -> List<PrimePower> {
  require not n.is_zero()

  var factors = List<PrimePower>(), rest = n.abs(), trial = 2
  var bound = square_root(rest)
  while not is_less(bound, whole(trial)) {
    budget.spend(1)
    prime = whole(trial)
    exponent = divide_out(edit rest, prime)
    if exponent > 0 {
      factors.push(PrimePower { prime, exponent })
      bound = square_root(rest)
    }

    trial += if trial == 2 { 1 } else { 2 }
  }

  if rest != whole(1) { factors.push(PrimePower { prime: rest, exponent: 1 }) }
  factors
}

// Divides by `prime` as often as possible, and returns how often that was. `n` mustn't be zero.
pub fn divide_out(edit n: Integer, prime: Integer) -> Size {
  var times = 0
  while whole_quotient(n, prime) is some(quotient) {
    n = quotient
    times += 1
  }

  times
}

// The positive divisors, in no particular order.
pub fn divisors(factors: [PrimePower], edit budget: Budget) -> List<Integer> {
  var all: List<Integer> = [whole(1)]
  for factor in factors {
    // Each new divisor is one more `prime` times the divisor that's a whole block before it.
    block = all.size
    for earlier in 0..block * factor.exponent {
      budget.spend_on_pair(all[earlier])
      all.push(all[earlier].mul(factor.prime))
    }
  }

  all
}

test "the divisors are those that a plain scan finds" {
  var budget = Budget.new(1_000_000)
  for n in 1..=300 {
    found = divisors(factorize(whole(-n), edit budget), edit budget)
    scanned = List.filled_by(n, i => i + 1).filter(d => n % d == 0)
    expect found.filter_map(d => d.to_int()).sorted() == scanned
  }
}

test "a large prime reaches the work limit" {
  var budget = Budget.new(1000)
  expect factorize(whole(1_000_000_007), edit budget) fails OutOfWork {}
}
