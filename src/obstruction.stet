// Reasons from divisibility that an equation has no solution. They're the easiest for a reader to
// check, and they may settle an equation that's too large to search.
import big { Integer }
import ./algebra { Pair, Quadratic }
import ./whole { floor_mod, gcd, whole, whole_quotient }

// This takes a few milliseconds at most, so it isn't counted as work.
const largest_modulus = 100

type Modulus = Int where 2 <= it <= largest_modulus

// The greatest common divisor of the terms with unknowns. The equation needs such a term.
pub fn common_factor(equation: Quadratic) -> Integer {
  gcd([equation.a, equation.b, equation.c, equation.d, equation.e])
}

// Divides the equation by a factor of all its terms with unknowns, or returns none if the constant
// isn't a multiple of it.
pub fn without_factor(equation: Quadratic, factor: Integer) -> Quadratic? {
  claim if result is some(divided) {
    every pair: Pair { divided.holds_at(pair) == equation.holds_at(pair) }
  }

  claim if result is none {
    every pair: Pair { not equation.holds_at(pair) }
  }

  unknown_terms = Quadratic { ..equation, f: whole(0) }.divided(factor)
  prove every pair: Pair {
    equation.value(pair) == unknown_terms.value(pair) * factor.value() + equation.f.value()
  }

  prove every pair: Pair {
    if equation.holds_at(pair) { equation.f.value() % factor.value() == 0 }
  }

  _ = try whole_quotient(equation.f, factor)
  equation.divided(factor)
}

// The least number that the equation's value is never a multiple of, up to `largest_modulus`.
pub fn obstructing_modulus(equation: Quadratic) -> Int? {
  claim if result is some(modulus) {
    modulus >= 2 and every pair: Pair { equation.value(pair).floor_mod(modulus) != 0 }
  }

  claim if result is not none {
    every pair: Pair { not equation.holds_at(pair) }
  }

  for modulus in 2..=largest_modulus {
    if not has_root_modulo(equation, modulus) { return modulus }
  }

  none
}

fn has_root_modulo(equation: Quadratic, modulus: Modulus) -> Bool {
  claim if not result {
    every pair: Pair { equation.value(pair).floor_mod(modulus) != 0 }
  }

  a = remainder(equation.a, modulus)
  b = remainder(equation.b, modulus)
  c = remainder(equation.c, modulus)
  d = remainder(equation.d, modulus)
  e = remainder(equation.e, modulus)
  f = remainder(equation.f, modulus)
  for x in 0..modulus {
    invariant every i in 0..x, j in 0..modulus { reduced_value(equation, i, j, modulus) != 0 }

    for y in 0..modulus {
      invariant every j in 0..y { reduced_value(equation, x, j, modulus) != 0 }

      if (a * x * x + b * x * y + c * y * y + d * x + e * y + f) % modulus == 0 { return true }
    }
  }

  prove every pair: Pair { equation.value(pair).floor_mod(modulus) != 0 } by {
    only_remainders_matter(equation, pair, modulus)
  }

  false
}

fn remainder(n: Integer, modulus: Modulus) -> Int {
  claim result == n.value().floor_mod(modulus)

  floor_mod(n, whole(modulus)).to_int() else panic("a remainder is less than its modulus")
}

spec fn reduced_value(equation: Quadratic, x: Int, y: Int, m: Modulus) -> Int {
  opaque
  a = equation.a.value().floor_mod(m)
  b = equation.b.value().floor_mod(m)
  c = equation.c.value().floor_mod(m)
  d = equation.d.value().floor_mod(m)
  e = equation.e.value().floor_mod(m)
  f = equation.f.value().floor_mod(m)
  (a * x * x + b * x * y + c * y * y + d * x + e * y + f) % m
}

proof fn only_remainders_matter(equation: Quadratic, pair: Pair, m: Modulus) {
  claim equation.value(pair).floor_mod(m)
    == reduced_value(equation, pair.x.floor_mod(m), pair.y.floor_mod(m), m)
}

test "the least obstruction is found, and none where there's a solution" {
  expect obstructing_modulus(Quadratic.of(1, 0, 1, 0, 0, -3)) == 4
  expect obstructing_modulus(Quadratic.of(1, 0, -3, 0, 0, 1)) == 3
  expect obstructing_modulus(Quadratic.of(1, 0, -97, 0, 0, -5)) == 25
  expect obstructing_modulus(Quadratic.of(1, 0, -61, 0, 0, -1)) is none
}
