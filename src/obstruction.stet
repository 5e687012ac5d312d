// Looks for a small number that the equation's value is never a multiple of. That's the easiest
// reason for a reader to check, and it may settle an equation that's too large to search.
import big { Integer }
import ./algebra { Quadratic }
import ./whole { floor_mod, whole }

// This takes a few milliseconds at most, so it isn't counted as work.
const largest_modulus = 100

type Modulus = Int where 2 <= it <= largest_modulus

// The least such number, if there's one up to `largest_modulus`.
pub fn obstructing_modulus(equation: Quadratic) -> Int? {
  for modulus in 2..=largest_modulus {
    if not has_root_modulo(equation, modulus) { return modulus }
  }

  none
}

fn has_root_modulo(equation: Quadratic, modulus: Modulus) -> Bool {
  a = remainder(equation.a, modulus)
  b = remainder(equation.b, modulus)
  c = remainder(equation.c, modulus)
  d = remainder(equation.d, modulus)
  e = remainder(equation.e, modulus)
  f = remainder(equation.f, modulus)
  for x in 0..modulus {
    for y in 0..modulus {
      if (a * x * x + b * x * y + c * y * y + d * x + e * y + f) % modulus == 0 { return true }
    }
  }

  false
}

fn remainder(n: Integer, modulus: Modulus) -> Int {
  floor_mod(n, whole(modulus)).to_int() else panic("a remainder is less than its modulus")
}

test "the least obstruction is found, and none where there's a solution" {
  expect obstructing_modulus(Quadratic.of(1, 0, 1, 0, 0, -3)) == 4
  expect obstructing_modulus(Quadratic.of(1, 0, -3, 0, 0, 1)) == 3
  expect obstructing_modulus(Quadratic.of(1, 0, -97, 0, 0, -5)) == 25
  expect obstructing_modulus(Quadratic.of(1, 0, -61, 0, 0, -1)) is none
}
