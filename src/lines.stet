// The whole points on straight lines.
import ./algebra { Linear, Pair }
import ./answer { Outcome }
import ./divisibility { divides, divides_combination }
import ./formula { Formula }
import ./polynomial { Polynomial }
import ./whole {
  AnyInt, Combination, bezout, exact_div, floor_div, gcd, is_negative, whole, whole_quotient,
}
import ./worksheet { Worksheet }

// Finds the pairs at which any of these polynomials is zero. Each has to have an unknown in it.
pub fn solve(lines: [Linear], edit sheet: Worksheet) -> Outcome {
  claim result is :unsolvable(:obstruction(_)) | :infinite(:formulas(_))
  claim every pair: Pair {
    every line in lines {
      if line.value(pair) == 0 { result.accounts_for(sheet.found, pair) }
    }
  }

  var formulas = List<Formula>()
  for at, line in lines {
    invariant every pair: Pair {
      every i in 0..at {
        if lines[i].value(pair) == 0 {
          any formula in formulas { formula.gives(pair) }
        }
      }
    }

    written = "{sheet.names.linear(line)} = 0"
    if formula_for(line) is some(formula) {
      sheet.note("Solve {written} by Euclid's algorithm.")
      formulas.push(formula)
    } else {
      sheet.note("In {written}, {gcd([line.a, line.b])} divides every term but the constant.")
    }
  }

  if formulas.is_empty() {
    return :unsolvable(:obstruction("no line has a whole point"))
  }

  :infinite(:formulas(formulas))
}

// Returns none if the line has no whole point.
pub fn formula_for(line: Linear) -> Formula? {
  claim if result is some(formula) { formula.x.a.value() == 0 and formula.y.a.value() == 0 }
  claim every pair: Pair {
    if line.value(pair) == 0 { result is some(formula) and formula.gives(pair) }
  }

  Combination { sum: common, u, v } = bezout(line.a, line.b)
  prove every pair: Pair {
    if line.value(pair) == 0 { divides(common.value(), -line.c.value()) }
  } by {
    divides_combination(common.value(), line.a.value(), line.b.value(), pair.x, pair.y)
  }

  scale = try whole_quotient(line.c.neg(), common)
  (x, y) = (u.mul(scale), v.mul(scale))

  // The first unknown that changes grows with t, and t = 0 gives its least value from zero up.
  is_forward = if line.b.is_zero() { is_negative(line.a) } else { not is_negative(line.b) }
  divisor = if is_forward { common } else { common.neg() }
  (x_step, y_step) = (exact_div(line.b, divisor), exact_div(line.a.neg(), divisor))
  shift = if x_step.is_zero() { floor_div(y, y_step) } else { floor_div(x, x_step) }
  formula = Formula {
    x: Polynomial { a: whole(0), b: x_step, c: x.sub(shift.mul(x_step)) },
    y: Polynomial { a: whole(0), b: y_step, c: y.sub(shift.mul(y_step)) },
  }

  spec sign = if is_forward { 1 } else { -1 }
  prove line.value(formula.value(0)) == 0
  prove every pair: Pair {
    if line.value(pair) == 0 { formula.gives(pair) }
  } by {
    skips_nothing(line, formula, divisor.value(), sign * u.value(), sign * v.value(), pair)
  }

  formula
}

// A formula that starts on the line, and takes the shortest whole step along it, meets every whole
// point of it.
proof fn skips_nothing(line: Linear, formula: Formula, divisor: Int, u: Int, v: Int, pair: Pair) {
  require line.value(pair) == 0, line.value(formula.value(0)) == 0
  require divisor != 0, divisor == line.a.value() * u + line.b.value() * v
  require formula.x.a.value() == 0, formula.x.b.value() * divisor == line.b.value()
  require formula.y.a.value() == 0, formula.y.b.value() * divisor == -line.a.value()
  require formula.allows_any_t()
  claim formula.gives(pair)

  (a, b) = (line.a.value(), line.b.value())
  (dx, dy) = (pair.x - formula.x.c.value(), pair.y - formula.y.c.value())
  t = AnyInt { n: v * dx - u * dy }

  // Two points of the line differ by a move along it.
  prove a * dx + b * dy == 0
  cancel_divisor(formula.x.b.value(), divisor, b, t.n, dx)
  cancel_divisor(formula.y.b.value(), divisor, -a, t.n, dy)
  prove formula.value(t.n) == pair
}

proof fn cancel_divisor(step: Int, divisor: Int, coefficient: Int, t: Int, gap: Int) {
  require divisor != 0, step * divisor == coefficient, coefficient * t == gap * divisor
  claim step * t == gap
}

test "a line's formula starts near zero and runs forward" {
  expect formula_for(Linear.of(-6, -10, 14))
    == Formula { x: Polynomial.of(0, 5, 4), y: Polynomial.of(0, -3, -1) }
  expect formula_for(Linear.of(2, 0, 6))
    == Formula { x: Polynomial.of(0, 0, -3), y: Polynomial.of(0, 1, 0) }
  expect formula_for(Linear.of(6, 10, 7)) is none
}
