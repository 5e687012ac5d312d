// The whole points on straight lines.
import ./algebra { Linear }
import ./answer { Outcome }
import ./formula { Formula }
import ./polynomial { Polynomial }
import ./whole { bezout, exact_div, floor_div, gcd, whole, whole_quotient }
import ./worksheet { Worksheet }

// Finds the pairs at which any of these polynomials is zero. Each has to have an unknown in it.
pub fn solve(lines: [Linear], edit sheet: Worksheet) -> Outcome {
  var formulas = List<Formula>()
  for line in lines {
    written = "{sheet.names.linear(line)} = 0"
    if formula_for(line) is some(formula) {
      sheet.note("Solve {written} by Euclid's algorithm.")
      formulas.push(formula)
    } else {
      sheet.note("In {written}, {gcd([line.a, line.b])} divides every term but the constant.")
    }
  }

  if formulas.is_empty() {
    return :unsolvable(:obstruction("no line has a whole point"))
  }

  :infinite(:formulas(formulas))
}

// Returns none if the line has no whole point.
fn formula_for(line: Linear) -> Formula? {
  common = gcd([line.a, line.b])
  scale = try whole_quotient(line.c.neg(), common)
  (u, v) = bezout(line.a, line.b)
  (x, y) = (u.mul(scale), v.mul(scale))

  // The first unknown that changes grows with t, and t = 0 gives its least value from zero up.
  is_forward = if line.b.is_zero() { line.a.negative } else { not line.b.negative }
  divisor = if is_forward { common } else { common.neg() }
  (x_step, y_step) = (exact_div(line.b, divisor), exact_div(line.a.neg(), divisor))
  shift = if x_step.is_zero() { floor_div(y, y_step) } else { floor_div(x, x_step) }
  Formula {
    x: Polynomial { a: whole(0), b: x_step, c: x.sub(shift.mul(x_step)) },
    y: Polynomial { a: whole(0), b: y_step, c: y.sub(shift.mul(y_step)) },
  }
}

test "a line's formula starts near zero and runs forward" {
  expect formula_for(Linear.of(-6, -10, 14))
    == Formula { x: Polynomial.of(0, 5, 4), y: Polynomial.of(0, -3, -1) }
  expect formula_for(Linear.of(2, 0, 6))
    == Formula { x: Polynomial.of(0, 0, -3), y: Polynomial.of(0, 1, 0) }
  expect formula_for(Linear.of(6, 10, 7)) is none
}
