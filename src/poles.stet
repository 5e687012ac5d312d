// A pole is a whole pair that satisfies the multiplied-out equation, but makes a divisor zero. It's
// no solution of the equation that was typed.
//
// A typed divisor that has no pole rules nothing out. From all of them, this module picks the two
// shorter lists that an answer needs.
import ./algebra { Linear, Pair, Quadratic }
import ./conditions { Conditions }
import ./constraints { are_nonzero }
import ./formula { Formula }
import ./lines { formula_for }
import ./parse { Equation }
import ./polynomial { Polynomial }
import ./substitution { Substitution }
import ./whole { AnyInt, whole }

// The divisors with a pole that meets the conditions. The solver narrows by these, and the answer
// names them. Any other would only cost work, and give a needless warning.
pub fn divisors_to_name(equation: Equation, conditions: Conditions) -> List<Linear> {
  claim every pair: Pair {
    if equation.quadratic.holds_at(pair) and conditions.hold_at(pair) {
      are_nonzero(result, pair) == are_nonzero(equation.typed_divisors, pair)
    }
  }

  equation.typed_divisors.filter(divisor => has_pole(divisor, equation.quadratic, conditions))
}

// The divisors with any pole at all. A recurrence's start needn't meet the conditions, so it has to
// avoid even the poles that those rule out.
pub fn divisors_for_starts(equation: Equation) -> List<Linear> {
  claim every pair: Pair {
    if equation.quadratic.holds_at(pair) {
      are_nonzero(result, pair) == are_nonzero(equation.typed_divisors, pair)
    }
  }

  divisors_to_name(equation, Conditions {})
}

// A divisor is zero along a line, which meets the curve at most twice unless it's part of it. In
// that case the conditions aren't looked at.
fn has_pole(divisor: Linear, equation: Quadratic, conditions: Conditions) -> Bool {
  claim every pair: Pair {
    if divisor.value(pair) == 0 and equation.holds_at(pair) and conditions.hold_at(pair) { result }
  }

  line = formula_for(divisor) else return false
  in_t = along(line, equation)
  in_t.is_zero() or in_t.whole_roots().any(t => conditions.admit(line.at(t)))
}

// The equation's polynomial at the line's pair for t.
fn along(line: Formula, equation: Quadratic) -> Polynomial {
  proved require line.x.a.value() == 0 and line.y.a.value() == 0
  claim every t: AnyInt { result.value(t.n) == equation.value(line.value(t.n)) }

  // `put_into` already multiplies out a change of two unknowns, so t stands in for the first, and
  // nothing depends on the second. That leaves just the terms in t^2 and t, and the constant.
  from_t = Substitution {
    x: Linear { a: line.x.b, b: whole(0), c: line.x.c },
    y: Linear { a: line.y.b, b: whole(0), c: line.y.c },
  }

  Quadratic { a, d, f, .. } = from_t.put_into(equation)
  in_t = Polynomial { a, b: d, c: f }
  prove every t: AnyInt { in_t.value(t.n) == equation.value(line.value(t.n)) } by {
    prove from_t.image(Pair { x: t.n, y: 0 }) == line.value(t.n)
  }

  in_t
}

test "a divisor has a pole only where its line meets the curve at a whole pair" {
  circle = Quadratic.of(1, 0, 1, 0, 0, -25)
  expect has_pole(Linear.of(1, 0, -3), circle, Conditions {})
  expect has_pole(Linear.of(3, 4, -25), circle, Conditions {})  // A tangent.
  for divisor in [Linear.of(1, 0, -2), Linear.of(1, 0, -6), Linear.of(2, 2, 1)] {
    expect not has_pole(divisor, circle, Conditions {})
  }

  axes = Quadratic.of(0, 1, 0, 0, 0, 0)
  expect has_pole(Linear.of(1, 0, 0), axes, Conditions {})
}

test "a pole that the conditions rule out doesn't count" {
  (circle, divisor) = (Quadratic.of(1, 0, 1, 0, 0, -25), Linear.of(1, 0, -3))
  expect has_pole(divisor, circle, Conditions { margins: [Linear.of(0, 1, -4)] })
  expect not has_pole(divisor, circle, Conditions { margins: [Linear.of(0, 1, -5)] })
}
