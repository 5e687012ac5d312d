// With a discriminant of zero, the terms of degree two are a multiple of one square, X^2. The
// equation is then a quadratic in X plus a multiple of a second unknown, Y.
import big { Integer }
import ./algebra { Linear, Point, Quadratic }
import ./answer { Outcome }
import ./budget { Budget }
import ./congruence { Residue }
import ./factors { factorize }
import ./formula { Formula }
import ./lines
import ./notation { square_names }
import ./polynomial { Polynomial }
import ./substitution { Substitution }
import ./whole { Combination, bezout, whole }
import ./worksheet { Worksheet }

// The equation in_x(X) + slope * Y = 0. The determinant of `unknowns` is 1 or -1, so every whole
// (X, Y) stands for a whole pair: X times `per_x`, plus Y times `per_y`.
type Parabola {
  unknowns: Substitution,
  per_x: Point,
  per_y: Point,
  in_x: Polynomial,
  slope: Integer,
}

pub fn solve(equation: Quadratic, edit sheet: Worksheet) -> Outcome {
  claim fails == (Budget.spend failed)

  parabola = complete_square(equation)
  Parabola { unknowns, in_x, slope, .. } = parabola
  completed = Quadratic { ..Quadratic.constant(in_x.c), a: in_x.a, d: in_x.b, e: slope }
  written = "{square_names.quadratic(completed)} = 0"
  sheet.note_substitution("Complete the square", square_names, unknowns, written)
  if slope.is_zero() {
    solve_parallel_lines(parabola, edit sheet)
  } else {
    solve_by_remainders(parabola, edit sheet)
  }
}

fn complete_square(equation: Quadratic) -> Parabola {
  Quadratic { a, b, c, d, e, f } = equation
  axis = if a.is_zero() { Linear.of(0, 1, 0) } else { Linear { a: a.mul_int(2), b, c: whole(0) } }
  x = axis.divided(axis.content())
  Combination { u, v, .. } = bezout(x.a, x.b)
  across = Linear { a: v.neg(), b: u, c: whole(0) }
  unknowns = Substitution { x, y: across.divided(across.content()) }

  per_x = unknowns.undo(Point.of(1, 0)) else panic("the determinant isn't 1 or -1")
  per_y = unknowns.undo(Point.of(0, 1)) else panic("the determinant isn't 1 or -1")
  degree_two = Quadratic { ..Quadratic.constant(whole(0)), a, b, c }
  degree_one = Linear { a: d, b: e, c: whole(0) }
  in_x = Polynomial { a: degree_two.at(per_x), b: degree_one.at(per_x), c: f }
  Parabola { unknowns, per_x, per_y, in_x, slope: degree_one.at(per_y) }
}

fn solve_parallel_lines(parabola: Parabola, edit sheet: Worksheet) -> Outcome {
  in_x = parabola.in_x
  sheet.note("Y has dropped out, so each root in X gives a line.")
  var roots = in_x.approximate_roots().filter(root => in_x.at(root).is_zero())
  roots.dedup()
  if roots.is_empty() {
    return :unsolvable(:obstruction("{in_x.written_in("X")} has no whole root"))
  }

  lines.solve(roots.map(root => Linear { ..parabola.unknowns.x, c: root.neg() }), edit sheet)
}

fn solve_by_remainders(parabola: Parabola, edit sheet: Worksheet) -> Outcome {
  in_x = parabola.in_x.written_in("X")
  modulus = parabola.slope.abs()
  if modulus == whole(1) {
    sheet.note("Every X gives a whole Y.")
  } else {
    sheet.note("Y is whole only if {in_x} is a multiple of {modulus}.")
  }

  factors = factorize(modulus, edit sheet.budget)
  residues = congruence.roots(parabola.in_x, factors, edit sheet.budget)
  if residues.is_empty() {
    return :unsolvable(:obstruction("{in_x} is never a multiple of {modulus}"))
  }

  if modulus != whole(1) {
    cases = residues.map(residue => "{residue.remainder} mod {residue.modulus}")
    sheet.note("That's so when X is {cases.join(" or ")}.")
  }

  :infinite(:formulas(residues.map(residue => parabola.formula_for(residue))))
}

fn Parabola.formula_for(self, residue: Residue) -> Formula {
  x = Polynomial { a: whole(0), b: residue.modulus, c: residue.remainder }
  y = @in_x.along(residue.modulus, residue.remainder).whole_quotient(@slope.neg())
    else panic("the residue isn't a root")
  Formula {
    x: x.scaled(@per_x.x).plus(y.scaled(@per_y.x)),
    y: x.scaled(@per_x.y).plus(y.scaled(@per_y.y)),
  }
}
