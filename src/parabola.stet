// With a discriminant of zero, the terms of degree two are a multiple of one square, X^2. The
// equation is then a quadratic in X plus a multiple of a second unknown, Y.
part proofs/parabola

import big { Integer }
import ./algebra { Linear, Pair, Point, Quadratic }
import ./answer { Outcome }
import ./budget { Budget }
import ./congruence { Residue }
import ./divisibility { cofactor, is_multiple }
import ./factors { factorize }
import ./formula { Formula }
import ./lines
import ./notation { square_names }
import ./polynomial { Polynomial }
import ./substitution { Substitution }
import ./whole { AnyInt, Combination, bezout, whole, zero_product }
import ./worksheet { Worksheet }

// The equation in_x(X) + slope * Y = 0. The determinant of `unknowns` is 1 or -1, so every whole
// (X, Y) stands for a whole pair: X times `per_x`, plus Y times `per_y`.
type Parabola {
  unknowns: Substitution,
  per_x: Point,
  per_y: Point,
  in_x: Polynomial,
  slope: Integer,
} where not in_x.a.is_zero()
  claim every pair: Pair { recombined(@unknowns.image(pair), @per_x, @per_y) == pair }

spec fn recombined(new: Pair, per_x: Point, per_y: Point) -> Pair {
  Pair {
    x: new.x * per_x.x.value() + new.y * per_y.x.value(),
    y: new.x * per_x.y.value() + new.y * per_y.y.value(),
  }
}

spec fn Parabola.value(self, pair: Pair) -> Int {
  @in_x.value(@unknowns.x.value(pair)) + @slope.value() * @unknowns.y.value(pair)
}

pub fn solve(equation: Quadratic, edit sheet: Worksheet) -> Outcome {
  proved require equation.discriminant_value() == 0
  claim fails == (Budget.spend failed)
  claim if succeeds {
    result is :unsolvable(:obstruction(_)) | :infinite(:formulas(_))
  }

  claim if succeeds {
    every pair: Pair {
      if equation.holds_at(pair) { result.accounts_for(sheet.found, pair) }
    }
  }

  parabola = complete_square(equation)
  Parabola { unknowns, in_x, slope, .. } = parabola
  completed = Quadratic { ..Quadratic.constant(in_x.c), a: in_x.a, d: in_x.b, e: slope }
  written = "{square_names.quadratic(completed)} = 0"
  sheet.note_substitution("Complete the square", square_names, unknowns, written)
  if slope.is_zero() {
    solve_parallel_lines(parabola, edit sheet)
  } else {
    solve_by_remainders(parabola, edit sheet)
  }
}

fn complete_square(equation: Quadratic) -> Parabola {
  proved require equation.discriminant_value() == 0
  claim every pair: Pair { result.value(pair) == equation.value(pair) }

  Quadratic { a, b, c, d, e, f } = equation
  unknowns = new_unknowns(equation)
  per_x = unknowns.undo(Point.of(1, 0)) else panic("the determinant isn't 1 or -1")
  per_y = unknowns.undo(Point.of(0, 1)) else panic("the determinant isn't 1 or -1")
  degree_two = Quadratic { ..Quadratic.constant(whole(0)), a, b, c }
  degree_one = Linear { a: d, b: e, c: whole(0) }
  in_x = Polynomial { a: degree_two.at(per_x), b: degree_one.at(per_x), c: f }
  slope = degree_one.at(per_y)
  proof inverse_works_both_ways(unknowns, per_x, per_y)
  prove in_x.a.value()
    == a.value() * per_x.x.value() * per_x.x.value()
      + b.value() * per_x.x.value() * per_x.y.value()
      + c.value() * per_x.y.value() * per_x.y.value()
  prove every pair: Pair {
    in_x.value(unknowns.x.value(pair)) + slope.value() * unknowns.y.value(pair)
      == equation.value(pair)
  } by {
    value_in_new_unknowns(equation, unknowns.image(pair), per_x, per_y, in_x, slope.value())
  }

  Parabola { unknowns, per_x, per_y, in_x, slope }
}

// X is what's squared, and Y is chosen to make the determinant 1 or -1.
fn new_unknowns(equation: Quadratic) -> Substitution {
  proved require equation.discriminant_value() == 0
  claim result.x.c.value() == 0 and result.y.c.value() == 0
  claim every pair: Pair {
    if result.x.value(pair) == 0 { is_flat_along(equation, pair) }
  }

  Quadratic { a, b, .. } = equation
  axis = if a.is_zero() { Linear.of(0, 1, 0) } else { Linear { a: a.mul_int(2), b, c: whole(0) } }
  x = axis.divided(axis.content())
  prove every pair: Pair {
    if x.value(pair) == 0 { is_flat_along(equation, pair) }
  } by {
    axis_is_flat(equation, pair)
  }

  Combination { u, v, .. } = bezout(x.a, x.b)
  across = Linear { a: v.neg(), b: u, c: whole(0) }
  Substitution { x, y: across.divided(across.content()) }
}

fn solve_parallel_lines(parabola: Parabola, edit sheet: Worksheet) -> Outcome {
  proved require parabola.slope.is_zero()
  claim result is :unsolvable(:obstruction(_)) | :infinite(:formulas(_))
  claim every pair: Pair {
    if parabola.value(pair) == 0 { result.accounts_for(sheet.found, pair) }
  }

  in_x = parabola.in_x
  sheet.note("Y has dropped out, so each root in X gives a line.")
  roots = in_x.whole_roots()

  if roots.is_empty() {
    return :unsolvable(:obstruction("{in_x.written_in("X")} has no whole root"))
  }

  parallel = roots.map(root => parabola.unknowns.x.plus(Linear.constant(root.neg())))

  lines.solve(parallel, edit sheet)
}

fn solve_by_remainders(parabola: Parabola, edit sheet: Worksheet) -> Outcome {
  claim if succeeds {
    result is :unsolvable(:obstruction(_)) | :infinite(:formulas(_))
  }

  claim if succeeds {
    every pair: Pair {
      if parabola.value(pair) == 0 { result.accounts_for(sheet.found, pair) }
    }
  }

  in_x = parabola.in_x.written_in("X")
  modulus = parabola.slope.abs()
  if modulus == whole(1) {
    sheet.note("Every X gives a whole Y.")
  } else {
    sheet.note("Y is whole only if {in_x} is a multiple of {modulus}.")
  }

  factors = factorize(modulus, edit sheet.budget)
  residues = congruence.roots(parabola.in_x, factors, edit sheet.budget)
  prove every pair: Pair {
    if parabola.value(pair) == 0 {
      congruence.is_in_any(parabola.unknowns.x.value(pair), residues)
    }
  } by {
    x = AnyInt { n: parabola.unknowns.x.value(pair) }
    y = parabola.unknowns.y.value(pair)
    is_multiple(
      parabola.in_x.value(x.n),
      if parabola.slope.value() < 0 { y } else { -y },
      modulus.value(),
    )
  }

  if residues.is_empty() {
    return :unsolvable(:obstruction("{in_x} is never a multiple of {modulus}"))
  }

  if modulus != whole(1) {
    cases = residues.map(residue => "{residue.remainder} mod {residue.modulus}")
    sheet.note("That's so when X is {cases.join(" or ")}.")
  }

  formulas = residues.map(residue => parabola.formula_for(residue))
  prove every pair: Pair {
    every i in 0..residues.size {
      if parabola.value(pair) == 0 and residues[i].has(parabola.unknowns.x.value(pair)) {
        formulas[i].gives(pair)
      }
    }
  }

  :infinite(:formulas(formulas))
}

fn Parabola.formula_for(self, residue: Residue) -> Formula {
  claim every pair: Pair {
    if @value(pair) == 0 and residue.has(@unknowns.x.value(pair)) { result.gives(pair) }
  }

  x = Polynomial { a: whole(0), b: residue.modulus, c: residue.remainder }
  y = @in_x.along(residue.modulus, residue.remainder).whole_quotient(@slope.neg())
    else panic("the residue isn't a root")
  formula = Formula {
    x: x.scaled(@per_x.x).plus(y.scaled(@per_y.x)),
    y: x.scaled(@per_x.y).plus(y.scaled(@per_y.y)),
  }

  prove every pair: Pair {
    if @value(pair) == 0 and residue.has(@unknowns.x.value(pair)) { formula.gives(pair) }
  } by {
    new = @unknowns.image(pair)
    t = AnyInt { n: cofactor(new.x - residue.remainder.value(), residue.modulus.value()) }
    prove y.value(t.n) * -@slope.value() == @in_x.value(new.x)
    zero_product(@slope.value(), y.value(t.n) - new.y)
    prove formula.value(t.n)
      == recombined(Pair { x: x.value(t.n), y: y.value(t.n) }, @per_x, @per_y)
  }

  formula
}
