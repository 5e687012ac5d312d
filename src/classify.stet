// Classifies an equation's curve, and hands it to the method for its kind. The conditions and the
// divisors play no part here.
import ./algebra { Pair, Quadratic }
import ./answer { Outcome }
import ./budget { Budget }
import ./divisor_pairs { Product }
import ./ellipse
import ./hyperbola
import ./lines
import ./notation { Names, square_names }
import ./obstruction { common_factor, obstructing_modulus, without_factor }
import ./parabola
import ./squares { Squares, complete_squares }
import ./whole { exact_square_root, is_negative, whole }
import ./worksheet { Worksheet }

// A finite list of solutions is left in `sheet.found`.
pub fn find_all(typed: Quadratic, edit sheet: Worksheet) -> Outcome {
  proved require sheet.found.is_empty()
  claim fails == (Budget.spend failed)
  claim if succeeds { result is not :counted(_, _) | :incomplete(_) }
  claim if succeeds {
    every pair: Pair {
      if typed.holds_at(pair) { result.accounts_for(sheet.found, pair) }
    }
  }

  if typed.to_constant() is some(constant) {
    sheet.note("No unknown is left.")
    if constant.is_zero() { return :every_pair }
    return :unsolvable(:obstruction("{constant} isn't 0"))
  }

  common = common_factor(typed)
  equation = without_factor(typed, common)
    else return :unsolvable(:obstruction("{common} divides every term but the constant"))
  if common != whole(1) {
    sheet.note("Divide by {common}: {sheet.names.quadratic(equation)} = 0.")
  }

  if equation.to_linear() is some(line) {
    sheet.note("This is a line.")
    return lines.solve([line], edit sheet)
  }

  discriminant = equation.discriminant()
  kind = "The discriminant is {discriminant}"
  if is_negative(discriminant) {
    sheet.note("{kind}, which is negative: the elliptic case.")
    solve_elliptic(equation, edit sheet)
  } else if discriminant.is_zero() {
    sheet.note("{kind}: the parabolic case.")
    parabola.solve(equation, edit sheet)
  } else if exact_square_root(discriminant) is not none {
    sheet.note("{kind}, which is a square: the hyperbolic case that factors.")
    solve_by_factoring(equation, edit sheet)
  } else {
    sheet.note("{kind}, which is positive and not a square: the hyperbolic case.")
    squares = noted_squares(equation, edit sheet)
    by_remainders(equation, sheet.names) else hyperbola.solve(equation, squares, edit sheet)
  }
}

fn noted_squares(equation: Quadratic, edit sheet: Worksheet) -> Squares {
  squares = complete_squares(equation)
  sheet.note_squares("Complete the squares", square_names, squares)
  squares
}

fn solve_elliptic(equation: Quadratic, edit sheet: Worksheet) -> Outcome {
  proved require equation.discriminant_value() < 0
  claim if succeeds {
    every pair: Pair {
      if equation.holds_at(pair) { result.accounts_for(sheet.found, pair) }
    }
  }

  squares = noted_squares(equation, edit sheet)
  if is_negative(squares.n) {
    prove every pair: Pair { squares.value(pair) > 0 } by {
      (x, y) = (squares.unknowns.x.value(pair), squares.unknowns.y.value(pair))
      mul_nonnegative(squares.p.value(), x * x)
      mul_nonnegative(squares.q.value(), y * y)
    }

    return :unsolvable(:obstruction("a sum of squares can't be negative"))
  }

  by_remainders(equation, sheet.names) else ellipse.solve(squares, edit sheet)
}

fn solve_by_factoring(equation: Quadratic, edit sheet: Worksheet) -> Outcome {
  proved require equation.discriminant_value() != 0
  claim if succeeds {
    every pair: Pair {
      if equation.holds_at(pair) { result.accounts_for(sheet.found, pair) }
    }
  }

  product = if equation.a.is_zero() and equation.c.is_zero() {
    Product.of_cross_term(equation)
  } else {
    Product.of_squares(noted_squares(equation, edit sheet))
  }

  by_remainders(equation, sheet.names) else divisor_pairs.solve(product, edit sheet)
}

// This comes before each search, since one that reaches the limit has to be called incomplete.
fn by_remainders(equation: Quadratic, names: Names) -> Outcome? {
  modulus = try obstructing_modulus(equation)

  // It's written out, since the obstruction may be false of the equation before it was divided.
  written = "{names.quadratic(equation)} = 0"
  :unsolvable(:obstruction("no remainders mod {modulus} satisfy {written}"))
}
