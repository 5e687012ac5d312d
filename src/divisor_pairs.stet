// A hyperbola whose discriminant is a square can be written as a product, UV = n.
import big { Integer }
import ./algebra { Linear, Point, Quadratic }
import ./answer { Outcome }
import ./budget { Budget }
import ./factors { divisors, factorize }
import ./lines
import ./notation { second_names }
import ./squares { Squares }
import ./substitution { Substitution }
import ./whole { exact_div, exact_square_root, whole }
import ./worksheet { Worksheet }

// The equation UV = n, where `unknowns` says what U and V stand for.
pub data Product { unknowns: Substitution, n: Integer }

// For bxy + dx + ey + f, which has no square to complete.
pub fn Product.of_cross_term(equation: Quadratic) -> Product {
  Quadratic { b, d, e, f, .. } = equation
  simplified(
    Linear { a: b, b: whole(0), c: e },
    Linear { a: whole(0), b, c: d },
    d.mul(e).sub(b.mul(f)),
  )
}

// Times p, the equation is (pX)^2 - (kY)^2 = pn, where k^2 = -pq.
pub fn Product.of_squares(squares: Squares) -> Product {
  k = exact_square_root(squares.p.mul(squares.q).neg())
    else panic("the discriminant isn't a square")
  x = squares.unknowns.x.scaled(squares.p)
  y = squares.unknowns.y
  simplified(x.plus(y.scaled(k.neg())), x.plus(y.scaled(k)), squares.p.mul(squares.n))
}

// The factors that come out of U and V divide n, because the solver has already dealt with any
// factor that's common to the equation's terms.
fn simplified(u: Linear, v: Linear, n: Integer) -> Product {
  Product {
    unknowns: Substitution { x: u.divided(u.content()), y: v.divided(v.content()) },
    n: exact_div(n, u.content().mul(v.content())),
  }
}

pub fn solve(product: Product, edit sheet: Worksheet) -> Outcome {
  claim fails == (Budget.spend failed)

  Product { unknowns, n } = product
  sheet.note_substitution("Factor", second_names, unknowns, "UV = {n}")
  if n.is_zero() {
    sheet.note("So U = 0 or V = 0: two lines that cross.")
    return lines.solve([unknowns.x, unknowns.y], edit sheet)
  }

  sheet.note("Try each pair of divisors of {n}.")
  positive = divisors(factorize(n, edit sheet.budget), edit sheet.budget)
  for divisor in positive {
    for u in [divisor, divisor.neg()] {
      sheet.keep_if_whole(unknowns, Point { x: u, y: exact_div(n, u) })
    }
  }

  sheet.finish_search("all {2 * positive.size} divisor pairs of {n}")
}
