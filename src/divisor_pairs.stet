// A hyperbola whose discriminant is a square can be written as a product, UV = n.
import big { Integer }
import ./algebra { Linear, Pair, Point, Quadratic, lists }
import ./answer { Outcome }
import ./budget { Budget }
import ./divisibility { is_multiple }
import ./factors { divisors, factorize }
import ./lines
import ./notation { second_names }
import ./squares { Squares }
import ./substitution { Substitution }
import ./whole { AnyInt, exact_div, exact_square_root, whole, zero_product }
import ./worksheet { Worksheet }

// The equation UV = n, where `unknowns` says what U and V stand for.
pub data Product { unknowns: Substitution, n: Integer }

pub spec fn Product.holds_at(self, pair: Pair) -> Bool {
  @unknowns.x.value(pair) * @unknowns.y.value(pair) == @n.value()
}

// For bxy + dx + ey + f, which has no square to complete.
pub fn Product.of_cross_term(equation: Quadratic) -> Product {
  proved require equation.a.is_zero(), equation.c.is_zero(), not equation.b.is_zero()
  claim every pair: Pair { result.holds_at(pair) == equation.holds_at(pair) }

  Quadratic { b, d, e, f, .. } = equation
  prove every pair: Pair {
    (b.value() * equation.value(pair) == 0) == equation.holds_at(pair)
  }

  simplified(
    Linear { a: b, b: whole(0), c: e },
    Linear { a: whole(0), b, c: d },
    d.mul(e).sub(b.mul(f)),
  )
}

// Times p, the equation is (pX)^2 - (kY)^2 = pn, where k^2 = -pq.
pub fn Product.of_squares(squares: Squares) -> Product {
  proved require squares.p.value() != 0
  claim every pair: Pair { result.holds_at(pair) == (squares.value(pair) == 0) }

  k = exact_square_root(squares.p.mul(squares.q).neg())
    else panic("the discriminant isn't a square")
  x = squares.unknowns.x.scaled(squares.p)
  y = squares.unknowns.y
  (u, v) = (x.plus(y.scaled(k.neg())), x.plus(y.scaled(k)))
  prove every pair: Pair {
    (u.value(pair) * v.value(pair) == squares.p.value() * squares.n.value())
      == (squares.value(pair) == 0)
  } by {
    prove u.value(pair) * v.value(pair) - squares.p.value() * squares.n.value()
      == squares.p.value() * squares.value(pair)
  }

  simplified(u, v, squares.p.mul(squares.n))
}

// The factors that come out of U and V divide n, because the solver has already dealt with any
// factor that's common to the equation's terms.
fn simplified(u: Linear, v: Linear, n: Integer) -> Product {
  claim every pair: Pair {
    result.holds_at(pair) == (u.value(pair) * v.value(pair) == n.value())
  }

  (u_factor, v_factor) = (u.content(), v.content())
  product = Product {
    unknowns: Substitution { x: u.divided(u_factor), y: v.divided(v_factor) },
    n: exact_div(n, u_factor.mul(v_factor)),
  }

  prove every pair: Pair {
    product.holds_at(pair) == (u.value(pair) * v.value(pair) == n.value())
  } by {
    left = product.unknowns.x.value(pair) * product.unknowns.y.value(pair)
    zero_product(u_factor.value() * v_factor.value(), left - product.n.value())
  }

  product
}

pub fn solve(product: Product, edit sheet: Worksheet) -> Outcome {
  claim fails == (Budget.spend failed)
  claim if succeeds { result is :unsolvable(_) | :finite | :infinite(:formulas(_)) }
  claim if succeeds {
    every pair: Pair {
      if product.holds_at(pair) { result.accounts_for(sheet.found, pair) }
    }
  }

  Product { unknowns, n } = product
  sheet.note_substitution("Factor", second_names, unknowns, "UV = {n}")
  if n.is_zero() {
    sheet.note("So U = 0 or V = 0: two lines that cross.")
    return lines.solve([unknowns.x, unknowns.y], edit sheet)
  }

  sheet.note("Try each pair of divisors of {n}.")
  positive = divisors(factorize(n, edit sheet.budget), edit sheet.budget)
  for at, divisor in positive {
    invariant every pair: Pair {
      every i in 0..at {
        if product.holds_at(pair) and unknowns.x.value(pair).abs() == positive[i].value() {
          lists(sheet.found, pair)
        }
      }
    }

    product.try_factor(divisor, edit sheet)
    product.try_factor(divisor.neg(), edit sheet)
  }

  prove every pair: Pair {
    if product.holds_at(pair) { lists(sheet.found, pair) }
  } by {
    u = AnyInt { n: unknowns.x.value(pair).abs() }
    is_multiple(n.value().abs(), unknowns.y.value(pair).abs(), u.n)
    prove u.n > 0
    prove any i in 0..positive.size { positive[i].value() == u.n }
  }

  sheet.finish_search("all {2 * positive.size} divisor pairs of {n}")
}

fn Product.try_factor(self, u: Integer, edit sheet: Worksheet) {
  claim every pair: Pair {
    if lists(old sheet.found, pair) { lists(sheet.found, pair) }
  }

  claim if succeeds {
    every pair: Pair {
      if @holds_at(pair) and @unknowns.x.value(pair) == u.value() { lists(sheet.found, pair) }
    }
  }

  candidate = Point { x: u, y: exact_div(@n, u) }
  prove every pair: Pair {
    if @holds_at(pair) and @unknowns.x.value(pair) == u.value() {
      @unknowns.image(pair) == candidate.value()
    }
  } by {
    zero_product(u.value(), @unknowns.y.value(pair) - candidate.y.value())
  }

  sheet.keep_if_whole(@unknowns, candidate)
}
