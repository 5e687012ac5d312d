// Completes the squares of an ellipse or a hyperbola.
import big { Integer }
import ./algebra { Linear, Pair, Point, Quadratic }
import ./substitution { Substitution }
import ./whole { exact_div, gcd, is_less, sign_of_product, square, whole, zero_product }

// The equation pX^2 + qY^2 = n, where `unknowns` says what X and Y stand for.
pub data Squares { unknowns: Substitution, p: Integer, q: Integer, n: Integer }

// The left side minus the right, at the X and Y that a pair of the old unknowns gives.
pub spec fn Squares.value(self, pair: Pair) -> Int {
  (x, y) = (@unknowns.x.value(pair), @unknowns.y.value(pair))
  @p.value() * x * x + @q.value() * y * y - @n.value()
}

// In the result, p is positive, and Y depends on only one of the old unknowns.
pub fn complete_squares(equation: Quadratic) -> Squares {
  require not equation.discriminant().is_zero(), not (equation.a.is_zero() and equation.c.is_zero())
  claim result.p.value() > 0 and (result.q.value() > 0) == (equation.discriminant_value() < 0)
  claim every pair: Pair { (result.value(pair) == 0) == equation.holds_at(pair) }

  // Starting from the smaller coefficient leaves the shorter search.
  (a, c) = (equation.a.abs(), equation.c.abs())
  starts_with_y = a.is_zero() or (not c.is_zero() and is_less(c, a))
  if not starts_with_y { return completed_from_x(equation).simplified() }

  completed_from_x(equation.mirrored()).simplified().mirrored()
}

// Times 4a, the equation is X^2 = Dy^2 + 2Ey + F, where X = 2ax + by + d and D is the discriminant.
// Times D again, it's DX^2 = Y^2 - E^2 + DF, where Y = Dy + E.
fn completed_from_x(equation: Quadratic) -> Squares {
  require not equation.discriminant().is_zero(), not equation.a.is_zero()
  claim result.p.value() == equation.discriminant_value() and result.q.value() == -1
  claim every pair: Pair { (result.value(pair) == 0) == equation.holds_at(pair) }

  Quadratic { a, b, d, e, f, .. } = equation
  discriminant = equation.discriminant()
  middle = b.mul(d).sub(a.mul(e).mul_int(2))
  last = square(d).sub(a.mul(f).mul_int(4))
  squares = Squares {
    unknowns: Substitution {
      x: Linear { a: a.mul_int(2), b, c: d },
      y: Linear { a: whole(0), b: discriminant, c: middle },
    },
    p: discriminant,
    q: whole(-1),
    n: discriminant.mul(last).sub(square(middle)),
  }

  spec multiple = 4 * a.value() * squares.p.value()
  prove every pair: Pair { squares.value(pair) == multiple * equation.value(pair) }

  squares
}

// Takes the common factors out of X, out of Y, and out of the whole equation.
fn Squares.simplified(self) -> Squares {
  claim result.p.value() > 0 and result.q.value().sign() == @p.value().sign() * @q.value().sign()
  claim every pair: Pair { (result.value(pair) == 0) == (@value(pair) == 0) }

  squares = @with_simplest_unknowns()
  Squares { p, q, n, .. } = squares
  common = gcd([p, q, n]).mul_int(p.sign())
  divided = Squares {
    ..squares,
    p: exact_div(p, common),
    q: exact_div(q, common),
    n: exact_div(n, common),
  }

  proof sign_of_product(divided.p.value(), common.value())
  proof sign_of_product(divided.q.value(), common.value())
  prove common.value().sign() == p.value().sign()
  prove every pair: Pair { (divided.value(pair) == 0) == (@value(pair) == 0) } by {
    zero_product(common.value(), divided.value(pair))
  }

  divided
}

fn Squares.with_simplest_unknowns(self) -> Squares {
  claim result.p.value().sign() == @p.value().sign()
    and result.q.value().sign() == @q.value().sign()
  claim every pair: Pair { result.value(pair) == @value(pair) }

  (x_factor, y_factor) = (@unknowns.x.content(), @unknowns.y.content())
  Squares {
    unknowns: Substitution { x: @unknowns.x.divided(x_factor), y: @unknowns.y.divided(y_factor) },
    p: @p.mul(square(x_factor)),
    q: @q.mul(square(y_factor)),
    n: @n,
  }
}

// With the old unknowns exchanged.
fn Squares.mirrored(self) -> Squares {
  claim every pair: Pair { result.value(pair) == @value(pair.mirrored()) }

  Squares {
    ..self,
    unknowns: Substitution { x: @unknowns.x.mirrored(), y: @unknowns.y.mirrored() },
  }
}

test "the triangular squares become Pell's equation" {
  expect complete_squares(Quadratic.of(-2, 0, 1, 0, 1, 0)) == Squares {
    unknowns: Substitution { x: Linear.of(0, 2, 1), y: Linear.of(1, 0, 0) },
    p: whole(1),
    q: whole(-8),
    n: whole(1),
  }
}

test "a solution is still one after the squares are completed" (n: [i8; 5], x: i8, y: i8) {
  point = Point.of(x, y)
  without_constant = Quadratic.of(n[0], n[1], n[2], n[3], n[4], 0)
  equation = Quadratic { ..without_constant, f: without_constant.at(point).neg() }
  if equation.discriminant().is_zero() or (n[0] == 0 and n[2] == 0) { return }

  squares = complete_squares(equation)
  moved = squares.unknowns.apply(point)
  expect squares.p.mul(square(moved.x)).add(squares.q.mul(square(moved.y))) == squares.n
  expect squares.p.sign() == 1
}
