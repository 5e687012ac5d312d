// Completes the squares of an ellipse or a hyperbola.
import big { Integer }
import ./algebra { Linear, Point, Quadratic }
import ./substitution { Substitution }
import ./whole { exact_div, gcd, is_less, square, whole }

// The equation pX^2 + qY^2 = n, where `unknowns` says what X and Y stand for.
pub data Squares { unknowns: Substitution, p: Integer, q: Integer, n: Integer }

// The equation needs a discriminant that isn't zero, and a term in x^2 or y^2. In the result, p is
// positive, and Y depends on only one of the old unknowns.
pub fn complete_squares(equation: Quadratic) -> Squares {
  // Starting from the smaller coefficient leaves the shorter search.
  (a, c) = (equation.a.abs(), equation.c.abs())
  starts_with_y = a.is_zero() or (not c.is_zero() and is_less(c, a))
  if not starts_with_y { return completed_from_x(equation).simplified() }

  squares = completed_from_x(equation.mirrored()).simplified()
  unknowns = Substitution { x: squares.unknowns.x.mirrored(), y: squares.unknowns.y.mirrored() }
  Squares { ..squares, unknowns }
}

// Times 4a, the equation is X^2 = Dy^2 + 2Ey + F, where X = 2ax + by + d and D is the discriminant.
// Times D again, it's DX^2 = Y^2 - E^2 + DF, where Y = Dy + E.
fn completed_from_x(equation: Quadratic) -> Squares {
  Quadratic { a, b, d, e, f, .. } = equation
  discriminant = equation.discriminant()
  middle = b.mul(d).sub(a.mul(e).mul_int(2))
  last = square(d).sub(a.mul(f).mul_int(4))
  Squares {
    unknowns: Substitution {
      x: Linear { a: a.mul_int(2), b, c: d },
      y: Linear { a: whole(0), b: discriminant, c: middle },
    },
    p: discriminant,
    q: whole(-1),
    n: discriminant.mul(last).sub(square(middle)),
  }
}

// Takes the common factors out of X, out of Y, and out of the whole equation.
fn Squares.simplified(self) -> Squares {
  (x_factor, y_factor) = (@unknowns.x.content(), @unknowns.y.content())
  (p, q) = (@p.mul(square(x_factor)), @q.mul(square(y_factor)))
  common = gcd([p, q, @n]).mul_int(p.sign())
  Squares {
    unknowns: Substitution { x: @unknowns.x.divided(x_factor), y: @unknowns.y.divided(y_factor) },
    p: exact_div(p, common),
    q: exact_div(q, common),
    n: exact_div(@n, common),
  }
}

pub fn Squares.quadratic(self) -> Quadratic {
  Quadratic { ..Quadratic.constant(@n.neg()), a: @p, c: @q }
}

test "the triangular squares become Pell's equation" {
  expect complete_squares(Quadratic.of(-2, 0, 1, 0, 1, 0)) == Squares {
    unknowns: Substitution { x: Linear.of(0, 2, 1), y: Linear.of(1, 0, 0) },
    p: whole(1),
    q: whole(-8),
    n: whole(1),
  }
}

test "a solution is still one after the squares are completed" (n: [i8; 5], x: i8, y: i8) {
  point = Point.of(x, y)
  without_constant = Quadratic.of(n[0], n[1], n[2], n[3], n[4], 0)
  equation = Quadratic { ..without_constant, f: without_constant.at(point).neg() }
  if equation.discriminant().is_zero() or (n[0] == 0 and n[2] == 0) { return }

  squares = complete_squares(equation)
  expect squares.quadratic().at(squares.unknowns.apply(point)).is_zero()
  expect squares.p.sign() == 1
}
