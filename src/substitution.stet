// A change of unknowns. Every whole pair gives a whole new pair, but going back may leave
// fractions.
import big { Integer }
import ./algebra { Linear, Pair, Point, Quadratic }
import ./whole { whole_quotient }

// The new unknowns, in terms of the old.
pub data Substitution { x: Linear, y: Linear }

pub spec fn Substitution.image(self, pair: Pair) -> Pair {
  Pair { x: @x.value(pair), y: @y.value(pair) }
}

// Whether it takes every solution of `from` to a solution of `to`, and no other pair.
pub spec fn Substitution.turns(self, from: Quadratic, to: Quadratic) -> Bool {
  every pair: Pair { from.holds_at(pair) == to.holds_at(@image(pair)) }
}

pub fn Substitution.apply(self, point: Point) -> Point {
  Point { x: @x.at(point), y: @y.at(point) }
}

// Rewrites a polynomial in the new unknowns as one in the old.
pub fn Substitution.put_into(self, quadratic: Quadratic) -> Quadratic {
  claim every pair: Pair { result.value(pair) == quadratic.value(@image(pair)) }

  with_x = @x.scaled(quadratic.a).plus(@y.scaled(quadratic.b)).plus(Linear.constant(quadratic.d))
  with_y = @y.scaled(quadratic.c).plus(Linear.constant(quadratic.e))
  with_x.times(@x).plus(with_y.times(@y)).plus(Quadratic.constant(quadratic.f))
}

pub fn Substitution.determinant(self) -> Integer { @x.a.mul(@y.b).sub(@x.b.mul(@y.a)) }

// Returns the old pair that gives this new one, or none if it isn't whole. The determinant mustn't
// be zero.
pub fn Substitution.undo(self, image: Point) -> Point? {
  (u, v) = (image.x.sub(@x.c), image.y.sub(@y.c))
  determinant = @determinant()
  Point {
    x: try whole_quotient(@y.b.mul(u).sub(@x.b.mul(v)), determinant),
    y: try whole_quotient(@x.a.mul(v).sub(@y.a.mul(u)), determinant),
  }
}

test "undoing gives back a whole pair, and discards a fraction" {
  halves = Substitution { x: Linear.of(1, 1, 3), y: Linear.of(1, -1, 0) }
  expect halves.apply(Point.of(5, -2)) == Point.of(6, 7)
  expect halves.undo(Point.of(6, 7)) == Point.of(5, -2)
  expect halves.undo(Point.of(6, 8)) is none
}
