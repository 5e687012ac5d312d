// A change of unknowns. Every whole pair gives a whole new pair, but going back may leave
// fractions.
import big { Integer }
import ./algebra { Linear, Point }
import ./whole { whole_quotient }

// The new unknowns, in terms of the old.
pub data Substitution { x: Linear, y: Linear }

pub fn Substitution.apply(self, point: Point) -> Point {
  Point { x: @x.at(point), y: @y.at(point) }
}

pub fn Substitution.determinant(self) -> Integer { @x.a.mul(@y.b).sub(@x.b.mul(@y.a)) }

// Returns the old pair that gives this new one, or none if it isn't whole. The determinant mustn't
// be zero.
pub fn Substitution.undo(self, image: Point) -> Point? {
  (u, v) = (image.x.sub(@x.c), image.y.sub(@y.c))
  determinant = @determinant()
  Point {
    x: try whole_quotient(@y.b.mul(u).sub(@x.b.mul(v)), determinant),
    y: try whole_quotient(@x.a.mul(v).sub(@y.a.mul(u)), determinant),
  }
}

test "undoing gives back a whole pair, and discards a fraction" {
  halves = Substitution { x: Linear.of(1, 1, 3), y: Linear.of(1, -1, 0) }
  expect halves.apply(Point.of(5, -2)) == Point.of(6, 7)
  expect halves.undo(Point.of(6, 7)) == Point.of(5, -2)
  expect halves.undo(Point.of(6, 8)) is none
}
