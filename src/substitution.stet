// A change of unknowns. Every whole pair gives a whole new pair, but going back may leave
// fractions.
import big { Integer }
import ./algebra { Linear, Pair, Point, Quadratic }
import ./whole { AnyInt, multiple_divides, whole_quotient, zero_product }

// The new unknowns, in terms of the old.
pub data Substitution { x: Linear, y: Linear }

pub spec fn Substitution.image(self, pair: Pair) -> Pair {
  Pair { x: @x.value(pair), y: @y.value(pair) }
}

// Whether it takes every solution of `from` to a solution of `to`, and no other pair.
pub spec fn Substitution.turns(self, from: Quadratic, to: Quadratic) -> Bool {
  every pair: Pair { from.holds_at(pair) == to.holds_at(@image(pair)) }
}

pub spec fn Substitution.is_one_to_one(self) -> Bool {
  @x.a.value() * @y.b.value() != @x.b.value() * @y.a.value()
}

pub spec fn Substitution.undoes(self, other: Substitution) -> Bool {
  every pair: Pair { @image(other.image(pair)) == pair }
}

pub spec fn Substitution.repeated(self, start: Pair, times: Int) -> Pair {
  if times <= 0 { start } else { @image(@repeated(start, times - 1)) }
}

// Whether repeating it gives pairs beyond every size, and so infinitely many.
pub spec fn Substitution.is_endless_from(self, start: Pair) -> Bool {
  every bound: AnyInt {
    any times: AnyInt { @repeated(start, times.n).size() > bound.n }
  }
}

pub fn Substitution.apply(self, point: Point) -> Point {
  Point { x: @x.at(point), y: @y.at(point) }
}

// Rewrites a polynomial in the new unknowns as one in the old.
pub fn Substitution.put_into(self, quadratic: Quadratic) -> Quadratic {
  claim every pair: Pair { result.value(pair) == quadratic.value(@image(pair)) }

  with_x = @x.scaled(quadratic.a).plus(@y.scaled(quadratic.b)).plus(Linear.constant(quadratic.d))
  with_y = @y.scaled(quadratic.c).plus(Linear.constant(quadratic.e))
  with_x.times(@x).plus(with_y.times(@y)).plus(Quadratic.constant(quadratic.f))
}

pub fn Substitution.is_inverse_of(self, other: Substitution) -> Bool {
  claim if result { @undoes(other) }

  other.put_into_linear(@x) == Linear.of(1, 0, 0)
    and other.put_into_linear(@y) == Linear.of(0, 1, 0)
}

pub fn Substitution.put_into_linear(self, linear: Linear) -> Linear {
  claim every pair: Pair { result.value(pair) == linear.value(@image(pair)) }

  @x.scaled(linear.a).plus(@y.scaled(linear.b)).plus(Linear.constant(linear.c))
}

pub fn Substitution.determinant(self) -> Integer { @x.a.mul(@y.b).sub(@x.b.mul(@y.a)) }

// Returns the old pair that gives this new one, or none if it isn't whole. The determinant mustn't
// be zero.
pub fn Substitution.undo(self, new: Point) -> Point? {
  claim @is_one_to_one()
  claim if result is some(point) { @image(point.value()) == new.value() }
  claim every pair: Pair {
    if @image(pair) == new.value() { result is some(point) and point.value() == pair }
  }

  (u, v) = (new.x.sub(@x.c), new.y.sub(@y.c))
  determinant = @determinant()
  (scaled_x, scaled_y) = (@y.b.mul(u).sub(@x.b.mul(v)), @x.a.mul(v).sub(@y.a.mul(u)))

  spec scale = determinant.value()

  // Cramer's rule, for x and then for y.
  prove every pair: Pair {
    scaled_x.value() - pair.x * scale
      == @y.b.value() * (new.x.value() - @x.value(pair))
        - @x.b.value() * (new.y.value() - @y.value(pair))
  }

  prove every pair: Pair {
    scaled_y.value() - pair.y * scale
      == @x.a.value() * (new.y.value() - @y.value(pair))
        - @y.a.value() * (new.x.value() - @x.value(pair))
  }

  prove every pair: Pair {
    if @image(pair) == new.value() {
      scaled_x.value() == pair.x * scale and scaled_y.value() == pair.y * scale
    }
  }

  x = whole_quotient(scaled_x, determinant)
  y = whole_quotient(scaled_y, determinant)
  prove every pair: Pair {
    if @image(pair) == new.value() {
      x is some(found_x)
        and found_x.value() == pair.x
        and y is some(found_y)
        and found_y.value() == pair.y
    }
  } by {
    multiple_divides(pair.x, scale)
    multiple_divides(pair.y, scale)
  }

  point = Point { x: try x, y: try y }
  proof zero_product(scale, @x.value(point.value()) - new.x.value())
  proof zero_product(scale, @y.value(point.value()) - new.y.value())
  point
}

pub proof fn repeats_keep_solutions(
  step: Substitution,
  equation: Quadratic,
  start: Pair,
  times: Int,
) {
  require step.turns(equation, equation), equation.holds_at(start)
  claim equation.holds_at(step.repeated(start, times))

  if times > 0 { repeats_keep_solutions(step, equation, start, times - 1) }
}

pub proof fn same_image_same_pair(substitution: Substitution, first: Pair, second: Pair) {
  require substitution.is_one_to_one(), substitution.image(first) == substitution.image(second)
  claim first == second

  (x, y) = (substitution.x, substitution.y)
  scale = x.a.value() * y.b.value() - x.b.value() * y.a.value()
  zero_product(scale, first.x - second.x)
  zero_product(scale, first.y - second.y)
}

test "undoing gives back a whole pair, and discards a fraction" {
  halves = Substitution { x: Linear.of(1, 1, 3), y: Linear.of(1, -1, 0) }
  expect halves.apply(Point.of(5, -2)) == Point.of(6, 7)
  expect halves.undo(Point.of(6, 7)) == Point.of(5, -2)
  expect halves.undo(Point.of(6, 8)) is none
}
