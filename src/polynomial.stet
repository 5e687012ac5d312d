// Polynomials in one unknown, of degree two at most.
import big { Integer }
import ./divisibility { divides, root_of_a_square }
import ./notation { sum_text }
import ./whole { AnyInt, floor_div, is_negative, square, square_root, whole, whole_quotient }

// The polynomial at^2 + bt + c.
pub data Polynomial { a: Integer, b: Integer, c: Integer }

pub spec fn Polynomial.value(self, t: Int) -> Int {
  @a.value() * t * t + @b.value() * t + @c.value()
}

pub fn Polynomial.of(a: Int, b: Int, c: Int) -> Polynomial {
  Polynomial { a: whole(a), b: whole(b), c: whole(c) }
}

pub fn Polynomial.is_constant(self) -> Bool { @a.is_zero() and @b.is_zero() }

pub fn Polynomial.is_zero(self) -> Bool { @is_constant() and @c.is_zero() }

// A t beyond `bound` at which, as at -t, the value is further from zero than `bound` too, unless
// the polynomial is constant.
pub spec fn Polynomial.escape(self, bound: Int) -> Int {
  claim result > bound.abs()
  claim if not @is_constant() {
    @value(result).abs() > bound and @value(-result).abs() > bound
  }

  t = @b.value().abs() + @c.value().abs() + bound.abs() + 1
  prove if not @is_constant() { (@a.value() * t + @b.value()).abs() >= 1 }
  prove if not @is_constant() { ((@a.value() * t + @b.value()) * t).abs() >= t }
  prove if not @is_constant() { (@a.value() * t - @b.value()).abs() >= 1 }
  prove if not @is_constant() { ((@a.value() * t - @b.value()) * t).abs() >= t }
  t
}

pub fn Polynomial.at(self, t: Integer) -> Integer {
  claim result.value() == @value(t.value())

  @a.mul(t).add(@b).mul(t).add(@c)
}

pub fn Polynomial.plus(self, other: Polynomial) -> Polynomial {
  Polynomial { a: @a.add(other.a), b: @b.add(other.b), c: @c.add(other.c) }
}

pub fn Polynomial.scaled(self, factor: Integer) -> Polynomial {
  Polynomial { a: @a.mul(factor), b: @b.mul(factor), c: @c.mul(factor) }
}

pub spec fn Polynomial.is_multiple_of(self, factor: Int) -> Bool {
  divides(factor, @a.value()) and divides(factor, @b.value()) and divides(factor, @c.value())
}

// Returns none unless the divisor divides every coefficient.
pub fn Polynomial.whole_quotient(self, divisor: Integer) -> Polynomial? {
  claim divisor.value() != 0
  claim (result is not none) == @is_multiple_of(divisor.value())
  claim if result is some(quotient) {
    every t: AnyInt { quotient.value(t.n) * divisor.value() == @value(t.n) }
  }

  Polynomial {
    a: try whole_quotient(@a, divisor),
    b: try whole_quotient(@b, divisor),
    c: try whole_quotient(@c, divisor),
  }
}

// The polynomial with stride * t + start in place of t.
pub fn Polynomial.along(self, stride: Integer, start: Integer) -> Polynomial {
  claim every t: AnyInt {
    result.value(t.n) == @value(t.n * stride.value() + start.value())
  }

  Polynomial { a: @a.mul(square(stride)), b: @derivative().at(start).mul(stride), c: @at(start) }
}

pub fn Polynomial.derivative(self) -> Polynomial {
  Polynomial { a: whole(0), b: @a.mul_int(2), c: @b }
}

pub fn Polynomial.discriminant(self) -> Integer {
  claim result.value() == @b.value() * @b.value() - 4 * @a.value() * @c.value()

  square(@b).sub(@a.mul(@c).mul_int(4))
}

// Each real root, rounded down. An irrational one may be out by one, in either direction. A
// constant has none.
pub fn Polynomial.approximate_roots(self) -> List<Integer> {
  // A whole root is exact.
  claim every t: AnyInt {
    if not @is_constant() and @value(t.n) == 0 {
      any root in result { root.value() == t.n }
    }
  }

  if @a.is_zero() {
    return if @b.is_zero() { [] } else { [floor_div(@c.neg(), @b)] }
  }

  discriminant = @discriminant()
  prove every t: AnyInt {
    if @value(t.n) == 0 {
      discriminant.value() == @slope_at(t.n) * @slope_at(t.n) and not is_negative(discriminant)
    }
  }

  if is_negative(discriminant) { return [] }

  root = square_root(discriminant)
  spec size = root.value()
  roots = [root.neg(), root].map(signed => floor_div(signed.sub(@b), @a.mul_int(2)))
  prove every t: AnyInt {
    if @value(t.n) == 0 { roots[0].value() == t.n or roots[1].value() == t.n }
  } by {
    root_of_a_square(@slope_at(t.n), size)
    prove (2 * @a.value() * t.n).floor_div(2 * @a.value()) == t.n
  }

  roots
}

// Each one once.
pub fn Polynomial.whole_roots(self) -> List<Integer> {
  claim every t: AnyInt {
    if not @is_constant() and @value(t.n) == 0 {
      any root in result { root.value() == t.n }
    }
  }

  claim every root in result { @value(root.value()) == 0 }

  var roots = List<Integer>()
  for root in @approximate_roots() {
    if @at(root).is_zero() { roots.push_unique(root) }
  }

  roots
}

pub spec fn Polynomial.slope_at(self, t: Int) -> Int { 2 * @a.value() * t + @b.value() }

pub fn Polynomial.written_in(self, unknown: Str) -> Text {
  sum_text([(@a, "{unknown}^2"), (@b, unknown), (@c, "")])
}

test "roots are found for each degree" {
  expect Polynomial.of(1, -1, -6).approximate_roots() == [whole(-2), whole(3)]
  expect Polynomial.of(0, 2, 7).approximate_roots() == [whole(-4)]
  expect Polynomial.of(1, 0, 1).approximate_roots().is_empty()
  expect Polynomial.of(0, 0, 0).approximate_roots().is_empty()
}
