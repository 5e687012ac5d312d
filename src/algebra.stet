// Polynomials in two unknowns, which the code calls x and y whatever letters the user chose.
import big { Integer }
import ./whole { exact_div, gcd, is_negative, square, whole }

pub data Point { x: Integer, y: Integer }

pub fn Point.of(x: Int, y: Int) -> Point { Point { x: whole(x), y: whole(y) } }

// For claims, which speak of all the whole numbers and not just those that fit in a machine.
pub spec data Pair { x: Int, y: Int }

pub spec fn Pair.mirrored(self) -> Pair { Pair { x: @y, y: @x } }

pub spec fn Pair.size(self) -> Int { @x.abs() + @y.abs() }

pub spec fn Point.value(self) -> Pair { Pair { x: @x.value(), y: @y.value() } }

pub spec fn lists(points: [Point], pair: Pair) -> Bool {
  any point in points { point.value() == pair }
}

// The polynomial ax + by + c.
pub data Linear { a: Integer, b: Integer, c: Integer }

pub spec fn Linear.value(self, pair: Pair) -> Int {
  @a.value() * pair.x + @b.value() * pair.y + @c.value()
}

pub fn Linear.of(a: Int, b: Int, c: Int) -> Linear {
  Linear { a: whole(a), b: whole(b), c: whole(c) }
}

pub fn Linear.constant(c: Integer) -> Linear {
  claim every pair: Pair { result.value(pair) == c.value() }

  Linear { a: whole(0), b: whole(0), c }
}

pub fn Linear.at(self, point: Point) -> Integer {
  claim result.value() == @value(point.value())

  @a.mul(point.x).add(@b.mul(point.y)).add(@c)
}

// The greatest common divisor of the coefficients, with the sign of the first that isn't zero.
pub fn Linear.content(self) -> Integer {
  common = gcd([@a, @b, @c])
  if is_negative(@a) or (@a.is_zero() and is_negative(@b)) { common.neg() } else { common }
}

pub fn Linear.plus(self, other: Linear) -> Linear {
  claim every pair: Pair { result.value(pair) == @value(pair) + other.value(pair) }

  Linear { a: @a.add(other.a), b: @b.add(other.b), c: @c.add(other.c) }
}

pub fn Linear.scaled(self, factor: Integer) -> Linear {
  claim every pair: Pair { result.value(pair) == @value(pair) * factor.value() }

  Linear { a: @a.mul(factor), b: @b.mul(factor), c: @c.mul(factor) }
}

// `factor` has to divide every coefficient.
pub fn Linear.divided(self, factor: Integer) -> Linear {
  claim factor.value() != 0
  claim if @c.value() == 0 { result.c.value() == 0 }
  claim every pair: Pair { result.value(pair) * factor.value() == @value(pair) }

  Linear { a: exact_div(@a, factor), b: exact_div(@b, factor), c: exact_div(@c, factor) }
}

// With x and y exchanged.
pub fn Linear.mirrored(self) -> Linear {
  claim every pair: Pair { result.value(pair) == @value(pair.mirrored()) }

  Linear { a: @b, b: @a, c: @c }
}

pub fn Linear.times(self, other: Linear) -> Quadratic {
  claim every pair: Pair { result.value(pair) == @value(pair) * other.value(pair) }

  Quadratic {
    a: @a.mul(other.a),
    b: @a.mul(other.b).add(@b.mul(other.a)),
    c: @b.mul(other.b),
    d: @a.mul(other.c).add(@c.mul(other.a)),
    e: @b.mul(other.c).add(@c.mul(other.b)),
    f: @c.mul(other.c),
  }
}

// The polynomial ax^2 + bxy + cy^2 + dx + ey + f. As an equation, it says that this is zero.
pub data Quadratic { a: Integer, b: Integer, c: Integer, d: Integer, e: Integer, f: Integer }

pub spec fn Quadratic.value(self, pair: Pair) -> Int {
  (x, y) = (pair.x, pair.y)
  @a.value() * x * x
    + @b.value() * x * y
    + @c.value() * y * y
    + @d.value() * x
    + @e.value() * y
    + @f.value()
}

// What every claim means by satisfying the equation.
pub spec fn Quadratic.holds_at(self, pair: Pair) -> Bool { @value(pair) == 0 }

pub fn Quadratic.of(a: Int, b: Int, c: Int, d: Int, e: Int, f: Int) -> Quadratic {
  Quadratic { a: whole(a), b: whole(b), c: whole(c), d: whole(d), e: whole(e), f: whole(f) }
}

pub fn Quadratic.constant(f: Integer) -> Quadratic {
  claim every pair: Pair { result.value(pair) == f.value() }

  Quadratic { ..Quadratic.of(0, 0, 0, 0, 0, 0), f }
}

pub fn Quadratic.coefficients(self) -> List<Integer> { [@a, @b, @c, @d, @e, @f] }

// Whether every pair satisfies it.
pub fn Quadratic.is_identity(self) -> Bool { @coefficients().all(n => n.is_zero()) }

// The greatest common divisor of the coefficients.
pub fn Quadratic.content(self) -> Integer { gcd(@coefficients()) }

// Returns none if there's a term of degree two.
pub fn Quadratic.to_linear(self) -> Linear? {
  claim if result is some(linear) {
    every pair: Pair { linear.value(pair) == @value(pair) }
  }

  if @a.is_zero() and @b.is_zero() and @c.is_zero() {
    Linear { a: copy @d, b: copy @e, c: copy @f }
  } else {
    none
  }
}

// Returns none if there's a term with an unknown.
pub fn Quadratic.to_constant(self) -> Integer? {
  claim if result is some(constant) {
    every pair: Pair { constant.value() == @value(pair) }
  }

  linear = try @to_linear()
  if linear.a.is_zero() and linear.b.is_zero() { linear.c } else { none }
}

pub fn Quadratic.degree(self) -> Int {
  if @to_linear() is none { 2 } else if @to_constant() is none { 1 } else { 0 }
}

pub fn Quadratic.at(self, point: Point) -> Integer {
  claim result.value() == @value(point.value())

  with_x = Linear { a: @a, b: @b, c: @d }.at(point).mul(point.x)
  with_y = @c.mul(point.y).add(@e).mul(point.y)
  with_x.add(with_y).add(@f)
}

pub spec fn Quadratic.discriminant_value(self) -> Int {
  @b.value() * @b.value() - 4 * @a.value() * @c.value()
}

// Negative for an ellipse, zero for a parabola and positive for a hyperbola.
pub fn Quadratic.discriminant(self) -> Integer {
  claim result.value() == @discriminant_value()

  square(@b).sub(@a.mul(@c).mul_int(4))
}

// With x and y exchanged.
pub fn Quadratic.mirrored(self) -> Quadratic {
  claim every pair: Pair { result.value(pair.mirrored()) == @value(pair) }

  Quadratic { a: @c, b: @b, c: @a, d: @e, e: @d, f: @f }
}

pub fn Quadratic.plus(self, other: Quadratic) -> Quadratic {
  claim every pair: Pair { result.value(pair) == @value(pair) + other.value(pair) }

  Quadratic {
    a: @a.add(other.a),
    b: @b.add(other.b),
    c: @c.add(other.c),
    d: @d.add(other.d),
    e: @e.add(other.e),
    f: @f.add(other.f),
  }
}

pub fn Quadratic.scaled(self, factor: Integer) -> Quadratic {
  claim every pair: Pair { result.value(pair) == @value(pair) * factor.value() }

  Quadratic {
    a: @a.mul(factor),
    b: @b.mul(factor),
    c: @c.mul(factor),
    d: @d.mul(factor),
    e: @e.mul(factor),
    f: @f.mul(factor),
  }
}

// `factor` has to divide every coefficient.
pub fn Quadratic.divided(self, factor: Integer) -> Quadratic {
  claim factor.value() != 0
  claim every pair: Pair { result.value(pair) * factor.value() == @value(pair) }

  Quadratic {
    a: exact_div(@a, factor),
    b: exact_div(@b, factor),
    c: exact_div(@c, factor),
    d: exact_div(@d, factor),
    e: exact_div(@e, factor),
    f: exact_div(@f, factor),
  }
}

test "a product of linear polynomials has the product of their values" (n: [i8; 8]) {
  first = Linear.of(n[0], n[1], n[2])
  second = Linear.of(n[3], n[4], n[5])
  point = Point.of(n[6], n[7])
  expect first.times(second).at(point) == first.at(point).mul(second.at(point))
}

test "each coefficient belongs to its own term" {
  expect Quadratic.of(1, 2, 3, 4, 5, 6).at(Point.of(10, -1)) == whole(100 - 20 + 3 + 40 - 5 + 6)
}
