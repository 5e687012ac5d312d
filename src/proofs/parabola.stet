// Why completing a parabola's square doesn't change the equation's value.
part of parabola

proof fn inverse_works_both_ways(unknowns: Substitution, per_x: Point, per_y: Point) {
  require unknowns.x.c.value() == 0, unknowns.y.c.value() == 0
  require unknowns.image(per_x.value()) == Pair { x: 1, y: 0 },
    unknowns.image(per_y.value()) == Pair { x: 0, y: 1 }
  claim every pair: Pair { recombined(unknowns.image(pair), per_x, per_y) == pair }

  (a, b, c, d) =
    (unknowns.x.a.value(), unknowns.x.b.value(), unknowns.y.a.value(), unknowns.y.b.value())
  (p, q, r, s) = (per_x.x.value(), per_y.x.value(), per_x.y.value(), per_y.y.value())
  determinant = p * s - q * r
  prove a * determinant == s * (a * p + b * r) - r * (a * q + b * s)
  prove b * determinant == p * (a * q + b * s) - q * (a * p + b * r)
  prove c * determinant == s * (c * p + d * r) - r * (c * q + d * s)
  prove d * determinant == p * (c * q + d * s) - q * (c * p + d * r)
  prove (a * d - b * c) * determinant
    == (a * p + b * r) * (c * q + d * s) - (a * q + b * s) * (c * p + d * r)
  prove (a * d - b * c) * determinant == 1
  prove determinant != 0
  prove a * determinant == s
    and b * determinant == -q
    and c * determinant == -r
    and d * determinant == p
  prove p * a + q * c == (a * d - b * c) * determinant
  prove r * b + s * d == (a * d - b * c) * determinant
  prove p * b + q * d == 0
  prove r * a + s * c == 0
}

// Whether a move in this direction never changes the terms of degree two.
spec fn is_flat_along(equation: Quadratic, direction: Pair) -> Bool {
  2 * equation.a.value() * direction.x + equation.b.value() * direction.y == 0
    and equation.b.value() * direction.x + 2 * equation.c.value() * direction.y == 0
}

proof fn axis_is_flat(equation: Quadratic, direction: Pair) {
  spec a = equation.a.value()
  spec b = equation.b.value()
  spec c = equation.c.value()

  require b * b == 4 * a * c
  require if a == 0 { direction.y == 0 } else { 2 * a * direction.x + b * direction.y == 0 }

  claim is_flat_along(equation, direction)
}

proof fn value_in_new_unknowns(
  equation: Quadratic,
  new: Pair,
  per_x: Point,
  per_y: Point,
  in_x: Polynomial,
  slope: Int,
) {
  spec a = equation.a.value()
  spec b = equation.b.value()
  spec c = equation.c.value()
  spec x = per_x.value()
  spec y = per_y.value()

  require is_flat_along(equation, y), in_x.c == equation.f
  require in_x.a.value() == a * x.x * x.x + b * x.x * x.y + c * x.y * x.y
  require in_x.b.value() == equation.d.value() * x.x + equation.e.value() * x.y
  require slope == equation.d.value() * y.x + equation.e.value() * y.y

  claim equation.value(recombined(new, per_x, per_y)) == in_x.value(new.x) + slope * new.y
}
