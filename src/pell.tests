fn unit_of(d: Int) -> Text {
  var budget = Budget.new(100_000)
  unit = fundamental_unit(whole(d), edit budget)
  "{unit.t}, {unit.u}"
}

// These are twice the textbook solutions, or the smaller ones with halves.
test unit_of {
  2   => "6, 4"
  3   => "4, 2"
  5   => "3, 1"
  8   => "6, 2"
  12  => "4, 1"
  61  => "1523, 195"
  991 => "759032801813623861276029792160, 24111471580662718894885077534"
}

// Whether the two solutions differ by a factor that's a unit without halves.
fn is_same_class(d: Int, n: Int, found: Point, x: Int, y: Int) -> Bool {
  rational = found.x.mul_int(x).sub(found.y.mul_int(d * y))
  irrational = found.x.mul_int(y).sub(found.y.mul_int(x))
  [rational, irrational].all(part => floor_mod(part, whole(n)).is_zero())
}

test "each solution of a plain search is in exactly one representative's class" {
  d = each(2, 3, 5, 8, 12, 13, 18, 34, 45, 61, 79)
  for n in -64..=64 {
    if n == 0 { continue }
    var budget = Budget.new(100_000)
    found = representatives(whole(d), whole(n), edit budget)
    expect found.all(point => square(point.x).sub(square(point.y).mul_int(d)) == whole(n))

    for y in -200..=200 {
      x = max(n + d * y * y, 0).isqrt()
      if x * x - d * y * y == n {
        expect found.count(point => is_same_class(d, n, point, x, y)) == 1
      }
    }
  }
}

test "X^2 - 34Y^2 = -1 has no solution, but X^2 - 61Y^2 = -1 has" {
  var budget = Budget.new(100_000)
  expect representatives(whole(34), whole(-1), edit budget).is_empty()
  expect representatives(whole(61), whole(-1), edit budget) == [Point.of(29_718, 3_805)]
}
