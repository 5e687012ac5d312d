import ./smallest { smallest_first }

type Small = Int where -6 <= it <= 6
type Offset = Int where -60 <= it <= 60

fn smallest_of(formula: Formula, count: smallest.Count) -> List<Point> {
  var shortlist = Shortlist.new(count), budget = Budget.new(100_000)
  formula.offer_smallest(edit shortlist, edit budget)
  shortlist.into_list()
}

test "the smallest pairs are those of a wide scan" (n: [Small; 4], x: Offset, y: Offset) {
  // Without this, two values of t would give the same pair, which no formula does.
  is_one_to_one = n[0] * n[3] != n[1] * n[2] or (n[0] == 0 and n[2] == 0 and n[1] != 0)
  if not is_one_to_one { return }

  formula = Formula { x: Polynomial.of(n[0], n[1], x), y: Polynomial.of(n[2], n[3], y) }
  scanned = List.filled_by(301, i => formula.at(whole(i - 150)))
  expect smallest_of(formula, 7) == smallest_first(scanned).first_items(7)
}

test "the smallest pairs are found far from t = 0, and among a billion of equal size" {
  parabola = Formula { x: Polynomial.of(0, 1, 0), y: Polynomial.of(1, 0, -1_000_000_000_000) }
  expect smallest_of(parabola, 2) == [Point.of(1_000_000, 0), Point.of(-1_000_000, 0)]

  line = Formula { x: Polynomial.of(0, 1, 5), y: Polynomial.of(0, -1, 999_999_995) }
  expect smallest_of(line, 2) == [Point.of(0, 1_000_000_000), Point.of(1, 999_999_999)]
}

test "a formula that only meets the curve four times doesn't solve it" {
  formula = Formula { x: Polynomial.of(0, 1, 0), y: Polynomial.of(1, 0, 0) }
  expect formula.solves(Quadratic.of(1, 0, 0, 0, -1, 0))
  expect not formula.solves(Quadratic.of(0, 2, 1, -2, -1, 0))
}
