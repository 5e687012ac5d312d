import ./conditions { Conditions }
import ./smallest { smallest_first }

type Small = Int where -6 <= it <= 6
type Offset = Int where -60 <= it <= 60

fn smallest_of(formula: Formula, count: smallest.Count) -> List<Point> {
  var shortlist = Shortlist.new(count), budget = Budget.new(100_000)
  formula.offer_smallest(edit shortlist, edit budget)
  shortlist.into_list()
}

// Without this, two values of t would give the same pair, which no formula does.
fn is_one_to_one(n: [Small; 4]) -> Bool {
  n[0] * n[3] != n[1] * n[2] or (n[0] == 0 and n[2] == 0 and n[1] != 0)
}

test "the smallest pairs are those of a wide scan" (n: [Small; 4], x: Offset, y: Offset) {
  if not is_one_to_one(n) { return }

  formula = Formula { x: Polynomial.of(n[0], n[1], x), y: Polynomial.of(n[2], n[3], y) }
  scanned = List.filled_by(301, i => formula.at(whole(i - 150)))
  expect smallest_of(formula, 7) == smallest_first(scanned).first_items(7)
}

test "the smallest pairs are found far from t = 0, and among a billion of equal size" {
  parabola = Formula { x: Polynomial.of(0, 1, 0), y: Polynomial.of(1, 0, -1_000_000_000_000) }
  expect smallest_of(parabola, 2) == [Point.of(1_000_000, 0), Point.of(-1_000_000, 0)]

  line = Formula { x: Polynomial.of(0, 1, 5), y: Polynomial.of(0, -1, 999_999_995) }
  expect smallest_of(line, 2) == [Point.of(0, 1_000_000_000), Point.of(1, 999_999_999)]
}

test "a formula that only meets the curve four times doesn't solve it" {
  formula = Formula { x: Polynomial.of(0, 1, 0), y: Polynomial.of(1, 0, 0) }
  expect formula.solves(Quadratic.of(1, 0, 0, 0, -1, 0))
  expect not formula.solves(Quadratic.of(0, 2, 1, -2, -1, 0))
}

fn narrowed_by(formula: Formula, margins: [Linear]) -> Formula {
  var budget = Budget.new(100_000)
  formula.narrowed(Constraints { conditions: Conditions { margins } }, edit budget)
}

test "a narrowed formula lists and counts what a wide scan finds" (
  n: [Small; 4],
  x: Offset,
  y: Offset,
  drawn: [(Small, Small, Offset); 2],
) {
  if not is_one_to_one(n) { return }

  margins = drawn.map(((a, b, c)) => Linear.of(a, b, c))
  formula = Formula { x: Polynomial.of(n[0], n[1], x), y: Polynomial.of(n[2], n[3], y) }
  scanned = List
    .filled_by(1801, i => formula.at(whole(i - 900)))
    .filter(point => Conditions { margins }.admit(point))
  narrowed = narrowed_by(formula, margins)
  expect smallest_of(narrowed, 7) == smallest_first(scanned).first_items(7)

  goes_on = [-900, 900].any(t => scanned.has(formula.at(whole(t))))
  if goes_on {
    expect count_pairs([narrowed]) is none
  } else {
    var budget = Budget.new(100_000)
    expect count_pairs([narrowed]) == whole(scanned.size)
    expect narrowed.all_pairs(edit budget) == scanned
  }
}

// How many pairs two lines give with x from `left` to 5, and y from -5 to 5.
fn count_in_box(first: Formula, second: Formula, left: Int) -> Integer? {
  box = [Linear.of(1, 0, -left), Linear.of(-1, 0, 5), Linear.of(0, 1, 5), Linear.of(0, -1, 5)]
  count_pairs([narrowed_by(first, box), narrowed_by(second, box)])
}

test "a crossing counts once, and only if it's whole and within the ranges" {
  rising = Formula { x: Polynomial.of(0, 1, 0), y: Polynomial.of(0, 1, 0) }
  falling = Formula { x: Polynomial.of(0, 1, 3), y: Polynomial.of(0, -1, -3) }
  expect count_in_box(rising, falling, left: 0) == whole(6 + 6 - 1)
  expect count_in_box(rising, falling, left: 1) == whole(5 + 5)

  for slope in [1, -1] {
    above = Formula { x: Polynomial.of(0, 1, 0), y: Polynomial.of(0, slope, 1) }
    expect count_in_box(rising, above, left: 0) == whole(if slope == 1 { 6 + 5 } else { 6 + 6 })
  }
}

test "a formula skips just the pairs at which a divisor is zero" (
  n: [Small; 4],
  drawn: [(Small, Small, Small); 2],
) {
  if not is_one_to_one(n) { return }

  formula = Formula { x: Polynomial.of(n[0], n[1], 0), y: Polynomial.of(n[2], n[3], 0) }
  divisors = drawn.map(((a, b, t)) => {
    pair = formula.at(whole(t))  // Chance seldom gives a divisor that's zero on the curve.
    Linear { ..Linear.of(a, b, 0), c: Linear.of(-a, -b, 0).at(pair) }
  })

  var budget = Budget.new(100_000)
  ranges = formula.narrowed(Constraints { nonzero: divisors }, edit budget).ranges
  for t in -80..=80 {
    is_defined = divisors.all(divisor => divisor.at(formula.at(whole(t))) != whole(0))
    expect ranges.count(range => range.contains(whole(t))) == if is_defined { 1 } else { 0 }
  }
}
