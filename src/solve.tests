// These compare the solver with a plain search of a square around the origin.
import big { Integer }
import ./algebra { Linear, Point, Quadratic }
import ./notation { Names }
import ./whole { is_less, whole }

type Small = Int where -9 <= it <= 9
type Coefficients = [Int; 6]

const reach = 25

fn answer_to(
  n: Coefficients,
  count: Count = 12,
  limit: Size = 20_000_000,
  margins: [Linear] = [],
  divisors: [Linear] = [],
) -> Answer {
  quadratic = Quadratic.of(n[0], n[1], n[2], n[3], n[4], n[5])
  solve(
    Equation { names: Names { x: "x", y: "y" }, quadratic, typed_divisors: divisors },
    Conditions { margins },
    count,
    limit,
  )
}

// Every solution with |x| + |y| up to `reach`, smallest first.
fn plain_search(n: Coefficients) -> List<Point> {
  var found = List<(Int, Int)>()
  for x in -reach..=reach {
    for y in x.abs() - reach..=reach - x.abs() {
      if n[0] * x * x + n[1] * x * y + n[2] * y * y + n[3] * x + n[4] * y + n[5] == 0 {
        found.push((x, y))
      }
    }
  }

  found.sorted_by(((x, y)) => (x.abs() + y.abs(), x.abs(), -x, -y)).map(((x, y)) => Point.of(x, y))
}

fn is_in_reach(pair: Point) -> Bool { pair.x.abs().add(pair.y.abs()).compare(whole(reach)) <= 0 }

fn expect_agreement(n: Coefficients) {
  expected = plain_search(n)
  answer = answer_to(n, count: expected.size + 2)
  expect answer.outcome is not :incomplete(_)
  expect (answer.outcome is :every_pair) == n.all(coefficient => coefficient == 0)
  if answer.outcome is :every_pair { return }

  expect answer.pairs.filter(is_in_reach) == expected
  expect answer.pairs.is_empty() == (answer.outcome is :unsolvable(_))
  if answer.outcome is :infinite(_) { expect answer.pairs.size == expected.size + 2 }
}

test "lines agree with a plain search" (d: Small, e: Small, f: i8) {
  expect_agreement([0, 0, 0, d, e, f])
}

test "an equation with no unknown left is always or never true" {
  expect_agreement([0, 0, 0, 0, 0, each(0, 5)])
}

// Most equations have no solution, so this chooses the constant that makes (x, y) one.
fn through(n: Coefficients, x: Small, y: Small) -> Coefficients {
  value = n[0] * x * x + n[1] * x * y + n[2] * y * y + n[3] * x + n[4] * y
  [n[0], n[1], n[2], n[3], n[4], -value]
}

test "curves agree with a plain search" (n: [Small; 5], f: i8, x: Small, y: Small) {
  drawn: Coefficients = [n[0], n[1], n[2], n[3], n[4], f]
  for equation in [drawn, through(drawn, x, y)] { expect_agreement(equation) }
}

// (ax + by + c)(dx + ey + f) = k, which random coefficients seldom give.
fn product(n: [Small; 6], k: Int) -> Coefficients {
  [a, b, c, d, e, f] = n
  [a * d, a * e + b * d, b * e, a * f + c * d, b * f + c * e, c * f - k]
}

test "products agree with a plain search" (n: [Small; 6], k: i8) {
  for equation in [product(n, k), product(n, 0)] { expect_agreement(equation) }
}

test "parabolas and parallel lines agree with a plain search" (n: [Small; 6], x: Small, y: Small) {
  [scale, a, b, d, e, f] = n
  for (with_x, with_y) in [(d, e), (d * a, d * b)] {
    drawn: Coefficients = [scale * a * a, 2 * scale * a * b, scale * b * b, with_x, with_y, f]
    expect_agreement(drawn)
    expect_agreement(through(drawn, x, y))
  }
}

// A shared factor in the terms of degree two makes only some powers of the unit keep pairs whole.
test "curves with a long cycle agree with a plain search" (n: [Small; 6], x: Small, y: Small) {
  [scale, a, b, c, d, e] = n
  expect_agreement(through([scale * a, scale * b, scale * c, d, e, 0], x, y))
}

// Each limit gives either the whole answer, or one that says it's incomplete.
fn expect_honest_limits(n: Coefficients, margins: [Linear] = [], divisors: [Linear] = []) {
  full = answer_to(n, margins: margins, divisors: divisors)
  var limit = 0
  while answer_to(n, limit: limit, margins: margins, divisors: divisors).outcome is :incomplete(_) {
    limit += 1 + limit / 8
  }

  expect limit > 0
  expect answer_to(n, limit: limit, margins: margins, divisors: divisors) == full
}

test "whatever is cut short is reported as incomplete" {
  expect_honest_limits([0, 0, 0, 3, 5, -7])
  expect_honest_limits([1, 0, 1, 0, 0, -625])
  expect_honest_limits([3, 0, -5, 1, 0, -9])
  expect_honest_limits([1, 0, 0, 0, -1001, -1])
  expect_honest_limits([0, 1, 0, 3, 0, -1009 * 6])
}

test "whatever is cut short under conditions is reported as incomplete" {
  positive = [Linear.of(1, 0, -1), Linear.of(0, 1, -1)]
  for margins in [copy positive[..], positive[..] + [Linear.of(-1, -1, 100_000)]] {
    expect_honest_limits([0, 0, 0, 3, -5, -7], margins)
    expect_honest_limits([1, 0, 1, 0, 0, -625], margins)
    expect_honest_limits([1, 0, -2, 0, 0, -7], margins)
    expect_honest_limits([1, 0, 0, 0, -1001, -1], margins)
  }
}

test "whatever is cut short in leaving out a pole is reported as incomplete" {
  for n in [[0, 0, 0, 1, -2, 0], [1, 0, 1, 0, 0, -625], [1, 0, -2, 0, 0, -1], [1, 0, 0, 0, -7, 0]] {
    expect_honest_limits(n, divisors: [Linear.of(0, 1, 0)])
  }
}

test "no limit leaves a recurrence without a start" {
  margins = [Linear.of(1, 0, -4), Linear.of(-1, 0, 16)]
  var limit = 0
  while answer_to([1, 0, -2, 0, 0, -1], limit: limit, margins: margins).outcome
      is :incomplete(rule) {
    expect rule is none
    limit += 10
  }
}

type Drawn = [(Small, Small, i8); 2]  // Each is the condition ax + by + c >= 0.

fn expect_agreement_where(n: Coefficients, drawn: Drawn, divisors: [Linear] = []) {
  if n.all(coefficient => coefficient == 0) { return }  // An identity is refused with --where.

  defined = plain_search(n).filter(pair => divisors.all(divisor => divisor.at(pair) != whole(0)))
  expected = defined.filter(pair => drawn.all(((a, b, c)) => {
    not pair.x.mul_int(a).add(pair.y.mul_int(b)).add_int(c).negative
  }))

  margins = drawn.map(((a, b, c)) => Linear.of(a, b, c))
  answer = answer_to(n, count: expected.size + 2, margins: margins, divisors: divisors)
  expect answer.outcome is not :incomplete(_)
  expect answer.pairs.filter(is_in_reach) == expected
  expect answer.pairs.is_empty() == (answer.outcome is :unsolvable(_))
  if answer.outcome.rule() is not none { expect answer.pairs.size == expected.size + 2 }

  // Within reach, the plain search has the whole answer.
  diamond = [(1, 1), (1, -1), (-1, 1), (-1, -1)].map(((a, b)) => Linear.of(a, b, reach))
  within = answer_to(n, count: 1, margins: margins + diamond, divisors: divisors)
  expect within.pairs == expected and within.outcome is :finite | :unsolvable(_)
}

test "every kind agrees with a plain search under conditions" (
  n: [Small; 6],
  x: Small,
  y: Small,
  drawn: Drawn,
) {
  [a, b, c, d, e, _] = n
  expect_agreement_where(through([a, b, c, d, e, 0], x, y), drawn)
  expect_agreement_where(through([0, 0, 0, d, e, 0], x, y), drawn)
  expect_agreement_where(through([c * a * a, 2 * c * a * b, c * b * b, d, e, 0], x, y), drawn)
  expect_agreement_where(product(n, 0), drawn)
}

test "every kind agrees with a plain search that leaves out the poles" (
  n: [Small; 6],
  x: Small,
  y: Small,
  drawn: Drawn,
) {
  [a, b, c, d, e, f] = n
  if a == 0 and b == 0 { return }  // A divisor has an unknown.

  // The first is zero at (x, y), and the second along one line of the product.
  divisors = [Linear.of(f, 1, -f * x - y), Linear.of(a, b, c)]
  for margins in [drawn, [(0, 0, 0), (0, 0, 0)]] {
    expect_agreement_where(through([a, b, c, d, e, 0], x, y), margins, divisors)
    expect_agreement_where(through([0, 0, 0, d, e, 0], x, y), margins, divisors)
    expect_agreement_where(through([a * a, 2 * a * b, b * b, d, e, 0], x, y), margins, divisors)
    expect_agreement_where(product(n, 0), margins, divisors)
  }
}

fn distance(a: Point, b: Point) -> Integer { a.x.sub(b.x).abs().add(a.y.sub(b.y).abs()) }

// It's proved that the chains hold every solution, so walking them shows which are the smallest.
fn expect_smallest_of_chains(n: Coefficients, center: Point) {
  answer = answer_to(n, count: 5)
  :infinite(:recurrence(recurrence, starts)) = answer.outcome else return

  var walked = copy starts
  for start in starts {
    for step in [recurrence.forward, recurrence.backward] {
      var pair = copy start
      for _ in 0..20 {
        pair = step.apply(pair)
        expect not starts.has(pair)
        expect not is_less(distance(pair, center), distance(start, center))
        walked.push(pair)
      }
    }
  }

  for count in [1, 2, 5] {
    expect answer_to(n, count).pairs == smallest_first(walked).first_items(count)
  }
}

type Tiny = Int where -3 <= it <= 3

// A hyperbola with its center at (h, k), through (x, y). If the center is far away, the smallest
// pairs are many steps from the starts.
fn around(n: [Tiny; 3], h: Int, k: Int, x: Small, y: Small) -> Coefficients {
  [a, b, c] = n
  through([a, b, c, -2 * a * h - b * k, -b * h - 2 * c * k, 0], x, y)
}

test "the smallest pairs of a tilted hyperbola are found far from its center" (
  n: [Tiny; 3],
  h: i16,
  k: i16,
  x: Small,
  y: Small,
) {
  expect_smallest_of_chains(around(n, h, k, x, y), Point.of(h, k))
}

test "each chain has one start, even if two of its pairs are as near the center" {
  (b, c) = (each(0, 1, 3), each(-1, -2, -3))
  for f in -20..=20 {
    expect_smallest_of_chains([1, b, c, 0, 0, f], Point.of(0, 0))
  }
}
