import ./algebra { Linear }
import ./conditions { Conditions }

// Multiplies (x - h) + (y - k) sqrt(2) by 3 + 2 sqrt(2), or with a sign of -1, divides it.
fn shifted_step(h: Int, k: Int, sign: Int) -> Substitution {
  Substitution {
    x: Linear.of(3, 4 * sign, -2 * h - 4 * sign * k),
    y: Linear.of(2 * sign, 3, -2 * sign * h - 2 * k),
  }
}

// (x - h)^2 - 2(y - k)^2 = 1, and its recurrence.
fn shifted_pell(h: Int, k: Int) -> (Quadratic, Recurrence) {
  equation = Quadratic.of(1, 0, -2, -2 * h, 4 * k, h * h - 2 * k * k - 1)
  (forward, backward) = (shifted_step(h, k, 1), shifted_step(h, k, -1))
  (equation, Recurrence { forward, backward, center: Center.of(equation) })
}

test "the smallest pairs and the start are found wherever the center is" (h: i16, k: i16) {
  (equation, recurrence) = shifted_pell(h, k)
  expect recurrence.preserves(equation)

  vertex = Point.of(Int(h) + 1, k)
  var scanned: List<Point> = [vertex], budget = Budget.new(100_000)
  for step in [recurrence.forward, recurrence.backward] {
    var pair = copy vertex
    for _ in 0..20 {
      pair = step.apply(pair)
      scanned.push(pair)
    }

    expect recurrence.start_of(pair, edit budget) == vertex
  }

  var shortlist = Shortlist.new(3)
  recurrence.offer_smallest([vertex], Constraints {}, edit shortlist, edit budget)
  expect shortlist.into_list() == smallest_first(scanned).first_items(3)
}

test "another hyperbola's step is rejected in either direction" {
  (equation, right) = shifted_pell(0, 0)
  (_, wrong) = shifted_pell(1, 0)
  expect not Recurrence { ..right, forward: wrong.forward }.preserves(equation)
  expect not Recurrence { ..right, backward: wrong.backward }.preserves(equation)
}

type Small = Int where -9 <= it <= 9

// Thirty steps each way, which is far past where the drawn conditions can last change.
fn chain_of(recurrence: Recurrence, start: Point) -> List<Point> {
  var chain: List<Point> = [start]
  for _ in 0..30 {
    chain.insert(0, recurrence.backward.apply(chain[0]))
    chain.push(recurrence.forward.apply(chain[chain.size - 1]))
  }

  chain
}

fn expect_sifted_as_walked(h: Int, k: Int, constraints: Constraints) {
  (_, recurrence) = shifted_pell(h, k)
  starts = [Point.of(h + 1, k), Point.of(h - 1, k)]
  chains = starts.map(start => chain_of(recurrence, start))
  kept = chains.filter(chain => chain.any(pair => constraints.admit(pair))).map(chain => chain[30])
  goes_on = chains.any(chain => constraints.admit(chain[0]) or constraints.admit(chain[60]))
  walked = smallest_first((chains[0] + chains[1]).filter(pair => constraints.admit(pair)))

  var budget = Budget.new(100_000), shortlist = Shortlist.new(4)
  expect recurrence.sift(starts, constraints, edit budget)
    == Sifted { starts: kept, pairs: if goes_on { none } else { walked } }
  recurrence.offer_smallest(starts, constraints, edit shortlist, edit budget)
  expect shortlist.into_list() == walked.first_items(4)
}

test "sifting keeps what a long walk finds" (h: i8, k: i8, drawn: [(Small, Small, i16); 3]) {
  margins = drawn.map(((a, b, c)) => Linear.of(a, b, c))
  for size in 1..=3 {
    expect_sifted_as_walked(h, k, Constraints {
      conditions: Conditions { margins: margins[..size] },
    })
  }
}

test "sifting leaves out a pair at which a divisor is zero" (
  h: i8,
  k: i8,
  drawn: [(Small, Small, i16); 2],
  divisor: (Small, Small),
  moves: Small,
) {
  (a, b) = divisor
  if a == 0 and b == 0 { return }  // A divisor has an unknown.

  pole = chain_of(shifted_pell(h, k).1, Point.of(Int(h) + 1, k))[30 + moves]
  divisors = [Linear { ..Linear.of(a, b, 0), c: Linear.of(-a, -b, 0).at(pole) }]
  margins = drawn.map(((p, q, r)) => Linear.of(p, q, r))
  for size in 0..=2 {
    expect_sifted_as_walked(h, k, Constraints {
      conditions: Conditions { margins: margins[..size] },
      nonzero: divisors,
    })
  }
}

test "a chain doesn't meet the conditions for ever until it's past the last zero of a divisor" {
  (_, recurrence) = shifted_pell(0, 0)
  var budget = Budget.new(100_000)
  constraints = Constraints { nonzero: [Linear.of(0, 1, -12)] }
  course = Course.new(recurrence.forward, constraints, edit budget)
  expect course.standing(Point.of(3, 2), edit budget) == :meets
  expect course.standing(Point.of(17, 12), edit budget) == :misses
  expect course.standing(Point.of(99, 70), edit budget) == :meets_for_ever
}

// 665857/470832 is a solution's ratio, and it's within a trillionth or two of the asymptote's.
test "a condition that hugs an asymptote may hold for a while, and then never again" {
  (_, recurrence) = shifted_pell(0, 0)
  constraints = Constraints {
    conditions: Conditions { margins: [Linear.of(470_832, -665_857, 0), Linear.of(0, 1, 0)] },
  }

  var budget = Budget.new(100_000)
  pairs = recurrence.sift([Point.of(1, 0)], constraints, edit budget).pairs else panic("no end")
  expect pairs.size == 9 and pairs.last() == Point.of(665_857, 470_832)
}
