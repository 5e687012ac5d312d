import ./algebra { Linear }

// Multiplies (x - h) + (y - k) sqrt(2) by 3 + 2 sqrt(2), or with a sign of -1, divides it.
fn shifted_step(h: Int, k: Int, sign: Int) -> Substitution {
  Substitution {
    x: Linear.of(3, 4 * sign, -2 * h - 4 * sign * k),
    y: Linear.of(2 * sign, 3, -2 * sign * h - 2 * k),
  }
}

// (x - h)^2 - 2(y - k)^2 = 1, and its recurrence.
fn shifted_pell(h: Int, k: Int) -> (Quadratic, Recurrence) {
  equation = Quadratic.of(1, 0, -2, -2 * h, 4 * k, h * h - 2 * k * k - 1)
  (forward, backward) = (shifted_step(h, k, 1), shifted_step(h, k, -1))
  (equation, Recurrence { forward, backward, center: Center.of(equation) })
}

test "the smallest pairs and the start are found wherever the center is" (h: i16, k: i16) {
  (equation, recurrence) = shifted_pell(h, k)
  expect recurrence.preserves(equation)

  vertex = Point.of(Int(h) + 1, k)
  var scanned: List<Point> = [vertex], budget = Budget.new(100_000)
  for step in [recurrence.forward, recurrence.backward] {
    var pair = copy vertex
    for _ in 0..20 {
      pair = step.apply(pair)
      scanned.push(pair)
    }

    expect recurrence.start_of(pair, edit budget) == vertex
  }

  var shortlist = Shortlist.new(3)
  recurrence.offer_smallest([vertex], edit shortlist, edit budget)
  expect shortlist.into_list() == smallest_first(scanned).first_items(3)
}

test "another hyperbola's step is rejected in either direction" {
  (equation, right) = shifted_pell(0, 0)
  (_, wrong) = shifted_pell(1, 0)
  expect not Recurrence { ..right, forward: wrong.forward }.preserves(equation)
  expect not Recurrence { ..right, backward: wrong.backward }.preserves(equation)
}
