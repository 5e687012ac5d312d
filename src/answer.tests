import ./conditions { Conditions }
import ./polynomial { Polynomial }
import ./recurrence { Center }
import ./substitution { Substitution }

test "the check rejects a wrong pair, a wrong formula and a wrong claim to every pair" {
  line = Quadratic.of(0, 0, 0, 1, -1, 0)
  right = Answer { steps: [], outcome: :finite, pairs: [Point.of(2, 2)] }
  expect right.solves(line, Constraints {})
  expect not Answer { ..right, pairs: [Point.of(2, 2), Point.of(2, 3)] }.solves(
    line,
    Constraints {},
  )
  expect not Answer { ..right, outcome: :every_pair }.solves(line, Constraints {})

  wrong = Rule.formulas([Formula { x: Polynomial.of(0, 1, 0), y: Polynomial.of(0, 2, 0) }])
  expect not Answer { ..right, outcome: :infinite(wrong) }.solves(line, Constraints {})
  expect not Answer { ..right, outcome: :incomplete(wrong) }.solves(line, Constraints {})
}

test "the check rejects a pair that misses a condition, and a counted answer's wrong formula" {
  (line, x_from_two) = (
    Quadratic.of(0, 0, 0, 1, -1, 0),
    Constraints { conditions: Conditions { margins: [Linear.of(1, 0, -2)] } },
  )
  right = Answer { steps: [], outcome: :finite, pairs: [Point.of(2, 2)] }
  expect right.solves(line, x_from_two)
  expect not Answer { ..right, pairs: [Point.of(1, 1), Point.of(2, 2)] }.solves(line, x_from_two)

  wrong = Rule.formulas([Formula { x: Polynomial.of(0, 1, 0), y: Polynomial.of(0, 2, 0) }])
  expect not Answer { ..right, outcome: :counted(wrong, Integer.from_int(1001)) }.solves(
    line, x_from_two,
  )
}

test "the check rejects a recurrence with a wrong start" {
  pell = Quadratic.of(1, 0, -2, 0, 0, -1)
  recurrence = Recurrence {
    forward: Substitution { x: Linear.of(3, 4, 0), y: Linear.of(2, 3, 0) },
    backward: Substitution { x: Linear.of(3, -4, 0), y: Linear.of(-2, 3, 0) },
    center: Center.of(pell),
  }

  expect Rule.recurrence(recurrence, [Point.of(1, 0)]).solves(pell)
  expect not Rule.recurrence(recurrence, [Point.of(1, 0), Point.of(2, 0)]).solves(pell)
}

test "the check rejects a constant formula, and a rule with no formulas" {
  moving = Formula { x: Polynomial.of(0, 0, 1), y: Polynomial.of(each(0, 1), each(-1, 2), 0) }
  constant = Formula { x: Polynomial.of(0, 0, 1), y: Polynomial.of(0, 0, 5) }
  expect Rule.formulas([moving]).is_well_formed()
  expect not Rule.formulas([moving, constant]).is_well_formed()
  expect not Rule.formulas([]).is_well_formed()
}

// The step (x, y) -> (ax + by, cx + dy).
fn step_of(a: Int, b: Int, c: Int, d: Int) -> Substitution {
  Substitution { x: Linear.of(a, b, 0), y: Linear.of(c, d, 0) }
}

fn is_well_formed(forward: Substitution, backward: Substitution, starts: [Point]) -> Bool {
  center = Center.of(Quadratic.of(1, 0, -2, 0, 0, -1))
  Rule.recurrence(Recurrence { forward, backward, center }, starts).is_well_formed()
}

test "the check rejects a step that stays put or goes round in a circle" {
  starts = [Point.of(3, 2)]
  for step in [step_of(1, 0, 0, 1), step_of(-1, 0, 0, -1), step_of(3, -4, 2, -3)] {
    expect not is_well_formed(step, step, starts)
  }

  expect not is_well_formed(step_of(1, -1, 1, 0), step_of(0, 1, -1, 1), starts)
}

test "the check rejects no starts, a start at the center, and a wrong inverse" {
  (forward, backward) = (step_of(3, 4, 2, 3), step_of(3, -4, -2, 3))
  start = Point.of(1, 0)
  expect is_well_formed(forward, backward, [start])
  expect not is_well_formed(forward, backward, [])
  expect not is_well_formed(forward, backward, [start, Point.of(0, 0)])

  // Each of these takes solutions to solutions.
  for wrong in [forward, step_of(17, -24, -12, 17), step_of(-3, 4, 2, -3)] {
    expect not is_well_formed(forward, wrong, [start])
  }
}
