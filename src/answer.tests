import ./algebra { Linear }
import ./polynomial { Polynomial }
import ./recurrence { Center }
import ./substitution { Substitution }

test "the check rejects a wrong pair, a wrong formula and a wrong claim to every pair" {
  line = Quadratic.of(0, 0, 0, 1, -1, 0)
  right = Answer { steps: [], outcome: :finite, pairs: [Point.of(2, 2)] }
  expect right.solves(line)
  expect not Answer { ..right, pairs: [Point.of(2, 2), Point.of(2, 3)] }.solves(line)
  expect not Answer { ..right, outcome: :every_pair }.solves(line)

  wrong = Rule.formulas([Formula { x: Polynomial.of(0, 1, 0), y: Polynomial.of(0, 2, 0) }])
  expect not Answer { ..right, outcome: :infinite(wrong) }.solves(line)
  expect not Answer { ..right, outcome: :incomplete(wrong) }.solves(line)
}

test "the check rejects a recurrence with a wrong start" {
  pell = Quadratic.of(1, 0, -2, 0, 0, -1)
  recurrence = Recurrence {
    forward: Substitution { x: Linear.of(3, 4, 0), y: Linear.of(2, 3, 0) },
    backward: Substitution { x: Linear.of(3, -4, 0), y: Linear.of(-2, 3, 0) },
    center: Center.of(pell),
  }

  expect Rule.recurrence(recurrence, [Point.of(1, 0)]).solves(pell)
  expect not Rule.recurrence(recurrence, [Point.of(1, 0), Point.of(2, 0)]).solves(pell)
}
