import ./algebra { Quadratic }
import ./solve { solve }

const x = Linear.of(1, 0, 0)
const y = Linear.of(0, 1, 0)

fn last_lines(count: Size, quadratic: Quadratic, divisors: [Linear]) -> Text {
  equation = Equation { names: Names { x: "x", y: "y" }, quadratic, typed_divisors: divisors }
  page = report(equation, Conditions {}, solve(equation, Conditions {}, 1, 100_000))
  page.lines().last_items(count).join("\n")
}

test "a formula has ranges if a divisor takes a pair from it" {
  line = Quadratic.of(0, 0, 0, 1, -2, 0)
  expect last_lines(2, line, [y])
    == "All solutions, where t is a whole number:\n  x = 2t, y = t, for t <= -1 or t >= 1"
  expect last_lines(2, line, [Linear.of(1, 0, 1)])
    == "All solutions, where t is any whole number:\n  x = 2t, y = t"
}

test "a recurrence names just the divisors that are zero at one of its pairs" {
  pell = Quadratic.of(1, 0, -2, 0, 0, -1)
  expect last_lines(1, pell, [x]) == "  x' = 3x - 4y, y' = -2x + 3y"
  expect last_lines(1, pell, [x, y, Linear.of(1, 0, -17)])
    == "Keep only the pairs with y != 0 and x - 17 != 0."
}

test "an identity names just the divisors that are zero at a whole pair" {
  identity = Quadratic.of(0, 0, 0, 0, 0, 0)
  odd = Linear.of(2, 0, 1)
  expect last_lines(1, identity, [odd]) == "Every pair of whole numbers is a solution."
  expect last_lines(1, identity, [odd, y])
    == "Every pair of whole numbers with y != 0 is a solution."
}
