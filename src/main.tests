// These tests run the real main on a simulated machine. They're arranged by subject.
import server/scenarios { CommandResult, run_command }

fn conic(arguments: Str) -> CommandResult {
  var outcome: CommandResult? = none
  scenarios.run(main, autostart: false, () => { outcome = run_command(arguments) })
  outcome else panic("the command didn't run")
}

fn expect_output(arguments: Str, expected: Str, exit_code: u8 = 0) {
  expect conic(arguments) == CommandResult { exit_code, stdout: "{expected}\n" }
}

// What's printed after the working.
fn expect_conclusion(arguments: Str, expected: Str, exit_code: u8 = 0) {
  run = conic(arguments)
  expect run.stdout.cut_text("\n\n").1 == "{expected}\n"
  expect run.exit_code == exit_code
}

fn expect_refusal(arguments: Str, message: Str) {
  expect conic(arguments) == CommandResult { exit_code: 2, stderr: "conic: {message}\n" }
}

// ---- Text that several answers have ----

const search_cut_short = "Incomplete: the work limit was reached, so solutions may be missing. Raise --limit to go further."
const list_cut_short = "Incomplete: the work limit was reached while listing the smallest solutions. Raise --limit or lower --count."

const none_meets_conditions =
  "No solutions. Completed search: no solution of the equation meets the conditions."

const discriminant_one =
  "The discriminant is 1, which is a square: the hyperbolic case that factors."

const discriminant_eight =
  "The discriminant is 8, which is positive and not a square: the hyperbolic case."

const divisors_of_36: Text = """
  {discriminant_one}
  Factor, with U = x - 6 and V = y - 6: UV = 36.
  Try each pair of divisors of 36.
  """

const unit_of_root_two = """
  Written as X + Y sqrt(2), it has 1 basic solution.
  A continued fraction gives the least unit of norm 1, 3 + 2 sqrt(2).
  Every solution is plus or minus a basic one, times a power of that unit.
  """

// For side(side + 1)/2 = root^2.
fn triangular_working(side: Str, root: Str) -> Text {
  """
    {discriminant_eight}
    Complete the squares, with X = 2{side} + 1 and Y = {root}: X^2 - 8Y^2 = 1.
    Written as X + Y sqrt(8), it has 1 basic solution.
    A continued fraction gives the least unit of norm 1, 3 + sqrt(8).
    Every solution is plus or minus a basic one, times a power of that unit.
    """
}

const triangular_steps_in_m_n = """
  by repeating this step:
    m' = 3m + 2n + 1, n' = 4m + 3n + 1
  or its inverse:
    m' = 3m - 2n - 1, n' = -4m + 3n + 1
  """

const triangular_steps_in_x_y = """
  by repeating this step:
    x' = 3x + 4y + 1, y' = 2x + 3y + 1
  or its inverse:
    x' = 3x - 4y + 1, y' = -2x + 3y - 1
  """

// ---- The command line ----

test "an equation may begin with a minus sign" with scenarios {
  expect conic("-x^2=y").stdout.starts_with("Equation: -x^2 - y = 0\n")
}

test "a mistake in the command line exits with 2" with scenarios {
  expect conic("'x^3 = y'") == CommandResult {
    exit_code: 2,
    stderr: "conic: column 1: a term here has a degree above two\n",
  }

  expect conic("").exit_code == 2
  expect conic("--help").stdout.contains("usage")
}

test "ten solutions are listed unless --count says otherwise" with scenarios {
  for (option, count) in [("", 10), ("--count 1", 1), ("--count 25", 25)] {
    printed = conic("'x = y' {option}").stdout
    expect printed.contains("The smallest {count}, as")
    expect printed.count("\n  (") == count
  }
}

test "conditions are shown as typed, on one line" with scenarios {
  printed = conic("'x = y' --where '-5<x ,y  >= 2²' --where='x >\n0'").stdout
  expect printed.lines()[1] == "Where: -5<x ,y  >= 2², x > 0"
}

// ---- Refusals ----

test "a mistake in the conditions exits with 2, and so does an identity" with scenarios {
  expect_refusal(
    "'x^2 - 2y^2 = 1' --where 'x > 0, z > 0'",
    "--where: column 8: z is a third unknown, after x and y",
  )
  expect_refusal(
    "'n^2 = 4' --where 'x > 0' --where 'y > 0'",
    "--where: column 1: y is a third unknown, after n and x",
  )
  expect_refusal(
    "'x = y' --where ''",
    "--where: column 1: expected a number, a lower-case letter or (",
  )
  expect_refusal(
    "'x = x' --where '1 < 2'",
    "--where: can't narrow an equation that every pair satisfies",
  )
}

test "a degree above two is refused, and so is an unknown divisor in a condition" with scenarios {
  expect_refusal(
    "'1/x + 1/y = x'",
    "column 13: this term has a degree above two once it's multiplied through",
  )
  expect_refusal(
    "'6/(xy) = 1'",
    "column 3: can't divide by an unknown, except in an expression of degree one",
  )
  expect_refusal("'x + y = 5' --where '1/x > 0'", "--where: column 3: can't divide by an unknown")
  expect_refusal(
    "'x/x = 1' --where 'x > 0'",
    "--where: can't narrow an equation that every pair satisfies",
  )
}

test "a column doesn't start again after a line break" with scenarios {
  expect_refusal(
    "'x^2 - 2y^2 = 1' --where 'x > 0,\nz > 0'",
    "--where: column 8: z is a third unknown, after x and y",
  )
  expect_refusal("'x + y\n= z'", "column 9: z is a third unknown, after x and y")
}

test "one over xy is refused, and not read as y/x" with scenarios {
  expect_refusal("'1/x + 1/y + 1/xy = 1'", "column 16: write / or * here, as in 1/x/y or 1/x*y")
  expect_conclusion(
    "'1/x + 1/y + 1/x/y = 1'",
    "Exactly 2 solutions, as (x, y):\n  (2, 3)\n  (3, 2)",
  )
}

test "a missing comma is refused, and doesn't join two conditions" with scenarios {
  for space in [" ", "\n"] {
    expect_refusal(
      "'7x + 11y = 1000' --where 'x > 0{space}y > 0'",
      "--where: column 7: put a comma or * here",
    )
  }
}

test "a missing comma is named before the degree that it causes" with scenarios {
  expect_refusal("'x + y = 10' --where '0 < x y < 8'", "--where: column 7: put a comma or * here")
}

test "bounds for both letters are refused, and not read as one each" with scenarios {
  expect_refusal(
    "'x + y = 10' --where '0 < x, y < 8'",
    "--where: column 6: give each letter its own bounds, as in 0 < x < 8, 0 < y < 8",
  )
  expect_conclusion(
    "'x + y = 10' --where '0 < x < 8, 0 < y < 8'",
    "Exactly 5 solutions, as (x, y):\n  (3, 7)\n  (4, 6)\n  (5, 5)\n  (6, 4)\n  (7, 3)",
  )
}

test "what only looks like a refused form is still answered" with scenarios {
  expect_output(
    "'1/x*y + 1/2x = 4' --where '0 < 2x < 9, x < y, x < 2 y'",
    """
      Equation: x^2 - 8x + 2y = 0
      Where: 0 < 2x < 9, x < y, x < 2 y
      The discriminant is 0: the parabolic case.
      Complete the square, with X = x and Y = y: X^2 - 8X + 2Y = 0.
      Y is whole only if X^2 - 8X is a multiple of 2.
      That's so when X is 0 mod 2.

      Exactly 2 solutions, as (x, y):
        (2, 6)
        (4, 8)
      """,
  )
  for conditions in ["'y < 8, 0 < x'", "'x < y, x < 8'", "'0 < x' --where 'y < 8'"] {
    expect conic("'x + y = 10' --where {conditions}").stdout.contains("Infinitely many")
  }
}

// ---- Lines and identities ----

test "a line has a formula, whose letter isn't one of the unknowns" with scenarios {
  expect_output(
    "'6s + 10t = 14' --count 2",
    """
      Equation: 6s + 10t - 14 = 0
      Divide by 2: 3s + 5t - 7 = 0.
      This is a line.
      Solve 3s + 5t - 7 = 0 by Euclid's algorithm.

      Infinitely many solutions.
      The smallest 2, as (s, t):
        (-1, 2)
        (4, -1)
      All solutions, where k is any whole number:
        s = 5k + 4, t = -3k - 1
      """,
  )
}

test "an identity holds for every pair" with scenarios {
  expect_output(
    "'(x+y)(x-y) = x^2 - y^2'",
    """
      Equation: 0 = 0
      No unknown is left.

      Every pair of whole numbers is a solution.
      """,
  )
}

// ---- Ellipses ----

test "an ellipse is searched, and fractions are discarded" with scenarios {
  expect_output(
    "'3x^2 + x + 5y^2 = 9'",
    """
      Equation: 3x^2 + 5y^2 + x - 9 = 0
      The discriminant is -60, which is negative: the elliptic case.
      Complete the squares, with X = 6x + 1 and Y = y: X^2 + 60Y^2 = 109.
      No square is negative, so |Y| <= 1. Try each Y.
      Discard 2 candidates for which x or y is a fraction.

      Exactly 2 solutions, as (x, y):
        (1, 1)
        (1, -1)
      """,
  )
}

test "a tilted ellipse is searched after its squares are completed" with scenarios {
  expect_output(
    "'x^2 + xy + y^2 = 3'",
    """
      Equation: x^2 + xy + y^2 - 3 = 0
      The discriminant is -3, which is negative: the elliptic case.
      Complete the squares, with X = 2x + y and Y = y: X^2 + 3Y^2 = 12.
      No square is negative, so |Y| <= 2. Try each Y.

      Exactly 6 solutions, as (x, y):
        (1, 1)
        (-1, -1)
        (1, -2)
        (-1, 2)
        (2, -1)
        (-2, 1)
      """,
  )
}

test "an ellipse may be one point, have no whole point, or have no point at all" with scenarios {
  expect_conclusion("'(x-1)^2 + (y+2)^2 = 0'", "Exactly 1 solution, as (x, y):\n  (1, -2)")
  expect_conclusion("'x^2 + 14y^2 = 2'", "No solutions. Completed search: every Y with |Y| <= 0.")
  expect_conclusion(
    "'x^2 + y^2 = -1'",
    "No solutions. Obstruction: a sum of squares can't be negative.",
  )
}

// ---- Hyperbolas that factor ----

test "a difference of squares is solved by divisor pairs" with scenarios {
  expect_output(
    "'x^2 - y^2 = 12'",
    """
      Equation: x^2 - y^2 - 12 = 0
      The discriminant is 4, which is a square: the hyperbolic case that factors.
      Complete the squares, with X = x and Y = y: X^2 - Y^2 = 12.
      Factor, with U = x - y and V = x + y: UV = 12.
      Try each pair of divisors of 12.
      Discard 8 candidates for which x or y is a fraction.

      Exactly 4 solutions, as (x, y):
        (4, 2)
        (4, -2)
        (-4, 2)
        (-4, -2)
      """,
  )
  expect_conclusion(
    "'(7x + 2)(y - x) + x = 0' --count 1",
    """
      Exactly 1 solution, as (x, y):
        (0, 0)
      """,
  )
}

test "lines that cross list their crossing once" with scenarios {
  expect_conclusion(
    "'xy = 0' --count 3",
    """
      Infinitely many solutions.
      The smallest 3, as (x, y):
        (0, 0)
        (0, 1)
        (0, -1)
      All solutions, where t is any whole number:
        x = 0, y = t
        x = t, y = 0
      """,
  )
  expect_conclusion(
    "'(2x + 1)(3y + 1) = 0'",
    "No solutions. Obstruction: no line has a whole point.",
  )
}

// ---- Parabolas ----

test "a parabola has a formula for each remainder" with scenarios {
  expect_output(
    "'(x + 2y)^2 = 5y + 4' --count 2",
    """
      Equation: x^2 + 4xy + 4y^2 - 5y - 4 = 0
      The discriminant is 0: the parabolic case.
      Complete the square, with X = x + 2y and Y = y: X^2 - 5Y - 4 = 0.
      Y is whole only if X^2 - 4 is a multiple of 5.
      That's so when X is 2 mod 5 or 3 mod 5.

      Infinitely many solutions.
      The smallest 2, as (x, y):
        (1, 1)
        (2, 0)
      All solutions, where t is any whole number:
        x = -10t^2 - 3t + 2, y = 5t^2 + 4t
        x = -10t^2 - 7t + 1, y = 5t^2 + 6t + 1
      """,
  )
}

test "a parabola or parallel lines may miss every whole point" with scenarios {
  expect_conclusion(
    "'x^2 = 7y + 3'",
    "No solutions. Obstruction: X^2 - 3 is never a multiple of 7.",
  )
  expect_conclusion("'(x + y)^2 = 2'", "No solutions. Obstruction: X^2 - 2 has no whole root.")
}

// ---- Obstructions ----

test "a common factor is an obstruction" with scenarios {
  expect_output(
    "'6x + 10y = 7'",
    """
      Equation: 6x + 10y - 7 = 0

      No solutions. Obstruction: 2 divides every term but the constant.
      """,
  )
}

test "remainders rule out a Pell's equation before any continued fraction" with scenarios {
  expect_output(
    "'x^2 - 3y^2 = -1'",
    """
      Equation: x^2 - 3y^2 + 1 = 0
      The discriminant is 12, which is positive and not a square: the hyperbolic case.
      Complete the squares, with X = x and Y = y: X^2 - 3Y^2 = -1.

      No solutions. Obstruction: no remainders mod 3 satisfy x^2 - 3y^2 + 1 = 0.
      """,
  )
}

test "remainders settle an equation that's too large to search" with scenarios {
  for (left, last_digit) in [("x^2 + y^2", 3), ("x^2 - y^2", 2), ("x^2 - 8y^2", 3)] {
    constant = "1{last_digit.zero_pad(90)}"
    expect_conclusion(
      "'{left} = 10^90 + {last_digit}' --limit 0",
      "No solutions. Obstruction: no remainders mod 4 satisfy {left} - {constant} = 0.",
    )
  }
}

// As it's typed, the equation does hold mod 4, at (1, 0).
test "an obstruction names the equation that's left after dividing" with scenarios {
  expect_conclusion(
    "'2m^2 + 2n^2 = 6'",
    "No solutions. Obstruction: no remainders mod 4 satisfy m^2 + n^2 - 3 = 0.",
  )
}

// ---- Conditions ----

test "every --where applies, and a line may be cut to a full list" with scenarios {
  expect_output(
    "'7x + 11y = 1000' --where 'x > 0' --where 'y > 0'",
    """
      Equation: 7x + 11y - 1000 = 0
      Where: x > 0, y > 0
      This is a line.
      Solve 7x + 11y - 1000 = 0 by Euclid's algorithm.

      Exactly 13 solutions, as (x, y):
        (3, 89)
        (14, 82)
        (25, 75)
        (36, 68)
        (47, 61)
        (58, 54)
        (69, 47)
        (80, 40)
        (91, 33)
        (102, 26)
        (113, 19)
        (124, 12)
        (135, 5)
      """,
  )
}

test "a finite list is sifted by a chain of comparisons" with scenarios {
  expect_output(
    "'xy = 6x + 6y' --where '0 < x <= y/2'",
    """
      Equation: xy - 6x - 6y = 0
      Where: 0 < x <= y/2
      {divisors_of_36}

      Exactly 3 solutions, as (x, y):
        (9, 18)
        (8, 24)
        (7, 42)
      """,
  )
}

test "a parabola's formula may have two ranges" with scenarios {
  expect_output(
    "'y = x^2 - 10x' --where 'y > 0' --count 3",
    """
      Equation: -x^2 + 10x + y = 0
      Where: y > 0
      The discriminant is 0: the parabolic case.
      Complete the square, with X = x and Y = y: -X^2 + 10X + Y = 0.
      Every X gives a whole Y.

      Infinitely many solutions.
      The smallest 3, as (x, y):
        (-1, 11)
        (11, 11)
        (-2, 24)
      All solutions, where t is a whole number:
        x = t, y = t^2 - 10t, for t <= -1 or t >= 11
      """,
  )
}

test "a formula is left out if no value qualifies, but not if just the crossing does"
    with scenarios {
  expect_conclusion(
    "'x^2 = 4' --where '-x > 0' --count 1",
    """
      Infinitely many solutions.
      The smallest 1, as (x, y):
        (-2, 0)
      All solutions, where t is a whole number:
        x = -2, y = t, for any t
      """,
  )
  expect_conclusion(
    "'st = 0' --where '0 <= s <= 0' --count 1",
    """
      Infinitely many solutions.
      The smallest 1, as (s, t):
        (0, 0)
      All solutions, where k is a whole number:
        s = 0, t = k, for any k
        s = k, t = 0, for k = 0
      """,
  )
}

test "too many to list are counted, with a crossing once" with scenarios {
  expect_output(
    "'xy = 0' --where '-10^12 <= x <= 10^12, 0 <= y < 5' --count 4",
    """
      Equation: xy = 0
      Where: -10^12 <= x <= 10^12, 0 <= y < 5
      {discriminant_one}
      Factor, with U = x and V = y: UV = 0.
      So U = 0 or V = 0: two lines that cross.
      Solve x = 0 by Euclid's algorithm.
      Solve y = 0 by Euclid's algorithm.

      Exactly 2000000000005 solutions.
      The smallest 4, as (x, y):
        (0, 0)
        (0, 1)
        (1, 0)
        (-1, 0)
      All solutions, where t is a whole number:
        x = 0, y = t, for 0 <= t <= 4
        x = t, y = 0, for -1000000000000 <= t <= 1000000000000
      """,
  )
}

test "a list that's cut from infinitely many is in full up to 1,000, or up to --count"
    with scenarios {
  for (arguments, verdict, listed) in [
    ("'x = y' --where '0 < x <= 1000'", "Exactly 1,000 solutions, as", 1000),
    ("'x = y' --where '0 < x <= 1001'", "Exactly 1001 solutions.\n", 10),
    ("'x = y' --where '0 < x <= 1001' --count 1001", "Exactly 1,001 solutions, as", 1001),
    ("'x = y' --where '0 < x <= 1002' --count 1001", "Exactly 1002 solutions.\n", 1001),
    ("'xy = 0' --where '0 <= x <= 500, 0 <= y < 500'", "Exactly 1,000 solutions, as", 1000),
    ("'xy = 10^40' --where 'x > 0'", "Exactly 1,681 solutions, as", 1681),
  ] {
    printed = conic(arguments).stdout
    expect printed.contains(verdict) and printed.count("\n  (") == listed
    expect printed.contains("All solutions") == verdict.ends_with(".\n")
  }
}

test "an unsolvable equation keeps its reason, and any other gets that of the conditions"
    with scenarios {
  expect_conclusion(
    "'6x + 10y = 7' --where '2 < 1'",
    "No solutions. Obstruction: 2 divides every term but the constant.",
  )
  expect_conclusion(
    "'x^2 + 14y^2 = 2' --where 'x > 0'",
    "No solutions. Completed search: every Y with |Y| <= 0.",
  )
  for equation in ["3x + 5y = 7", "x^2 + y^2 = 1", "y = -x^2", "xy = -6"] {
    expect_conclusion("'{equation}' --where 'x > 0, y > 0'", none_meets_conditions)
  }
}

// ---- Fractions ----

test "fractions are multiplied through, and then the conditions apply" with scenarios {
  expect_output(
    "'1/x + 1/y = 1/6' --where '0 < x <= y'",
    """
      Equation: -xy + 6x + 6y = 0
      Where: 0 < x <= y
      {divisors_of_36}

      Exactly 5 solutions, as (x, y):
        (12, 12)
        (10, 15)
        (9, 18)
        (8, 24)
        (7, 42)
      """,
  )
}

test "a numerator may have degree two" with scenarios {
  expect_output(
    "'y = (x^2 + 1)/(x + 2)'",
    """
      Equation: -x^2 + xy + 2y - 1 = 0
      {discriminant_one}
      Complete the squares, with X = 2x - y and Y = y + 4: X^2 - Y^2 = -20.
      Factor, with U = x - y - 2 and V = x + 2: UV = -5.
      Try each pair of divisors of -5.

      Exactly 4 solutions, as (x, y):
        (-1, 2)
        (3, 2)
        (-3, -10)
        (-7, -10)
      """,
  )
}

test "divisors that are multiples of each other count as one" with scenarios {
  expect_output(
    "'3/(2 - 2x) + 1/(x - 1) = y/4'",
    """
      Equation: -xy + y - 2 = 0
      {discriminant_one}
      Factor, with U = x - 1 and V = y: UV = -2.
      Try each pair of divisors of -2.

      Exactly 4 solutions, as (x, y):
        (0, 2)
        (-1, 1)
        (2, -2)
        (3, -1)
      """,
  )
}

test "a formula that makes no divisor zero is given as usual" with scenarios {
  expect_output(
    "'(x + 1)/(2y + 1) = 3' --count 3",
    """
      Equation: x - 6y - 2 = 0
      This is a line.
      Solve x - 6y - 2 = 0 by Euclid's algorithm.

      Infinitely many solutions.
      The smallest 3, as (x, y):
        (2, 0)
        (-4, -1)
        (8, 1)
      All solutions, where t is any whole number:
        x = 6t + 2, y = t
      """,
  )
}

test "a formula skips a pair that divides by zero, even without --where" with scenarios {
  expect_output(
    "'x/y = 2' --count 3",
    """
      Equation: x - 2y = 0
      This is a line.
      Solve x - 2y = 0 by Euclid's algorithm.

      Infinitely many solutions.
      The smallest 3, as (x, y):
        (2, 1)
        (-2, -1)
        (4, 2)
      All solutions, where t is a whole number:
        x = 2t, y = t, for t <= -1 or t >= 1
      """,
  )
}

test "an identity names the divisor that mustn't be zero" with scenarios {
  expect_output(
    "'x/x = 1'",
    """
      Equation: 0 = 0
      No unknown is left.

      Every pair of whole numbers with x != 0 is a solution.
      """,
  )
}

test "a list leaves out a pair that divides by zero, and doesn't count it" with scenarios {
  expect_conclusion("'1/x + 1/y = 1'", "Exactly 1 solution, as (x, y):\n  (2, 2)")
  expect_conclusion(
    "'x/y = 1' --where '-1000 <= x <= 1000' --count 1",
    """
      Exactly 2000 solutions.
      The smallest 1, as (x, y):
        (1, 1)
      All solutions, where t is a whole number:
        x = t, y = t, for -1000 <= t <= -1 or 1 <= t <= 1000
      """,
  )
}

test "a line on which a divisor is zero is left out, and so is its crossing" with scenarios {
  expect_conclusion(
    "'y = (x^2 - 1)/(x - 1)' --count 4",
    """
      Infinitely many solutions.
      The smallest 4, as (x, y):
        (0, 1)
        (-1, 0)
        (-2, -1)
        (2, 3)
      All solutions, where t is a whole number:
        x = t, y = t + 1, for t <= 0 or t >= 2
      """,
  )
}

test "an equation may have no solution because each pair divides by zero" with scenarios {
  for equation in ["x/x = 0", "x/y + y/x = 0", "x^2/(x - 1) = (2x - 1)/(x - 1)"] {
    expect_conclusion(
      "'{equation}'",
      "No solutions. Completed search: a divisor is zero at every pair that's left.",
    )
  }

  expect_conclusion("'x/y = 2' --where '0 <= y < 1'", none_meets_conditions)
}

// ---- Pell's equation and its recurrences ----

test "which triangular numbers are squares" with scenarios {
  expect_output(
    "'n(n+1)/2 = m^2' --count 4",
    """
      Equation: -2m^2 + n^2 + n = 0
      {triangular_working("n", "m")}

      Infinitely many solutions.
      The smallest 4, as (m, n):
        (0, 0)
        (0, -1)
        (1, 1)
        (-1, 1)
      All solutions come from these starts, as (m, n):
        (0, 0)
        (0, -1)
      {triangular_steps_in_m_n}
      """,
  )
}

test "the recurrence is the shortest that keeps pairs whole" with scenarios {
  expect conic("'x^2 - xy - y^2 = 1'").stdout.contains("x' = 2x + y, y' = x + y\n")
  expect conic("'x^2 - 61y^2 = 1'").stdout.contains("x' = 1766319049x + 13795392780y,")

  pentagonal = conic("'n(3n-1)/2 = m(m+1)/2'").stdout
  expect pentagonal.contains("with U = 6n - 1 and V = 2m + 1: U^2 - 3V^2 = -2.\n")
  expect pentagonal.contains("m' = 7m + 12n + 1, n' = 4m + 7n + 1\n")
}

// 1 + sqrt(2) is a smaller unit, but its norm is -1.
test "a unit is only called the least of those with its norm" with scenarios {
  printed = conic("'x^2 - 2y^2 = -1'").stdout
  expect printed.contains("gives the least unit of norm 1, 3 + 2 sqrt(2).\n")
}

test "Pell's equation may have no solution, only fractions, or only its center" with scenarios {
  expect_output(
    "'x^2 - 34y^2 = -1'",
    """
      Equation: x^2 - 34y^2 + 1 = 0
      The discriminant is 136, which is positive and not a square: the hyperbolic case.
      Complete the squares, with X = x and Y = y: X^2 - 34Y^2 = -1.
      Expand (Z + sqrt(34))/M as a continued fraction, wherever M = 1/F^2 is whole and Z^2 = 34 mod M.

      No solutions. Completed search: the full period of every such continued fraction.
      """,
  )
  expect_conclusion(
    "'x^2 - 2(101y + 1)^2 = 1'",
    "No solutions. Completed search: a full cycle of powers for every basic solution.",
  )
  expect_conclusion("'(x + 1)^2 = 2y^2'", "Exactly 1 solution, as (x, y):\n  (-1, 0)")
}

// ---- Recurrences under conditions and divisors ----

test "a recurrence loses the starts whose chains never qualify" with scenarios {
  expect_output(
    "'n(n+1)/2 = m^2' --where 'm > 0, n > 0' --count 4",
    """
      Equation: -2m^2 + n^2 + n = 0
      Where: m > 0, n > 0
      {triangular_working("n", "m")}

      Infinitely many solutions.
      The smallest 4, as (m, n):
        (1, 1)
        (6, 8)
        (35, 49)
        (204, 288)
      All solutions come from these starts, as (m, n):
        (0, 0)
      {triangular_steps_in_m_n}
      Keep only the pairs that meet the conditions.
      """,
  )
}

test "the first solution past a far bound is found" with scenarios {
  expect_output(
    "'2b(b-1) = n(n-1)' --where 'n > 10^12, b > 0' --count 1",
    """
      Equation: 2b^2 - n^2 - 2b + n = 0
      Where: n > 10^12, b > 0
      {discriminant_eight}
      Complete the squares, with X = 2n - 1 and Y = 2b - 1: X^2 - 2Y^2 = -1.
      Expand (Z + sqrt(2))/M as a continued fraction, wherever M = 1/F^2 is whole and Z^2 = 2 mod M.
      {unit_of_root_two}

      Infinitely many solutions.
      The smallest 1, as (b, n):
        (756872327473, 1070379110497)
      All solutions come from these starts, as (b, n):
        (1, 0)
      by repeating this step:
        b' = 3b + 2n - 2, n' = 4b + 3n - 3
      or its inverse:
        b' = 3b - 2n, n' = -4b + 3n + 1
      Keep only the pairs that meet the conditions.
      """,
  )
}

test "infinitely many solutions may all miss the conditions" with scenarios {
  expect_output(
    "'x^2 - 2y^2 = 1' --where 'y > 0, 0 < x < 7y/5'",
    """
      Equation: x^2 - 2y^2 - 1 = 0
      Where: y > 0, 0 < x < 7y/5
      {discriminant_eight}
      Complete the squares, with X = x and Y = y: X^2 - 2Y^2 = 1.
      {unit_of_root_two}

      {none_meets_conditions}
      """,
  )
}

test "a recurrence that makes no divisor zero is given as usual" with scenarios {
  expect_output(
    "'x/y + y/x + 1/x/y = 3' --count 4",
    """
      Equation: x^2 - 3xy + y^2 + 1 = 0
      The discriminant is 5, which is positive and not a square: the hyperbolic case.
      Complete the squares, with X = 2x - 3y and Y = y: X^2 - 5Y^2 = -4.
      Expand (Z + sqrt(5))/M as a continued fraction, wherever M = 4/F^2 is whole and Z^2 = 5 mod M.
      Written as X + Y sqrt(5), it has 3 basic solutions.
      A continued fraction gives the least unit of norm 1, (3 + sqrt(5))/2.
      Every solution is plus or minus a basic one, times a power of that unit.

      Infinitely many solutions.
      The smallest 4, as (x, y):
        (1, 1)
        (-1, -1)
        (1, 2)
        (-1, -2)
      All solutions come from these starts, as (x, y):
        (1, 1)
        (-1, -1)
      by repeating this step:
        x' = 3x - y, y' = x
      or its inverse:
        x' = y, y' = -x + 3y
      """,
  )
}

test "a recurrence warns of a pair that divides by zero, unless the conditions rule it out"
    with scenarios {
  expect_conclusion(
    "'m^2/n = 2n + 1/n' --count 1",
    """
      Infinitely many solutions.
      The smallest 1, as (m, n):
        (3, 2)
      All solutions come from these starts, as (m, n):
        (3, 2)
        (-3, -2)
      by repeating this step:
        m' = 3m + 4n, n' = 2m + 3n
      or its inverse:
        m' = 3m - 4n, n' = -2m + 3n
      Keep only the pairs with n != 0.
      """,
  )
  conditions = "Keep only the pairs that meet the conditions.\n"
  expect conic("'m^2/n = 2n + 1/n' --where 'n > 0'").stdout.ends_with(conditions)
  expect conic("'m^2/n = 2n + 1/n' --where 'm > 0'").stdout
    .ends_with("{conditions}Keep only the pairs with n != 0.\n")
}

test "a start that divides by zero gives way to the next pair that doesn't" with scenarios {
  expect_output(
    "'x(x + 1)/y = 2y' --count 4",
    """
      Equation: x^2 - 2y^2 + x = 0
      {triangular_working("x", "y")}

      Infinitely many solutions.
      The smallest 4, as (x, y):
        (1, 1)
        (1, -1)
        (-2, 1)
        (-2, -1)
      All solutions come from these starts, as (x, y):
        (1, 1)
        (-2, -1)
      {triangular_steps_in_x_y}
      Keep only the pairs with y != 0.
      """,
  )
  expect_output(
    "'x(x + 1)/y/(y - 1) = 2y/(y - 1)' --count 3",
    """
      Equation: x^2 - 2y^2 + x = 0
      {triangular_working("x", "y")}

      Infinitely many solutions.
      The smallest 3, as (x, y):
        (1, -1)
        (-2, -1)
        (8, 6)
      All solutions come from these starts, as (x, y):
        (8, 6)
        (-2, -1)
      {triangular_steps_in_x_y}
      Keep only the pairs with y != 0 and y - 1 != 0.
      """,
  )
}

test "a start is moved past a divisor that the conditions hide" with scenarios {
  expect_output(
    "'x(x + 1)/y = 2y' --where 'y > 5' --count 2",
    """
      Equation: x^2 - 2y^2 + x = 0
      Where: y > 5
      {triangular_working("x", "y")}

      Infinitely many solutions.
      The smallest 2, as (x, y):
        (8, 6)
        (-9, 6)
      All solutions come from these starts, as (x, y):
        (1, 1)
        (-2, -1)
      {triangular_steps_in_x_y}
      Keep only the pairs that meet the conditions.
      """,
  )
}

test "a start is moved even if the conditions rule it out, or the limit cuts the list short"
    with scenarios {
  starts = "starts, as (x, y):\n  (1, 1)\n  (-2, -1)\nby"
  for options in ["--where 'y > 5'", "--count 1000 --limit 5000"] {
    expect conic("'x(x + 1)/y = 2y' {options}").stdout.contains(starts)
  }
}

// ---- The work limit ----

test "a search that the limit cuts short shows what it has found" with scenarios {
  expect_output(
    "'x^2 + y^2 = 10^40' --limit 100",
    """
      Equation: x^2 + y^2 - 10000000000000000000000000000000000000000 = 0
      The discriminant is -4, which is negative: the elliptic case.
      Complete the squares, with X = x and Y = y: X^2 + Y^2 = 10000000000000000000000000000000000000000.
      No square is negative, so |Y| <= 100000000000000000000. Try each Y.

      {search_cut_short}
      Found so far, as (x, y):
        (0, -100000000000000000000)
      """,
    exit_code: 3,
  )
}

test "a search that the limit cuts short before any find isn't called unsolvable" with scenarios {
  expect_conclusion("'x^2 - 34y^2 = -1' --limit 20", search_cut_short, exit_code: 3)
}

test "a list that the limit cuts short exits with 3, and keeps its formula" with scenarios {
  expect_output(
    "'2x - x = y' --limit 50",
    """
      Equation: x - y = 0
      This is a line.
      Solve x - y = 0 by Euclid's algorithm.

      {list_cut_short}
      All solutions, where t is any whole number:
        x = t, y = t
      """,
    exit_code: 3,
  )
}

test "an answer that the limit cuts short shows only what qualifies" with scenarios {
  expect_conclusion(
    "'x^2 + y^2 = 10^40' --limit 100 --where 'y > 0'",
    search_cut_short,
    exit_code: 3,
  )
  expect_conclusion(
    "'x^2 + y^2 = 10^40' --limit 100 --where 'y < 0'",
    "{search_cut_short}\nFound so far, as (x, y):\n  (0, -100000000000000000000)",
    exit_code: 3,
  )
  expect_conclusion(
    "'x = y' --limit 50 --where 'x > 3'",
    """
      {list_cut_short}
      All solutions, where t is a whole number:
        x = t, y = t, for t >= 4
      """,
    exit_code: 3,
  )
}

test "a search that the limit cuts short leaves out a pair that divides by zero" with scenarios {
  expect_conclusion(
    "'x^2/(y - 10^20) = (10^40 - y^2)/(y - 10^20)' --limit 100",
    """
      {search_cut_short}
      Found so far, as (x, y):
        (0, -100000000000000000000)
      """,
    exit_code: 3,
  )
}
