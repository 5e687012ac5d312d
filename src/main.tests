// These tests run the real main on a simulated machine.
import server/scenarios { CommandResult, run_command }

fn with_tool(scene: fn()) { scenarios.run(main, autostart: false, scene) }

test "an equation may begin with a minus sign" with scenarios {
  with_tool(() => {
    expect run_command("-x^2=y").stdout.starts_with("Equation: -x^2 - y = 0\n")
  })
}

test "a mistake in the command line exits with 2" with scenarios {
  with_tool(() => {
    expect run_command("'x^3 = y'") == CommandResult {
      exit_code: 2,
      stderr: "conic: column 1: a term here has a degree above two\n",
    }

    expect run_command("").exit_code == 2
    expect run_command("--help").stdout.contains("usage")
  })
}

fn expect_output(arguments: Str, expected: Str, exit_code: u8 = 0) {
  with_tool(() => {
    expect run_command(arguments) == CommandResult { exit_code, stdout: "{expected}\n" }
  })
}

test "a line has a formula, whose letter isn't one of the unknowns" with scenarios {
  expect_output(
    "'6s + 10t = 14' --count 2",
    """
      Equation: 6s + 10t - 14 = 0
      Divide by 2: 3s + 5t - 7 = 0.
      This is a line.
      Solve 3s + 5t - 7 = 0 by Euclid's algorithm.

      Infinitely many solutions.
      The smallest 2, as (s, t):
        (-1, 2)
        (4, -1)
      All solutions, where k is any whole number:
        s = 5k + 4, t = -3k - 1
      """,
  )
}

test "a common factor is an obstruction" with scenarios {
  expect_output(
    "'6x + 10y = 7'",
    """
      Equation: 6x + 10y - 7 = 0

      No solutions. Obstruction: 2 divides every term but the constant.
      """,
  )
}

test "an identity holds for every pair" with scenarios {
  expect_output(
    "'(x+y)(x-y) = x^2 - y^2'",
    """
      Equation: 0 = 0
      No unknown is left.

      Every pair of whole numbers is a solution.
      """,
  )
}

test "a list that the limit cuts short exits with 3, and keeps its formula" with scenarios {
  expect_output(
    "'2x - x = y' --limit 50",
    """
      Equation: x - y = 0
      This is a line.
      Solve x - y = 0 by Euclid's algorithm.

      Incomplete: the work limit was reached while listing the smallest solutions. Raise --limit or lower --count.
      All solutions, where t is any whole number:
        x = t, y = t
      """,
    exit_code: 3,
  )
}
