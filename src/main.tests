// These tests run the real main on a simulated machine.
import server/scenarios { CommandResult, run_command }

fn with_tool(scene: fn()) { scenarios.run(main, autostart: false, scene) }

test "an equation may begin with a minus sign" with scenarios {
  with_tool(() => {
    expect run_command("-x^2=y").stdout.starts_with("Equation: -x^2 - y = 0\n")
  })
}

test "a mistake in the command line exits with 2" with scenarios {
  with_tool(() => {
    expect run_command("'x^3 = y'") == CommandResult {
      exit_code: 2,
      stderr: "conic: column 1: a term here has a degree above two\n",
    }

    expect run_command("").exit_code == 2
    expect run_command("--help").stdout.contains("usage")
  })
}
