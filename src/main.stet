// conic EQUATION [--count N] [--limit STEPS]
//
// Reads the command line, and prints the answer. No other module uses a port.
import cli
import io
import system
import ./parse { parse }
import ./report { report }
import ./smallest { Count }
import ./solve { solve }

const exit_invalid: u8 = 2
const exit_incomplete: u8 = 3

// Solves a quadratic equation in two whole-number unknowns, such as "n(n+1)/2 = m^2".
data Options {
  equation: cli.AnyText,
  count: Count = 10,         // how many solutions to list, if there are infinitely many
  limit: Size = 20_000_000,  // how many steps of work to allow
}

Options is cli.Cli {
  equation as "EQUATION", count as "--count N", limit as "--limit STEPS"
}

fn main() -> u8 {
  options = cli.read<Options>("conic") catch e { return cli.report(e) }
  equation = parse(options.equation.text()) catch e {
    return io.report(exit_invalid, "conic: column {e.column}: {system.unquoted_line(e.message)}")
  }

  answer = solve(equation, options.count, options.limit)
  for line in report(equation, answer).lines() { Console.print(line) }
  if answer.outcome is :incomplete(_) { exit_incomplete } else { 0 }
}
