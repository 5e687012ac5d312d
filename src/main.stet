// conic EQUATION [--count N] [--limit STEPS]
//
// Reads the command line, and prints the answer. No other module uses a port.
import cli
import io
import system
import ./budget { Budget }
import ./parse { parse }
import ./report { report, says_incomplete }
import ./smallest { Count }
import ./solve { solve }

const exit_invalid: u8 = 2
const exit_incomplete: u8 = 3

// Solves a quadratic equation in two whole-number unknowns, such as "n(n+1)/2 = m^2".
data Options {
  equation: cli.AnyText,
  count: Count = 10,         // how many solutions to list, if there are infinitely many
  limit: Size = 20_000_000,  // how many steps of work to allow
}

Options is cli.Cli {
  equation as "EQUATION", count as "--count N", limit as "--limit STEPS"
}

fn main() -> u8 {
  // The exit code is 3 exactly when the limit has refused some work, and then the text says so.
  claim (result == 3) == (Budget.spend failed)
  claim if result == 3 {
    any Console.print(text) returned _ { says_incomplete(text) }
  }

  // The only answer that's printed is the report of what the solver made of the parsed equation.
  claim before Console.print(text) {
    any parse(_) returned equation {
      any solve(asked, _, _) returned answer {
        asked == equation and text == report(equation, answer)
      }
    }
  }

  claim after solve(_, _, _) returned _ { Console.print called }

  options = cli.read<Options>("conic") catch e { return cli.report(e) }
  equation = parse(options.equation.text()) catch e {
    return io.report(exit_invalid, "conic: column {e.column}: {system.unquoted_line(e.message)}")
  }

  answer = solve(equation, options.count, options.limit)
  Console.print(report(equation, answer))
  if answer.outcome is :incomplete(_) { exit_incomplete } else { 0 }
}
