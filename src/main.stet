// conic EQUATION [--where CONDITIONS]... [--count N] [--limit STEPS]
//
// Reads the command line, and prints the answer. No other module uses a port.
import cli
import io
import scan
import system
import ./budget { Budget }
import ./parse { parse }
import ./parse_conditions { parse_conditions }
import ./report { report, says_incomplete }
import ./smallest { Count }
import ./solve { solve }

const exit_invalid: u8 = 2
const exit_incomplete: u8 = 3

// Solves a quadratic equation in two whole-number unknowns, such as "n(n+1)/2 = m^2".
data Options {
  equation: cli.AnyText,
  conditions: List<cli.AnyText>,  // what a solution has to meet too, such as "0 < m <= n/2, n < 99"
  count: Count = 10,  // how many solutions to list, if there are too many to list them all
  limit: Size = 20_000_000,  // how many steps of work to allow
}

Options is cli.Cli {
  equation as "EQUATION",
  conditions as "--where CONDITIONS",
  count as "--count N",
  limit as "--limit STEPS"
}

fn main() -> u8 {
  // The exit code is 3 exactly when the limit has refused some work, and then the text says so.
  claim (result == 3) == (Budget.spend failed)
  claim if result == 3 {
    any Console.print(text) returned _ { says_incomplete(text) }
  }

  // The only answer that's printed is the report of what the solver made of the parsed equation
  // and conditions.
  claim before Console.print(text) {
    any parse(_) returned equation {
      any parse_conditions(_, names) returned conditions {
        any solve(asked, given, _, _) returned answer {
          names == equation.names
            and asked == equation
            and given == conditions
            and text == report(equation, conditions, answer)
        }
      }
    }
  }

  claim after solve(_, _, _, _) returned _ { Console.print called }

  options = cli.read<Options>("conic") catch e { return cli.report(e) }
  equation = parse(options.equation.text()) catch e {
    return io.report(exit_invalid, "conic: {mistake(e)}")
  }

  typed = options.conditions.map(argument => argument.text())
  conditions = parse_conditions(typed, equation.names) catch e {
    return io.report(exit_invalid, "conic: --where: {mistake(e)}")
  }

  if conditions.are_given() and equation.quadratic.is_identity() {
    return io.report(
      exit_invalid,
      "conic: --where: can't narrow an equation that every pair satisfies",
    )
  }

  answer = solve(equation, conditions, options.count, options.limit)
  Console.print(report(equation, conditions, answer))
  if answer.outcome is :incomplete(_) { exit_incomplete } else { 0 }
}

fn mistake(error: scan.ParseError) -> LogLine {
  "column {error.column}: {system.unquoted_line(error.message)}"
}
