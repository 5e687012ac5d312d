// conic EQUATION
//
// Reads the command line, and prints the equation as it's multiplied out.
import cli
import io
import system
import ./parse

const exit_invalid: u8 = 2

// Solves a quadratic equation in two whole-number unknowns, such as "n(n+1)/2 = m^2".
data Options { equation: cli.AnyText }

Options is cli.Cli { equation as "EQUATION" }

fn main() -> u8 {
  options = cli.read<Options>("conic") catch e { return cli.report(e) }
  equation = parse.parse(options.equation.text()) catch e {
    return io.report(exit_invalid, "conic: column {e.column}: {system.unquoted_line(e.message)}")
  }

  Console.print("Equation: {equation.names.quadratic(equation.quadratic)} = 0")
  0
}
