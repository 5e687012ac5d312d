# Whole Points on a Conic

`conic` solves a quadratic equation in two whole-number unknowns. It shows its substitutions, and
then gives a finite list, formulas, a recurrence, or the reason that there's no solution.

Build it with `stet release -o out/conic`. Which triangular numbers are also squares?

    $ out/conic 'n(n+1)/2 = m^2' --count 8
    Equation: -2m^2 + n^2 + n = 0
    The discriminant is 8, which is positive and not a square: the hyperbolic case.
    Complete the squares, with X = 2n + 1 and Y = m: X^2 - 8Y^2 = 1.
    Written as X + Y sqrt(8), it has 1 basic solution.
    A continued fraction gives the least unit, 3 + sqrt(8).
    Every solution is plus or minus a basic one, times a power of that unit.

    Infinitely many solutions.
    The smallest 8, as (m, n):
      (0, 0)
      (0, -1)
      (1, 1)
      (-1, 1)
      (1, -2)
      (-1, -2)
      (6, 8)
      (-6, 8)
    All solutions come from these starts, as (m, n):
      (0, 0)
      (0, -1)
    by repeating this step:
      m' = 3m + 2n + 1, n' = 4m + 3n + 1
    or its inverse:
      m' = 3m - 2n - 1, n' = -4m + 3n + 1

| Try | Its kind | The method |
|-|-|-|
| `3x + 5y = 7` | line | Euclid's algorithm |
| `x^2 + y^2 = 625` | ellipse | bounded search |
| `xy = 6x + 6y` | hyperbola that factors | divisor pairs |
| `(x + 2y)^2 = 5y + 4` | parabola | remainders |
| `x^2 - 61y^2 = 1` | any other hyperbola | continued fractions |
| `x^2 + y^2 = 10^90 + 3` | unsolvable | remainders mod 4 |

An equation may use any two lower-case letters, whole numbers, brackets, `+ - * ^`, and `/` by a
number.

- `--count N` sets how many solutions are listed if there are infinitely many (10 by default). A
  finite list is always printed in full.
- `--limit STEPS` sets the work limit. The default, 20000000, takes a few seconds at most.

The exit code is 0 for a complete answer, even "No solutions", 2 for a mistake in the command line,
and 3 if the work limit left the answer incomplete.

## How sure is an answer?

**Checked on every run.** Before anything is printed, each pair, formula and recurrence is put into
the multiplied-out equation, and a wrong one would stop the program. It's proved that no answer skips
this check, and that what passes is a solution: for every value of a formula's parameter, and for
every step of a recurrence in either direction.

**Proved.**
- If the work limit refuses any work, the solver's answer is marked incomplete.
- The obstructions "N divides every term but the constant" and "no remainders mod N satisfy the
  equation" are only found for an equation with no whole solution.
- Completing the squares of an ellipse or a hyperbola neither adds nor loses a solution.
- Undoing a substitution gives the exact whole pair if there is one, and otherwise nothing.

**Only tested.** That no solution is missed, which includes the other obstructions and the completed
searches; that the listed solutions are the smallest; the other substitutions; and reading the
equation and printing the answer. The tests compare random equations of every kind with a plain
search, and test/printed_answers.py rechecks the printed text with its own arithmetic.

To read the code, start at src/solve.stet, which hands each kind of equation to its own module.
