# Whole Points on a Conic

Many puzzles come down to a quadratic equation in two whole-number unknowns, and `conic` is a
command that solves one. It shows its substitutions, and then gives a finite list, formulas, a
recurrence, or the reason that there's no solution. Zero and negative numbers count as whole, and
the smallest solutions are those with the least |x| + |y|.

Build it with `stet release -o out/conic`, and give it the equation in quotes. For example, this
asks which triangular numbers are also squares:

    $ out/conic 'n(n+1)/2 = m^2' --count 8
    Equation: -2m^2 + n^2 + n = 0
    The discriminant is 8, which is positive and not a square: the hyperbolic case.
    Complete the squares, with X = 2n + 1 and Y = m: X^2 - 8Y^2 = 1.
    Written as X + Y sqrt(8), it has 1 basic solution.
    A continued fraction gives the least unit of norm 1, 3 + sqrt(8).
    Every solution is plus or minus a basic one, times a power of that unit.

    Infinitely many solutions.
    The smallest 8, as (m, n):
      (0, 0)
      (0, -1)
      (1, 1)
      (-1, 1)
      (1, -2)
      (-1, -2)
      (6, 8)
      (-6, 8)
    All solutions come from these starts, as (m, n):
      (0, 0)
      (0, -1)
    by repeating this step:
      m' = 3m + 2n + 1, n' = 4m + 3n + 1
    or its inverse:
      m' = 3m - 2n - 1, n' = -4m + 3n + 1

It chooses its method by the kind of curve that the equation describes.

| Try | Its kind | The method |
|-|-|-|
| `3x + 5y = 7` | line | Euclid's algorithm |
| `x^2 + y^2 = 625` | ellipse | bounded search |
| `xy = 6x + 6y` | hyperbola that factors | divisor pairs |
| `(x + 2y)^2 = 5y + 4` | parabola | remainders |
| `x^2 - 61y^2 = 1` | any other hyperbola | continued fractions |
| `x^2 + y^2 = 10^90 + 3` | unsolvable | remainders mod 4 |

An equation may use any two lower-case letters, whole numbers, brackets, `+ - * ^`, and `/` by a
number or by an expression of degree one. There are three options.

- `--where CONDITIONS` keeps just the solutions that meet them, as below.
- `--count N` sets how many solutions are listed if there are infinitely many (10 by default). A
  finite list is printed in full, unless conditions cut it from infinitely many and it's longer than
  both 1,000 and N. Then it's counted, and shown as if it were infinite.
- `--limit STEPS` sets the work limit. The default, 20000000, takes a few seconds at most.

The exit code is 0 for a complete answer, even "No solutions", 2 for a mistake in the command line,
and 3 if the work limit left the answer incomplete.

## Conditions

A farmer spends exactly 200 on hens at 7 each and geese at 11 each, and buys more hens than geese,
with at least one goose. How many of each?

    $ out/conic '11g + 7h = 200' --where '0 < g < h'
    Equation: 11g + 7h - 200 = 0
    Where: 0 < g < h
    This is a line.
    Solve 11g + 7h - 200 = 0 by Euclid's algorithm.

    Exactly 2 solutions, as (g, h):
      (8, 16)
      (1, 27)

A condition compares expressions by `<`, `<=`, `>` or `>=`, and may be a chain. They're written as
in an equation, in its two letters, with no term of degree two. Separate conditions by commas, or
repeat `--where`. An equation that every pair satisfies can't be given any.

The verdict, the count and "the smallest" are then about the solutions that meet every condition.
Each formula ends with the values of t that qualify, as in `for t <= -1 or t >= 11`. A recurrence
keeps just the starts whose chains have a pair that qualifies. It gives other pairs too, and a start
itself may fail a condition. A bound may be as far out as `x > 10^50`.

## Fractions

Two taps fill a bath together in 6 minutes. Alone, each takes a whole number of minutes. How long
might they take?

    $ out/conic '1/x + 1/y = 1/6' --where '0 < x <= y'
    Equation: -xy + 6x + 6y = 0
    Where: 0 < x <= y
    The discriminant is 1, which is a square: the hyperbolic case that factors.
    Factor, with U = x - 6 and V = y - 6: UV = 36.
    Try each pair of divisors of 36.

    Exactly 5 solutions, as (x, y):
      (12, 12)
      (10, 15)
      (9, 18)
      (8, 24)
      (7, 42)

In an equation, a divisor may be a number or an expression of degree one, such as `x` or
`(2y - x + 1)`. Any other with an unknown is refused, such as `(xy)`, `x^2` or `(1/x)`, so write
`1/x/y` for one over xy. A condition can only divide by a number.

The left side minus the right is multiplied by the lowest common denominator, and nothing is
canceled against a numerator. Each divisor is taken with whole coefficients that share no factor,
the first of them positive, so `2 - 2x` counts as `x - 1`. Numeric fractions are cleared after that.
The equation is refused if the common denominator, or a term once it's multiplied through, has a
degree above two, as in `1/x + 1/y = x`.

The `Equation:` line shows the result. A pair that satisfies it but makes a divisor zero, as (0, 0)
does above, is no solution. Lists and counts leave it out, and a formula skips it by its ranges. A
recurrence never starts at one, and if its steps give one, it ends with a line such as
`Keep only the pairs with y != 0.`

## What could be read two ways

Some text can't settle what you meant, so it's refused, with exit code 2 and the column to look at.

- **A product without a sign, straight after a divisor of degree one,** as in `1/xy`, `1/x y` or
  `6/(x + 1)(y + 1)`. Write `1/x/y` for one over xy, and `1/x*y` or `(1/x)y` for y/x. A divisor
  that's a number isn't covered: `1/2x` is half of x, and not one over 2x, which is `1/(2x)`.
- **A product without a sign that crosses white space, between two comparisons** and outside
  brackets, as in `x > 0 y > 0`, or one condition on each line. Put a comma or `*` there.
  `0 < 2x < 9` and `x < 2 y` are fine. A missing comma isn't noticed without the space or before a
  sign: `x>0y>0` is still one chain, and so is `x > 0 -y > 0`.
- **Bounds for both letters at once,** as in `0 < x, y < 8` or `8 > y, x > 0`. That's a comma
  between the two letters, each alone and compared with an expression that has no unknown, where the
  signs point the same way. Write `0 < x < 8, 0 < y < 8`. If you did mean one bound each, write
  `y < 8, 0 < x`, or give each its own `--where`.

Numbers have no thousands commas and no `1e+6` form, and those aren't always noticed.
`0 < x < 1,000 < y` is the two conditions `0 < x < 1` and `000 < y`, and `1e+6` is the unknown e,
plus 6. Write `1000` and `10^6`.

## How sure is an answer?

A solution here is a pair that satisfies the equation, makes no divisor zero, and meets every
condition. The proofs and checks cover working out the answer, in a run that reaches one. Reading
what you typed and printing the result are only tested.

**These are proved,** for every equation and all conditions that are accepted, and for whole numbers
of any size.

- No solution is missed, unless the answer says that some may be. "No solutions" means that there's
  none, a full list has them all, and formulas or a recurrence give them all, however far out.
- Within its ranges, a formula only gives pairs that meet the conditions and make no divisor zero.
- No start of a recurrence makes a divisor zero. If a recurrence or "Every pair" gives a pair that
  meets the conditions but makes one zero, the answer names a divisor that rules it out.
- The answer is marked "Incomplete", with exit code 3, exactly when the limit has refused some work.
- Multiplying out is exact, and clearing denominators doesn't change which pairs satisfy an equation
  or a condition, apart from those that make a divisor zero.

**These are checked on every run,** before anything is printed. It's proved that an answer that
breaks one can't get past the checks, so a slip would stop the program with no answer.

- Every pair that's listed as a solution is one, and the list is in order of size, with none twice.
- Every pair that a formula, a recurrence or "Every pair" gives satisfies the `Equation:` line.
- "Infinitely many solutions" is only said if there are, and a recurrence's inverse undoes its step.

The proofs also rely on a few checks along the way, such as that a square root is right or that a
division is exact, and they take the big-number library's claims as given.

**The rest is only tested,** largely on random puzzles that are also worked out another way.

- Tests cover how your text is read, which includes finding its divisors and their lowest common
  denominator, and what's refused at which column. They also cover the printed text and working.
- They check that "the smallest" are the smallest, and as many as you asked for, and that a count
  which comes without its full list is right.
- They check the form of the answer: when a list is in full, how ranges are written, which pair
  starts each chain, and that no formula, start or divisor is given needlessly.
- They check that a run ends without stopping at a check, that the limit is the one you gave and
  bounds the time, and that the default is enough for ordinary puzzles and far bounds. The proofs
  would allow a program that always ran out of work, as long as it said so.

## A guide to the code

Start at src/solve.stet, which states the main claims. `stet doc FILE --code` prints a module
without its proofs. A command passes through these modules in src/, in this order.

| Module | Its job |
|-|-|
| parse.stet, parse_conditions.stet | They read the equation and the conditions, and fraction.stet does their arithmetic. |
| poles.stet | It finds the divisors that matter, which join the conditions to make the constraints. |
| classify.stet | It hands each kind of curve to its own module. |
| narrowing.stet | It applies the constraints to formulas or a recurrence. |
| listing.stet | It decides which of their pairs are listed. |
| answer.stet | It checks the answer. |
| report.stet | It writes the answer out, for main.stet to print. |

The lemmas in src/proofs/, src/divisibility.stet and src/units.stet aren't built into the program.

To check a change, run `stet prove --thorough` and then `stet test --thorough --scripts`. The tests
of the whole command are in src/main.tests. The scripts in test/ run the built program on the
largest inputs and on random puzzles. The Python ones use the helpers in test/support/, and share no
code with the program. NOTES.md has the rules that must always hold, and the finer points.
