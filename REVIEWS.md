# Reviews

## 2027-01-09, of 25be2de: no bug found

### What I tried
- 20,000 random equations of every kind, most with unknowns in divisors and many with conditions,
  built so that a divisor is often zero at a whole point of the curve. I checked each answer with
  exact fractions and a plain search out to |x| + |y| = 400: the `Equation:` line, substitutions,
  lists, "the smallest", counts, the ends of ranges, and one start for each chain. None was wrong.
  13 were incomplete, and said so.
- 6,000 random commands on this build and on the one from before fractions (7c580e8). Whatever the
  old one accepted got the same text.
- About 110 odd commands by hand: `0/x`, `(1/x)^0`, repeated and canceling divisors, one letter or
  none, a leading `-h`, bad UTF-8, huge exponents, and the ends of `--count` and `--limit`.
- Large input: 100-digit numbers, brackets 999 and 1,000 deep, 8,000 divisors, 5,000 conditions, and
  answers of over 10 MB. `x > 10^50` finished on x^2 - dy^2 = 1 and -1 for 1,698 values of d.

### For the owner to decide
NOTES.md or README.md allows each of these, but they could hurt a user. The worst is first.

1. **`1/xy` is read as y/x, with no warning.** `1/x + 1/y + 1/xy = 1` gets "Exactly 2 solutions",
   (6, 2) and (6, 3). The puzzle as it's usually set has (2, 3) and (3, 2). The only sign is the
   `Equation:` line, which the user would have to multiply through by hand to check. Before
   fractions were allowed this was refused, as `1/(xy)` still is. Likewise `1/2x + 1/3y = 1/6` is
   solved as the line 3x + 2y = 1. Should a product with no sign be refused straight after a divisor
   that has an unknown?
2. **A recurrence's starts may divide by zero.** `x(x + 1)/y = 2y` gives the starts (0, 0) and
   (-1, 0), and neither satisfies the equation as typed. The answer does end with "Keep only the
   pairs with y != 0." SPEC.md says that every listed pair satisfies the original equation. Does
   that include the starts?
3. **`--where '0 < x, y < 8'` is two conditions,** `0 < x` and `y < 8`, though puzzles often mean
   both bounds for both letters. So `x + y = 10` gets "Infinitely many solutions", where that reader
   expects five. The `Where:` line repeats the text, so it doesn't show the difference.
4. **`x^2 = 1e+6` is solved as x^2 = e + 6,** with infinitely many solutions. The `Equation:` line
   does show it.
5. **`x/x = 1 --where 'x > 0'` is refused** as "an equation that every pair satisfies", though pairs
   with x = 0 don't, and the ticket says that `--where` applies as usual.
6. **The default limit isn't always enough for three-digit coefficients.**
   `762x^2 - 389xy - 400y^2 + 613x - 716y = -11486` is incomplete, and lists nothing. With ten times
   the limit it finishes in under a second. That was 1 of 100 such equations, and none of 600 with
   square and linear coefficients up to 100.
7. **Trying conditions on found pairs isn't bounded by the limit.** `xy = 10^99` with 5,000
   conditions took 8 seconds. Nobody is likely to type that many.

## 2027-01-09, of c8e0264: one small bug, in an error message

I looked where the review above didn't. I found no wrong answer to an equation.

### Bugs
1. **After a line break, a mistake's column starts again from 1.**
   - Input, in bash: `conic 'x^2 - 2y^2 = 1' --where $'x > 0,\nz > 0'`
   - The right answer is `conic: --where: column 8: z is a third unknown, after x and y`, as it is
     with a space in place of the line break. NOTES.md allows a line break in a condition, and says
     that "a mistake's column counts from the start of its own `--where`".
   - The program says `column 1`, and names no line, so it points at the `x`, which is fine. An
     equation does the same: `$'x + y\n= z'` gets column 3, where the `z` is at 9.

### What I tried
- 39,000 random equations of every kind, sheared and moved as far as 10^38 from the origin, some by
  about 2^32, 2^64 or 2^128. Many had conditions or a divisor that passed through a far solution, and
  `--count` went up to 200. I worked out each verdict, count and list of the smallest from the
  program's rule for the unmoved equation. All agreed, apart from 16 very thin ellipses that were
  incomplete, and said so.
- 24,000 runs that a low `--limit` cut short, each with both a condition and a divisor. Every one
  said that it was incomplete, and listed only true solutions.
- `x > 10^50`, `-10^50 < x < 10^50` and `y < -10^99` on 3,000 parabolas, Pell's equations and general
  conics. All finished at the default limit.
- Time and memory at the default limit, on 139 commands with numbers of up to 99 digits, high prime
  powers, very many formulas, or a `--count` of up to 600,000. The worst took 4 seconds, and the
  largest 464 MB.
- A release built from a fresh clone as README.md says, and its three worked examples, which match.
- About 80 commands by hand: well-known puzzles, repeated and mistyped options, pasted characters,
  line breaks, and output to a full disk, which is reported and exits with 101.

### For the owner to decide
README.md allows both of these, but they give a confident answer to a question that wasn't meant.

1. **A missing comma joins two conditions into one chain, with no warning.** `7x + 11y = 1000` has 13
   positive solutions. With `--where 'x > 0 y > 0'` it gets "No solutions", since that's read as
   `x > 0*y > 0`. With `x >= 0 y >= 0` it gets "Infinitely many", and with `x >= 1 y >= 1` it gets
   "Exactly 8". Putting one condition on each line does the same. The `Where:` line repeats the
   text, so it doesn't show how it was read. Should a product with no sign be refused across a space
   or a line break in the middle of a chain?
2. **A thousands comma can split a condition.** `x + y = 5000 --where '0 < x < 1,000 < y'` is read as
   `0 < x < 1` and `000 < y`, and gets "No solutions", where 999 were expected. This only happens in
   the middle of a chain: `0 < x < 1,000` is refused.
