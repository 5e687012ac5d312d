# Notes

## Rules that must always hold
A solution is a pair that satisfies the equation as I typed it, so it makes no divisor zero. With
`--where`, it also meets every condition.

1. Every pair that I'm shown as a solution is one, exactly, and every start of a recurrence
   satisfies the equation as I typed it. A fraction that a substitution leaves is thrown away, and
   never rounded.
2. Every pair that I get from a formula, within its ranges, is a whole solution too. Every pair that
   I get from a recurrence satisfies the `Equation:` line, and I'm told to keep only those that meet
   the conditions and, if it could matter, make no divisor zero.
3. I'm told that there's no solution only when there is none, and I'm shown the obstruction or the
   finished search.
4. An answer that isn't marked incomplete misses nothing, however far out: every solution is in the
   list, or comes from a formula within its ranges, or from the recurrence.
5. If the work limit is reached, I'm told that the answer is incomplete.
6. No solution is smaller than one that's listed as smallest, unless it's listed too.
7. I'm told that there are infinitely many solutions only when the formulas or the recurrence give
   that many, and the inverse that I'm shown undoes the step.
8. I'm told that there are exactly N solutions only when there are. A pair that two formulas give
   counts once.
9. Multiplying through is exact, and loses no solution of the equation that I typed.
10. A mistake's column is its place in the whole argument: the equation, or its own `--where`. It
    counts characters, so a line break is one, like a space, and a Windows CR LF is two.

## Other rules
### Reading an equation
- A number may have up to 100 digits, as typed and as brackets and fractions are multiplied out.
- `**`, `²` and the typographic minus sign are accepted. Decimals aren't, nor are brackets nested
  1,000 deep. An exponent is written in plain digits, so `x^(2)`, `2^-1` and `2^3^2` are refused.
- `*`, `/` and a product without a sign go from left to right, so `6/x/2y` is 3y/x. The `*` can't be
  left out before a number: `x2` is refused.
- A bracket is multiplied out before its degree is judged, so `1/(x^2 - x^2 + y)` is accepted. A
  term of too high a degree isn't excused because it would cancel later: `x^3/x = y` and
  `x^2 - x^2 + 1/y = 1` are refused, and so is `(x + 1)^2 - x^2 > 0` as a condition.
- A divisor that's repeated within a term is repeated in the common denominator, so `1/x/x` and
  `(1/x)^2` are multiplied by x^2. `(1/x)^0` isn't multiplied by anything, but x still can't be 0.

### Reading conditions
- A condition may have no unknown, as in `1 < 2`, and a chain may change direction, as in
  `x < 5 > y`. A line break in a condition is printed as a space, to keep `Where:` on one line.
- If a missing comma could be at several places in an expression, the first is pointed at. It's
  named before the degree that it causes, so `0 < x y < 8` is told to put a comma or `*`.
- Bounds for both letters are recognized as they're typed, so `0 < (x), y < 8` and `0y < x, y < 8`
  are accepted. In a longer chain, only the two comparisons next to the comma count.

### The answer
- Pairs are given in the alphabetical order of the two letters. If an equation has fewer than two,
  x and then y make up the pair, so `x^2 = 4` has a solution for every y.
- Pairs of equal size are ordered by |x|, and then positive before negative.
- A count that comes without the full list has no commas in it, as in `Exactly 1001 solutions.`
- An equation that multiplies through to `0 = 0` is given no list, whatever `--count` is. With
  `--where` it's refused, even if it has a divisor, as `x/x = 1` does.
- A formula's ranges are exactly the values of t that qualify, in ascending order, and each as long
  as possible. A formula with none is left out. A divisor gives it ranges even without `--where`.
- A recurrence has one start for each chain: its pair nearest the hyperbola's center. They're in
  order of size. But if one makes a divisor zero, even a divisor that the answer doesn't name, its
  place goes to the first pair that makes none zero, going forward by the printed step.
- A divisor is only named if it's zero at a whole pair that satisfies the `Equation:` line and meets
  the conditions, as in `Every pair of whole numbers with x != 0 is a solution.` for `x/x = 1`. If
  none is, the answer is that of the `Equation:` line. The working never mentions such a pair.
- An equation with no solution keeps its own reason under any conditions. But if it only fails by
  making a divisor zero, as `x/x = 0` does, it's told that `a divisor is zero at every pair that's
  left`, or with `--where`, that no solution meets the conditions.

### The work limit
- An incomplete answer lists the pairs found so far, which needn't be the smallest. If only the
  listing was cut short, it gives the formulas or the recurrence, and no list. A search that's cut
  short is incomplete even if no pair could meet the conditions.
- Finding ranges and following chains count as work. Trying remainders for each modulus up to 100,
  which comes before a search, doesn't. Nor does trying the conditions on the pairs that a search
  has found, or moving a start past a divisor's zero.
- Far bounds are cheap: `x > 10^50` finishes at the default limit on a line, a parabola or Pell's
  equation, and so does counting the positive solutions of `x + y = 10^30`. A recurrence with many
  thousands of starts may need a higher `--limit`.
