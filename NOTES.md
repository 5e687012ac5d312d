# Notes

## Open questions about the spec
- How large is a "modest" coefficient? Here, a number may have up to 100 digits, as typed and as
  brackets and fractions are multiplied out. A longer one is refused, since `9^999999999` would
  otherwise fill the memory before any work limit applied.
- Should every modest equation finish at the default limit? Here, `x^2 + y^2 = 10^14` and
  `xy = 10^16 + 61` are incomplete until `--limit` is raised, since an ellipse is searched row by
  row and numbers are factored by trial division.
- Which solutions are the "smallest"? Here, those with the least |x| + |y|. Negative numbers and
  zero count as whole numbers.

## Rules that must always hold
1. Every pair that I'm shown satisfies the equation that I typed, exactly. A fraction that a
   substitution leaves is thrown away, and never rounded.
2. Every pair that I get from a formula or a recurrence is a whole solution too.
3. I'm told that there's no solution only when there is none, and I'm shown the obstruction or the
   finished search.
4. An answer that isn't marked incomplete misses nothing: every solution is in the list, or comes
   from a formula or from the recurrence.
5. If the work limit is reached, I'm told that the answer is incomplete.
6. No solution is smaller than one that's listed as smallest, unless it's listed too.
7. I'm told that there are infinitely many solutions only when the formulas or the recurrence give
   that many, and the inverse that I'm shown undoes the step.

## Other rules
- Pairs are given in the alphabetical order of the two letters. If an equation has fewer than two,
  x and then y make up the pair, so `x^2 = 4` has a solution for every y.
- Pairs of equal size are ordered by |x|, and then positive before negative.
- `*`, `/` and a product without a sign go from left to right, so `1/2x` is half of x. The `*` can't
  be left out before a number: `x2` is refused.
- `**`, `²` and the typographic minus sign are accepted. Decimals aren't, nor is a term of degree
  three that would cancel later, nor are brackets nested 1,000 deep.
- An exponent is written in plain digits, so `x^(2)`, `2^-1` and `2^3^2` are refused. There's no
  scientific notation: `1e+6` is the unknown e, plus 6.
- An equation that every pair satisfies is given no list, whatever `--count` is.
- Remainders are tried for each modulus up to 100 before a search. That doesn't count as work.
- An incomplete answer lists the pairs found so far, which needn't be the smallest. If only the
  listing was cut short, it gives the formulas or the recurrence, and no list.
- A recurrence's starts are the solutions nearest the hyperbola's center, one for each chain.
