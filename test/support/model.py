"""Works out what --where should print, from the answer without it."""
import collections
import math
import re
from fractions import Fraction

from .program import COUNT
from .reading import formulas_in, pairs_after, rank, rule_in, starts_in, steps_in
from .reading import typed_difference, typed_function

FAR = 10**400  # No drawn condition changes its mind about a chain beyond this size.
NONE = "No solutions. Completed search: no solution of the equation meets the conditions.\n"
seen = collections.Counter()


class Conditions:
    """As Python's own grammar reads them, in exact fractions."""

    def __init__(self, typed):
        chains = typed.split(",")
        tests = [typed_function(chain) for chain in chains]
        self.hold = lambda *pair: all(test(*pair) for test in tests)
        sides = [re.split("[<>]=?", chain) for chain in chains]
        self.gaps = [typed_difference(*both) for row in sides for both in zip(row, row[1:])]


def landmarks(value, spread):
    """The whole numbers around the roots and the turning point of a polynomial in t."""
    low, middle, high = (Fraction(value(t)) for t in (-1, 0, 1))
    terms = (high + low) / 2 - middle, (high - low) / 2, middle
    a, b, c = (int(term * math.lcm(*(n.denominator for n in terms))) for term in terms)
    root = math.isqrt(max(b * b - 4 * a * c, 0))
    marks = [(r - b) // (2 * a) for r in (-root, 0, root)] if a else [-c // b] if b else []
    return {mark + offset for mark in marks for offset in range(-spread, spread + 1)}


def runs_of(formula, conditions):
    """Nothing changes between landmarks, so this scans just those."""
    near = [landmarks(lambda t: gap(*formula(t)), 3) for gap in conditions.gaps]
    marks, runs, was_in = sorted({0}.union(*near)), [], False
    for t in marks:
        is_in = conditions.hold(*formula(t))
        if is_in and not was_in:
            runs.append([t if t != marks[0] else None, None])
        if is_in:
            runs[-1][1] = t if t != marks[-1] else None
        was_in = is_in
    return runs


def run_text(low, high):
    if low is None:
        return "any t" if high is None else f"t <= {high}"
    if high is None:
        return f"t >= {low}"
    return f"t = {low}" if low == high else f"{low} <= t <= {high}"


def from_formulas(rule, conditions):
    """The count, with any crossing twice; enough of the pairs to list; and the narrowed rule."""
    text, total, pairs = "All solutions, where t is a whole number:\n", 0, []
    for line in rule.splitlines()[1:]:
        [formula] = formulas_in(line)
        runs = runs_of(formula, conditions)
        if runs:
            text += f"{line}, for {' or '.join(run_text(*ends) for ends in runs)}\n"

        sample = set()
        for a, b in (1, 0), (0, 1), (1, 1), (1, -1):
            sample |= landmarks(lambda t: a * formula(t)[0] + b * formula(t)[1], COUNT + 2)
        for low, high in runs:
            size = math.inf if None in (low, high) else high - low + 1
            total += size
            for end in {low, high} - {None}:
                reach = size if size <= 1001 else COUNT
                sample.update(range(end - reach, end + reach + 1))
        pairs += [pair for pair in map(formula, sample) if conditions.hold(*pair)]

    return total, set(pairs), text


def from_recurrence(rule, conditions):
    steps = steps_in(rule)
    pairs, is_endless = set(), False
    for start in starts_in(rule):
        found = set()
        for step in steps:
            chain = [start]
            while len(chain) < COUNT + 3 or rank(chain[-1])[0] < FAR:
                chain.append(step(*chain[-1]))
            found.update(pair for pair in chain if conditions.hold(*pair))
            is_endless |= chain[-1] in found
        if not found:
            rule = rule.replace(f"  {start}\n", "")
        pairs |= found

    rule += "Keep only the pairs that meet the conditions.\n"
    return math.inf if is_endless else len(pairs), pairs, rule


def crossing(a, b, c, d, e, f):
    """The whole pair at which an equation's two lines cross, in a list of one or none."""
    if b * b == 4 * a * c:
        return []
    x, y = (Fraction(top, b * b - 4 * a * c) for top in (2 * c * d - b * e, 2 * a * e - b * d))
    is_on_it = a * x * x + b * x * y + c * y * y + d * x + e * y + f == 0
    return [(x, y)] if is_on_it and x.denominator == y.denominator == 1 else []


def listing(title, pairs):
    return f"{title}, as (x, y):\n" + "".join(f"  {pair}\n" for pair in pairs)


def expected_conclusion(coefficients, plain, conditions):
    """Also returns the narrowed rule, if there is one."""
    if plain.startswith("No solutions"):
        return plain, None

    if plain.startswith("Exactly"):
        pairs = [pair for pair in pairs_after("Exactly", plain) if conditions.hold(*pair)]
        kind, total, rule = "search", len(pairs), None
    elif "inverse" in plain:
        kind = "recurrence"
        total, pairs, rule = from_recurrence(rule_in(plain), conditions)
    else:
        kind = "formulas"
        total, pairs, rule = from_formulas(rule_in(plain), conditions)
        total -= sum(conditions.hold(*pair) for pair in crossing(*coefficients))

    pairs = sorted(pairs, key=rank)
    if total == 0:
        seen[kind, "none"] += 1
        return NONE, rule
    if rule is None or total <= 1000:
        seen[kind, "listed"] += 1
        return listing(f"Exactly {total:,} solution{'s' * (total > 1)}", pairs), rule

    seen[kind, "endless" if total == math.inf else "counted"] += 1
    verdict = "Infinitely many" if total == math.inf else f"Exactly {total}"
    return f"{verdict} solutions.\n" + listing(f"The smallest {COUNT}", pairs[:COUNT]) + rule, rule
