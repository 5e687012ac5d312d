#!/usr/bin/env python3
"""Works out what --where should print from the answer without it, which printed_answers.py checks.

Usage: printed_conditions.py [SEED [ROUNDS]], with the program's path in PROGRAM.
"""
import collections
import math
import random
import re
import sys
from fractions import Fraction

sys.dont_write_bytecode = True
from printed_answers import COUNT, DEFAULT_LIMIT, function, pairs_after, rank, run, shapes

FAR = 10**400  # No drawn condition changes its mind about a chain beyond this size.
NONE = "No solutions. Completed search: no solution of the equation meets the conditions.\n"
seen = collections.Counter()


class Conditions:
    """As Python's own grammar reads them, in exact fractions."""

    def __init__(self, typed):
        code = re.sub(r"(?<=[0-9)])(?=[xy(])", "*", typed).replace("^", "**")
        chains = re.sub(r"\d+", r"F(\g<0>)", code).split(",")
        self.hold = eval(f"lambda x, y: {' and '.join(chains)}", {"F": Fraction})
        sides = [re.split("[<>]=?", chain) for chain in chains]
        gaps = [f"({left}) - ({right})" for row in sides for left, right in zip(row, row[1:])]
        self.gaps = [eval(f"lambda x, y: {gap}", {"F": Fraction}) for gap in gaps]


def landmarks(value, spread):
    """The whole numbers around the roots and the turning point of a polynomial in t."""
    low, middle, high = (Fraction(value(t)) for t in (-1, 0, 1))
    terms = (high + low) / 2 - middle, (high - low) / 2, middle
    a, b, c = (int(term * math.lcm(*(n.denominator for n in terms))) for term in terms)
    root = math.isqrt(max(b * b - 4 * a * c, 0))
    marks = [(r - b) // (2 * a) for r in (-root, 0, root)] if a else [-c // b] if b else []
    return {mark + offset for mark in marks for offset in range(-spread, spread + 1)}


def runs_of(formula, conditions):
    """Nothing changes between landmarks, so this scans just those."""
    near = [landmarks(lambda t: gap(*formula(t)), 3) for gap in conditions.gaps]
    marks, runs, was_in = sorted({0}.union(*near)), [], False
    for t in marks:
        is_in = conditions.hold(*formula(t))
        if is_in and not was_in:
            runs.append([t if t != marks[0] else None, None])
        if is_in:
            runs[-1][1] = t if t != marks[-1] else None
        was_in = is_in
    return runs


def run_text(low, high):
    if low is None:
        return "any t" if high is None else f"t <= {high}"
    if high is None:
        return f"t >= {low}"
    return f"t = {low}" if low == high else f"{low} <= t <= {high}"


def from_formulas(rule, conditions):
    """The count, with any crossing twice; enough of the pairs to list; and the narrowed rule."""
    text, total, pairs = "All solutions, where t is a whole number:\n", 0, []
    for line in rule.splitlines()[1:]:
        formula = function(", ".join(re.match("  x = (.*), y = (.*)", line).groups()), "t")
        runs = runs_of(formula, conditions)
        if runs:
            text += f"{line}, for {' or '.join(run_text(*ends) for ends in runs)}\n"

        sample = set()
        for a, b in (1, 0), (0, 1), (1, 1), (1, -1):
            sample |= landmarks(lambda t: a * formula(t)[0] + b * formula(t)[1], COUNT + 2)
        for low, high in runs:
            size = math.inf if None in (low, high) else high - low + 1
            total += size
            for end in {low, high} - {None}:
                reach = size if size <= 1001 else COUNT
                sample.update(range(end - reach, end + reach + 1))
        pairs += [pair for pair in map(formula, sample) if conditions.hold(*pair)]

    return total, set(pairs), text


def from_recurrence(rule, conditions):
    steps = [function(", ".join(m)) for m in re.findall(r"x' = (.*), y' = (.*)", rule)]
    pairs, is_endless = set(), False
    for start in pairs_after("All solutions come from", rule):
        found = set()
        for step in steps:
            chain = [start]
            while len(chain) < COUNT + 3 or rank(chain[-1])[0] < FAR:
                chain.append(step(*chain[-1]))
            found.update(pair for pair in chain if conditions.hold(*pair))
            is_endless |= chain[-1] in found
        if not found:
            rule = rule.replace(f"  {start}\n", "")
        pairs |= found

    rule += "Keep only the pairs that meet the conditions.\n"
    return math.inf if is_endless else len(pairs), pairs, rule


def crossing(a, b, c, d, e, f):
    """The whole pair at which an equation's two lines cross, in a list of one or none."""
    if b * b == 4 * a * c:
        return []
    x, y = (Fraction(top, b * b - 4 * a * c) for top in (2 * c * d - b * e, 2 * a * e - b * d))
    is_on_it = a * x * x + b * x * y + c * y * y + d * x + e * y + f == 0
    return [(x, y)] if is_on_it and x.denominator == y.denominator == 1 else []


def listing(title, pairs):
    return f"{title}, as (x, y):\n" + "".join(f"  {pair}\n" for pair in pairs)


def expected_conclusion(coefficients, plain, conditions):
    """Also returns the narrowed rule, if there is one."""
    if plain.startswith("No solutions"):
        return plain, None

    if plain.startswith("Exactly"):
        pairs = [pair for pair in pairs_after("Exactly", plain) if conditions.hold(*pair)]
        kind, total, rule = "search", len(pairs), None
    elif "inverse" in plain:
        kind = "recurrence"
        total, pairs, rule = from_recurrence(plain[plain.index("All solutions") :], conditions)
    else:
        kind = "formulas"
        total, pairs, rule = from_formulas(plain[plain.index("All solutions") :], conditions)
        total -= sum(conditions.hold(*pair) for pair in crossing(*coefficients))

    pairs = sorted(pairs, key=rank)
    if total == 0:
        seen[kind, "none"] += 1
        return NONE, rule
    if rule is None or total <= 1000:
        seen[kind, "listed"] += 1
        return listing(f"Exactly {total:,} solution{'s' * (total > 1)}", pairs), rule

    seen[kind, "endless" if total == math.inf else "counted"] += 1
    verdict = "Infinitely many" if total == math.inf else f"Exactly {total}"
    return f"{verdict} solutions.\n" + listing(f"The smallest {COUNT}", pairs[:COUNT]) + rule, rule


def check_limits(equation, options, full, rule, is_solution):
    """Closes in on the least limit that's enough. What's shown below it still has to qualify."""
    too_low, enough = -1, DEFAULT_LIMIT
    while enough - too_low > 1:
        limit = max(too_low + 1, math.isqrt(max(too_low, 0) * enough))
        code, output = run(equation, *options, "--limit", str(limit))
        if code != 3:
            assert (code, output) == (0, full)
            enough = limit
            continue

        too_low = limit
        headline, rest = output.split("\n\n")[1].split("\n", 1)
        assert headline.startswith("Incomplete: the work limit was reached")
        if "while listing" in headline:
            assert rest == rule
        else:
            assert re.fullmatch(r"(Found so far, as .*:\n(  \(-?\d+, -?\d+\)\n)+)?", rest)
            assert all(is_solution(*pair) for pair in pairs_after("Found so far", rest))


def check(coefficients, chains, with_limits=False):
    equation = "{}x^2 + {}xy + {}y^2 + {}x + {}y + {} = 0".format(*coefficients)
    typed = ", ".join(chains)
    options = [word for chain in chains for word in ("--where", chain)]
    conditions, value = Conditions(typed), function(equation[:-4])
    code, plain = run(equation)
    assert code == 0

    working, conclusion = plain.split("\n\n")
    conclusion, rule = expected_conclusion(coefficients, conclusion, conditions)
    expected = f"{working}\n\n{conclusion}".replace("\n", f"\nWhere: {typed}\n", 1)
    try:
        assert run(equation, *options) == (0, expected)
        if with_limits:
            check_limits(
                equation, options, expected, rule, lambda *p: value(*p) == 0 and conditions.hold(*p)
            )
    except AssertionError:
        print(f"wrong answer for {equation} where {typed}. Expected:\n{expected[:3000]}")
        raise


def drawn_chain(coefficients, planted, rng):
    """Near, far, through a solution, or all but parallel to an asymptote or an axis."""
    (a, b, c, _, _, _), (x, y) = coefficients, planted
    p, q, m = rng.randint(-4, 4), rng.randint(-4, 4), rng.choice([-3, 1, 2, 7])
    side = rng.choice(["x", "y", "x + y", f"({p}x - {q}y)/{m}"])
    bound = rng.choice(["0", "7/2", "40", "600", "10^4", "10^12", "10^50"])
    below, sign = rng.choice(["<", "<="]), rng.choice(["<", "<=", ">", ">="])
    scale = 10 ** rng.choice([0, 2, 9, 30])
    root = rng.choice([-1, 1]) * math.isqrt(abs(b * b - 4 * a * c) * scale**2)
    return rng.choice([
        f"{side} {sign} {rng.choice(['', '-'])}{bound}",
        f"-{bound} {below} {side} {below} {bound}",
        f"0 {below} {side} {below} {bound}",
        f"{p}(x - {x})/{m} {sign} {q}(y - {y})",
        f"{2 * a}x + {b}y {sign} {root}y/{scale} + {p}",
    ])


def main(seed=1, rounds=40):
    rng = random.Random(seed)
    for round_number in range(rounds):
        size = rng.choice([2, 5, 12])
        for a, b, c, d, e in shapes(lambda: rng.randint(-size, size)):
            x, y = rng.randint(-30, 30), rng.randint(-30, 30)
            coefficients = a, b, c, d, e, -(a * x * x + b * x * y + c * y * y + d * x + e * y)
            for number in (1, 2, 3) if any(coefficients) else ():
                chains = [drawn_chain(coefficients, (x, y), rng) for _ in range(number)]
                check(coefficients, chains, with_limits=number == 2 and round_number % 4 == 0)

    # Chance seldom gives these: over 1,000 pairs on chains, and a crossing among too many to list.
    check((1, -1, -1, 0, 0, -11 * 19), ["-10^60 < x < 10^60"], with_limits=True)
    check((1, 0, -1, -2, 4, -3), ["-10^60 < x < 10^60"])
    kinds = ["search", "formulas", "recurrence"]
    assert all(seen[kind, "none"] and seen[kind, "listed"] for kind in kinds), seen
    assert all(seen[kind, "counted"] and seen[kind, "endless"] for kind in kinds[1:]), seen


if __name__ == "__main__":
    main(*map(int, sys.argv[1:]))
