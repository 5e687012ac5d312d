#!/usr/bin/env python3
"""Multiplies random fractions through as the README says, and works out what should be printed.

That starts from the answer to the multiplied-out equation, which printed_answers.py checks.

Usage: printed_fractions.py [SEED [ROUNDS]], with the program's path in PROGRAM.
"""
import collections
import math
import random
import re
import sys
from fractions import Fraction

sys.dont_write_bytecode = True
from support.drawing import drawn_chain, shapes, through
from support.model import NONE, Conditions, expected_conclusion, listing
from support.program import check_limits, launch, run
from support.reading import function, pairs_after, starts_in, steps_in, typed_difference

# A polynomial maps the powers of x and y to their coefficient, which isn't zero.
POWERS = [(2, 0), (1, 1), (0, 2), (1, 0), (0, 1), (0, 0)]
KEEP = "Keep only the pairs that meet the conditions.\n"
ALL_POLES = "No solutions. Completed search: a divisor is zero at every pair that's left.\n"
seen = collections.Counter()


def polynomial(*coefficients):
    return {power: n for power, n in zip(POWERS[-len(coefficients) :], coefficients) if n}


def plus(*parts):
    powers = {power for part in parts for power in part}
    return {p: n for p in powers if (n := sum(part.get(p, 0) for part in parts))}


def times(first, *others):
    for other in others:
        pairs = [(one, two) for one in first.items() for two in other.items()]
        first = plus(*({(i + k, j + l): m * n} for ((i, j), m), ((k, l), n) in pairs))
    return first


def written(terms):
    names = dict(zip(POWERS, ["x^2", "xy", "y^2", "x", "y", ""]))
    text = " + ".join(f"{terms[power]}{names[power]}" for power in POWERS if power in terms)
    return re.sub(r"\b1(?=[xy])", "", text).replace("+ -", "- ") or "0"


def content(divisor):
    return math.gcd(*divisor) * (1 if divisor > (0, 0, 0) else -1)


def primitive(divisor):
    return tuple(n // content(divisor) for n in divisor)


def multiplied_through(terms):
    """Each term is a numerator and its divisors. The result is None if a degree is above two."""
    common = collections.Counter()
    for _, divisors in terms:
        common |= collections.Counter(map(primitive, divisors))

    parts = []
    for numerator, divisors in terms:
        missing = common - collections.Counter(map(primitive, divisors))
        scale = polynomial(Fraction(1, math.prod(map(content, divisors))))
        parts.append(times(numerator, scale, *(polynomial(*d) for d in missing.elements())))
    if sum(common.values()) > 2 or any(sum(power) > 2 for part in parts for power in part):
        return None

    total = plus(*parts)
    scale = math.lcm(*(n.denominator for n in total.values()))
    return [int(total.get(power, 0) * scale) for power in POWERS]


def typed(terms, rng):
    """Some of the terms move to the right. Their order stays."""

    def side(part, sign):
        tops = [f"({written(times(top, polynomial(sign)))})" for top, _ in part]
        bottoms = ["".join(f"/({written(polynomial(*d))})" for d in below) for _, below in part]
        return " + ".join(map(str.__add__, tops, bottoms)) or "0"

    at = rng.randint(0, len(terms))
    return f"{side(terms[:at], 1)} = {side(terms[at:], -1)}"


def has_value(equation, pair):
    try:
        equation(*pair)
    except ZeroDivisionError:
        return False
    return True


def zero_on_chains(plain, divisors, is_allowed):
    """The divisors that are zero at an allowed pair of a recurrence. None is far along a chain."""
    pairs = set(starts_in(plain))
    for step in steps_in(plain):
        for _ in range(20):
            pairs |= {step(*pair) for pair in pairs if abs(pair[0]) < 10**30}
    return [d for d in divisors if any(function(d)(*p) == 0 and is_allowed(*p) for p in pairs)]


def with_defined_starts(text, value):
    """Each start goes forward by the printed step until the typed equation has a value there."""
    if not text or "inverse" not in text:
        return text
    step = steps_in(text)[0]
    starts = starts_in(text)
    moved = starts
    while not all(has_value(value, pair) for pair in moved):
        moved = [pair if has_value(value, pair) else step(*pair) for pair in moved]
    assert all(value(*pair) == 0 for pair in moved)
    seen["moved start", "!= 0" in text] += moved != starts
    title = "All solutions come from these starts"
    return text.replace(listing(title, starts), listing(title, moved))


def reworded(text, where, named):
    """What's printed under --where, as it reads with divisors."""
    if text and named:
        text = text.replace(KEEP, f"{KEEP}Keep only the pairs with {' and '.join(named)}.\n")
    if not text or where:
        return text
    if set(re.findall(", for (.*)", text)) == {"any t"}:
        text = text.replace(", for any t", "").replace("t is a whole", "t is any whole")
    return text.replace(KEEP, "").replace(NONE, ALL_POLES)


def check(terms, where, rng, with_limits):
    equation, coefficients = typed(terms, rng), multiplied_through(terms)
    if coefficients is None:
        result = launch(equation)
        assert (result.returncode, result.stdout) == (2, ""), equation
        assert re.fullmatch(r"conic: column \d+: .* degree above two.*\n", result.stderr)
        seen["refused"] += 1
        return
    if not any(coefficients):
        assert "\n\nEvery pair of whole numbers " in run(equation)[1], equation
        return

    value, given = typed_difference(*equation.split("=")), Conditions(where or "0 < 1")
    divisors = [primitive(d) for _, below in terms for d in below]
    divisors = [written(polynomial(*d)) for d in dict.fromkeys(divisors)]
    conditions = Conditions(where or "0 < 1")
    conditions.gaps += map(function, divisors)
    conditions.hold = lambda *pair: given.hold(*pair) and has_value(value, pair)

    code, plain = run(f"{written(polynomial(*coefficients))} = 0")
    assert code == 0
    working, plain = plain.split("\n\n")
    named = [f"{d} != 0" for d in zero_on_chains(plain, divisors, given.hold)]
    both = expected_conclusion(coefficients, plain, conditions)
    conclusion, rule = (with_defined_starts(reworded(text, where, named), value) for text in both)
    expected = f"{working}\n\n{conclusion}"
    if where:
        expected = expected.replace("\n", f"\nWhere: {where}\n", 1)
    else:
        kind = "recurrence" if "inverse" in plain else "formulas" if "All" in plain else "search"
        seen[kind, "as usual" if conclusion == plain else "poles"] += 1

    def is_solution(*pair):
        return conditions.hold(*pair) and value(*pair) == 0

    options = ["--where", where] if where else []
    try:
        assert run(equation, *options) == (0, expected)
        assert all(is_solution(*p) for p in pairs_after("(?:Exactly|The smallest)", expected))
        if with_limits:
            check_limits(equation, options, expected, rule, is_solution)
    except AssertionError:
        print(f"wrong answer for {equation} where {where}. Expected:\n{expected[:3000]}")
        raise


def drawn_divisor(planted, rng):
    """Half of them are zero at the planted pair."""
    a, b = rng.choice([(1, 0), (0, 1), (rng.randint(-3, 3), rng.choice([-2, -1, 1, 3]))])
    c = rng.choice([-a * planted[0] - b * planted[1], rng.randint(-5, 5)])
    return a, b, c


def as_fractions(curve, divisors, rng):
    """Terms that add up to the curve's polynomial, over some multiple of the divisors' product."""
    terms = []
    for _ in range(rng.randint(1, 3)):
        at = rng.randint(0, len(divisors))
        rng.shuffle(divisors)
        top = polynomial(*(rng.randint(-4, 4) for _ in range([6, 3, 1][at])))
        curve = plus(curve, times(top, polynomial(-1), *(polynomial(*d) for d in divisors[:at])))
        terms.append((top, divisors[at:]))

    def disguised(top, below):
        scales = [rng.choice([1, 1, -1, 2, -6]) for _ in below]
        below = [tuple(k * n for n in d) for k, d in zip(scales, below)]
        return times(top, polynomial(math.prod(scales))), below

    return [disguised(*term) for term in [*terms, (curve, divisors)]]


def main(seed=1, rounds=25):
    rng = random.Random(seed)
    for round_number in range(rounds):
        size = rng.choice([2, 5, 12])
        for shape in shapes(lambda: rng.randint(-size, size)):
            planted = rng.randint(-9, 9), rng.randint(-9, 9)
            curve = through(shape, planted)
            for where in "", drawn_chain(curve, planted, rng):
                divisors = [drawn_divisor(planted, rng) for _ in range(rng.randint(1, 2))]
                terms = as_fractions(polynomial(*curve), divisors, rng)
                check(terms, where, rng, with_limits=round_number % 8 == 0)

            # Terms that aren't made to fit. The first has a divisor that cancels.
            pool = [drawn_divisor(planted, rng) for _ in range(3)]
            a, _, _, d, e = shape
            terms = [(times(polynomial(*pool[0]), polynomial(d, e, a)), pool[:1])]
            for _ in range(rng.randint(1, 2)):
                top = polynomial(*(rng.randint(-2, 2) for _ in range(rng.choice([1, 1, 3]))))
                terms.append((top, rng.choices(pool, [6, 1, 1], k=rng.choice([0, 0, 1, 2]))))
            check(terms, "", rng, with_limits=False)

    kinds = ["search", "formulas", "recurrence"]
    assert seen["refused"] and all(seen[k, "poles"] and seen[k, "as usual"] for k in kinds), seen
    assert all(seen["moved start", is_named] for is_named in (True, False)), seen


if __name__ == "__main__":
    main(*map(int, sys.argv[1:]))
