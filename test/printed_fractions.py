#!/usr/bin/env python3
"""Multiplies random fractions through as the README says, and works out what should be printed.

That starts from the answer to the multiplied-out equation, which printed_answers.py checks.

Usage: printed_fractions.py [SEED [ROUNDS]], with the program's path in PROGRAM.
"""
import collections
import math
import random
import re
import sys
from fractions import Fraction

sys.dont_write_bytecode = True
from support.drawing import drawn_chain, shapes, through
from support.model import Puzzle, check_puzzle
from support.program import launch, run
from support.reading import starts_in

# A polynomial maps the powers of x and y to their coefficient, which isn't zero.
POWERS = [(2, 0), (1, 1), (0, 2), (1, 0), (0, 1), (0, 0)]
seen = set()  # The cases that have turned up. `main` ends with those that have to.


def polynomial(*coefficients):
    return {power: n for power, n in zip(POWERS[-len(coefficients) :], coefficients) if n}


def plus(*parts):
    powers = {power for part in parts for power in part}
    return {p: n for p in powers if (n := sum(part.get(p, 0) for part in parts))}


def times(first, *others):
    for other in others:
        pairs = [(one, two) for one in first.items() for two in other.items()]
        first = plus(*({(i + k, j + l): m * n} for ((i, j), m), ((k, l), n) in pairs))
    return first


def written(terms):
    names = dict(zip(POWERS, ["x^2", "xy", "y^2", "x", "y", ""]))
    text = " + ".join(f"{terms[power]}{names[power]}" for power in POWERS if power in terms)
    return re.sub(r"\b1(?=[xy])", "", text).replace("+ -", "- ") or "0"


def content(divisor):
    return math.gcd(*divisor) * (1 if divisor > (0, 0, 0) else -1)


def primitive(divisor):
    return tuple(n // content(divisor) for n in divisor)


def multiplied_through(terms):
    """Each term is a numerator and its divisors. The result is None if a degree is above two."""
    common = collections.Counter()
    for _, divisors in terms:
        common |= collections.Counter(map(primitive, divisors))

    parts = []
    for numerator, divisors in terms:
        missing = common - collections.Counter(map(primitive, divisors))
        scale = polynomial(Fraction(1, math.prod(map(content, divisors))))
        parts.append(times(numerator, scale, *(polynomial(*d) for d in missing.elements())))
    if sum(common.values()) > 2 or any(sum(power) > 2 for part in parts for power in part):
        return None

    total = plus(*parts)
    scale = math.lcm(*(n.denominator for n in total.values()))
    return [int(total.get(power, 0) * scale) for power in POWERS]


def typed(terms, rng):
    """Some of the terms move to the right. Their order stays."""

    def side(part, sign):
        tops = [f"({written(times(top, polynomial(sign)))})" for top, _ in part]
        bottoms = ["".join(f"/({written(polynomial(*d))})" for d in below) for _, below in part]
        return " + ".join(map(str.__add__, tops, bottoms)) or "0"

    at = rng.randint(0, len(terms))
    return f"{side(terms[:at], 1)} = {side(terms[at:], -1)}"


def check_refusal(equation):
    result = launch(equation)
    assert (result.returncode, result.stdout) == (2, ""), equation
    assert re.fullmatch(r"conic: column \d+: .* degree above two.*\n", result.stderr)
    seen.add("refused")


def divisors_of(terms):
    """Each one once, in the order that they're typed, and written as they're printed."""
    divisors = [primitive(divisor) for _, below in terms for divisor in below]
    return [written(polynomial(*divisor)) for divisor in dict.fromkeys(divisors)]


def check(terms, chains, rng, with_limits):
    equation, curve = typed(terms, rng), multiplied_through(terms)
    if curve is None:
        check_refusal(equation)
        return
    if not any(curve):
        assert "\n\nEvery pair of whole numbers " in run(equation)[1], equation
        return

    puzzle = Puzzle(equation, curve, chains, divisors_of(terms))
    plain, expected = check_puzzle(puzzle, f"{written(polynomial(*curve))} = 0", with_limits)
    if not chains:
        seen.add((expected.method, "as usual" if expected.conclusion == plain else "poles"))
    if expected.method == "recurrence" and set(starts_in(expected.rule)) - set(starts_in(plain)):
        seen.add(("moved start", "named" if "!= 0" in expected.rule else "not named"))


def drawn_divisor(planted, rng):
    """Half of them are zero at the planted pair."""
    a, b = rng.choice([(1, 0), (0, 1), (rng.randint(-3, 3), rng.choice([-2, -1, 1, 3]))])
    c = rng.choice([-a * planted[0] - b * planted[1], rng.randint(-5, 5)])
    return a, b, c


def as_fractions(curve, divisors, rng):
    """Terms that add up to the curve's polynomial, over some multiple of the divisors' product."""
    terms = []
    for _ in range(rng.randint(1, 3)):
        at = rng.randint(0, len(divisors))
        rng.shuffle(divisors)
        top = polynomial(*(rng.randint(-4, 4) for _ in range([6, 3, 1][at])))
        curve = plus(curve, times(top, polynomial(-1), *(polynomial(*d) for d in divisors[:at])))
        terms.append((top, divisors[at:]))

    def disguised(top, below):
        scales = [rng.choice([1, 1, -1, 2, -6]) for _ in below]
        below = [tuple(k * n for n in d) for k, d in zip(scales, below)]
        return times(top, polynomial(math.prod(scales))), below

    return [disguised(*term) for term in [*terms, (curve, divisors)]]


def main(seed=1, rounds=25):
    rng = random.Random(seed)
    for round_number in range(rounds):
        size = rng.choice([2, 5, 12])
        for shape in shapes(lambda: rng.randint(-size, size)):
            planted = rng.randint(-9, 9), rng.randint(-9, 9)
            curve = through(shape, planted)
            for chains in [], [drawn_chain(curve, planted, rng)]:
                divisors = [drawn_divisor(planted, rng) for _ in range(rng.randint(1, 2))]
                terms = as_fractions(polynomial(*curve), divisors, rng)
                check(terms, chains, rng, with_limits=round_number % 8 == 0)

            # Terms that aren't made to fit. The first has a divisor that cancels.
            pool = [drawn_divisor(planted, rng) for _ in range(3)]
            a, _, _, d, e = shape
            terms = [(times(polynomial(*pool[0]), polynomial(d, e, a)), pool[:1])]
            for _ in range(rng.randint(1, 2)):
                top = polynomial(*(rng.randint(-2, 2) for _ in range(rng.choice([1, 1, 3]))))
                terms.append((top, rng.choices(pool, [6, 1, 1], k=rng.choice([0, 0, 1, 2]))))
            check(terms, [], rng, with_limits=False)

    assert {"refused", ("moved start", "named"), ("moved start", "not named")} <= seen, seen
    for method in "search", "formulas", "recurrence":
        assert {(method, "poles"), (method, "as usual")} <= seen, seen


if __name__ == "__main__":
    main(*map(int, sys.argv[1:]))
