#!/usr/bin/env python3
"""Works out what --where should print from the answer without it, which printed_answers.py checks.

Usage: printed_conditions.py [SEED [ROUNDS]], with the program's path in PROGRAM.
"""
import random
import sys

sys.dont_write_bytecode = True
from support.drawing import drawn_chain, shapes, through
from support.model import Conditions, expected_conclusion, seen
from support.program import check_limits, run
from support.reading import function


def check(coefficients, chains, with_limits=False):
    equation = "{}x^2 + {}xy + {}y^2 + {}x + {}y + {} = 0".format(*coefficients)
    typed = ", ".join(chains)
    options = [word for chain in chains for word in ("--where", chain)]
    conditions, value = Conditions(typed), function(equation[:-4])
    code, plain = run(equation)
    assert code == 0

    working, conclusion = plain.split("\n\n")
    conclusion, rule = expected_conclusion(coefficients, conclusion, conditions)
    expected = f"{working}\n\n{conclusion}".replace("\n", f"\nWhere: {typed}\n", 1)
    try:
        assert run(equation, *options) == (0, expected)
        if with_limits:
            check_limits(
                equation, options, expected, rule, lambda *p: value(*p) == 0 and conditions.hold(*p)
            )
    except AssertionError:
        print(f"wrong answer for {equation} where {typed}. Expected:\n{expected[:3000]}")
        raise


def main(seed=1, rounds=40):
    rng = random.Random(seed)
    for round_number in range(rounds):
        size = rng.choice([2, 5, 12])
        for shape in shapes(lambda: rng.randint(-size, size)):
            planted = rng.randint(-30, 30), rng.randint(-30, 30)
            coefficients = through(shape, planted)
            for number in (1, 2, 3) if any(coefficients) else ():
                chains = [drawn_chain(coefficients, planted, rng) for _ in range(number)]
                check(coefficients, chains, with_limits=number == 2 and round_number % 4 == 0)

    # Chance seldom gives these: over 1,000 pairs on chains, and a crossing among too many to list.
    check((1, -1, -1, 0, 0, -11 * 19), ["-10^60 < x < 10^60"], with_limits=True)
    check((1, 0, -1, -2, 4, -3), ["-10^60 < x < 10^60"])
    kinds = ["search", "formulas", "recurrence"]
    assert all(seen[kind, "none"] and seen[kind, "listed"] for kind in kinds), seen
    assert all(seen[kind, "counted"] and seen[kind, "endless"] for kind in kinds[1:]), seen


if __name__ == "__main__":
    main(*map(int, sys.argv[1:]))
