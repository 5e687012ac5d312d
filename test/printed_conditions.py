#!/usr/bin/env python3
"""Works out what --where should print from the answer without it, which printed_answers.py checks.

Usage: printed_conditions.py [SEED [ROUNDS]], with the program's path in PROGRAM.
"""
import random
import sys

sys.dont_write_bytecode = True
from support.drawing import drawn_chain, shapes, through
from support.model import Puzzle, check_puzzle

seen = set()  # Each method has to turn up with each verdict that it can have.


def check(coefficients, chains, with_limits=False):
    equation = "{}x^2 + {}xy + {}y^2 + {}x + {}y + {} = 0".format(*coefficients)
    _, expected = check_puzzle(Puzzle(equation, coefficients, chains), equation, with_limits)
    seen.add((expected.method, expected.verdict))


def main(seed=1, rounds=40):
    rng = random.Random(seed)
    for round_number in range(rounds):
        size = rng.choice([2, 5, 12])
        for shape in shapes(lambda: rng.randint(-size, size)):
            planted = rng.randint(-30, 30), rng.randint(-30, 30)
            coefficients = through(shape, planted)
            for number in (1, 2, 3) if any(coefficients) else ():
                chains = [drawn_chain(coefficients, planted, rng) for _ in range(number)]
                check(coefficients, chains, with_limits=number == 2 and round_number % 4 == 0)

    # Chance seldom gives these: over 1,000 pairs on chains, and a crossing among too many to list.
    check((1, -1, -1, 0, 0, -11 * 19), ["-10^60 < x < 10^60"], with_limits=True)
    check((1, 0, -1, -2, 4, -3), ["-10^60 < x < 10^60"])
    for method in "search", "formulas", "recurrence":
        verdicts = ["none", "listed"] + ([] if method == "search" else ["counted", "endless"])
        assert all((method, verdict) in seen for verdict in verdicts), seen


if __name__ == "__main__":
    main(*map(int, sys.argv[1:]))
