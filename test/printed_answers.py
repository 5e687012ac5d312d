#!/usr/bin/env python3
"""Takes what the built program prints at its word, and checks it with Python's own arithmetic.

Usage: printed_answers.py [SEED [ROUNDS]], with the program's path in PROGRAM.
"""
import math
import os
import random
import re
import subprocess
import sys

getattr(sys, "set_int_max_str_digits", lambda _: None)(0)
REACH = 1500  # The plain search tries every x up to this size.
COUNT = 8


def function(printed, letters="x, y"):
    code = re.sub(r"(?<=[0-9A-Za-z])(?=[A-Za-z])", "*", printed).replace("^", "**")
    return eval(f"lambda {letters}: ({code})")


def rank(pair):
    x, y = pair
    return abs(x) + abs(y), abs(x), -x, -y


def whole_roots(a, b, c):
    """Of at^2 + bt + c. If that's always zero, these are a sample."""
    if a == 0:
        return ([-c // b] if c % b == 0 else []) if b else range(-9, 10) if c == 0 else []
    square = b * b - 4 * a * c
    root = math.isqrt(max(square, 0))
    tops = [-b - root, -b + root] if root * root == square else []
    return [top // (2 * a) for top in tops if top % (2 * a) == 0]


def pairs_after(title, output):
    block = re.search(rf"^{title}.*:\n((?:  \(.*\n)*)", output, re.M)
    return [eval(line) for line in block[1].splitlines()] if block else []


def check_substitutions(value, output):
    """Each new equation has to be the old one times a number that isn't zero."""
    points = [(x, y) for x in (-1, 0, 2) for y in (-3, 0, 1)]
    pattern = r"with (\w) = (.*) and (\w) = (.*): (.*) = (.*)\."
    for first, x_form, second, y_form, left, right in re.findall(pattern, output):
        new = function(f"{left} - ({right})", f"{first}, {second}")
        unknowns = function(f"{x_form}, {y_form}")
        values = [(value(*p), new(*unknowns(*p))) for p in points]
        old_scale, new_scale = max(values, key=lambda both: abs(both[0]))
        assert new_scale and all(was * new_scale == now * old_scale for was, now in values)


def formula_gives(formula, pair):
    for axis in (0, 1):
        low, middle, high = (formula(t)[axis] for t in (-1, 0, 1))
        roots = whole_roots((high + low) // 2 - middle, (high - low) // 2, middle - pair[axis])
        if any(formula(t) == pair for t in roots):
            return True
    return False


def check(coefficients, planted):
    a, b, c, d, e, f = coefficients
    typed = f"{a}x^2 + {b}xy + {c}y^2 + {d}x + {e}y + {f}"
    value = function(typed)
    command = [os.environ["PROGRAM"], f"{typed} = 0", "--count", str(COUNT)]
    output = subprocess.run(command, capture_output=True, text=True, check=True).stdout
    if not any(coefficients):
        assert "Every pair" in output
        return

    check_substitutions(value, output)
    known = set(planted)
    for x in range(-REACH, REACH + 1):
        known.update((x, y) for y in whole_roots(c, b * x + e, a * x * x + d * x + f))

    listed = pairs_after("(?:Exactly|The smallest)", output)
    assert listed == sorted(set(listed), key=rank)
    assert all(value(*pair) == 0 for pair in listed)
    assert bool(listed) != ("No solutions" in output)
    if "Infinitely many" not in output:
        assert known <= set(listed)
        return

    assert len(listed) == COUNT
    assert all(pair in listed for pair in known if rank(pair) < rank(listed[-1]))
    known.update(listed)

    formulas = [function(", ".join(m), "t") for m in re.findall(r"  x = (.*), y = (.*)", output)]
    assert all(value(*formula(t)) == 0 for formula in formulas for t in range(-3, 4))

    reached = set()
    for step in (function(", ".join(m)) for m in re.findall(r"x' = (.*), y' = (.*)", output)):
        for pair in pairs_after("All solutions come from", output):
            far = 10**12 * max(rank(p)[0] for p in known | {pair})
            while rank(pair)[0] <= far:
                assert value(*pair) == 0
                reached.add(pair)
                pair = step(*pair)

    assert all(p in reached or any(formula_gives(g, p) for g in formulas) for p in known)


def shapes(draw):
    """The terms with unknowns, for a general conic and for each kind that chance seldom gives."""
    g, p, q, r, s, d, e = (draw() for _ in range(7))
    yield p, q, r, d, e
    yield p, 0, q, d, 0
    yield g * p, g * q, g * r, d, e
    yield p * r, p * s + q * r, q * s, d, e
    yield p * r, p * s + q * r, q * s, d * p + e * r, d * q + e * s
    yield g * p * p, 2 * g * p * q, g * q * q, d, e
    yield g * p * p, 2 * g * p * q, g * q * q, d * p, d * q
    yield 0, q, 0, d, e
    yield 0, 0, 0, d, e


def main(seed=1, rounds=40):
    rng = random.Random(seed)
    for _ in range(rounds):
        size = rng.choice([2, 5, 12, 30])
        for a, b, c, d, e in shapes(lambda: rng.randint(-size, size)):
            spread = rng.choice([3, 100, 5000])
            x, y = rng.randint(-spread, spread), rng.randint(-spread, spread)
            through = -(a * x * x + b * x * y + c * y * y + d * x + e * y)
            for f, planted in (through, [(x, y)]), (rng.randint(-size * size, size * size), []):
                try:
                    check((a, b, c, d, e, f), planted)
                except AssertionError:
                    print(f"wrong answer for the coefficients {a, b, c, d, e, f}")
                    raise


main(*map(int, sys.argv[1:]))
