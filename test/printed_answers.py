#!/usr/bin/env python3
"""Takes what the built program prints at its word, and checks it with Python's own arithmetic.

Usage: printed_answers.py [SEED [ROUNDS]], with the program's path in PROGRAM.
"""
import math
import random
import re
import string
import sys

sys.dont_write_bytecode = True
from support.drawing import shapes, through
from support.program import COUNT, check_limits, run
from support.reading import formulas_in, function, pairs_after, rank, rule_in, starts_in, steps_in
from support.reading import typed_difference

REACH = 1500  # The plain search tries every x up to this size.
ALPHABETS = ["xy", "jktxy", string.ascii_lowercase]  # A formula's own letter is t, k or j.
seen = set()  # Each kind of incomplete answer has to turn up.


def disguised(coefficients, letters, rng):
    """The same equation as a person might type it, with brackets, fractions and two sides."""
    (a, b, c, d, e, f), (x, y) = coefficients, letters
    h, k, m = rng.randint(-9, 9), rng.randint(-9, 9), rng.choice([2, 12, 10**30 + 7])
    left = rng.choice([
        f"{a}{x}^2 + {b}{x}{y} + {c}{y}^2 + {d}{x} + {e}{y} + {f}",
        f"{y}({c}{y} + {b}{x} + {e}) − {-f} + {x}*({d} - {-a}{x})",
        f"{a}({x} - {h})² + ({b}{x} + {c}{y}) {y} + {d + 2 * a * h}{x} + {e}{y} - {a * h * h - f}",
        f"{f} + {y}**2*{c * m}/{m} + {a}{x}{x} + ({y}/2 + {d}/2)*2{x}"
        + f" + {b - 1}{y}{x} + {y}*{e}",
    ])
    extra = rng.choice([f"({x} + {h})({y} - {k})", f"-({h}{y} - {x}/3)^2", f"{m}^2{x}/{k or 1}"])
    return rng.choice([
        f"{left} = 0",
        f"0={left}",
        f"({left})/{m} + {extra} = {extra}",
        f"{extra} = {extra} - -{m}/6({left})",
    ])


def in_x_and_y(output, letters):
    """Renames the unknowns and the formulas' parameter, wherever they stand as letters."""
    parameter = re.search(r"where (\w) is any", output)
    names = dict(zip(letters, "xy"))
    if parameter:
        assert parameter[1] not in names
        names[parameter[1]] = "t"

    def renamed(match):
        return match[0].translate(str.maketrans(names))

    # Only the equations, the formulas and the substitutions are read back.
    places = [r"(?<=^Equation: ).*", r"^  .*", r"(?<=as )\(.*"]
    places += [r"(?<=^Divide by ).*", r"(?<=satisfy ).*= 0"]
    places += [r"(?<=[XU] = ).*?(?= and )", r"(?<=[YV] = )[^:\n]*(?=:)"]
    return re.sub("|".join(places), renamed, output, flags=re.M)


def whole_roots(a, b, c):
    """Of at^2 + bt + c. If that's always zero, these are a sample."""
    if a == 0:
        return ([-c // b] if c % b == 0 else []) if b else range(-9, 10) if c == 0 else []
    square = b * b - 4 * a * c
    root = math.isqrt(max(square, 0))
    tops = [-b - root, -b + root] if root * root == square else []
    return [top // (2 * a) for top in tops if top % (2 * a) == 0]


def is_multiple(old, new):
    """Whether one quadratic is the other times a number that isn't zero."""
    values = [(old(x, y), new(x, y)) for x in (-1, 0, 2) for y in (-3, 0, 1)]
    old_scale, new_scale = max(values, key=lambda both: abs(both[0]))
    return new_scale and all(was * new_scale == now * old_scale for was, now in values)


def check_substitutions(value, output):
    """Each new equation has to be the old one times a number that isn't zero."""
    pattern = r"with (\w) = (.*) and (\w) = (.*): (.*) = (.*)\."
    first_line = ("x", "x", "y", "y", re.match("Equation: (.*) = 0", output)[1], "0")
    for first, x_form, second, y_form, left, right in [first_line, *re.findall(pattern, output)]:
        new = function(f"{left} - ({right})", f"{first}, {second}")
        unknowns = function(f"{x_form}, {y_form}")
        assert is_multiple(value, lambda x, y: new(*unknowns(x, y)))


def check_unit(printed):
    """As (t + u sqrt(d))/2, it has norm 1, and a plain scan finds no smaller one that has."""
    t, u, d = re.match(r"\(?(\d+) \+ (?:(\d+) )?sqrt\((\d+)\)", printed).groups("1")
    scale = 1 if printed.endswith("/2") else 2
    t, u, d = scale * int(t), scale * int(u), int(d)
    assert u > 0 and t * t - d * u * u == 4
    assert not any(whole_roots(1, 0, -d * lower * lower - 4) for lower in range(1, min(u, REACH)))


def check_working(value, output):
    """What the working says of the numbers that it meets on the way has to be true too."""
    equation = function(re.match("Equation: (.*) = 0", output)[1])
    if found := re.search(r"Divide by (\d+): (.*) = 0", output):
        typed, equation = equation, function(found[2])
        assert is_multiple(value, equation)
        assert all(typed(x, 1) == int(found[1]) * equation(x, 1) for x in range(3))
    if found := re.search(r"The discriminant is (-?\d+)", output):
        a = (equation(1, 0) + equation(-1, 0)) // 2 - equation(0, 0)
        b = equation(1, 1) - equation(1, 0) - equation(0, 1) + equation(0, 0)
        c = (equation(0, 1) + equation(0, -1)) // 2 - equation(0, 0)
        assert int(found[1]) == b * b - 4 * a * c
    if found := re.search(r": (.*) = (\d+)\.\nNo square is negative, so \|Y\| <= (\d+)", output):
        left, n, bound = function(found[1], "X, Y"), int(found[2]), int(found[3])
        assert left(0, bound) <= n < left(0, bound + 1)
    if found := re.search(r"only if (.*) is a multiple of (\d+)\.\nThat's so when (.*)", output):
        in_x, m = function(found[1], "X"), int(found[2])
        cases = [(int(r), int(k)) for r, k in re.findall(r"(\d+) mod (\d+)", found[3])]
        assert all((in_x(x) % m == 0) == any(x % k == r for r, k in cases) for x in range(m))
    if "unit" in output:
        check_unit(re.search(r"the least unit of norm 1, (.*)\.", output)[1])


def check_obstruction(coefficients, output):
    """The reason that's printed has to be true as it stands, and not just the verdict."""
    why = re.search(r"Obstruction: (.*)\.", output)[1]
    value = function(re.match("Equation: (.*) = 0", output)[1])
    square = re.search(r"Complete the squares?, with .*: (.*) = (.*)\.", output)
    if found := re.fullmatch(r"(\d+) divides every term but the constant", why):
        remainders = {value(x, y) % int(found[1]) for x in range(3) for y in range(3)}
        assert len(remainders) == 1 and 0 not in remainders
    elif found := re.fullmatch(r"no remainders mod (\d+) satisfy (.*) = 0", why):
        m, named = int(found[1]), function(found[2])
        assert is_multiple(value, named)
        assert all(named(x, y) % m for x in range(m) for y in range(m))
    elif found := re.fullmatch(r"(.*) is never a multiple of (\d+)", why):
        in_x, m, left = function(found[1], "X"), int(found[2]), function(square[1], "X, Y")
        assert all(in_x(x) == left(x, 0) and abs(left(x, 1) - in_x(x)) == m for x in range(3))
        assert all(in_x(x) % m for x in range(m))
    elif found := re.fullmatch(r"(.*) has no whole root", why):
        low, middle, high = (function(found[1], "X")(x) for x in (-1, 0, 1))
        assert found[1] == square[1]
        assert not whole_roots((high + low) // 2 - middle, (high - low) // 2, middle)
    elif why == "a sum of squares can't be negative":
        assert "-" not in square[1] and int(square[2]) < 0
    elif why != "no line has a whole point":
        assert why == f"{value(0, 0)} isn't 0" and not any(coefficients[:5])


def formula_gives(formula, pair):
    for axis in (0, 1):
        low, middle, high = (formula(t)[axis] for t in (-1, 0, 1))
        roots = whole_roots((high + low) // 2 - middle, (high - low) // 2, middle - pair[axis])
        if any(formula(t) == pair for t in roots):
            return True
    return False


def check(equation, letters, coefficients, planted, with_limits):
    """The coefficients only guide the plain search. What counts is the equation as it's typed."""
    a, b, c, d, e, f = coefficients
    value = typed_difference(*equation.split("="), letters)
    code, output = run(equation)
    assert code == 0 and "Incomplete" not in output
    if with_limits:
        seen.update(check_limits(equation, [], output, rule_in(output), lambda p: value(*p) == 0))

    output = in_x_and_y(output, letters)
    assert all(names == "(x, y)" for names in re.findall(r", as (.*):", output))
    if not any(coefficients):
        assert "Every pair" in output
        return

    check_substitutions(value, output)
    check_working(value, output)
    known = set(planted)
    for x in range(-REACH, REACH + 1):
        known.update((x, y) for y in whole_roots(c, b * x + e, a * x * x + d * x + f))

    listed = pairs_after("(?:Exactly|The smallest)", output)
    assert listed == sorted(set(listed), key=rank)
    assert all(value(*pair) == 0 for pair in listed)
    assert bool(listed) != ("No solutions" in output)
    if "Obstruction" in output:
        check_obstruction(coefficients, output)
    elif listed:
        size = re.search(r"^(?:Exactly|The smallest) ([\d,]+)", output, re.M)[1]
        assert int(size.replace(",", "")) == len(listed)

    if "Infinitely many" not in output:
        assert known <= set(listed)
        return

    assert len(listed) == COUNT
    assert all(pair in listed for pair in known if rank(pair) < rank(listed[-1]))
    known.update(listed)

    formulas = formulas_in(output)
    assert all(value(*formula(t)) == 0 for formula in formulas for t in range(-3, 4))

    reached = set()
    steps = steps_in(output)
    for step, inverse in zip(steps, reversed(steps)):
        for pair in starts_in(output):
            far = 10**12 * max(rank(p)[0] for p in known | {pair})
            while rank(pair)[0] <= far:
                assert value(*pair) == 0
                assert step(*pair) != pair and inverse(*step(*pair)) == pair
                reached.add(pair)
                pair = step(*pair)

    assert all(p in reached or any(formula_gives(g, p) for g in formulas) for p in known)


def main(seed=1, rounds=40):
    rng, typing = random.Random(seed), random.Random(f"typing {seed}")
    for round_number in range(rounds):
        size = rng.choice([2, 5, 12, 30])
        for shape in shapes(lambda: rng.randint(-size, size)):
            spread = rng.choice([3, 100, 5000])
            pair = rng.randint(-spread, spread), rng.randint(-spread, spread)
            constant = rng.randint(-size * size, size * size)
            for curve, planted in (through(shape, pair), [pair]), ((*shape, constant), []):
                letters = sorted(typing.sample(typing.choice(ALPHABETS), 2))
                common = typing.choice([1, 1, 6, 60])  # Chance seldom gives all six a factor.
                coefficients = [common * n for n in curve]
                equation = disguised(coefficients, letters, typing)
                try:
                    check(equation, letters, coefficients, planted, round_number % 4 == 0)
                except AssertionError:
                    print(f"wrong answer for {equation}")
                    raise

    assert seen == {"nothing", "some pairs", "formulas", "recurrence"}, seen


if __name__ == "__main__":
    main(*map(int, sys.argv[1:]))
