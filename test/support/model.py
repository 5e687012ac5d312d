"""Works out what a puzzle's answer should be, from the plain answer to its curve.

The plain answer is the one without conditions or divisors, which printed_answers.py checks.
"""
import collections
import math
import re
from fractions import Fraction

from .program import COUNT, check_limits, run
from .reading import formulas_in, function, pairs_after, rank, rule_in, starts_in, steps_in
from .reading import typed_difference, typed_function

FAR = 10**400  # No drawn condition changes its mind about a chain beyond this size.
NONE = "No solutions. Completed search: no solution of the equation meets the conditions.\n"
ALL_POLES = "No solutions. Completed search: a divisor is zero at every pair that's left.\n"

# `method` is search, formulas or recurrence, and `verdict` is none, listed, counted or endless.
# Both are None if the curve itself has no solution. `rule` is the narrowed one, even if it isn't
# part of `conclusion`.
Expected = collections.namedtuple("Expected", "method verdict conclusion rule")


class Puzzle:
    """An equation as it's typed, and a chain of comparisons for each --where.

    `curve` is what the equation multiplies out to, and `divisors` are written as they're printed.
    """

    def __init__(self, equation, curve, chains, divisors=()):
        self.equation, self.curve, self.where = equation, curve, ", ".join(chains)
        self.options = [word for chain in chains for word in ("--where", chain)]
        self.value = typed_difference(*equation.split("="))
        self.chains = [typed_function(chain) for chain in chains]
        self.divisors = {text: function(text) for text in divisors}

        # Whether a pair qualifies can only change where one of these is zero.
        sides = [re.split("[<>]=?", chain) for chain in chains]
        self.boundaries = [typed_difference(*both) for row in sides for both in zip(row, row[1:])]
        self.boundaries += self.divisors.values()

    def meets_conditions(self, pair):
        return all(chain(*pair) for chain in self.chains)

    def has_value(self, pair):
        try:
            self.value(*pair)
        except ZeroDivisionError:
            return False
        return True

    def qualifies(self, pair):
        return self.meets_conditions(pair) and self.has_value(pair)

    def is_solution(self, pair):
        return self.qualifies(pair) and self.value(*pair) == 0


def landmarks(value, spread):
    """The whole numbers around the roots and the turning point of a polynomial in t."""
    low, middle, high = (Fraction(value(t)) for t in (-1, 0, 1))
    terms = (high + low) / 2 - middle, (high - low) / 2, middle
    a, b, c = (int(term * math.lcm(*(n.denominator for n in terms))) for term in terms)
    root = math.isqrt(max(b * b - 4 * a * c, 0))
    marks = [(r - b) // (2 * a) for r in (-root, 0, root)] if a else [-c // b] if b else []
    return {mark + offset for mark in marks for offset in range(-spread, spread + 1)}


def runs_of(formula, puzzle):
    """Nothing changes between landmarks, so this scans just those."""
    near = [landmarks(lambda t: edge(*formula(t)), 3) for edge in puzzle.boundaries]
    marks, runs, was_in = sorted({0}.union(*near)), [], False
    for t in marks:
        is_in = puzzle.qualifies(formula(t))
        if is_in and not was_in:
            runs.append([t if t != marks[0] else None, None])
        if is_in:
            runs[-1][1] = t if t != marks[-1] else None
        was_in = is_in
    return runs


def run_text(low, high):
    if low is None:
        return "any t" if high is None else f"t <= {high}"
    if high is None:
        return f"t >= {low}"
    return f"t = {low}" if low == high else f"{low} <= t <= {high}"


def formulas_text(kept, puzzle):
    """Without --where, ranges are only shown if a divisor takes a pair from some formula."""
    if not puzzle.where and all(runs == [[None, None]] for _, runs in kept):
        lines = ["All solutions, where t is any whole number:", *(line for line, _ in kept)]
    else:
        lines = ["All solutions, where t is a whole number:"]
        for line, runs in kept:
            lines.append(f"{line}, for {' or '.join(run_text(*ends) for ends in runs)}")
    return "".join(f"{line}\n" for line in lines)


def from_formulas(rule, puzzle):
    """The count, enough of the pairs to list, and the narrowed rule."""
    kept, total, pairs = [], 0, set()
    for line in rule.splitlines()[1:]:
        [formula] = formulas_in(line)
        runs = runs_of(formula, puzzle)
        if runs:
            kept.append((line, runs))

        sample = set()
        for a, b in (1, 0), (0, 1), (1, 1), (1, -1):
            sample |= landmarks(lambda t: a * formula(t)[0] + b * formula(t)[1], COUNT + 2)
        for low, high in runs:
            size = math.inf if None in (low, high) else high - low + 1
            total += size
            for end in {low, high} - {None}:
                reach = size if size <= 1001 else COUNT
                sample.update(range(end - reach, end + reach + 1))
        pairs.update(filter(puzzle.qualifies, map(formula, sample)))

    total -= sum(map(puzzle.qualifies, crossing(*puzzle.curve)))
    return total, pairs, formulas_text(kept, puzzle)


def walk(start, step):
    chain = [start]
    while len(chain) < COUNT + 3 or rank(chain[-1])[0] < FAR:
        chain.append(step(*chain[-1]))
    return chain


def what_to_keep(walked, puzzle):
    """A divisor is named if it's zero at a pair that meets the conditions."""
    named = [
        f"{text} != 0"
        for text, divisor in puzzle.divisors.items()
        if any(divisor(*pair) == 0 and puzzle.meets_conditions(pair) for pair in walked)
    ]
    text = "Keep only the pairs that meet the conditions.\n" if puzzle.where else ""
    return text + (f"Keep only the pairs with {' and '.join(named)}.\n" if named else "")


def from_recurrence(rule, puzzle):
    """The count, enough of the pairs to list, and the narrowed rule."""
    forward, backward = steps_in(rule)
    starts, walked, pairs, is_endless = [], [], set(), False
    for start in starts_in(rule):
        ahead, behind = walk(start, forward), walk(start, backward)
        walked += ahead + behind
        found = set(filter(puzzle.qualifies, ahead + behind))
        pairs |= found
        is_endless |= ahead[-1] in found or behind[-1] in found
        if found:
            # A start goes forward until the typed equation has a value there.
            starts.append(next(filter(puzzle.has_value, ahead)))

    assert all(puzzle.value(*start) == 0 for start in starts)
    text = listing("All solutions come from these starts", starts)
    text += rule[rule.index("by repeating") :] + what_to_keep(walked, puzzle)
    return math.inf if is_endless else len(pairs), pairs, text


def crossing(a, b, c, d, e, f):
    """The whole pair at which an equation's two lines cross, in a list of one or none."""
    if b * b == 4 * a * c:
        return []
    x, y = (Fraction(top, b * b - 4 * a * c) for top in (2 * c * d - b * e, 2 * a * e - b * d))
    is_on_it = a * x * x + b * x * y + c * y * y + d * x + e * y + f == 0
    return [(x, y)] if is_on_it and x.denominator == y.denominator == 1 else []


def listing(title, pairs):
    return f"{title}, as (x, y):\n" + "".join(f"  {pair}\n" for pair in pairs)


def expected_from(plain, puzzle):
    """`plain` is the conclusion of the plain answer."""
    if plain.startswith("No solutions"):
        return Expected(None, None, plain, None)

    if plain.startswith("Exactly"):
        pairs = list(filter(puzzle.qualifies, pairs_after("Exactly", plain)))
        method, total, rule = "search", len(pairs), None
    elif "inverse" in plain:
        method = "recurrence"
        total, pairs, rule = from_recurrence(rule_in(plain), puzzle)
    else:
        method = "formulas"
        total, pairs, rule = from_formulas(rule_in(plain), puzzle)

    pairs = sorted(pairs, key=rank)
    if total == 0:
        return Expected(method, "none", NONE if puzzle.where else ALL_POLES, rule)
    if rule is None or total <= 1000:
        title = f"Exactly {total:,} solution{'s' * (total > 1)}"
        return Expected(method, "listed", listing(title, pairs), rule)

    smallest = listing(f"The smallest {COUNT}", pairs[:COUNT])
    if total == math.inf:
        return Expected(method, "endless", f"Infinitely many solutions.\n{smallest}{rule}", rule)
    return Expected(method, "counted", f"Exactly {total} solutions.\n{smallest}{rule}", rule)


def check_puzzle(puzzle, plain_equation, with_limits):
    """Compares the answer's whole text. Returns the plain conclusion, and what was expected."""
    code, output = run(plain_equation)
    assert code == 0
    working, plain = output.split("\n\n")
    expected = expected_from(plain, puzzle)
    full = f"{working}\n\n{expected.conclusion}"
    if puzzle.where:
        full = full.replace("\n", f"\nWhere: {puzzle.where}\n", 1)

    try:
        assert run(puzzle.equation, *puzzle.options) == (0, full)
        assert all(map(puzzle.is_solution, pairs_after("(?:Exactly|The smallest)", full)))
        if with_limits:
            check_limits(puzzle.equation, puzzle.options, full, expected.rule, puzzle.is_solution)
    except AssertionError:
        print(f"wrong answer for {puzzle.equation} where {puzzle.where}. Expected:\n{full[:3000]}")
        raise
    return plain, expected
