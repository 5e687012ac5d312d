"""Runs the built program, whose path is in PROGRAM."""
import math
import os
import re
import subprocess

from .reading import pairs_after

COUNT = 8
DEFAULT_LIMIT = 20_000_000


def launch(*arguments):
    return subprocess.run([os.environ["PROGRAM"], *arguments], capture_output=True, text=True)


def run(equation, *options):
    """The exit code and the output, for an equation that mustn't be refused."""
    result = launch(equation, "--count", str(COUNT), *options)
    assert result.stderr == ""
    return result.returncode, result.stdout


def check_limits(equation, options, full, rule, is_solution):
    """Closes in on the least limit that's enough, which stops the work in each of its stages.

    Returns the kinds of incomplete answer that turned up.
    """
    too_low, enough, kinds = -1, DEFAULT_LIMIT, set()
    while enough - too_low > 1:
        limit = max(too_low + 1, math.isqrt(max(too_low, 0) * enough))
        code, output = run(equation, *options, "--limit", str(limit))
        if code == 3:
            kinds.add(check_incomplete(output, full, rule, is_solution))
            too_low = limit
        else:
            assert (code, output) == (0, full)
            enough = limit
    return kinds


def check_incomplete(output, full, rule, is_solution):
    """It says so, concludes nothing, and shows only what the full answer bears out."""
    working, conclusion = output.split("\n\n")
    assert full.startswith(f"{working}\n")
    headline, rest = conclusion.split("\n", 1)
    if headline.startswith("Incomplete: the work limit was reached while listing the smallest"):
        assert rest == rule
        return "recurrence" if "inverse" in rest else "formulas"

    assert headline.startswith("Incomplete: the work limit was reached, so solutions may be")
    assert re.fullmatch(r"(Found so far, as .*:\n(  \(-?\d+, -?\d+\)\n)+)?", rest)
    found = pairs_after("Found so far", rest)
    assert len(set(found)) == len(found) and all(map(is_solution, found))
    return "some pairs" if found else "nothing"
