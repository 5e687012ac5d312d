"""Reads what's typed and what's printed with Python's own grammar, and none of the program's."""
import re
import sys
from fractions import Fraction

getattr(sys, "set_int_max_str_digits", lambda _: None)(0)


def typed_function(typed, letters="xy"):
    """An expression or a chain of comparisons as a person types it, in exact fractions."""
    code = typed.replace("²", "^2").replace("−", "-").replace("^", "**")
    code = re.sub(r"(?<=[0-9a-z)]) ?(?=[a-z(])", "*", code)
    code = code.replace("/", "/ONE/")  # Dividing two of Python's ints would give a float.
    return eval(f"lambda {', '.join(letters)}: {code}", {"ONE": Fraction(1)})


def typed_difference(left, right, letters="xy"):
    return typed_function(f"({left}) - ({right})", letters)


def function(printed, letters="x, y"):
    """A polynomial, or several, in the plainer form that the program has to print."""
    code = re.sub(r"(?<=[0-9A-Za-z])(?=[A-Za-z])", "*", printed).replace("^", "**")
    return eval(f"lambda {letters}: ({code})")


def pairs_after(title, output):
    block = re.search(rf"^{title}.*:\n((?:  \(.*\n)*)", output, re.M)
    return [eval(line) for line in block[1].splitlines()] if block else []


def starts_in(output):
    return pairs_after("All solutions come from", output)


def steps_in(output):
    """A recurrence's step and then its inverse, if there's a recurrence."""
    return [function(", ".join(m)) for m in re.findall(r"x' = (.*), y' = (.*)", output)]


def formulas_in(output):
    return [function(", ".join(m), "t") for m in re.findall(r"  x = (.*), y = (.*)", output)]


def rule_in(output):
    """The text that gives the formulas or the recurrence, or None."""
    return output[output.index("All solutions") :] if "All solutions" in output else None


def rank(pair):
    """Its place in the order that pairs are listed in."""
    x, y = pair
    return abs(x) + abs(y), abs(x), -x, -y
