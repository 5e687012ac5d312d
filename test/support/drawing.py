"""Draws curves and conditions. A curve is a to f of ax^2 + bxy + cy^2 + dx + ey + f."""
import math


def shapes(draw):
    """The terms with unknowns, for a general conic and for each kind that chance seldom gives."""
    g, p, q, r, s, d, e = (draw() for _ in range(7))
    yield p, q, r, d, e
    yield p, 0, q, d, 0
    yield g * p, g * q, g * r, d, e
    yield p * r, p * s + q * r, q * s, d, e
    yield p * r, p * s + q * r, q * s, d * p + e * r, d * q + e * s
    yield g * p * p, 2 * g * p * q, g * q * q, d, e
    yield g * p * p, 2 * g * p * q, g * q * q, d * p, d * q
    yield 0, q, 0, d, e
    yield 0, 0, 0, d, e


def through(shape, planted):
    """The curve of this shape that has the planted pair on it."""
    (a, b, c, d, e), (x, y) = shape, planted
    return *shape, -(a * x * x + b * x * y + c * y * y + d * x + e * y)


def drawn_chain(coefficients, planted, rng):
    """Near, far, through a solution, or all but parallel to an asymptote or an axis."""
    (a, b, c, _, _, _), (x, y) = coefficients, planted
    p, q, m = rng.randint(-4, 4), rng.randint(-4, 4), rng.choice([-3, 1, 2, 7])
    side = rng.choice(["x", "y", "x + y", f"({p}x - {q}y)/{m}"])
    bound = rng.choice(["0", "7/2", "40", "600", "10^4", "10^12", "10^50"])
    below, sign = rng.choice(["<", "<="]), rng.choice(["<", "<=", ">", ">="])
    scale = 10 ** rng.choice([0, 2, 9, 30])
    root = rng.choice([-1, 1]) * math.isqrt(abs(b * b - 4 * a * c) * scale**2)
    return rng.choice([
        f"{side} {sign} {rng.choice(['', '-'])}{bound}",
        f"-{bound} {below} {side} {below} {bound}",
        f"0 {below} {side} {below} {bound}",
        f"{p}(x - {x})/{m} {sign} {q}(y - {y})",
        f"{2 * a}x + {b}y {sign} {root}y/{scale} + {p}",
    ])
