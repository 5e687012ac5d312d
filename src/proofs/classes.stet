// Why each square root of d modulo m needs only one solution, and why no solution is without one.
part of pell

spec fn class_search(d: Int, m: Int, z: Int) -> Search {
  Search { d, p: z, q: m.abs(), target: m.sign() }
}

spec fn covers_class(found: [Point], d: Int, m: Int, z: Int) -> Bool {
  every pair: Pair {
    if class_search(d, m, z).is_valid() and class_search(d, m, z).is_solved_by(pair) {
      has_associate(found, pair, d)
    }
  }
}

spec fn are_coprime(pair: Pair) -> Bool {
  any weights: Pair { pair.x * weights.x + pair.y * weights.y == 1 }
}

spec fn covers_coprime_solutions(found: [Point], d: Int, m: Int) -> Bool {
  every pair: Pair {
    if is_radicand(d) and norm(pair, d) == m and are_coprime(pair) { has_associate(found, pair, d) }
  }
}

proof fn no_member_between(residue: Residue, strides: Int) {
  spec member = residue.remainder.value() + strides * residue.modulus.value()
  claim every z: AnyInt {
    if member < z.n < member + residue.modulus.value() { not residue.has(z.n) }
  }
}

// If `unit` is the pair divided by the other, and they have the same norm, then its norm is one.
proof fn quotient_is_a_unit(pair: Pair, other: Pair, unit: Pair, d: Int, m: Int) {
  require m != 0, norm(pair, d) == m, norm(other, d) == m
  require unit.x * m == pair.x * other.x - d * pair.y * other.y
  require unit.y * m == pair.y * other.x - pair.x * other.y
  claim are_associates(pair, other, d)

  back = product(other, unit, d)
  zero_product(m, back.x - pair.x)
  zero_product(m, back.y - pair.y)
  zero_product(m, norm(unit, d) - 1)
}

proof fn one_solution_covers_its_class(search: Search, found: Pair) {
  require search.is_valid(), search.target.abs() == 1, search.is_solved_by(found)
  claim every pair: Pair {
    if search.is_solved_by(pair) { are_associates(pair, found, search.d) }
  } by {
    (p, q, sign) = (search.p, search.q, search.target)
    (a, b, r) = (
      cofactor(pair.x + p * pair.y, q),
      cofactor(found.x + p * found.y, q),
      cofactor(search.d - p * p, q),
    )
    x = q * a * b - p * (a * found.y + b * pair.y) - r * pair.y * found.y
    y = pair.y * b - a * found.y
    if sign == 1 {
      quotient_is_a_unit(pair, found, Pair { x, y }, search.d, q)
    } else {
      quotient_is_a_unit(pair, found, Pair { x: -x, y: -y }, search.d, -q)
    }
  }
}

// Times a suitable number, a coprime solution is -z + sqrt(d), and that z names its class.
spec fn class_of(pair: Pair, weights: Pair, d: Int, m: Int) -> Int {
  if m == 0 {
    0
  } else {
    (-(pair.x * weights.y + d * pair.y * weights.x)).floor_mod(m.abs())
  }
}

proof fn is_in_its_class(pair: Pair, weights: Pair, d: Int, m: Int) {
  spec z = class_of(pair, weights, d, m)

  require m != 0, norm(pair, d) == m, pair.x * weights.x + pair.y * weights.y == 1

  claim 0 <= z < m.abs() and divides(m, z * z - d)
  claim divides(m.abs(), d - z * z) and divides(m.abs(), pair.x + z * pair.y)

  w = pair.x * weights.y + d * pair.y * weights.x
  one = pair.x * weights.x + pair.y * weights.y
  k = (-w).floor_div(m.abs()) * m.sign()
  prove z == -w - k * m
  other_norm = weights.y * weights.y - d * weights.x * weights.x
  prove w * w - d * one * one == norm(pair, d) * other_norm
  prove pair.x * one - w * pair.y == weights.x * norm(pair, d)
  times = other_norm + 2 * w * k + k * k * m
  is_multiple(z * z - d, times, m)
  is_multiple(d - z * z, -times * m.sign(), m.abs())
  is_multiple(pair.x + z * pair.y, (weights.x - k * pair.y) * m.sign(), m.abs())
}

proof fn classes_cover_coprime_solutions(found: [Point], d: Int, m: Int) {
  require m != 0
  require every z: AnyInt {
    if 0 <= z.n < m.abs() and divides(m, z.n * z.n - d) { covers_class(found, d, m, z.n) }
  }

  claim covers_coprime_solutions(found, d, m)

  prove every pair: Pair {
    every weights: Pair {
      if is_radicand(d) and norm(pair, d) == m and pair.x * weights.x + pair.y * weights.y == 1 {
        has_associate(found, pair, d)
      }
    }
  } by {
    z = AnyInt { n: class_of(pair, weights, d, m) }
    is_in_its_class(pair, weights, d, m)
    prove covers_class(found, d, m, z.n)
  }
}

spec fn without_common_factor(pair: Pair) -> Pair {
  Pair {
    x: cofactor(pair.x, greatest_factor(pair.x, pair.y)),
    y: cofactor(pair.y, greatest_factor(pair.x, pair.y)),
  }
}

proof fn square_of_common_factor_divides(pair: Pair, d: Int) {
  spec common = greatest_factor(pair.x, pair.y)
  spec reduced = without_common_factor(pair)
  claim common >= 0 and pair.x == reduced.x * common and pair.y == reduced.y * common
  claim norm(pair, d) == norm(reduced, d) * (common * common)
  claim divides(common * common, norm(pair, d).abs())

  greatest_factor_divides(pair.x, pair.y)
  is_multiple(
    norm(pair, d).abs(),
    if norm(pair, d) < 0 { -norm(reduced, d) } else { norm(reduced, d) },
    common * common,
  )
}

proof fn scaled_associate(pair: Pair, other: Pair, large: Pair, large_other: Pair, d: Int, f: Int) {
  require are_associates(pair, other, d)
  require large.x == pair.x * f,
    large.y == pair.y * f,
    large_other.x == other.x * f,
    large_other.y == other.y * f
  claim are_associates(large, large_other, d)
}

proof fn scaling_keeps_associates(coprime: [Point], scaled: [Point], pair: Pair, d: Int, m: Int) {
  spec f = greatest_factor(pair.x, pair.y)

  require is_radicand(d),
    covers_coprime_solutions(coprime, d, m),
    f != 0,
    norm(pair, d) == m * (f * f)
  require scaled.size == coprime.size
  require every i in 0..coprime.size {
    scaled[i].x.value() == coprime[i].x.value() * f
      and scaled[i].y.value() == coprime[i].y.value() * f
  }

  claim has_associate(scaled, pair, d)

  reduced = without_common_factor(pair)
  weights = Pair { x: bezout_numbers(pair.x, pair.y).0, y: bezout_numbers(pair.x, pair.y).1 }
  square_of_common_factor_divides(pair, d)
  zero_product(f * f, norm(reduced, d) - m)
  zero_product(f, reduced.x * weights.x + reduced.y * weights.y - 1)
  prove every i in 0..coprime.size {
    if are_associates(reduced, coprime[i].value(), d) { are_associates(pair, scaled[i].value(), d) }
  } by {
    scaled_associate(reduced, coprime[i].value(), pair, scaled[i].value(), d, f)
  }
}
