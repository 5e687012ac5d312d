// Pell's equation, X^2 - dY^2 = n, where d is positive and isn't a square, and n isn't zero.
part proofs/classes, proofs/expansion, proofs/fundamental_unit

import big { Integer }
import ./algebra { Pair, Point }
import ./budget { Budget }
import ./congruence { Residue, is_in_any }
import ./divisibility {
  bezout_numbers, cofactor, divides, divides_combination, divides_through, greatest_factor,
  greatest_factor_divides, is_multiple,
}
import ./factors { PrimePower, are_prime, divisors, factorize, factors_among, halved, product_of }
import ./polynomial { Polynomial }
import ./units { SurdValue, least_unit_is_fundamental }
import ./whole {
  AnyInt, exact_div, floor_div, floor_mod, is_less, is_negative, is_square, no_fractional_root,
  square, square_root, squared_is_square, whole, zero_product,
}

const steps_per_term = 10

pub spec fn is_radicand(d: Int) -> Bool { d > 0 and not is_square(d) }

pub spec fn norm(pair: Pair, d: Int) -> Int { pair.x * pair.x - d * pair.y * pair.y }

// The product of two numbers X + Y sqrt(d).
pub spec fn product(a: Pair, b: Pair, d: Int) -> Pair {
  Pair { x: a.x * b.x + d * a.y * b.y, y: a.x * b.y + a.y * b.x }
}

// Whether one is the other times a unit without halves.
pub spec fn are_associates(pair: Pair, other: Pair, d: Int) -> Bool {
  any unit: Pair { norm(unit, d) == 1 and pair == product(other, unit, d) }
}

pub spec fn has_associate(points: [Point], pair: Pair, d: Int) -> Bool {
  any point in points { are_associates(pair, point.value(), d) }
}

// The number (t + u sqrt(d))/2. A solution is X + Y sqrt(d), and a unit has t^2 - du^2 = 4, so a
// solution times a unit is another, unless it has halves in it.
pub data Surd { t: Integer, u: Integer }

pub spec fn Surd.value(self, d: Int) -> SurdValue { SurdValue { t: @t.value(), u: @u.value(), d } }

pub fn Surd.of(solution: Point) -> Surd {
  claim result.t.value() == 2 * solution.x.value() and result.u.value() == 2 * solution.y.value()

  Surd { t: solution.x.shl(1), u: solution.y.shl(1) }
}

// Returns none if X or Y is a half.
pub fn Surd.to_point(self) -> Point? {
  claim match result {
    some(point) => @t.value() == 2 * point.x.value() and @u.value() == 2 * point.y.value()
    none => @t.value() % 2 != 0 or @u.value() % 2 != 0
  }

  if @t.magnitude.is_odd() or @u.magnitude.is_odd() { return none }
  Point { x: @t.shr(1), y: @u.shr(1) }
}

// For a unit, this is its reciprocal.
pub fn Surd.conjugate(self) -> Surd { Surd { t: @t, u: @u.neg() } }

pub fn Surd.times(self, other: Surd, d: Integer) -> Surd {
  claim result.value(d.value()).is_product_of(@value(d.value()), other.value(d.value()))

  Surd {
    t: exact_div(@t.mul(other.t).add(d.mul(@u).mul(other.u)), whole(2)),
    u: exact_div(@t.mul(other.u).add(@u.mul(other.t)), whole(2)),
  }
}

// The least unit of norm 1 above one. Allowing halves gives the shortest recurrence: for d = 5, it
// takes every second Fibonacci number, and not every sixth.
pub fn fundamental_unit(d: Integer, edit budget: Budget) -> Surd {
  claim fails == (Budget.spend failed)
  claim if succeeds and is_radicand(d.value()) { result.value(d.value()).is_fundamental() }

  // Unless d is 0 or 1 mod 4, t and u are both even.
  scale = if d.magnitude.has_bit(1) { 2 } else { 1 }
  radicand = d.mul_int(scale * scale)
  proof if is_radicand(d.value()) { unit_search_is_valid(d.value(), scale) }
  start = CompleteQuotient { p: floor_mod(radicand, whole(2)), q: whole(2) }
  unit = solve_by_expanding(radicand, start, whole(2), edit budget)
    else panic("Pell's equation always has a unit")
  proof if is_radicand(d.value()) {
    least_solution_is_fundamental(d.value(), scale, unit.value())
  }

  Surd { t: unit.x, u: unit.y.mul_int(scale) }
}

// Every solution is plus or minus one of these, times a power of the fundamental unit. This is the
// method of Lagrange, Matthews and Mollin: a solution with gcd(X, Y) = f has X/f = -zY/f mod m,
// where m = n/f^2 and z is a square root of d mod m, and each z leads to one class of solutions at
// most.
pub fn representatives(d: Integer, n: Integer, edit budget: Budget) -> List<Point> {
  claim fails == (Budget.spend failed)
  claim if succeeds and is_radicand(d.value()) {
    every pair: Pair {
      if norm(pair, d.value()) == n.value() { has_associate(result, pair, d.value()) }
    }
  }

  factors = factorize(n, edit budget)
  common_factors = divisors(halved(factors), edit budget)
  var found = List<Point>()
  for at, f in common_factors {
    invariant every pair: Pair {
      every i in 0..at {
        if is_radicand(d.value())
            and norm(pair, d.value()) == n.value()
            and greatest_factor(pair.x, pair.y) == common_factors[i].value() {
          has_associate(found, pair, d.value())
        }
      }
    }

    m = exact_div(n, square(f))
    coprime = coprime_representatives(d, m, factors, edit budget)
    scaled = coprime.map(solution => Point { x: solution.x.mul(f), y: solution.y.mul(f) })
    prove every pair: Pair {
      if is_radicand(d.value())
          and norm(pair, d.value()) == n.value()
          and greatest_factor(pair.x, pair.y) == f.value() {
        has_associate(scaled, pair, d.value())
      }
    } by {
      scaling_keeps_associates(coprime, scaled, pair, d.value(), m.value())
    }

    found.append(scaled)
  }

  prove every pair: Pair {
    if norm(pair, d.value()) == n.value() {
      any i in 0..common_factors.size {
        common_factors[i].value() == greatest_factor(pair.x, pair.y)
      }
    }
  } by {
    common = AnyInt { n: greatest_factor(pair.x, pair.y) }
    square_of_common_factor_divides(pair, d.value())
    prove common.n > 0 and divides(common.n * common.n, product_of(factors))
  }

  found
}

// `known` has every prime that divides m.
fn coprime_representatives(
  d: Integer,
  m: Integer,
  known: [PrimePower],
  edit budget: Budget,
) -> List<Point> {
  proved require are_prime(known), m.value() != 0
  claim fails == (Budget.spend failed)
  claim if succeeds { covers_coprime_solutions(result, d.value(), m.value()) }

  if m == whole(1) { return [Point.of(1, 0)] }

  budget.spend(steps_per_term * known.size)
  factors = factors_among(known, m)
  polynomial = Polynomial { a: whole(1), b: whole(0), c: d.neg() }
  residues = congruence.roots(polynomial, factors, edit budget)

  var found = List<Point>()
  for at, residue in residues {
    invariant every z: AnyInt {
      if 0 <= z.n < m.value().abs() and is_in_any(z.n, residues[..at]) {
        covers_class(found, d.value(), m.value(), z.n)
      }
    }

    found.append(representatives_in(residue, d, m, edit budget))
  }

  prove every z: AnyInt {
    if divides(m.value(), z.n * z.n - d.value()) { is_in_any(z.n, residues) }
  } by {
    divides_through(product_of(factors), m.value(), polynomial.value(z.n))
  }

  proof classes_cover_coprime_solutions(found, d.value(), m.value())
  found
}

// Expands (z + sqrt(d))/|m| for each z of the residue that's below |m|.
fn representatives_in(
  residue: Residue,
  d: Integer,
  m: Integer,
  edit budget: Budget,
) -> List<Point> {
  proved require m.value() != 0
  claim fails == (Budget.spend failed)
  claim if succeeds {
    every z: AnyInt {
      if 0 <= z.n < m.value().abs() and residue.has(z.n) {
        covers_class(result, d.value(), m.value(), z.n)
      }
    }
  }

  var found = List<Point>(), start = CompleteQuotient { p: residue.remainder, q: m.abs() }
  spec var strides = 0
  proof no_member_between(residue, -1)
  while is_less(start.p, start.q) {
    invariant start.q.value() == m.value().abs()
    invariant start.p.value() == residue.remainder.value() + strides * residue.modulus.value()
    invariant every z: AnyInt {
      if 0 <= z.n < start.p.value() and residue.has(z.n) {
        covers_class(found, d.value(), m.value(), z.n)
      }
    }

    spec search = class_search(d.value(), m.value(), start.p.value())
    proof m.equals_by_value(whole(0))
    if solve_by_expanding(d, start, whole(m.sign()), edit budget) is some(solution) {
      proof if search.is_valid() { one_solution_covers_its_class(search, solution.value()) }
      found.push(solution)
    }

    prove covers_class(found, d.value(), m.value(), start.p.value())
    proof no_member_between(residue, strides)
    spec strides += 1
    start.p = start.p.add(residue.modulus)
  }

  found
}

// The number (p + sqrt(d))/q, where q divides d - p^2. It's what is left of a continued fraction.
type CompleteQuotient { p: Integer, q: Integer }

// Finds a convergent of `start` that gives X^2 - dY^2 = target * start.q. After k terms, that
// difference is (-1)^k * q * start.q, so the search only needs small numbers. It returns none once
// the expansion and that sign have come full circle.
fn solve_by_expanding(
  d: Integer,
  start: CompleteQuotient,
  target: Integer,
  edit budget: Budget,
) -> Point? {
  spec search = Search {
    d: d.value(),
    p: start.p.value(),
    q: start.q.value(),
    target: target.value(),
  }

  claim if succeeds and search.is_valid() {
    match result {
      some(found) => search.is_solved_by(found.value())
        and (search.target != 2 or search.is_least(found.value()))
      none => every pair: Pair { not search.is_solved_by(pair) }
    }
  }

  root = square_root(d)
  spec expansion = Expansion { search, root: root.value() }
  spec var first_stage = 0
  proof squared_is_square(root.value())
  spec is_valid = expansion.is_valid()
  prove is_valid == search.is_valid()
  var terms = List<Integer>(), rest = copy start, sign = 1
  var cycle_start: (CompleteQuotient, Int)? = none
  loop {
    invariant if is_valid {
      rest.is_at(expansion.stage(terms.size)) and sign == expansion.stage(terms.size).sign
    }

    invariant if is_valid {
      expansion.begins_with(terms) and expansion.misses_up_to(terms.size)
    }

    invariant if is_valid and cycle_start is some((first, first_sign)) {
      1 <= first_stage <= terms.size
        and first.is_at(expansion.stage(first_stage))
        and first_sign == expansion.stage(first_stage).sign
        and expansion.stage(first_stage).is_settled(root.value())
    }

    budget.spend_on_products(steps_per_term, rest.p, rest.q)
    term = rest.whole_part(root)
    p = term.mul(rest.q).sub(rest.p)
    rest = CompleteQuotient { q: exact_div(d.sub(square(p)), rest.q), p }
    proof if is_valid {
      follows_expansion(expansion, terms.size, term.value(), rest.p.value(), rest.q.value())
    }

    sign = -sign
    terms.push(term)
    proof rest.q.mul_int(sign).equals_by_value(target)
    if rest.q.mul_int(sign) == target {
      proof if is_valid { first_hit_solves(expansion, terms.size) }
      return convergent(start, terms, edit budget)
    }

    prove if is_valid { expansion.misses_up_to(terms.size) }
    if cycle_start is some((first, first_sign)) {
      if rest == first and sign == first_sign {
        proof if is_valid { full_circle_rules_out(expansion, first_stage, terms.size) }
        return none
      }
    } else if rest.is_reduced(root) {
      spec first_stage = terms.size
      cycle_start = (copy rest, sign)
    }
  }
}

// `root` is sqrt(d), rounded down.
fn CompleteQuotient.whole_part(self, root: Integer) -> Integer {
  claim @q.value() != 0
  claim result.value()
    == (@p.value() + root.value() + if @q.value() < 0 { 1 } else { 0 }).floor_div(@q.value())

  floor_div(@p.add(root).add_int(if is_negative(@q) { 1 } else { 0 }), @q)
}

// A continued fraction repeats from its first reduced quotient on.
fn CompleteQuotient.is_reduced(self, root: Integer) -> Bool {
  not is_less(root, @p) and is_less(root.sub(@p), @q) and not is_less(root.add(@p), @q)
}

// If the terms make the fraction A/B, this is X = qA - pB and Y = B.
fn convergent(start: CompleteQuotient, terms: [Integer], edit budget: Budget) -> Point {
  claim if succeeds {
    every expansion: Expansion {
      if start.is_at(expansion.stage(0)) and expansion.begins_with(terms) {
        result.value() == expansion.stage(terms.size).latest
      }
    }
  }

  var previous = Point { x: start.p.neg(), y: whole(1) }, latest = Point { x: start.q, y: whole(0) }
  for k, term in terms {
    invariant every expansion: Expansion {
      if start.is_at(expansion.stage(0)) and expansion.begins_with(terms) {
        latest.value() == expansion.stage(k).latest
          and previous.value() == expansion.stage(k).previous
      }
    }

    budget.spend_on_products(4, latest.x, term)
    next = Point { x: term.mul(latest.x).add(previous.x), y: term.mul(latest.y).add(previous.y) }
    previous = replace(edit latest, next)
  }

  latest
}
