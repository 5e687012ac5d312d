// Why the least solution of the search for a unit is the least unit.
part of pell

spec fn unit_search(d: Int, scale: Int) -> Search {
  Search { d: d * scale * scale, p: (d * scale * scale).floor_mod(2), q: 2, target: 2 }
}

proof fn unit_search_is_valid(d: Int, scale: Int) {
  require is_radicand(d), scale == if d % 4 >= 2 { 2 } else { 1 }
  claim unit_search(d, scale).is_valid()

  search = unit_search(d, scale)
  prove every root: AnyInt {
    if root.n * root.n == search.d { is_square(d) }
  } by {
    no_fractional_root(root.n, scale, d)
  }
}

// An odd square is 1 mod 4.
proof fn square_mod_four(n: Int) { claim n * n % 4 == n.floor_mod(2) }

proof fn unit_solves_the_search(unit: SurdValue, scale: Int) {
  require unit.is_unit(), unit.d > 0, unit.u > 0, scale == if unit.d % 4 >= 2 { 2 } else { 1 }
  claim unit.u % scale == 0
  claim unit_search(unit.d, scale).is_solved_by(Pair { x: unit.t, y: unit.u / scale })

  square_mod_four(unit.t)
  if unit.u % 2 == 0 {
    prove unit.d * unit.u * unit.u == 4 * (unit.d * (unit.u / 2) * (unit.u / 2))
  }
}

proof fn least_solution_is_fundamental(d: Int, scale: Int, least: Pair) {
  spec unit = SurdValue { t: least.x, u: least.y * scale, d }

  require d > 0, scale == if d % 4 >= 2 { 2 } else { 1 }
  require unit_search(d, scale).is_solved_by(least), unit_search(d, scale).is_least(least)

  claim unit.is_fundamental()

  prove every other: SurdValue {
    if other.d == d and other.is_unit() and other.t > 0 and other.u > 0 { other.u >= unit.u }
  } by {
    unit_solves_the_search(other, scale)
  }

  least_unit_is_fundamental(unit)
}
