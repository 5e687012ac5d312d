// A hyperbola whose discriminant isn't a square is Pell's equation in other unknowns.
part proofs/hyperbola

import big { Integer }
import ./algebra { Linear, Pair, Point, Quadratic, lists }
import ./answer { Outcome }
import ./budget { Budget }
import ./notation { second_names, square_names }
import ./pell { Surd, are_associates, has_associate, is_radicand, norm, product }
import ./recurrence { Center, Recurrence, reaches_itself, reaches_one_more }
import ./squares { Squares }
import ./substitution { Substitution, same_image_same_pair }
import ./units {
  SurdValue, conjugate_is_the_opposite_power, one, product_is_unique, shifts_add, times_keeps_sign,
}
import ./whole { AnyInt, exact_square_root, is_less, no_fractional_root, whole }
import ./worksheet { Worksheet }

// The equation X^2 - dY^2 = n, where `unknowns` says what X and Y stand for.
type PellForm { unknowns: Substitution, d: Integer, n: Integer }

spec fn PellForm.holds_at(self, pair: Pair) -> Bool {
  (x, y) = (@unknowns.x.value(pair), @unknowns.y.value(pair))
  x * x - @d.value() * y * y == @n.value()
}

const steps_per_power = 50
const steps_per_multiple = 10

pub fn solve(equation: Quadratic, squares: Squares, edit sheet: Worksheet) -> Outcome {
  proved require sheet.found.is_empty()
  claim fails == (Budget.spend failed)
  claim if succeeds { result is not :counted(_, _) | :incomplete(_) }
  claim if succeeds {
    every pair: Pair {
      if squares.value(pair) == 0 { result.accounts_for(sheet.found, pair) }
    }
  }

  form = pell_form(squares)
  PellForm { unknowns, d, n } = form
  if d.sign() <= 0 or exact_square_root(d) is not none { panic("it isn't Pell's equation") }
  is_rescaled = unknowns != squares.unknowns
  new = if is_rescaled { second_names } else { square_names }
  if is_rescaled {
    rescaled = Squares { unknowns, p: whole(1), q: d.neg(), n }
    sheet.note_squares("Put it in Pell's form", new, rescaled)
  }

  if n.is_zero() {
    prove every pair: Pair {
      if form.holds_at(pair) { unknowns.image(pair) == Pair { x: 0, y: 0 } }
    } by {
      (x, y) = (unknowns.x.value(pair), unknowns.y.value(pair))
      if y != 0 { no_fractional_root(x, y, d.value()) }
    }

    sheet.note("sqrt({d}) is irrational, so {new.x} and {new.y} are both 0.")
    sheet.keep_if_whole(unknowns, Point.of(0, 0))
    return sheet.finish_search("the only candidate, {new.x} = {new.y} = 0")
  }

  if n != whole(1) {
    wherever = "M = {n.abs()}/F^2 is whole and Z^2 = {d} mod M"
    sheet.note("Expand (Z + sqrt({d}))/M as a continued fraction, wherever {wherever}.")
  }

  representatives = pell.representatives(d, n, edit sheet.budget)
  prove form.is_covered_by(representatives)
  if representatives.is_empty() {
    return sheet.finish_search("the full period of every such continued fraction")
  }

  basic = representatives.size.with_noun("basic solution", "basic solutions")
  sheet.note("Written as {new.x} + {new.y} sqrt({d}), it has {basic}.")
  form.take_back(representatives, Center.of(equation), edit sheet)
}

// Turns the solutions of Pell's equation into a recurrence for the old unknowns, and its starts.
fn PellForm.take_back(
  self,
  representatives: [Point],
  center: Center,
  edit sheet: Worksheet,
) -> Outcome {
  proved require is_radicand(@d.value()), @is_covered_by(representatives)
  claim fails == (Budget.spend failed)
  claim if succeeds { result is not :counted(_, _) | :incomplete(_) }
  claim if succeeds {
    every pair: Pair {
      if @holds_at(pair) { result.accounts_for(sheet.found, pair) }
    }
  }

  unit = pell.fundamental_unit(@d, edit sheet.budget)
  sheet.note("A continued fraction gives the least unit of norm 1, {unit_text(unit, @d)}.")
  sheet.note("Every solution is plus or minus a basic one, times a power of that unit.")

  (recurrence, period) = @least_recurrence(unit, center, edit sheet.budget)
  if period > 1 {
    sheet.note("Whether {sheet.names.pair()} is whole repeats every {period} powers.")
  }

  spec cycle = Cycle { form: self, unit: unit.value(@d.value()), period }
  for representative in representatives {
    @keep_whole_multiples(representative, unit, period, edit sheet)
  }

  proof recurrence_is_reversible(cycle, recurrence)
  prove every pair: Pair {
    if @holds_at(pair) { recurrence.reaches_from(sheet.found, pair) }
  } by {
    solution_is_reached(cycle, recurrence, representatives, sheet.found, pair)
  }

  outcome = sheet.finish_search("a full cycle of powers for every basic solution")
  if outcome is :unsolvable(_) { return outcome }

  starts = recurrence.starts_of(sheet.found, edit sheet.budget)
  :infinite(:recurrence(recurrence, starts))
}

// Makes the first coefficient one, after exchanging X and Y if that leaves smaller numbers.
fn pell_form(squares: Squares) -> PellForm {
  claim every pair: Pair {
    if squares.value(pair) == 0 { result.holds_at(pair) }
  }

  Squares { unknowns, p, q, n } = squares
  if is_less(multiplier(q.neg()), multiplier(p)) {
    exchanged = Substitution { x: unknowns.y, y: unknowns.x }
    return pell_form(Squares { unknowns: exchanged, p: q.neg(), q: p.neg(), n: n.neg() })
  }

  root = exact_square_root(p) else p
  prove root.value() * root.value() == p.value() * multiplier(p).value()
  PellForm {
    unknowns: Substitution { x: unknowns.x.scaled(root), y: unknowns.y },
    d: q.neg().mul(multiplier(p)),
    n: n.mul(multiplier(p)),
  }
}

// What turns this coefficient into a square.
fn multiplier(coefficient: Integer) -> Integer {
  if exact_square_root(coefficient) is none { coefficient } else { whole(1) }
}

// The least power of the unit that takes every whole pair to a whole pair, and its exponent.
fn PellForm.least_recurrence(
  self,
  unit: Surd,
  center: Center,
  edit budget: Budget,
) -> (Recurrence, Int) {
  proved require unit.value(@d.value()).is_unit()
  claim fails == (Budget.spend failed)
  claim if succeeds {
    Cycle { form: self, unit: unit.value(@d.value()), period: result.1 }.is_made_by(result.0)
  }

  spec base = unit.value(@d.value())
  var power = copy unit, period = 1
  proof first_power(base)
  loop {
    invariant period >= 1 and power.value(base.d) == one(base.d).shifted(base, period)

    budget.spend_on_products(steps_per_power, power.t, unit.t)
    if @step_for(power) is some(forward) {
      backward = @step_for(power.conjugate()) else panic("a step of determinant 1 has an inverse")
      proof conjugate_is_the_opposite_power(base, period)
      return (Recurrence { forward, backward, center }, period)
    }

    power = power.times(unit, @d)
    proof next_shift(one(base.d), base, period, power.value(base.d))
    period += 1
  }
}

// What multiplying by this unit does to the old unknowns, or none if that takes fractions. It's
// linear, so three pairs settle it.
fn PellForm.step_for(self, unit: Surd) -> Substitution? {
  claim @unknowns.is_one_to_one() or result is none
  claim if result is some(step) { @multiplies_by(step, unit.value(@d.value())) }

  origin = try @multiplied(Point.of(0, 0), unit)
  right = try @multiplied(Point.of(1, 0), unit)
  above = try @multiplied(Point.of(0, 1), unit)
  step = Substitution {
    x: Linear { a: right.x.sub(origin.x), b: above.x.sub(origin.x), c: origin.x },
    y: Linear { a: right.y.sub(origin.y), b: above.y.sub(origin.y), c: origin.y },
  }

  proof three_pairs_settle_it(self, step, unit.value(@d.value()))
  step
}

fn PellForm.multiplied(self, pair: Point, unit: Surd) -> Point? {
  claim if result is some(moved) {
    @unknowns.is_one_to_one()
      and @surd_at(moved.value()).is_product_of(@surd_at(pair.value()), unit.value(@d.value()))
  }

  @unknowns.undo(try Surd.of(@unknowns.apply(pair)).times(unit, @d).to_point())
}

// Tries one full cycle of a class, with both signs. The recurrence reaches the rest of it.
fn PellForm.keep_whole_multiples(
  self,
  representative: Point,
  unit: Surd,
  period: Int,
  edit sheet: Worksheet,
) {
  spec cycle = Cycle { form: self, unit: unit.value(@d.value()), period }
  proved require period >= 1
  claim fails == (Budget.spend failed)
  claim every pair: Pair {
    if lists(old sheet.found, pair) { lists(sheet.found, pair) }
  }

  claim if succeeds { cycle.is_listed(representative.value(), period, sheet.found) }

  spec basic = SurdValue.of(representative.value(), @d.value())
  var multiple = Surd.of(representative)
  for power in 0..period {
    invariant multiple.value(basic.d) == basic.shifted(cycle.unit, max(power - 1, 0))

    invariant cycle.is_listed(representative.value(), power, sheet.found)

    if power > 0 {
      sheet.budget.spend_on_products(steps_per_multiple, multiple.t, unit.t)
      multiple = multiple.times(unit, @d)
      proof next_shift(basic, cycle.unit, power - 1, multiple.value(basic.d))
    }

    @keep_both_signs(multiple, edit sheet)
  }
}

fn PellForm.keep_both_signs(self, multiple: Surd, edit sheet: Worksheet) {
  claim every pair: Pair {
    if lists(old sheet.found, pair) { lists(sheet.found, pair) }
  }

  claim if succeeds {
    every pair: Pair {
      if @surd_at(pair).is_plus_or_minus(multiple.value(@d.value())) { lists(sheet.found, pair) }
    }
  }

  candidate = multiple.to_point() else return
  sheet.keep_if_whole(@unknowns, candidate)
  sheet.keep_if_whole(@unknowns, Point { x: candidate.x.neg(), y: candidate.y.neg() })
}

fn unit_text(unit: Surd, d: Integer) -> Text {
  if unit.to_point() is some(halved) { return surd_text(halved.x, halved.y, d) }
  "({surd_text(unit.t, unit.u, d)})/2"
}

fn surd_text(rational: Integer, roots: Integer, d: Integer) -> Text {
  if roots == whole(1) { "{rational} + sqrt({d})" } else { "{rational} + {roots} sqrt({d})" }
}
