// Why one cycle of each basic solution, and the recurrence, give every solution between them.
part of hyperbola

spec fn PellForm.surd_at(self, pair: Pair) -> SurdValue {
  SurdValue.of(@unknowns.image(pair), @d.value())
}

spec fn PellForm.is_covered_by(self, representatives: [Point]) -> Bool {
  every pair: Pair {
    if @holds_at(pair) {
      has_associate(representatives, @unknowns.image(pair), @d.value())
    }
  }
}

spec fn PellForm.multiplies_by(self, step: Substitution, factor: SurdValue) -> Bool {
  every pair: Pair {
    @surd_at(step.image(pair)).is_product_of(@surd_at(pair), factor)
  }
}

spec data Cycle { form: PellForm, unit: SurdValue, period: Int }

spec fn Cycle.power(self, k: Int) -> SurdValue { one(@unit.d).shifted(@unit, k) }

spec fn Cycle.is_made_by(self, recurrence: Recurrence) -> Bool {
  @period >= 1
    and @unit.is_unit()
    and @unit.d == @form.d.value()
    and @form.unknowns.is_one_to_one()
    and @form.multiplies_by(recurrence.forward, @power(@period))
    and @form.multiplies_by(recurrence.backward, @power(-@period))
}

// Whether the pair stands for plus or minus the basic solution, times the kth power of the unit.
spec fn Cycle.places(self, pair: Pair, basic: Pair, k: Int) -> Bool {
  @form.surd_at(pair).is_plus_or_minus(SurdValue.of(basic, @unit.d).shifted(@unit, k))
}

spec fn Cycle.is_listed(self, basic: Pair, powers: Int, found: [Point]) -> Bool {
  every pair: Pair {
    every k: AnyInt {
      if 0 <= k.n < powers and @places(pair, basic, k.n) { lists(found, pair) }
    }
  }
}

proof fn first_power(unit: SurdValue) { claim one(unit.d).shifted(unit, 1) == unit }

proof fn next_shift(a: SurdValue, unit: SurdValue, k: Int, next: SurdValue) {
  require k >= 0, next.is_product_of(a.shifted(unit, k), unit)
  claim next == a.shifted(unit, k + 1)
}

// Whether the step turns `unknown` into (jX + kY)/2 at this pair.
spec fn PellForm.mixes(
  self,
  unknown: Linear,
  step: Substitution,
  j: Int,
  k: Int,
  pair: Pair,
) -> Bool {
  2 * unknown.value(step.image(pair)) == j * @unknowns.x.value(pair) + k * @unknowns.y.value(pair)
}

proof fn mixes_everywhere(form: PellForm, unknown: Linear, step: Substitution, j: Int, k: Int) {
  require form.mixes(unknown, step, j, k, Pair { x: 0, y: 0 })
  require form.mixes(unknown, step, j, k, Pair { x: 1, y: 0 })
  require form.mixes(unknown, step, j, k, Pair { x: 0, y: 1 })
  claim every pair: Pair { form.mixes(unknown, step, j, k, pair) }

  (a, b, x, y) = (unknown.a.value(), unknown.b.value(), form.unknowns.x, form.unknowns.y)
  prove 2 * (a * step.x.a.value() + b * step.y.a.value()) == j * x.a.value() + k * y.a.value()
  prove 2 * (a * step.x.b.value() + b * step.y.b.value()) == j * x.b.value() + k * y.b.value()
}

proof fn three_pairs_settle_it(form: PellForm, step: Substitution, factor: SurdValue) {
  spec origin = Pair { x: 0, y: 0 }
  spec right = Pair { x: 1, y: 0 }
  spec above = Pair { x: 0, y: 1 }

  require form.surd_at(step.image(origin)).is_product_of(form.surd_at(origin), factor)
  require form.surd_at(step.image(right)).is_product_of(form.surd_at(right), factor)
  require form.surd_at(step.image(above)).is_product_of(form.surd_at(above), factor)

  claim form.multiplies_by(step, factor)

  mixes_everywhere(form, form.unknowns.x, step, factor.t, form.d.value() * factor.u)
  mixes_everywhere(form, form.unknowns.y, step, factor.u, factor.t)
}

proof fn step_moves_the_place(
  cycle: Cycle,
  step: Substitution,
  by_powers: Int,
  pair: Pair,
  basic: Pair,
  k: Int,
) {
  require cycle.unit.is_unit(),
    cycle.form.multiplies_by(step, cycle.power(by_powers)),
    cycle.places(pair, basic, k)
  claim cycle.places(step.image(pair), basic, k + by_powers)

  start = SurdValue.of(basic, cycle.unit.d)
  shifts_add(start, cycle.unit, k, by_powers)
  times_keeps_sign(start.shifted(cycle.unit, k), cycle.power(by_powers))
}

proof fn opposite_steps_cancel(
  cycle: Cycle,
  first: Substitution,
  second: Substitution,
  k: Int,
  pair: Pair,
) {
  require cycle.unit.is_unit(),
    cycle.unit.d == cycle.form.d.value(),
    cycle.form.unknowns.is_one_to_one()
  require cycle.form.multiplies_by(first, cycle.power(k)),
    cycle.form.multiplies_by(second, cycle.power(-k))
  claim second.image(first.image(pair)) == pair

  (form, moved) = (cycle.form, first.image(pair))
  start = form.surd_at(pair)
  product_is_unique(form.surd_at(moved), start, cycle.power(k))
  product_is_unique(form.surd_at(second.image(moved)), form.surd_at(moved), cycle.power(-k))
  shifts_add(start, cycle.unit, 0, k)
  shifts_add(start, cycle.unit, k, -k)
  same_image_same_pair(form.unknowns, second.image(moved), pair)
}

proof fn recurrence_is_reversible(cycle: Cycle, recurrence: Recurrence) {
  require cycle.is_made_by(recurrence)
  claim recurrence.has_true_inverse()

  prove every pair: Pair {
    recurrence.backward.image(recurrence.forward.image(pair)) == pair
  } by {
    opposite_steps_cancel(cycle, recurrence.forward, recurrence.backward, cycle.period, pair)
  }
}

// Whole steps bring any pair into the cycle that was tried.
proof fn placed_pair_is_reached(
  cycle: Cycle,
  recurrence: Recurrence,
  found: [Point],
  pair: Pair,
  basic: Pair,
  k: Int,
) {
  decreases if k < 0 { cycle.period.abs() - k } else if k < cycle.period { 0 } else { k }
  require cycle.is_made_by(recurrence),
    cycle.is_listed(basic, cycle.period, found),
    cycle.places(pair, basic, k)
  claim recurrence.reaches_from(found, pair)

  if 0 <= k < cycle.period {
    reaches_itself(recurrence, pair)
  } else {
    (step, by_powers) = if k < 0 {
      (recurrence.forward, cycle.period)
    } else {
      (recurrence.backward, -cycle.period)
    }

    nearer = step.image(pair)
    step_moves_the_place(cycle, step, by_powers, pair, basic, k)
    placed_pair_is_reached(cycle, recurrence, found, nearer, basic, k + by_powers)
    recurrence_is_reversible(cycle, recurrence)
    prove every start in found {
      if recurrence.reaches(start.value(), nearer) { recurrence.reaches(start.value(), pair) }
    } by {
      reaches_one_more(recurrence, start.value(), nearer, pair)
    }
  }
}

proof fn associate_has_a_place(cycle: Cycle, pair: Pair, basic: Pair, unit: Pair) {
  spec d = cycle.unit.d

  require cycle.unit.is_fundamental(), d == cycle.form.d.value(), norm(unit, d) == 1
  require cycle.form.unknowns.image(pair) == product(basic, unit, d)

  claim any k: AnyInt { cycle.places(pair, basic, k.n) }

  (start, factor) = (SurdValue.of(basic, d), SurdValue.of(unit, d))
  prove every k: AnyInt {
    if factor.is_plus_or_minus(cycle.power(k.n)) { cycle.places(pair, basic, k.n) }
  } by {
    shifts_add(start, cycle.unit, 0, k.n)
    times_keeps_sign(start, cycle.power(k.n))
  }
}

proof fn associate_is_reached(
  cycle: Cycle,
  recurrence: Recurrence,
  found: [Point],
  pair: Pair,
  basic: Pair,
) {
  spec d = cycle.unit.d

  require cycle.is_made_by(recurrence),
    cycle.unit.is_fundamental(),
    cycle.is_listed(basic, cycle.period, found)
  require are_associates(cycle.form.unknowns.image(pair), basic, d)

  claim recurrence.reaches_from(found, pair)

  prove every unit: Pair {
    if norm(unit, d) == 1 and cycle.form.unknowns.image(pair) == product(basic, unit, d) {
      any k: AnyInt { cycle.places(pair, basic, k.n) }
    }
  } by {
    associate_has_a_place(cycle, pair, basic, unit)
  }

  prove every k: AnyInt {
    if cycle.places(pair, basic, k.n) { recurrence.reaches_from(found, pair) }
  } by {
    placed_pair_is_reached(cycle, recurrence, found, pair, basic, k.n)
  }
}

proof fn solution_is_reached(
  cycle: Cycle,
  recurrence: Recurrence,
  representatives: [Point],
  found: [Point],
  pair: Pair,
) {
  require cycle.is_made_by(recurrence), cycle.unit.is_fundamental()
  require cycle.form.is_covered_by(representatives), cycle.form.holds_at(pair)
  require every i in 0..representatives.size {
    cycle.is_listed(representatives[i].value(), cycle.period, found)
  }

  claim recurrence.reaches_from(found, pair)

  image = cycle.form.unknowns.image(pair)
  prove every i in 0..representatives.size {
    if are_associates(image, representatives[i].value(), cycle.unit.d) {
      recurrence.reaches_from(found, pair)
    }
  } by {
    associate_is_reached(cycle, recurrence, found, pair, representatives[i].value())
  }
}
