// Follows a chain in one direction until it's certain what the constraints say of all the rest.
//
// Along a chain, a condition's margin is C + Ar^k + Br^-k. So unless it's constant, it soon moves
// away from zero faster and faster, and from then on it can never turn back. So does a divisor.
part proofs/course

import ./algebra { Linear, Pair, Point, lists }
import ./budget { Budget }
import ./constraints { Constraints }
import ./recurrence { carries_off, moved, stretches }
import ./smallest { size_of }
import ./substitution { Substitution }
import ./whole { AnyInt, is_negative, sign_of_product, whole }

const steps_per_trend = 5

// `quantity` is a condition's margin or a divisor. `rise` is what the next step adds to it, and
// `gain` is how much more the step after that adds.
data Trend { quantity: Linear, rise: Linear, gain: Linear }

pub type Course { pub readonly step: Substitution, margins: List<Trend>, nonzero: List<Trend> }
  claim every margin in @margins { margin.follows(@step) }
  claim every divisor in @nonzero { divisor.follows(@step) }

pub spec fn Course.holds_at(self, pair: Pair) -> Bool {
  (every margin in @margins { margin.quantity.value(pair) >= 0 })
    and every divisor in @nonzero { divisor.quantity.value(pair) != 0 }
}

// Whether it leads to pairs beyond every size that meet the constraints.
pub spec fn Course.has_tail_from(self, start: Pair) -> Bool {
  every bound: AnyInt {
    any times: AnyInt {
      @holds_at(@step.repeated(start, times.n)) and @step.repeated(start, times.n).size() > bound.n
    }
  }
}

// Whether a pair meets the constraints, and whether the same is certain of every later one.
pub type Standing = meets | meets_for_ever | misses | misses_for_ever

pub fn Course.new(step: Substitution, constraints: Constraints, edit budget: Budget) -> Course {
  claim fails == (Budget.spend failed)
  claim if succeeds {
    result.step == step and every pair: Pair { result.holds_at(pair) == constraints.hold_at(pair) }
  }

  count = constraints.conditions.margins.size + constraints.nonzero.size
  budget.spend_on_products(4 * steps_per_trend * count, step.x.b, step.x.b)
  Course {
    step,
    margins: constraints.conditions.margins.map(margin => Trend.of(margin, step)),
    nonzero: constraints.nonzero.map(divisor => Trend.of(divisor, step)),
  }
}

fn Trend.of(quantity: Linear, step: Substitution) -> Trend {
  claim result.quantity == quantity and result.follows(step)

  rise = change_in(quantity, step)
  Trend { quantity, rise, gain: change_in(rise, step) }
}

fn change_in(linear: Linear, step: Substitution) -> Linear {
  claim every pair: Pair {
    result.value(pair) == linear.value(step.image(pair)) - linear.value(pair)
  }

  step.put_into_linear(linear).plus(linear.scaled(whole(-1)))
}

// Whether the quantity never again moves in this direction, which is 1 for up and -1 for down.
fn Trend.never_goes(self, direction: Int, point: Point) -> Bool {
  claim result == @heads_away_from(direction, point.value())

  @rise.at(point).sign() != direction and @gain.at(point).sign() != direction
}

pub fn Course.standing(self, point: Point, edit budget: Budget) -> Standing {
  claim fails == (Budget.spend failed)
  claim if succeeds {
    (result is :meets | :meets_for_ever) == @holds_at(point.value())
  }

  claim if succeeds and stretches(@step) and result is :meets_for_ever | :misses_for_ever {
    every times: AnyInt {
      @holds_at(@step.repeated(point.value(), times.n)) == (result is :meets_for_ever)
    }
  }

  prove every times: AnyInt {
    every margin in @margins {
      every direction in [1, -1] {
        if stretches(@step) and margin.heads_away_from(direction, point.value()) {
          (
            margin.quantity.value(@step.repeated(point.value(), times.n))
              - margin.quantity.value(point.value())
          ).sign() != direction
        }
      }
    }
  } by {
    never_turns(margin, @step, direction, point.value(), times.n)
  }

  prove every times: AnyInt {
    every divisor in @nonzero {
      value = divisor.quantity.value(point.value())
      if stretches(@step) and value != 0 and divisor.heads_away_from(-value.sign(), point.value()) {
        divisor.quantity.value(@step.repeated(point.value(), times.n)) != 0
      }
    }
  } by {
    never_turns(
      divisor,
      @step,
      -divisor.quantity.value(point.value()).sign(),
      point.value(),
      times.n,
    )
  }

  count = @margins.size + @nonzero.size
  budget.spend_on_products(steps_per_trend * count, size_of(point), @step.x.b)
  var does_meet = true
  for margin in @margins {
    if not is_negative(margin.quantity.at(point)) { continue }
    if margin.never_goes(1, point) { return :misses_for_ever }
    does_meet = false
  }

  if not does_meet or @nonzero.any(divisor => divisor.quantity.at(point).is_zero()) {
    return :misses
  }

  is_settled = @margins.all(margin => margin.never_goes(-1, point))
    and @nonzero.all(divisor => divisor.never_goes(-divisor.quantity.at(point).sign(), point))
  if is_settled { :meets_for_ever } else { :meets }
}

// The pairs from this one on that meet the constraints, or none if there's no end to them.
pub fn Course.pairs_from(self, start: Point, edit budget: Budget) -> List<Point>? {
  claim fails == (Budget.spend failed)
  claim if succeeds and result is none { @has_tail_from(start.value()) }
  claim if succeeds and result is some(found) {
    every times: AnyInt {
      if @holds_at(@step.repeated(start.value(), times.n)) {
        lists(found, @step.repeated(start.value(), times.n))
      }
    }
  }

  var point = copy start, found = List<Point>()
  spec var done = 0
  loop {
    invariant done >= 0 and point.value() == @step.repeated(start.value(), done)
    invariant every times: AnyInt {
      if max(times.n, 0) < done and @holds_at(@step.repeated(start.value(), times.n)) {
        lists(found, @step.repeated(start.value(), times.n))
      }
    }

    standing = @standing(point, edit budget)
    if standing is :meets_for_ever | :misses_for_ever {
      if not carries_off(@step, point) { panic("the step doesn't stretch") }
      proof if standing is :meets_for_ever {
        tail_from_earlier(self, start.value(), done, point.value())
      }

      prove every times: AnyInt {
        if standing is :misses_for_ever and max(times.n, 0) >= done {
          not @holds_at(@step.repeated(start.value(), times.n))
        }
      } by {
        more = AnyInt { n: max(times.n, 0) - done }
        repeats_add(@step, start.value(), done, more.n)
      }

      return if standing is :misses_for_ever { found } else { none }
    }

    if standing is :meets {
      budget.spend_on_pair(size_of(point))
      found.push(point)
    }

    point = moved(point, @step, edit budget)
    spec done += 1
  }
}
