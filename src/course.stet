// Follows a chain in one direction until it's certain what the conditions say of all the rest.
//
// Along a chain, a condition's margin is C + Ar^k + Br^-k. So unless it's constant, it soon moves
// away from zero faster and faster, and from then on it can never turn back.
import ./algebra { Linear, Pair, Point, lists }
import ./budget { Budget }
import ./conditions { Conditions }
import ./recurrence { carries_off, moved, stretches }
import ./smallest { size_of }
import ./substitution { Substitution }
import ./whole { AnyInt, whole }

const steps_per_trend = 5

// A condition's margin, what the next step adds to it, and how much more the step after that adds.
data Trend { margin: Linear, rise: Linear, gain: Linear }

pub type Course { pub readonly step: Substitution, trends: List<Trend> }

// Whether a pair meets the conditions, and whether the same is certain of every later one.
pub type Standing = meets | meets_for_ever | misses | misses_for_ever

pub fn Course.new(step: Substitution, conditions: Conditions, edit budget: Budget) -> Course {
  claim fails == (Budget.spend failed)

  budget.spend_on_products(4 * steps_per_trend * conditions.margins.size, step.x.b, step.x.b)
  Course { step, trends: conditions.margins.map(margin => Trend.of(margin, step)) }
}

fn Trend.of(margin: Linear, step: Substitution) -> Trend {
  rise = change_in(margin, step)
  Trend { margin, rise, gain: change_in(rise, step) }
}

fn change_in(linear: Linear, step: Substitution) -> Linear {
  claim every pair: Pair {
    result.value(pair) == linear.value(step.image(pair)) - linear.value(pair)
  }

  step.put_into_linear(linear).plus(linear.scaled(whole(-1)))
}

// Whether the margin never again moves in this direction, which is 1 for up and -1 for down.
fn Trend.never_goes(self, direction: Int, point: Point) -> Bool {
  @rise.at(point).sign() != direction and @gain.at(point).sign() != direction
}

pub fn Course.standing(self, point: Point, edit budget: Budget) -> Standing {
  claim fails == (Budget.spend failed)

  budget.spend_on_products(steps_per_trend * @trends.size, size_of(point), @step.x.b)
  var does_meet = true
  for trend in @trends {
    if not trend.margin.at(point).negative { continue }
    if trend.never_goes(1, point) { return :misses_for_ever }
    does_meet = false
  }

  if not does_meet { return :misses }
  if @trends.all(trend => trend.never_goes(-1, point)) { :meets_for_ever } else { :meets }
}

// The pairs from this one on that meet the conditions, or none if there's no end to them.
pub fn Course.pairs_from(self, start: Point, edit budget: Budget) -> List<Point>? {
  claim fails == (Budget.spend failed)

  var point = copy start, found = List<Point>()
  loop {
    standing = @standing(point, edit budget)
    if standing is :meets_for_ever | :misses_for_ever {
      if not carries_off(@step, point) { panic("the step doesn't stretch") }
      return if standing is :misses_for_ever { found } else { none }
    }

    if standing is :meets {
      budget.spend_on_pair(size_of(point))
      found.push(point)
    }

    point = moved(point, @step, edit budget)
  }
}
