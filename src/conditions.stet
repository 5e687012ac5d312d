// What's asked of a solution, beyond satisfying the multiplied-out equation.
import ./algebra { Linear, Pair, Point }
import ./whole { is_negative }

pub data Conditions {
  typed: List<Text> = [],  // Each use of --where.
  margins: List<Linear> = [],  // Each of its comparisons, as a polynomial that mustn't be negative.
  divisors: List<Linear> = [],  // What the equation divides by, which mustn't be zero.
}

// Whether --where was used.
pub fn Conditions.are_given(self) -> Bool { not @margins.is_empty() }

// What every claim means by meeting the conditions.
pub spec fn Conditions.hold_at(self, pair: Pair) -> Bool {
  (every margin in @margins { margin.value(pair) >= 0 }) and are_nonzero(@divisors, pair)
}

pub spec fn are_nonzero(divisors: [Linear], pair: Pair) -> Bool {
  every divisor in divisors { divisor.value(pair) != 0 }
}

pub fn Conditions.admit(self, point: Point) -> Bool {
  claim result == @hold_at(point.value())

  @margins.all(margin => not is_negative(margin.at(point)))
    and @divisors.all(divisor => not divisor.at(point).is_zero())
}
