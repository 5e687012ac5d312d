// What --where asks of a solution.
import ./algebra { Linear, Pair, Point }
import ./whole { is_negative }

pub data Conditions {
  typed: List<Text> = [],      // Each use of --where.
  margins: List<Linear> = [],  // Each of its comparisons, as a polynomial that mustn't be negative.
}

// Whether --where was used.
pub fn Conditions.are_given(self) -> Bool { not @margins.is_empty() }

// What every claim means by meeting the conditions.
pub spec fn Conditions.hold_at(self, pair: Pair) -> Bool {
  every margin in @margins { margin.value(pair) >= 0 }
}

pub fn Conditions.admit(self, point: Point) -> Bool {
  claim result == @hold_at(point.value())

  @margins.all(margin => not is_negative(margin.at(point)))
}
