// What --where asks of a solution, beyond satisfying the equation.
import ./algebra { Linear, Pair, Point }
import ./whole { is_negative }

// Each comparison is kept as a polynomial that mustn't be negative. Without --where, both lists are
// empty.
pub data Conditions { typed: List<Text> = [], margins: List<Linear> = [] }

pub fn Conditions.are_given(self) -> Bool { not @margins.is_empty() }

// What every claim means by meeting the conditions.
pub spec fn Conditions.hold_at(self, pair: Pair) -> Bool {
  every margin in @margins { margin.value(pair) >= 0 }
}

pub fn Conditions.admit(self, point: Point) -> Bool {
  claim result == @hold_at(point.value())

  @margins.all(margin => not is_negative(margin.at(point)))
}
