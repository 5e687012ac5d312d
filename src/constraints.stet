// All that's asked of a solution, beyond satisfying the multiplied-out equation: it meets the
// conditions, and it makes no divisor zero.
import ./algebra { Linear, Pair, Point }
import ./conditions { Conditions }

pub data Constraints { conditions: Conditions = Conditions {}, nonzero: List<Linear> = [] }

// What every claim means by meeting the constraints.
pub spec fn Constraints.hold_at(self, pair: Pair) -> Bool {
  @conditions.hold_at(pair) and are_nonzero(@nonzero, pair)
}

pub spec fn are_nonzero(divisors: [Linear], pair: Pair) -> Bool {
  every divisor in divisors { divisor.value(pair) != 0 }
}

pub fn Constraints.admit(self, point: Point) -> Bool {
  claim result == @hold_at(point.value())

  @conditions.admit(point) and @nonzero.all(divisor => not divisor.at(point).is_zero())
}
