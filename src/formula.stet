// A formula gives a different pair for each whole number t.
import big { Integer }
import ./algebra { Linear, Pair, Point, Quadratic }
import ./budget { Budget }
import ./polynomial { Polynomial }
import ./smallest { Shortlist, is_smaller }
import ./substitution { Substitution }
import ./whole { whole }

pub data Formula { x: Polynomial, y: Polynomial }

pub fn Formula.at(self, t: Integer) -> Point { Point { x: @x.at(t), y: @y.at(t) } }

// Lets a claim range over every whole t, however large.
spec data Parameter { t: Int }

pub spec fn Formula.always_satisfies(self, equation: Quadratic) -> Bool {
  every any_t: Parameter {
    equation.holds_at(Pair { x: @x.value(any_t.t), y: @y.value(any_t.t) })
  }
}

// Whether every pair of the formula is a solution. A formula is linear in t^2 and t, so it can be
// put into the equation as a substitution, after which each power of t has to cancel.
pub fn Formula.solves(self, equation: Quadratic) -> Bool {
  claim if result { @always_satisfies(equation) }

  powers = Substitution {
    x: Linear { a: @x.a, b: @x.b, c: @x.c },
    y: Linear { a: @y.a, b: @y.b, c: @y.c },
  }

  left = powers.put_into(equation)
  prove every any_t: Parameter {
    equation.value(Pair { x: @x.value(any_t.t), y: @y.value(any_t.t) })
      == left.value(Pair { x: any_t.t * any_t.t, y: any_t.t })
  }

  [left.a, left.b, left.c.add(left.d), left.e, left.f].all(coefficient => coefficient.is_zero())
}

// The smallest pairs may lie around any t, and in several places, so this climbs out of each dip.
pub fn Formula.offer_smallest(self, edit shortlist: Shortlist, edit budget: Budget) {
  claim if succeeds { Budget.spend never failed }

  for dip in @dips() {
    for direction in [-1, 1] {
      var t = copy dip
      while shortlist.offer(@at(t), edit budget) and @grows(t, direction) {
        t = t.add_int(direction)
      }
    }
  }
}

fn Formula.grows(self, t: Integer, direction: Int) -> Bool {
  is_smaller(@at(t), @at(t.add_int(direction)))
}

// Every t whose pair is smaller than both its neighbors. |x| + |y| can only turn where x or y
// changes sign, or where x + y or x - y turns.
fn Formula.dips(self) -> Set<Integer> {
  sum = @x.plus(@y)
  difference = @x.plus(@y.scaled(whole(-1)))
  var dips = Set<Integer>()
  for polynomial in [@x, @y, sum.derivative(), difference.derivative()] {
    for root in polynomial.approximate_roots() {
      for offset in -1..=2 {
        t = root.add_int(offset)
        if @grows(t, -1) and @grows(t, 1) { dips.add(t) }
      }
    }
  }

  dips
}
