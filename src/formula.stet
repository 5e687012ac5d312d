// A formula gives a different pair for each whole number t.
import big { Integer }
import ./algebra { Point, Quadratic }
import ./budget { Budget }
import ./polynomial { Polynomial }
import ./smallest { Shortlist, is_smaller }
import ./whole { whole }

pub data Formula { x: Polynomial, y: Polynomial }

pub fn Formula.at(self, t: Integer) -> Point { Point { x: @x.at(t), y: @y.at(t) } }

// Whether every pair of the formula is a solution. Putting it into the equation gives a polynomial
// of degree four at most, which is zero everywhere if it's zero at five places.
pub fn Formula.solves(self, equation: Quadratic) -> Bool {
  [-2, -1, 0, 1, 2].all(t => equation.at(@at(whole(t))).is_zero())
}

// The smallest pairs may lie around any t, and in several places, so this climbs out of each dip.
pub fn Formula.offer_smallest(self, edit shortlist: Shortlist, edit budget: Budget) {
  for dip in @dips() {
    for direction in [-1, 1] {
      var t = copy dip
      while shortlist.offer(@at(t), edit budget) and @grows(t, direction) {
        t = t.add_int(direction)
      }
    }
  }
}

fn Formula.grows(self, t: Integer, direction: Int) -> Bool {
  is_smaller(@at(t), @at(t.add_int(direction)))
}

// Every t whose pair is smaller than both its neighbors. |x| + |y| can only turn where x or y
// changes sign, or where x + y or x - y turns.
fn Formula.dips(self) -> Set<Integer> {
  sum = @x.plus(@y)
  difference = @x.plus(@y.scaled(whole(-1)))
  var dips = Set<Integer>()
  for polynomial in [@x, @y, sum.derivative(), difference.derivative()] {
    for root in polynomial.approximate_roots() {
      for offset in -1..=2 {
        t = root.add_int(offset)
        if @grows(t, -1) and @grows(t, 1) { dips.add(t) }
      }
    }
  }

  dips
}
