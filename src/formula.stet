// A formula gives a different pair for each whole number t.
import big { Integer }
import ./algebra { Linear, Pair, Point, Quadratic }
import ./budget { Budget }
import ./polynomial { Polynomial }
import ./smallest { Shortlist, is_smaller }
import ./substitution { Substitution }
import ./whole { AnyInt, whole }

pub data Formula { x: Polynomial, y: Polynomial }

pub fn Formula.at(self, t: Integer) -> Point { Point { x: @x.at(t), y: @y.at(t) } }

pub spec fn Formula.value(self, t: Int) -> Pair { Pair { x: @x.value(t), y: @y.value(t) } }

pub spec fn Formula.always_satisfies(self, equation: Quadratic) -> Bool {
  every t: AnyInt { equation.holds_at(@value(t.n)) }
}

pub spec fn Formula.gives(self, pair: Pair) -> Bool {
  any t: AnyInt { @value(t.n) == pair }
}

// Whether it gives pairs beyond every size, and so infinitely many.
pub spec fn Formula.is_endless(self) -> Bool {
  every bound: AnyInt {
    any t: AnyInt { @value(t.n).size() > bound.n }
  }
}

pub fn Formula.varies(self) -> Bool {
  claim if result { @is_endless() }

  if @x.is_constant() and @y.is_constant() { return false }
  prove every bound: AnyInt {
    any t: AnyInt { @value(t.n).size() > bound.n }
  } by {
    far = AnyInt { n: if @x.is_constant() { @y.escape(bound.n) } else { @x.escape(bound.n) } }
    prove @value(far.n).size() > bound.n
  }

  true
}

// Whether every pair of the formula is a solution. A formula is linear in t^2 and t, so it can be
// put into the equation as a substitution, after which each power of t has to cancel.
pub fn Formula.solves(self, equation: Quadratic) -> Bool {
  claim if result { @always_satisfies(equation) }

  powers = Substitution {
    x: Linear { a: @x.a, b: @x.b, c: @x.c },
    y: Linear { a: @y.a, b: @y.b, c: @y.c },
  }

  left = powers.put_into(equation)
  prove every t: AnyInt {
    equation.value(@value(t.n)) == left.value(Pair { x: t.n * t.n, y: t.n })
  }

  [left.a, left.b, left.c.add(left.d), left.e, left.f].all(coefficient => coefficient.is_zero())
}

// The smallest pairs may lie around any t, and in several places, so this climbs out of each dip.
pub fn Formula.offer_smallest(self, edit shortlist: Shortlist, edit budget: Budget) {
  claim fails == (Budget.spend failed)

  for dip in @dips() {
    for direction in [-1, 1] {
      var t = copy dip
      while shortlist.offer(@at(t), edit budget) and @grows(t, direction) {
        t = t.add_int(direction)
      }
    }
  }
}

fn Formula.grows(self, t: Integer, direction: Int) -> Bool {
  is_smaller(@at(t), @at(t.add_int(direction)))
}

// Every t whose pair is smaller than both its neighbors. |x| + |y| can only turn where x or y
// changes sign, or where x + y or x - y turns.
fn Formula.dips(self) -> Set<Integer> {
  sum = @x.plus(@y)
  difference = @x.plus(@y.scaled(whole(-1)))
  var dips = Set<Integer>()
  for polynomial in [@x, @y, sum.derivative(), difference.derivative()] {
    for root in polynomial.approximate_roots() {
      for offset in -1..=2 {
        t = root.add_int(offset)
        if @grows(t, -1) and @grows(t, 1) { dips.add(t) }
      }
    }
  }

  dips
}
