// A formula gives a different pair for each whole number t in its ranges.
import big { Integer }
import ./algebra { Linear, Pair, Point, Quadratic, lists }
import ./budget { Budget }
import ./constraints { Constraints }
import ./polynomial { Polynomial }
import ./ranges { Range, are_separate, intersection, is_within, where_not_negative, where_not_zero }
import ./smallest { Shortlist, is_smaller, size_of }
import ./substitution { Substitution }
import ./whole { AnyInt, is_less, whole }

const steps_per_condition = 20

pub data Formula { x: Polynomial, y: Polynomial, ranges: List<Range> = [Range {}] }

pub fn Formula.at(self, t: Integer) -> Point { Point { x: @x.at(t), y: @y.at(t) } }

pub spec fn Formula.value(self, t: Int) -> Pair { Pair { x: @x.value(t), y: @y.value(t) } }

pub spec fn Formula.always_satisfies(self, equation: Quadratic) -> Bool {
  every t: AnyInt { equation.holds_at(@value(t.n)) }
}

pub spec fn Formula.allows_any_t(self) -> Bool {
  every t: AnyInt { is_within(t.n, @ranges) }
}

pub spec fn Formula.gives(self, pair: Pair) -> Bool {
  any t: AnyInt { is_within(t.n, @ranges) and @value(t.n) == pair }
}

// Whether every pair that it gives within its ranges meets the constraints.
pub spec fn Formula.keeps_to(self, constraints: Constraints) -> Bool {
  every t: AnyInt {
    if is_within(t.n, @ranges) { constraints.hold_at(@value(t.n)) }
  }
}

pub spec fn Formula.has_open_range(self) -> Bool {
  any range in @ranges { range.is_open() }
}

// Whether it gives pairs beyond every size as t goes either way, and so infinitely many in any
// range that has no end.
pub spec fn Formula.is_endless(self) -> Bool {
  every bound: AnyInt {
    any t: AnyInt { @is_beyond(bound.n, t.n) }
  }
}

spec fn Formula.is_beyond(self, bound: Int, t: Int) -> Bool {
  t > bound and @value(t).size() > bound and @value(-t).size() > bound
}

pub proof fn open_range_is_endless(formula: Formula, bound: Int) {
  require formula.is_endless(), formula.has_open_range()
  claim any t: AnyInt {
    is_within(t.n, formula.ranges) and formula.value(t.n).size() > bound
  }

  prove every range in formula.ranges {
    if range.is_open() {
      any t: AnyInt { range.has(t.n) and formula.value(t.n).size() > bound }
    }
  } by {
    end = if range.low is some(low) {
      low.value()
    } else if range.high is some(high) {
      high.value()
    } else {
      0
    }

    far = AnyInt { n: max(bound, end.abs()) }
    prove any t: AnyInt { formula.is_beyond(far.n, t.n) }
  }
}

pub fn Formula.varies(self) -> Bool {
  claim if result { @is_endless() }

  if @x.is_constant() and @y.is_constant() { return false }
  prove every bound: AnyInt {
    any t: AnyInt { @is_beyond(bound.n, t.n) }
  } by {
    far = AnyInt { n: if @x.is_constant() { @y.escape(bound.n) } else { @x.escape(bound.n) } }
    prove @is_beyond(bound.n, far.n)
  }

  true
}

// Whether every pair of the formula is a solution. A formula is linear in t^2 and t, so it can be
// put into the equation as a substitution, after which each power of t has to cancel.
pub fn Formula.solves(self, equation: Quadratic) -> Bool {
  claim if result { @always_satisfies(equation) }

  powers = Substitution {
    x: Linear { a: @x.a, b: @x.b, c: @x.c },
    y: Linear { a: @y.a, b: @y.b, c: @y.c },
  }

  left = powers.put_into(equation)
  prove every t: AnyInt {
    equation.value(@value(t.n)) == left.value(Pair { x: t.n * t.n, y: t.n })
  }

  [left.a, left.b, left.c.add(left.d), left.e, left.f].all(coefficient => coefficient.is_zero())
}

// The same formula, for just the values of t whose pairs meet the constraints.
pub fn Formula.narrowed(self, constraints: Constraints, edit budget: Budget) -> Formula {
  claim fails == (Budget.spend failed)
  claim if succeeds { result.x == @x and result.y == @y }
  claim if succeeds {
    every t: AnyInt {
      is_within(t.n, result.ranges)
        == (is_within(t.n, @ranges) and constraints.hold_at(@value(t.n)))
    }
  }

  claim if succeeds and are_separate(@ranges) { are_separate(result.ranges) }

  var ranges = copy @ranges
  for margin in constraints.conditions.margins {
    if ranges.is_empty() { break }

    in_t = @put_into(margin)
    pay_to_narrow(ranges, in_t, edit budget)
    ranges = intersection(ranges, where_not_negative(in_t))
  }

  for divisor in constraints.nonzero {
    in_t = @put_into(divisor)
    pay_to_narrow(ranges, in_t, edit budget)
    ranges = intersection(ranges, where_not_zero(in_t))
  }

  Formula { x: @x, y: @y, ranges }
}

fn pay_to_narrow(ranges: [Range], in_t: Polynomial, edit budget: Budget) {
  size = in_t.a.abs().add(in_t.b.abs()).add(in_t.c.abs())
  budget.spend_on_products(steps_per_condition + ranges.size, size, size)
}

fn Formula.put_into(self, linear: Linear) -> Polynomial {
  claim every t: AnyInt { result.value(t.n) == linear.value(@value(t.n)) }

  sum = @x.scaled(linear.a).plus(@y.scaled(linear.b))
  Polynomial { ..sum, c: sum.c.add(linear.c) }
}

// How many different pairs one equation's formulas give, or none if there's no end to them. Only
// two lines that cross can have a pair in common.
pub fn count_pairs(formulas: [Formula]) -> Integer? {
  claim (result is none) == any formula in formulas { formula.has_open_range() }

  var total = whole(0)
  for formula in formulas {
    for range in formula.ranges { total = total.add(try range.size()) }
  }

  if formulas is [first, second] and first.crosses(second) { total.sub_int(1) } else { total }
}

// Whether they're two lines that give the same pair, each within its ranges.
fn Formula.crosses(self, other: Formula) -> Bool {
  if not [@x, @y, other.x, other.y].all(polynomial => polynomial.a.is_zero()) { return false }

  // How far apart their pairs are, in terms of the two values of t.
  gap = Substitution {
    x: Linear { a: @x.b, b: other.x.b.neg(), c: @x.c.sub(other.x.c) },
    y: Linear { a: @y.b, b: other.y.b.neg(), c: @y.c.sub(other.y.c) },
  }

  if gap.determinant().is_zero() { return false }
  meeting = gap.undo(Point.of(0, 0)) else return false
  @ranges.any(range => range.contains(meeting.x))
    and other.ranges.any(range => range.contains(meeting.y))
}

// Each range has to have both its ends.
pub fn Formula.all_pairs(self, edit budget: Budget) -> List<Point> {
  claim fails == (Budget.spend failed)
  claim if succeeds {
    every pair: Pair {
      if @gives(pair) { lists(result, pair) }
    }
  }

  var pairs = List<Point>()
  for at, range in @ranges {
    (some(low), some(high)) = (range.low, range.high) else panic("the range has no end")
    var t = copy low
    while not is_less(high, t) {
      invariant every u: AnyInt {
        if is_within(u.n, @ranges[..at]) or low.value() <= u.n < t.value() {
          lists(pairs, @value(u.n))
        }
      }

      point = @at(t)
      budget.spend_on_pair(size_of(point))
      pairs.push(point)
      t = t.add_int(1)
    }
  }

  pairs
}

// The smallest pairs may lie around any t, and in several places, so this climbs out of each dip,
// and inward from each end of a range.
pub fn Formula.offer_smallest(self, edit shortlist: Shortlist, edit budget: Budget) {
  claim fails == (Budget.spend failed)

  dips = @dips()
  for range in @ranges {
    if range.low is some(low) { @climb(low, 1, range, edit shortlist, edit budget) }
    if range.high is some(high) { @climb(high, -1, range, edit shortlist, edit budget) }
    for dip in dips {
      for direction in [-1, 1] { @climb(dip, direction, range, edit shortlist, edit budget) }
    }
  }
}

fn Formula.climb(
  self,
  take t: Integer,
  direction: Int,
  range: Range,
  edit shortlist: Shortlist,
  edit budget: Budget,
) {
  claim fails == (Budget.spend failed)

  while range.contains(t) and shortlist.offer(@at(t), edit budget) and @grows(t, direction) {
    t = t.add_int(direction)
  }
}

fn Formula.grows(self, t: Integer, direction: Int) -> Bool {
  is_smaller(@at(t), @at(t.add_int(direction)))
}

// Every t whose pair is smaller than both its neighbors. |x| + |y| can only turn where x or y
// changes sign, or where x + y or x - y turns.
fn Formula.dips(self) -> Set<Integer> {
  sum = @x.plus(@y)
  difference = @x.plus(@y.scaled(whole(-1)))
  var dips = Set<Integer>()
  for polynomial in [@x, @y, sum.derivative(), difference.derivative()] {
    for root in polynomial.approximate_roots() {
      for offset in -1..=2 {
        t = root.add_int(offset)
        if @grows(t, -1) and @grows(t, 1) { dips.add(t) }
      }
    }
  }

  dips
}
