// Ranges of whole numbers, and those in which a polynomial isn't negative, or isn't zero.
import big { Integer }
import ./polynomial { Polynomial }
import ./whole { AnyInt, floor_div, is_less, is_negative, sign_of_product, square_root, whole }

// It includes both its ends. Where there's no end, it goes on for ever.
pub data Range { low: Integer? = none, high: Integer? = none }

pub spec fn Range.has(self, t: Int) -> Bool {
  (if @low is some(low) { low.value() <= t }) and (if @high is some(high) { t <= high.value() })
}

pub spec fn Range.is_open(self) -> Bool { @low is none or @high is none }

pub spec fn is_within(t: Int, ranges: [Range]) -> Bool {
  any range in ranges { range.has(t) }
}

// Whether they ascend, with none empty and a gap after each. There's only one way to write a set of
// numbers like that.
pub spec fn are_separate(ranges: [Range]) -> Bool {
  (every range in ranges { not range.is_empty() })
    and every j in 0..ranges.size, i in 0..j { ranges[i].is_well_before(ranges[j]) }
}

spec fn Range.is_well_before(self, other: Range) -> Bool {
  @high is some(high) and other.low is some(low) and high.value() + 1 < low.value()
}

fn Range.is_empty(self) -> Bool {
  @low is some(low) and @high is some(high) and is_less(high, low)
}

pub fn Range.contains(self, t: Integer) -> Bool {
  claim result == @has(t.value())

  not (@low is some(low) and is_less(t, low)) and not (@high is some(high) and is_less(high, t))
}

// How many numbers it has, or none if it goes on for ever.
pub fn Range.size(self) -> Integer? { (try @high).sub(try @low).add_int(1) }

pub fn Range.written_in(self, t: Str) -> Text {
  match (@low, @high) {
    (none, none) => "any {t}"
    (none, some(high)) => "{t} <= {high}"
    (some(low), none) => "{t} >= {low}"
    (some(low), some(high)) if low == high => "{t} = {low}"
    (some(low), some(high)) => "{low} <= {t} <= {high}"
  }
}

fn Range.overlap(self, other: Range) -> Range {
  claim every t: AnyInt { result.has(t.n) == (@has(t.n) and other.has(t.n)) }

  var both = copy self
  if other.low is some(low) and not (@low is some(own) and is_less(low, own)) { both.low = low }
  if other.high is some(high) and not (@high is some(own) and is_less(own, high)) {
    both.high = high
  }

  both
}

pub fn intersection(firsts: [Range], seconds: [Range]) -> List<Range> {
  claim every t: AnyInt {
    is_within(t.n, result) == (is_within(t.n, firsts) and is_within(t.n, seconds))
  }

  claim if are_separate(firsts) and are_separate(seconds) { are_separate(result) }

  var both = List<Range>()
  spec is_tidy = are_separate(firsts) and are_separate(seconds)
  for i, first in firsts {
    invariant if is_tidy {
      every range in both {
        every k in i..firsts.size { range.is_well_before(firsts[k]) }
      }
    }

    for j, second in seconds {
      invariant if is_tidy { are_separate(both) }
      invariant if is_tidy {
        every range in both {
          every k in i + 1..firsts.size { range.is_well_before(firsts[k]) }
        }
      }

      invariant if is_tidy {
        every range in both {
          range.is_well_before(first)
            or every k in j..seconds.size { range.is_well_before(seconds[k]) }
        }
      }

      overlap = first.overlap(second)
      if not overlap.is_empty() { both.push(overlap) }
    }
  }

  both
}

pub fn where_not_negative(polynomial: Polynomial) -> List<Range> {
  claim every t: AnyInt { is_within(t.n, result) == (polynomial.value(t.n) >= 0) }
  claim are_separate(result)

  Polynomial { a, b, c } = polynomial
  if polynomial.is_constant() {
    return if is_negative(c) { [] } else { [Range {}] }
  }

  if a.is_zero() {
    end = floor_div(c, b.abs())
    return [if is_negative(b) { Range { high: end } } else { Range { low: end.neg() } }]
  }

  if is_negative(a) {
    (low, high) = between_roots(polynomial.scaled(whole(-1))) else return []
    return [Range { low, high }]
  }

  // A whole number is negative if adding one doesn't make it positive.
  (first, last) = between_roots(Polynomial { a, b, c: c.add_int(1) }) else return [Range {}]
  [Range { high: first.sub_int(1) }, Range { low: last.add_int(1) }]
}

pub fn where_not_zero(polynomial: Polynomial) -> List<Range> {
  claim every t: AnyInt { is_within(t.n, result) == (polynomial.value(t.n) != 0) }
  claim are_separate(result)

  if polynomial.is_zero() { return [] }

  var ranges: List<Range> = [Range {}]
  roots = polynomial.whole_roots()
  for at, root in roots {
    invariant every t: AnyInt {
      is_within(t.n, ranges) == every i in 0..at { roots[i].value() != t.n }
    }

    either_side = [Range { high: root.sub_int(1) }, Range { low: root.add_int(1) }]
    ranges = intersection(ranges, either_side)
  }

  ranges
}

// The first and last t at which a polynomial that opens upward isn't positive, if there are any.
// They're those for which (2at + b)^2 is at most the discriminant.
fn between_roots(polynomial: Polynomial) -> (Integer, Integer)? {
  proved require polynomial.a.value() > 0
  claim if result is some((low, high)) { low.value() <= high.value() }
  claim every t: AnyInt {
    (polynomial.value(t.n) <= 0)
      == (result is some((low, high)) and low.value() <= t.n <= high.value())
  }

  discriminant = polynomial.discriminant()
  prove every t: AnyInt {
    (polynomial.value(t.n) <= 0)
      == (polynomial.slope_at(t.n) * polynomial.slope_at(t.n) <= discriminant.value())
  } by {
    // This completes the square.
    prove polynomial.slope_at(t.n) * polynomial.slope_at(t.n) - discriminant.value()
      == 4 * polynomial.a.value() * polynomial.value(t.n)
  }

  if is_negative(discriminant) { return none }

  (root, divisor) = (square_root(discriminant), polynomial.a.mul_int(2))
  low = floor_div(root.add(polynomial.b), divisor).neg()
  high = floor_div(root.sub(polynomial.b), divisor)
  prove every t: AnyInt {
    (polynomial.value(t.n) <= 0) == (low.value() <= t.n <= high.value())
  } by {
    within_root(polynomial.slope_at(t.n), discriminant.value(), root.value())
    at_most_quotient(t.n, root.value() - polynomial.b.value(), divisor.value())
    at_most_quotient(-t.n, root.value() + polynomial.b.value(), divisor.value())
  }

  if is_less(high, low) { none } else { (low, high) }
}

proof fn within_root(n: Int, square: Int, root: Int) {
  require root >= 0, root * root <= square < (root + 1) * (root + 1)
  claim (n * n <= square) == (-root <= n <= root)
}

proof fn at_most_quotient(t: Int, n: Int, divisor: Int) {
  require divisor > 0
  claim (t <= n.floor_div(divisor)) == (t * divisor <= n)
}
