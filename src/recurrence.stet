// A recurrence moves each whole point of a hyperbola to another one on the same branch.
part proofs/chains, proofs/recurrence

import big { Integer }
import ./algebra { Linear, Pair, Point, Quadratic, lists }
import ./budget { Budget }
import ./constraints { Constraints, are_nonzero }
import ./course { Course }
import ./smallest { Shortlist, is_smaller, size_of, smallest_first }
import ./substitution { Substitution }
import ./whole { AnyInt, floor_div, is_less, whole }

const steps_per_move = 10

// `backward` undoes `forward`.
pub data Recurrence { forward: Substitution, backward: Substitution, center: Center }

// A hyperbola's center, which is the point `scaled` divided by `scale`.
pub data Center { scaled: Point, scale: Integer }

pub fn Center.of(equation: Quadratic) -> Center {
  // It's the one point about which the curve is symmetric, where both slopes are zero.
  spec x = result.scaled.x.value()
  spec y = result.scaled.y.value()
  spec scale = result.scale.value()
  claim scale == equation.discriminant_value()
  claim 2 * equation.a.value() * x + equation.b.value() * y + equation.d.value() * scale == 0
  claim equation.b.value() * x + 2 * equation.c.value() * y + equation.e.value() * scale == 0

  Quadratic { a, b, c, d, e, .. } = equation
  Center {
    scaled: Point { x: c.mul(d).mul_int(2).sub(b.mul(e)), y: a.mul(e).mul_int(2).sub(b.mul(d)) },
    scale: equation.discriminant(),
  }
}

// The sum of the distances in x and in y, times `scale`. As a recurrence is repeated, each
// coordinate is the center's plus Ar^k + Br^-k, so this falls to one low and then only rises. A
// pair's own size doesn't: it may dip twice.
fn Center.distance_to(self, point: Point) -> Integer {
  size_of(Point { x: point.x.mul(@scale).sub(@scaled.x), y: point.y.mul(@scale).sub(@scaled.y) })
}

fn Center.is_nearer(self, first: Point, second: Point) -> Bool {
  order = @distance_to(first).compare(@distance_to(second))
  if order == 0 { is_smaller(first, second) } else { order < 0 }
}

// No pair that's at least as far from the center as this one has a smaller size than the result.
fn Center.least_size_beyond(self, point: Point) -> Integer {
  floor_div(@distance_to(point).sub(size_of(@scaled)), @scale)
}

pub spec fn Recurrence.reaches(self, start: Pair, pair: Pair) -> Bool {
  any times: AnyInt {
    @forward.repeated(start, times.n) == pair or @backward.repeated(start, times.n) == pair
  }
}

pub spec fn Recurrence.reaches_from(self, starts: [Point], pair: Pair) -> Bool {
  any start in starts { @reaches(start.value(), pair) }
}

// Whether a chain from one of the starts has pairs beyond every size that meet the constraints.
pub spec fn Recurrence.has_tail_within(self, starts: [Point], constraints: Constraints) -> Bool {
  every bound: AnyInt {
    any pair: Pair {
      @reaches_from(starts, pair) and constraints.hold_at(pair) and pair.size() > bound.n
    }
  }
}

pub spec fn Recurrence.has_true_inverse(self) -> Bool {
  @backward.undoes(@forward) and @forward.undoes(@backward)
}

// Whether both directions take every solution to a solution.
pub fn Recurrence.preserves(self, equation: Quadratic) -> Bool {
  claim if result {
    @forward.turns(equation, equation) and @backward.turns(equation, equation)
  }

  @forward.put_into(equation) == equation and @backward.put_into(equation) == equation
}

// Whether each direction undoes the other.
pub fn Recurrence.is_reversible(self) -> Bool {
  claim if result { @has_true_inverse() }

  @backward.is_inverse_of(@forward) and @forward.is_inverse_of(@backward)
}

// A step that stretches the plane along one asymptote, and shrinks it along the other, carries off
// every pair that it moves at all. One that turns or reflects would only go round in a circle.
pub fn carries_off(step: Substitution, start: Point) -> Bool {
  claim if result { stretches(step) and step.is_endless_from(start.value()) }

  trace = step.x.a.add(step.y.b)
  if step.determinant() != whole(1) or is_less(trace, whole(3)) { return false }
  next = step.apply(start)
  if next.x.compare(start.x) == 0 and next.y.compare(start.y) == 0 { return false }

  proof stretching_is_endless(step, start.value())
  true
}

// The start of each chain that these pairs are on, smallest first.
pub fn Recurrence.starts_of(self, pairs: [Point], edit budget: Budget) -> List<Point> {
  proved require @has_true_inverse()
  claim fails == (Budget.spend failed)
  claim if succeeds {
    every pair: Pair {
      if @reaches_from(pairs, pair) { @reaches_from(result, pair) }
    }
  }

  var starts = List<Point>()
  for at, found in pairs {
    invariant every pair: Pair {
      if @reaches_from(pairs[..at], pair) { @reaches_from(starts, pair) }
    }

    start = @start_of(found, edit budget)
    prove every pair: Pair {
      if @reaches(found.value(), pair) { @reaches(start.value(), pair) }
    } by {
      reaches_through(self, start.value(), found.value(), pair)
    }

    starts.push(start)
  }

  spec unsorted = starts
  sorted = smallest_first(starts)
  prove every start in unsorted { lists(sorted, start.value()) }
  sorted
}

// The pair nearest the center that the recurrence connects with this one. Two solutions have the
// same start exactly when they're connected.
pub fn Recurrence.start_of(self, take pair: Point, edit budget: Budget) -> Point {
  claim fails == (Budget.spend failed)
  claim if succeeds and @has_true_inverse() { @reaches(result.value(), (old pair).value()) }

  proof reaches_itself(self, pair.value())
  for step in [@forward, @backward] {
    loop {
      next = moved(pair, step, edit budget)
      if not @center.is_nearer(next, pair) { break }
      proof if @has_true_inverse() {
        start_can_move(self, pair.value(), next.value(), (old pair).value())
      }

      pair = next
    }
  }

  pair
}

// The first pair from this one on that makes no divisor zero. A divisor's line meets the hyperbola
// at most twice, so that's never far, and it doesn't count as work.
pub fn Recurrence.past_poles(self, start: Point, divisors: [Linear]) -> Point {
  claim are_nonzero(divisors, result.value())
  claim if @has_true_inverse() {
    every pair: Pair {
      if @reaches(start.value(), pair) { @reaches(result.value(), pair) }
    }
  }

  var point = copy start
  while divisors.any(divisor => divisor.at(point).is_zero()) {
    next = @forward.apply(point)
    prove every pair: Pair {
      if @has_true_inverse() and @reaches(point.value(), pair) { @reaches(next.value(), pair) }
    } by {
      start_can_move(self, point.value(), next.value(), pair)
    }

    point = next
  }

  point
}

// What the constraints leave of some chains.
pub data Sifted {
  starts: List<Point>,  // Those whose chain has a pair that meets the constraints.
  pairs: List<Point>?,  // Every such pair, smallest first, or none if there's no end to them.
}

pub fn Recurrence.sift(
  self,
  starts: [Point],
  constraints: Constraints,
  edit budget: Budget,
) -> Sifted {
  claim fails == (Budget.spend failed)
  claim if succeeds and result.pairs is none { @has_tail_within(result.starts, constraints) }
  claim if succeeds {
    every pair: Pair {
      if @reaches_from(starts, pair) and constraints.hold_at(pair) {
        @reaches_from(result.starts, pair) and if result.pairs is some(all) { lists(all, pair) }
      }
    }
  }

  ahead = Course.new(@forward, constraints, edit budget)
  behind = Course.new(@backward, constraints, edit budget)
  var kept = List<Point>(), pairs = List<Point>(), is_endless = false
  for at, start in starts {
    invariant if is_endless {
      any one in kept {
        ahead.has_tail_from(one.value()) or behind.has_tail_from(one.value())
      }
    }

    invariant every pair: Pair {
      if @reaches_from(starts[..at], pair) and constraints.hold_at(pair) {
        @reaches_from(kept, pair) and (is_endless or lists(pairs, pair))
      }
    }

    if ahead.pairs_from(start, edit budget) is some(later)
        and behind.pairs_from(start, edit budget) is some(earlier) {
      if later.is_empty() and earlier.is_empty() { continue }
      pairs += later + earlier
    } else {
      is_endless = true
    }

    kept.push(start)
  }

  Sifted { starts: kept, pairs: if is_endless { none } else { smallest_first(pairs) } }
}

// Walks outward from all the starts in turn, so that none runs far ahead to huge numbers. Each of
// them has to be a result of `start_of`.
pub fn Recurrence.offer_smallest(
  self,
  starts: [Point],
  constraints: Constraints,
  edit shortlist: Shortlist,
  edit budget: Budget,
) {
  claim fails == (Budget.spend failed)

  ahead = Course.new(@forward, constraints, edit budget)
  behind = Course.new(@backward, constraints, edit budget)
  var walks = Deque<Walk>()
  for start in starts {
    for is_forward in [true, false] { walks.push_back(Walk { pair: start, is_forward }) }
  }

  while walks.pop_front() is some(walk) {
    if shortlist.rules_out(@center.least_size_beyond(walk.pair)) { continue }

    course = if walk.is_forward { ahead } else { behind }
    match course.standing(walk.pair, edit budget) {
      :meets | :meets_for_ever => _ = shortlist.offer(walk.pair, edit budget)
      :misses => {}
      :misses_for_ever => continue
    }

    pair = moved(walk.pair, course.step, edit budget)
    walks.push_back(Walk { pair, is_forward: walk.is_forward })
  }
}

type Walk { pair: Point, is_forward: Bool }

pub fn moved(pair: Point, step: Substitution, edit budget: Budget) -> Point {
  claim if succeeds { result.value() == step.image(pair.value()) }

  budget.spend_on_products(steps_per_move, size_of(pair), step.x.b)
  step.apply(pair)
}
