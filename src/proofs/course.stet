// Why a quantity that's moving faster and faster never turns back. The rises on either side of any
// rise add up to at least three times that one.
part of course

spec fn Trend.follows(self, step: Substitution) -> Bool {
  every pair: Pair {
    @rise.value(pair) == @quantity.value(step.image(pair)) - @quantity.value(pair)
      and @gain.value(pair) == @rise.value(step.image(pair)) - @rise.value(pair)
  }
}

spec fn Trend.heads_away_from(self, direction: Int, pair: Pair) -> Bool {
  @rise.value(pair).sign() != direction and @gain.value(pair).sign() != direction
}

// The Cayley-Hamilton theorem, for three moves in a row.
proof fn rises_recur(quantity: Linear, step: Substitution, pair: Pair) {
  require stretches(step)

  spec second = step.image(pair)
  spec third = step.image(second)
  spec fourth = step.image(third)
  claim quantity.value(fourth)
      - quantity.value(third)
      + quantity.value(second)
      - quantity.value(pair)
    == (step.x.a.value() + step.y.b.value()) * (quantity.value(third) - quantity.value(second))

  (a, b, c, d) = (step.x.a.value(), step.x.b.value(), step.y.a.value(), step.y.b.value())
  (dx, dy) = (third.x - second.x, third.y - second.y)
  prove fourth.x - third.x + second.x - pair.x == (a + d) * dx
  prove fourth.y - third.y + second.y - pair.y == (a + d) * dy
}

proof fn keeps_heading(trend: Trend, step: Substitution, direction: Int, pair: Pair) {
  require stretches(step), trend.follows(step), direction == 1 or direction == -1
  require trend.heads_away_from(direction, pair)
  claim trend.heads_away_from(direction, step.image(pair))

  next = step.image(pair)
  trace = step.x.a.value() + step.y.b.value()
  rises_recur(trend.quantity, step, pair)

  // The next gain is this one plus a multiple of the next rise, and neither is in that direction.
  prove trend.gain.value(next) == (trace - 2) * trend.rise.value(next) + trend.gain.value(pair)
  sign_of_product(trace - 2, trend.rise.value(next))
}

proof fn never_turns(trend: Trend, step: Substitution, direction: Int, pair: Pair, times: Int) {
  require stretches(step), trend.follows(step), direction == 1 or direction == -1
  require trend.heads_away_from(direction, pair)
  claim trend.heads_away_from(direction, step.repeated(pair, times))
  claim (trend.quantity.value(step.repeated(pair, times)) - trend.quantity.value(pair)).sign()
    != direction

  if times > 0 {
    never_turns(trend, step, direction, pair, times - 1)
    keeps_heading(trend, step, direction, step.repeated(pair, times - 1))
  }
}

proof fn repeats_add(step: Substitution, start: Pair, first: Int, more: Int) {
  require first >= 0
  claim step.repeated(step.repeated(start, first), more)
    == step.repeated(start, first + max(more, 0))

  if more > 0 { repeats_add(step, start, first, more - 1) }
}

proof fn tail_from_earlier(course: Course, start: Pair, done: Int, pair: Pair) {
  require done >= 0, pair == course.step.repeated(start, done), course.step.is_endless_from(pair)
  require every times: AnyInt { course.holds_at(course.step.repeated(pair, times.n)) }
  claim course.has_tail_from(start)

  prove every bound: AnyInt, times: AnyInt {
    if course.step.repeated(pair, times.n).size() > bound.n {
      any total: AnyInt {
        course.holds_at(course.step.repeated(start, total.n))
          and course.step.repeated(start, total.n).size() > bound.n
      }
    }
  } by {
    repeats_add(course.step, start, done, times.n)
  }
}
