// Why a step that stretches never comes back. The moves on either side of any move add up to at
// least three times that one, so their lengths curve upward without end.
part of recurrence

pub spec fn stretches(step: Substitution) -> Bool {
  (a, b, c, d) = (step.x.a.value(), step.x.b.value(), step.y.a.value(), step.y.b.value())
  a * d - b * c == 1 and a + d >= 3
}

// How far the step moves this pair.
spec fn stride(step: Substitution, pair: Pair) -> Int {
  opaque

  claim 0 <= result <= pair.size() + step.image(pair).size()

  next = step.image(pair)
  (next.x - pair.x).abs() + (next.y - pair.y).abs()
}

proof fn at_least_triples(factor: Int, n: Int) {
  require factor >= 3
  claim (factor * n).abs() >= 3 * n.abs()
}

proof fn strides_curve_upward(step: Substitution, pair: Pair) {
  require stretches(step), stride(step, pair) >= 1
  claim stride(step, step.image(pair)) >= 1
  claim stride(step, pair) + stride(step, step.image(step.image(pair)))
    >= 3 * stride(step, step.image(pair))

  (a, b, c, d) = (step.x.a.value(), step.x.b.value(), step.y.a.value(), step.y.b.value())
  second = step.image(pair)
  third = step.image(second)
  (dx, dy) = (third.x - second.x, third.y - second.y)

  // The determinant is one, so the move before can be worked out from this one.
  prove a * dy - c * dx == (a * d - b * c) * (second.y - pair.y)

  // The same goes for x.
  prove d * dx - b * dy == (a * d - b * c) * (second.x - pair.x)
  prove second.x - pair.x == d * dx - b * dy and second.y - pair.y == a * dy - c * dx
  at_least_triples(a + d, dx)
  at_least_triples(a + d, dy)
}

proof fn strides_grow(step: Substitution, start: Pair, times: Int) {
  require stretches(step), stride(step, start) >= 1, times >= 0
  claim stride(step, step.repeated(start, times)) >= 1
  claim stride(step, step.repeated(start, times + 1)) - stride(step, step.repeated(start, times))
    >= times - stride(step, start)

  if times > 0 {
    strides_grow(step, start, times - 1)
    strides_curve_upward(step, step.repeated(start, times - 1))
  }
}

proof fn stretching_is_endless(step: Substitution, start: Pair) {
  require stretches(step), step.image(start) != start
  claim step.is_endless_from(start)

  prove every bound: AnyInt {
    any times: AnyInt { step.repeated(start, times.n).size() > bound.n }
  } by {
    far = AnyInt { n: 2 * bound.n.abs() + stride(step, start) + 1 }
    further = AnyInt { n: far.n + 1 }
    strides_grow(step, start, far.n - 1)
    prove step.repeated(start, further.n) == step.image(step.repeated(start, far.n))
  }
}
