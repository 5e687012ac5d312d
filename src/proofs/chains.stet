// Why any pair of a recurrence's chain will do as its start.
part of recurrence

pub proof fn reaches_itself(recurrence: Recurrence, pair: Pair) {
  claim recurrence.reaches(pair, pair)
}

pub spec fn Recurrence.moves(self, pair: Pair, next: Pair) -> Bool {
  next == @forward.image(pair) or next == @backward.image(pair)
}

pub proof fn reaches_one_more(recurrence: Recurrence, start: Pair, pair: Pair, next: Pair) {
  require recurrence.has_true_inverse(),
    recurrence.reaches(start, pair),
    recurrence.moves(pair, next)
  claim recurrence.reaches(start, next)

  (forward, backward) = (recurrence.forward, recurrence.backward)
  prove every times: AnyInt {
    if forward.repeated(start, times.n) == pair or backward.repeated(start, times.n) == pair {
      recurrence.reaches(start, next)
    }
  } by {
    (more, fewer) = (AnyInt { n: max(times.n, 0) + 1 }, AnyInt { n: times.n - 1 })
    prove forward.repeated(start, more.n) == next
      or backward.repeated(start, more.n) == next
      or forward.repeated(start, fewer.n) == next
      or backward.repeated(start, fewer.n) == next
  }
}

proof fn reaches_many_more(recurrence: Recurrence, start: Pair, pair: Pair, times: Int) {
  require recurrence.has_true_inverse(), recurrence.reaches(start, pair)
  claim recurrence.reaches(start, recurrence.forward.repeated(pair, times))
  claim recurrence.reaches(start, recurrence.backward.repeated(pair, times))

  if times > 0 {
    (forward, backward) = (recurrence.forward, recurrence.backward)
    reaches_many_more(recurrence, start, pair, times - 1)
    reaches_one_more(
      recurrence,
      start,
      forward.repeated(pair, times - 1),
      forward.repeated(pair, times),
    )
    reaches_one_more(
      recurrence,
      start,
      backward.repeated(pair, times - 1),
      backward.repeated(pair, times),
    )
  }
}

pub proof fn reaches_through(recurrence: Recurrence, start: Pair, middle: Pair, end: Pair) {
  require recurrence.has_true_inverse(),
    recurrence.reaches(start, middle),
    recurrence.reaches(middle, end)
  claim recurrence.reaches(start, end)

  prove every times: AnyInt {
    recurrence.reaches(start, recurrence.forward.repeated(middle, times.n))
      and recurrence.reaches(start, recurrence.backward.repeated(middle, times.n))
  } by {
    reaches_many_more(recurrence, start, middle, times.n)
  }
}

proof fn start_can_move(recurrence: Recurrence, start: Pair, next: Pair, pair: Pair) {
  require recurrence.has_true_inverse(),
    recurrence.reaches(start, pair),
    recurrence.moves(start, next)
  claim recurrence.reaches(next, pair)

  reaches_itself(recurrence, next)
  reaches_one_more(recurrence, next, next, start)
  reaches_through(recurrence, next, start, pair)
}
