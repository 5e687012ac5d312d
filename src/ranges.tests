type Small = Int where -6 <= it <= 6

fn written(polynomials: [Polynomial]) -> Text {
  var ranges: List<Range> = [Range {}]
  for polynomial in polynomials {
    ranges = intersection(ranges, where_not_negative(polynomial))
  }

  ranges.map(range => range.written_in("t")).join(" or ")
}

test "each form of range is written" {
  expect written([Polynomial.of(1, -10, -1)]) == "t <= -1 or t >= 11"
  expect written([Polynomial.of(-1, 7, -10)]) == "2 <= t <= 5"
  expect written([Polynomial.of(0, 2, -13), Polynomial.of(0, -2, 15)]) == "t = 7"
  expect written([Polynomial.of(0, 0, 0)]) == "any t"
  expect written([Polynomial.of(0, 0, -1)]) == ""
}

test "a gap between roots only counts if it has a whole number" {
  expect written([Polynomial.of(1, -1, 0)]) == "any t"
  expect written([Polynomial.of(9, -9, 2)]) == "any t"
  expect written([Polynomial.of(-9, 9, -2)]) == ""
  expect written([Polynomial.of(1, 0, -1)]) == "t <= -1 or t >= 1"
}

// No root is as far out as 50, so a run that gets there goes on for ever.
fn scanned(polynomials: [Polynomial]) -> List<Range> {
  var runs = List<Range>(), is_in_run = false
  for t in -50..=50 {
    qualifies = polynomials.all(polynomial => not polynomial.at(whole(t)).negative)
    if qualifies and not is_in_run {
      runs.push(if t == -50 { Range {} } else { Range { low: whole(t) } })
    }

    if is_in_run and not qualifies { runs[runs.size - 1].high = whole(t - 1) }
    is_in_run = qualifies
  }

  runs
}

test "ranges are the runs that a scan finds" (drawn: [(Small, Small, Small); 3]) {
  polynomials = drawn.map(((a, b, c)) => Polynomial.of(a, 3 * b, 5 * c))
  for size in 1..=3 {
    first = polynomials.first_items(size)
    expect written(first) == scanned(first).map(range => range.written_in("t")).join(" or ")
  }
}

fn written_without_roots(a: Int, b: Int, c: Int) -> Text {
  where_not_zero(Polynomial.of(a, b, c)).map(range => range.written_in("t")).join(" or ")
}

test written_without_roots {
  0, 0, 0  => ""
  0, 0, -3 => "any t"
  0, 2, 1  => "any t"
  0, -2, 6 => "t <= 2 or t >= 4"
  1, 0, 0  => "t <= -1 or t >= 1"
  1, -1, 0 => "t <= -1 or t >= 2"
  1, 0, -1 => "t <= -2 or t = 0 or t >= 2"
  2, -7, 3 => "t <= 2 or t >= 4"
  1, 0, -2 => "any t"
}
