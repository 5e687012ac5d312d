// An ellipse is bounded, so its whole points can be found by trying each row in turn.
import big { Integer }
import ./algebra { Linear, Pair, Point, lists }
import ./answer { Outcome }
import ./budget { Budget }
import ./divisibility { cofactor, divides, is_multiple, same_square }
import ./squares { Squares }
import ./whole {
  bezout, exact_square_root, floor_div, floor_mod, is_less, is_square, square, square_root,
  squared_is_square, whole_quotient,
}
import ./worksheet { Worksheet }

const steps_per_row = 2

// n mustn't be negative.
pub fn solve(squares: Squares, edit sheet: Worksheet) -> Outcome {
  proved require squares.p.value() > 0, squares.q.value() > 0
  claim fails == (Budget.spend failed)
  claim if succeeds { result is :finite | :unsolvable(_) }
  claim if succeeds {
    every pair: Pair {
      if squares.value(pair) == 0 { result.accounts_for(sheet.found, pair) }
    }
  }

  Squares { unknowns, q, n, .. } = squares
  bound = square_root(floor_div(n, q))
  sheet.note("No square is negative, so |Y| <= {bound}. Try each Y.")
  prove every pair: Pair {
    if squares.value(pair) == 0 { -bound.value() <= unknowns.y.value(pair) <= bound.value() }
  } by {
    within_bound(squares, pair, floor_div(n, q).value(), bound.value())
  }

  // Whole values of the old unknowns only give every `stride`th value of Y.
  stride = bezout(unknowns.y.a, unknowns.y.b).sum
  var y = floor_mod(unknowns.y.c.add(bound), stride).sub(bound)
  spec var row = -(unknowns.y.c.value() + bound.value()).floor_div(stride.value())
  proof no_row_between(unknowns.y, stride.value(), row - 1)
  while not is_less(bound, y) {
    invariant y.value() == unknowns.y.c.value() + row * stride.value()
    invariant every pair: Pair {
      if squares.value(pair) == 0 and unknowns.y.value(pair) < y.value() {
        lists(sheet.found, pair)
      }
    }

    search_row(squares, y, edit sheet)
    proof no_row_between(unknowns.y, stride.value(), row)
    spec row += 1
    y = y.add(stride)
  }

  sheet.finish_search("every Y with |Y| <= {bound}")
}

fn search_row(squares: Squares, y: Integer, edit sheet: Worksheet) {
  claim every pair: Pair {
    if lists(old sheet.found, pair) { lists(sheet.found, pair) }
  }

  claim if succeeds {
    every pair: Pair {
      if squares.value(pair) == 0 and squares.unknowns.y.value(pair) == y.value() {
        lists(sheet.found, pair)
      }
    }
  }

  Squares { unknowns, p, q, n } = squares
  sheet.budget.spend_on_products(steps_per_row, n, n)
  rest = whole_quotient(n.sub(q.mul(square(y))), p)
  prove every pair: Pair {
    if squares.value(pair) == 0 and unknowns.y.value(pair) == y.value() {
      rest is some(x_squared)
        and x_squared.value() == unknowns.x.value(pair) * unknowns.x.value(pair)
        and is_square(x_squared.value())
    }
  } by {
    x = unknowns.x.value(pair)
    is_multiple(n.value() - q.value() * y.value() * y.value(), x * x, p.value())
    if rest is some(found) {
      is_multiple(n.value() - q.value() * y.value() * y.value(), found.value(), p.value())
    }

    squared_is_square(x)
  }

  x = exact_square_root(rest else return) else return
  prove every pair: Pair {
    if squares.value(pair) == 0 and unknowns.y.value(pair) == y.value() {
      unknowns.x.value(pair).abs() == x.value()
    }
  } by {
    same_square(unknowns.x.value(pair), x.value())
  }

  sheet.keep_if_whole(unknowns, Point { x: copy x, y: copy y })
  if not x.is_zero() {
    sheet.keep_if_whole(unknowns, Point { x: x.neg(), y: copy y })
  }
}

proof fn within_bound(squares: Squares, pair: Pair, quotient: Int, bound: Int) {
  require squares.p.value() > 0, squares.q.value() > 0, squares.value(pair) == 0
  require squares.n.value() < (quotient + 1) * squares.q.value()
  require bound >= 0, quotient < (bound + 1) * (bound + 1)
  claim -bound <= squares.unknowns.y.value(pair) <= bound

  y = squares.unknowns.y.value(pair)
  prove y * y <= quotient
}

proof fn no_row_between(y: Linear, stride: Int, row: Int) {
  require stride > 0, divides(stride, y.a.value()), divides(stride, y.b.value())
  claim every pair: Pair {
    not (0 < y.value(pair) - y.c.value() - row * stride < stride)
  }

  prove every pair: Pair {
    not (0 < y.value(pair) - y.c.value() - row * stride < stride)
  } by {
    gap = cofactor(y.a.value(), stride) * pair.x + cofactor(y.b.value(), stride) * pair.y - row
    prove y.value(pair) - y.c.value() - row * stride == gap * stride
  }
}
