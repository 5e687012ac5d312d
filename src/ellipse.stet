// An ellipse is bounded, so its whole points can be found by trying each row in turn.
import ./algebra { Point }
import ./answer { Outcome }
import ./budget { Budget }
import ./squares { Squares }
import ./whole {
  exact_square_root, floor_div, floor_mod, gcd, is_less, square, square_root, whole_quotient,
}
import ./worksheet { Worksheet }

const steps_per_row = 2

// p and q have to be positive, and n mustn't be negative.
pub fn solve(squares: Squares, edit sheet: Worksheet) -> Outcome {
  claim fails == (Budget.spend failed)

  Squares { unknowns, p, q, n } = squares
  bound = square_root(floor_div(n, q))
  sheet.note("No square is negative, so |Y| <= {bound}. Try each Y.")

  // Whole values of the old unknowns only give every `stride`th value of Y.
  stride = gcd([unknowns.y.a, unknowns.y.b])
  var y = floor_mod(unknowns.y.c.add(bound), stride).sub(bound)
  while not is_less(bound, y) {
    sheet.budget.spend_on_products(steps_per_row, n, n)
    if whole_quotient(n.sub(q.mul(square(y))), p) is some(rest)
        and exact_square_root(rest) is some(x) {
      sheet.keep_if_whole(unknowns, Point { x: copy x, y: copy y })
      if not x.is_zero() {
        sheet.keep_if_whole(unknowns, Point { x: x.neg(), y: copy y })
      }
    }

    y = y.add(stride)
  }

  sheet.finish_search("every Y with |Y| <= {bound}")
}
