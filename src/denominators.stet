// The part of a denominator that has unknowns, kept as a list of factors of degree one. Each has
// been divided by its content, so two that are multiples of each other are equal.
import ./algebra { Linear, Pair }

pub spec fn product_at(factors: [Linear], pair: Pair) -> Int {
  last = factors.last() else return 1
  product_at(factors[..factors.size - 1], pair) * last.value(pair)
}

// Two denominators' factors. All three lists together make their lowest common multiple.
pub data Split { shared: List<Linear>, only_left: List<Linear>, only_right: List<Linear> }

pub fn split(left: [Linear], right: [Linear]) -> Split {
  claim every pair: Pair {
    product_at(left, pair) == product_at(result.shared, pair) * product_at(result.only_left, pair)
  }

  claim every pair: Pair {
    product_at(right, pair) == product_at(result.shared, pair) * product_at(result.only_right, pair)
  }

  claim result.only_right.size <= right.size

  var shared = List<Linear>(), only_left = List<Linear>(), only_right = copy right
  for at, factor in left {
    invariant every pair: Pair {
      product_at(left[..at], pair) == product_at(shared, pair) * product_at(only_left, pair)
    }

    invariant every pair: Pair {
      product_at(right, pair) == product_at(shared, pair) * product_at(only_right, pair)
    }

    if only_right.find_where(other => other == factor) is some(place) {
      prove every pair: Pair {
        product_at(only_right, pair)
          == product_at(only_right[..place] + only_right[place + 1..], pair) * factor.value(pair)
      } by {
        factor_comes_out(only_right, place, pair)
      }

      shared.push(only_right.remove(place))
    } else {
      only_left.push(factor)
    }
  }

  Split { shared, only_left, only_right }
}

proof fn factor_comes_out(factors: [Linear], place: Int, pair: Pair) {
  require 0 <= place < factors.size
  claim product_at(factors, pair)
    == product_at(factors[..place] + factors[place + 1..], pair) * factors[place].value(pair)

  if place < factors.size - 1 { factor_comes_out(factors[..factors.size - 1], place, pair) }
}

test "a factor is shared as often as both sides have it" {
  (x, y) = (Linear.of(1, 0, 0), Linear.of(0, 1, 0))
  expect split([x, y], [y, x]) == Split { shared: [x, y], only_left: [], only_right: [] }
  expect split([x, x], [y, x]) == Split { shared: [x], only_left: [x], only_right: [y] }
  expect split([x], [x, x]) == Split { shared: [x], only_left: [], only_right: [x] }
  expect split([], [y]) == Split { shared: [], only_left: [], only_right: [y] }
}
