import ./algebra { Point }
import ./layout { Space, laid_out }

const x_and_y = Names { x: "x", y: "y" }

// What mustn't be negative, or else the column and the message of the mistake.
fn margins_of(text: Str) -> Text {
  conditions = parse_conditions([text], x_and_y) catch e { return "{e.column}: {e.message}" }
  conditions.margins.map(margin => x_and_y.linear(margin)).join(", ")
}

fn accepted_margins(text: Str) -> List<Linear> { parse_conditions([text], x_and_y).margins }

// ---- What's accepted ----

test margins_of {
  "x > 0"              => "x - 1"
  "x>=0,y<=2"          => "x, -y + 2"
  "-5 < x <= y"        => "x + 4, -x + y"
  "x < 5 > y"          => "-x + 4, -y + 4"
  "x < 7y/5"           => "-5x + 7y - 1"
  "x/-2 >= 1/3"        => "-3x - 2"
  "2^3(x − y^1) > x^0" => "8x - 8y - 2"
  "1 < 2, 2 < 2"       => "0, -1"
}

type Small = Int where -4 <= it <= 4

test "fractions are compared exactly" (n: [Small; 6]) {
  [a, b, c, d, x, y] = n
  if b == 0 or d == 0 { return }

  // Both sides, times the square of both denominators, which is positive.
  (left, right) = ((x + a) * b * d * d, c * y * b * b * d)
  signs = [("<", left < right), ("<=", left <= right), (">", left > right), (">=", left >= right)]
  for (sign, is_true) in signs {
    conditions = parse_conditions(["(x + {a})/{b} {sign} {c}y/{d}"], x_and_y)
    expect conditions.admit(Point.of(x, y)) == is_true
  }
}

// ---- What's refused, and where ----

test "each mistake in a condition is named, with its column" {
  for (text, column) in [("", 1), (" ", 2), (",x > 0", 1), ("x > 0,", 7), ("x > 0,,y > 0", 7)] {
    expect margins_of(text) == "{column}: expected a number, a lower-case letter or ("
  }

  expect margins_of("x") == "2: expected an operator, <, <=, > or >="
  expect margins_of("x = 1") == "3: expected an operator, <, <=, > or >="
  expect margins_of("x < 1,000") == "10: expected an operator, <, <=, > or >="
  expect margins_of("x <> 1") == "4: expected a number, a lower-case letter or ("
  expect margins_of("0 < x = y") == "7: expected an operator, a comma or the end"
  expect margins_of("(x > 0)") == "4: expected an operator or )"
  expect margins_of("x > 0, z > 0") == "8: z is a third unknown, after x and y"
  expect margins_of("xy > 0") == "2: a term here has a degree above one"
  expect margins_of("0 < x^3") == "5: a term here has a degree above one"
  expect margins_of("x² - x² > 0") == "1: a term here has a degree above one"
  expect margins_of("1/x > 0") == "3: can't divide by an unknown"
  expect margins_of("0 < x/(y + 1)") == "7: can't divide by an unknown"
  expect margins_of("x > 0.5") == "6: write a decimal as a fraction, such as 3/2"
  expect margins_of("x > 10^100") == "5: a number here has more than 100 digits"
  expect margins_of("(".repeat(2000)).ends_with("the brackets are nested too deeply")
}

test "a mistake's column is its place in the whole text, however that's laid out" (
  spaces: [Space; 5],
) {
  for pattern in ["_x_>_−2²_,_@z_>_0", "_x_>_0_,_@", "_0_<_x_*_@y_", "_0_<_1_/_@x_,_y_>_0"] {
    (text, column) = laid_out(pattern, spaces)
    expect margins_of(text).starts_with("{column}: ")
  }
}

// ---- A missing comma ----

test "a missing comma is only named between two comparisons, and at the first place it could go" {
  expect margins_of("0 < 2x < 9, x < 2 y") == "2x - 1, -2x + 8, -x + 2y - 1"
  expect margins_of("x>0y>0") == "x - 1, -1"
  expect margins_of("x > 0 -y > 0") == "x + y - 1, -y - 1"
  expect margins_of("0 < 2 x y < 8") == "7: put a comma or * here"
  expect margins_of("0 < x y, y < 8") == "7: a term here has a degree above one"
  expect margins_of("x > 2 y; y > 0") == "8: expected an operator, a comma or the end"
  expect margins_of("x > 0 (y > 0)") == "10: expected an operator or )"
}

test "a missing comma is named before a mistake that follows it, but not one that comes first" {
  expect margins_of("x > 0 z > 0") == "7: put a comma or * here"
  expect margins_of("x > 0 y^(2) > 0") == "7: put a comma or * here"
  expect margins_of("x > 1/0 y > 0") == "7: can't divide by zero"
  expect margins_of("x > 2^ y > 0") == "8: expected a whole exponent"
}

table Sample | text: Str {
  x          | "x"
  y          | "y"
  zero       | "0"
  power      | "10 ^ 2"
  square     | "2²"
  multiple   | "2x"
  fraction   | "y/2"
  sum        | "x + 2 * y"
  bracket    | "(2 x - 1)"
  product    | "3(y + 1)"
}

data DrawnChain { sides: [Sample; 3], signs: [Comparison; 2], is_long: Bool }

fn DrawnChain.text(self) -> Text {
  short = "{@sides[0].text} {@signs[0].sign} {@sides[1].text}"
  if @is_long { "{short}{@signs[1].sign}{@sides[2].text}" } else { short }
}

test "two conditions with white space for their comma are refused, where the second begins" (
  first: DrawnChain,
  space: Space,
  second: DrawnChain,
) {
  before = "{first.text()}{space.text}"
  message = if second.text()[0].is_digit() {
    "expected an operator, a comma or the end"
  } else {
    "put a comma or * here"
  }

  expect margins_of(before + second.text()) == "{before.char_count() + 1}: {message}"
}

test "white space is a product wherever a comma in its place wouldn't make two conditions" (
  other: DrawnChain,
  space: Space,
) {
  for (left, right) in [("2", "x"), ("x + 1/2", "y - 1"), ("(2)", "(x + 1)"), ("-2²", "(3)y")] {
    (spaced, starred) = ("{left}{space.text}{right}", "{left}*{right}")
    for pattern in ["_ < 9 < 2y", "2y < 9 < _", "2y < (_) < 9", "0 < 2(1 + (_)) < 9", "_ < x < _"] {
      text = "{pattern}, {other.text()}, {pattern}"
      expect accepted_margins(text.replace("_", spaced))
        == accepted_margins(text.replace("_", starred))
    }

    before = "{other.text()}, 1 < 2 <= (1 (x)) + "
    expect margins_of("{before}{spaced}{space.text}< 9")
      == "{"{before}{left}{space.text}".char_count() + 1}: put a comma or * here"
  }
}

// ---- Bounds for both letters at once ----

// Every text of these parts that a person could take as a range for both letters.
fn ranges_for_both(numbers: [Text]) -> Set<Text> {
  var ranges = Set<Text>()
  for signs in [["<", "<="], [">", ">="]] {
    for letters in ["m, n", "n, m"] {
      for start in numbers.flat_map(number => signs.map(sign => "{number} {sign}")) {
        for end in numbers.flat_map(number => signs.map(sign => "{sign} {number}")) {
          ranges.add("{start} {letters} {end}")
        }
      }
    }
  }

  ranges
}

test "a comma joins two conditions as a second --where would, unless they read as one range" {
  names = Names { x: "m", y: "n" }
  numbers: List<Text> = ["0", "-(2²)/3"]
  sides = numbers + ["m", "n", "(m)", "n + 1", "0n"]
  ranges = ranges_for_both(numbers)
  comparisons = sides.flat_map(left => sides.flat_map(right => {
    Comparison.all.map(comparison => "{left} {comparison.sign} {right}")
  }))

  for first in comparisons {
    for second in comparisons {
      text = "{first}, {second}"
      joined = parse_conditions([text], names) catch e {
        expect ranges.has(text) and e.column == first.char_count() + 1
        continue
      }

      expect not ranges.has(text)
      expect joined.margins == parse_conditions([first, second], names).margins
    }
  }
}

test "a range for both letters is refused wherever it is, and however it's spaced" (
  spaces: [Space; 5],
) {
  for pattern in [
    "_1_<=_x_@,_y_<_8_",
    "8>y@,x>0",
    "x_<_99_,_y_>_0_<_x_@,_y_<_8_>_x_,_x_>_1",
    "0_<_x_,_0_<_y_@,_x_<_10_^_2",
  ] {
    (text, column) = laid_out(pattern, spaces)
    expect margins_of(text)
      == "{column}: give each letter its own bounds, as in 0 < x < 8, 0 < y < 8"
  }

  // Only the comparisons next to the comma count.
  for pattern in ["0_<_y_<_x_,_y_<_8", "0_<_x_,_y_<_x_<_8", "0_<_x_<_9_,_y_<_8", "0<x,1<2,y<8"] {
    expect parse_conditions([laid_out(pattern, spaces).0], x_and_y) succeeds
  }
}
