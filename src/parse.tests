import ./algebra { Point }
import ./drawn_expressions {
  DividesByZero, Expression, Letter, Place, Times, Written, written, written_sum,
}
import ./layout { Space, laid_out }
import ./whole { whole }

// The equation as it's multiplied out, or else the column and the message of its mistake.
fn reading(text: Str) -> Text {
  equation = parse(text) catch e { return "{e.column}: {e.message}" }
  "{equation.names.pair()} {equation.names.quadratic(equation.quadratic)}"
}

// The multiplied-out equation, and then its divisors.
fn multiplied_through(text: Str) -> Text {
  Equation { names, quadratic, typed_divisors } = parse(text)
  "{names.quadratic(quadratic)}; {typed_divisors.map(divisor => names.linear(divisor)).join(", ")}"
}

// ---- What's accepted ----

test reading {
  "x^2 - 61y^2 = 1"            => "(x, y) x^2 - 61y^2 - 1"
  "n(n+1)/2 = m^2"             => "(m, n) -2m^2 + n^2 + n"
  "x² − 2*x*y + y**2 = 0"      => "(x, y) x^2 - 2xy + y^2"
  "-x^2 = -(y - 1)^2"          => "(x, y) -x^2 + y^2 - 2y + 1"
  "x/2 + y/-3 = 1/6"           => "(x, y) 3x - 2y - 1"
  "1/2x = +y"                  => "(x, y) x - 2y"
  "2x = 4y"                    => "(x, y) 2x - 4y"
  "yx = 2^10 + x^0 + y^1"      => "(x, y) xy - y - 1025"
  "y = 1^99999999999999999999" => "(x, y) y - 1"
  "n^2 = 4"                    => "(n, x) n^2 - 4"
  "0 = 0"                      => "(x, y) 0"
}

test multiplied_through {
  "1/x = y"                   => "-xy + 1; x"
  "1/x/y = 1"                 => "-xy + 1; x, y"
  "6/x*y = 1"                 => "-x + 6y; x"
  "(6/x)y = 1"                => "-x + 6y; x"
  "6/x/2y = 1"                => "-x + 3y; x"
  "1/(2 - 2x) = y/(x - 1)"    => "-2y - 1; x - 1"
  "1/(2y - x + 1) = 1"        => "-x + 2y; x - 2y - 1"
  "1/(3 - 6y) = 1/-x"         => "-x + 6y - 3; 2y - 1, x"
  "1/(x/2 + 1/3) = y"         => "-3xy - 2y + 6; 3x + 2"
  "2/x = 4/y"                 => "-4x + 2y; x, y"
  "x/x = y"                   => "-xy + x; x"
  "(x^2 - 1)/(x - 1) = y"     => "x^2 - xy + y - 1; x - 1"
  "0/x + y = 1"               => "xy - x; x"
  "1/x - 1/x + y = 1"         => "xy - x; x"
  "1/x/x + 1/x = (y/x)^2"     => "-y^2 + x + 1; x"
  "(1 + 1/x)(1 + 1/y) = 2"    => "-xy + x + y + 1; x, y"
  "(1/x)^0 = y"               => "-y + 1; x"
  "1/(x^2 - x^2 + y) = 1"     => "-y + 1; y"
  "(x^2 - x^2) + 1/y = 1"     => "-y + 1; y"
  "1/(x - x + 2) + 1/x^0 = y" => "-2y + 3; "
}

test "what's written reads back the same" (n: [i8; 6]) {
  quadratic = Quadratic.of(n[0], n[1], n[2], n[3], n[4], n[5])
  names = Names { x: "x", y: "y" }
  expect parse("{names.quadratic(quadratic)} = 0") == Equation { names, quadratic }
}

test "brackets and fractions keep their values" (n: [i8; 6], divisor: u8) {
  denominator = Int(divisor) + 1
  point = Point.of(n[4], n[5])
  typed = "{denominator}(({n[0]}x + {n[1]})(y - {n[2]})/{denominator}) = (x + {n[3]}y)^2"
  left = (Int(n[0]) * n[4] + n[1]) * (Int(n[5]) - n[2])
  right = (Int(n[3]) * n[5] + n[4]).pow(2)
  expect parse(typed).quadratic.at(point) == whole(left - right)
}

// ---- What's refused, and where ----

test "each mistake is named, with its column" {
  expect reading("") == "1: expected a number, a lower-case letter or ("
  expect reading("X = 1") == "1: expected a number, a lower-case letter or ("
  expect reading("x + y") == "6: expected an operator or ="
  expect reading("x2 = 1") == "2: expected an operator or ="
  expect reading("x = 1 = y") == "7: expected an operator or the end"
  expect reading("(x = 1") == "4: expected an operator or )"
  expect reading("x^y = 1") == "3: expected a whole exponent"
  expect reading("x^2y = 1") == "4: a term here has a degree above two"
  expect reading("x + y = z") == "9: z is a third unknown, after x and y"
  expect reading("x/(1-1) = y") == "3: can't divide by zero"
  expect reading("1.5x = y") == "2: write a decimal as a fraction, such as 3/2"
  expect reading("(".repeat(2000)).ends_with("the brackets are nested too deeply")
}

test "a mistake's column is its place in the whole text, however that's laid out" (
  spaces: [Space; 5],
) {
  for pattern in [
    "_x²_−_y_=_@z_",
    "_x_+_y_@",
    "_(_x_@=_1",
    "_x_=_1@.5",
    "_x_=_1_/_@(_y_-_y_)_+_1",
    "_1_+_@x_y_=_1_/_x_",
    "_1_/_x_/_y_/_@x_=_1",
    "_x_=_@10_^_100_",
  ] {
    (text, column) = laid_out(pattern, spaces)
    expect reading(text).starts_with("{column}: ")
  }
}

test "any other divisor with an unknown is refused" {
  for divisor in ["(xy)", "x^2", "(x^2 + 1)", "(1/x)", "(x/x)", "(1 + 0/x)"] {
    expect reading("6/{divisor} = 1")
      == "3: can't divide by an unknown, except in an expression of degree one"
  }

  expect reading("1/(x - x) = y") == "3: can't divide by zero"
}

test "a product without a sign is refused straight after a divisor of degree one" {
  for (text, column) in [("6/xy = 1", 4), ("6/(x + 1)(y + 1) = 1", 10), ("1/x y = 1", 5)] {
    expect reading(text) == "{column}: write / or * here, as in 1/x/y or 1/x*y"
  }
}

test "a common denominator of degree three is refused, at the latest divisor" {
  for (text, column) in [
    ("1/x/y/x = 1", 7),
    ("(1/x)^99999999999999999999 = 1", 4),
    ("1/x + 1/y + 1/(x + 1)/2 = 0", 15),
    ("1/x/x = 1/y + 5", 11),
  ] {
    expect reading(text) == "{column}: the common denominator has a degree above two"
  }
}

test "a term whose degree goes above two is refused, even if it would cancel" {
  for (text, column) in [
    ("1/x + 1/y = x", 13),
    ("1 + xy = 1/x", 5),
    ("x^2/y - 1/x = 0", 1),
    ("x^2 - x^2 + 1/y = 1", 1),
    ("x + 1/x + 1/y = x", 1),
    ("2(1/x - y^2) = 1", 9),
  ] {
    expect reading(text)
      == "{column}: this term has a degree above two once it's multiplied through"
  }

  expect reading("x^3/x = y") == "1: a term here has a degree above two"
}

test "a number may have 100 digits, and no more" {
  nines = "9".repeat(100)
  expect reading("x = {nines}") == "(x, y) x - {nines}"
  for number in [
    "{nines}9",
    "{nines} + 1",
    "10^100",
    "9^999999999",
    "1/{nines}/2",
    "1/(x - {nines}) + 2",
  ] {
    expect reading("x = {number}").ends_with("a number here has more than 100 digits")
  }
}

// ---- Drawn equations of any shape ----

// Whether each second number is the first, times one fixed number that isn't zero.
fn are_proportional(values: [(Integer, Integer)]) -> Bool {
  values.all(((meant, found)) => {
    meant.is_zero() == found.is_zero()
      and values.all(
        ((other_meant, other_found)) => meant.mul(other_found) == found.mul(other_meant)
      )
  })
}

test "an equation of any shape, in any letters, keeps its meaning" (
  left: Expression,
  right: Expression,
  letters: (Letter, Letter),
) {
  if letters.0 == letters.1 { return }

  // Nine values settle a quadratic. What's read has to be one fixed multiple of what was meant.
  var values = List<(Integer, Integer)>()
  for x in -1..=1 {
    for y in -1..=1 {
      place = Place { letters, x, y }
      (first, second) = (written(left, 2, place), written(right, 2, place)) catch DividesByZero(_) {
        return
      }

      meant = written_sum(first, :hyphen, second)
      equation = parse("{first.text} = {second.text}") catch e {
        expect meant.digits > 100 and e.message == "a number here has more than 100 digits"
        return
      }

      point = Point.of(place.value_of(equation.names.x), place.value_of(equation.names.y))
      values.push((meant.top, equation.quadratic.at(point).mul(meant.bottom)))
    }
  }

  expect are_proportional(values)
}

// The left side minus the right, or none if it divides by zero here.
fn meant_at(sides: [Expression; 2], x: Int, y: Int) -> Written? {
  place = Place { letters: ('x', 'y'), x, y, divisor_degree: 1 }
  (left, right) = (
    written(sides[0], 2, place),
    written(sides[1], 1, place),
  ) catch DividesByZero(_) {
    return none
  }

  Written { ..written_sum(left, :hyphen, right), text: "{left.text} = {right.text}" }
}

test "an equation of any shape is multiplied by its divisors, and has a value unless one is zero" (
  parts: [Expression; 3],
  is_first: Bool,
  shift: u8,
) {
  // Chance seldom gives a divisor with an unknown, so there's always one.
  divisor = Expression.sum(:unknown(is_first), :hyphen, :small(shift % 3))
  sides: [Expression; 2] = [:sum(:quotient(parts[0], divisor), none, parts[1]), parts[2]]
  typed = meant_at(sides, 1009, -10_007) else return
  Equation { quadratic, typed_divisors, .. } = parse(typed.text) catch e {
    expect e.message.contains("degree") or (typed.digits > 100 and e.message.contains("100 digits"))
    return
  }

  var values = List<(Point, Written)>()
  for x in -2..=2 {
    for y in -2..=2 {
      (point, meant) = (Point.of(x, y), meant_at(sides, x, y))
      expect (meant is none) == typed_divisors.any(one => one.at(point).is_zero())
      if meant is some(value) { values.push((point, value)) }
    }
  }

  factors = typed_divisors + [Linear.of(0, 0, 1)]
  expect factors.any(
    first => factors.any(second => are_proportional(values.map(((point, meant)) => {
      (meant.top.mul(first.times(second).at(point)), quadratic.at(point).mul(meant.bottom))
    })))
  )
}

// ---- Drawn terms, as a person reads them ----

// Each value is at (5, 7).
table Factor       | text: Str       | value: Int | is_of_degree_one: Bool {
  x                | "x"             | 5          | true
  y                | "y"             | 7          | true
  bracket          | "(2y - x + 2)"  | 11         | true
  raised           | "x^1"           | 5          | true
  negative         | "-y"            | -7         | true
  canceled_square  | "(x² - x² + y)" | 7          | true
  number           | "2"             | 2          | false
  bracketed_number | "(3)"           | 3          | false
  canceled_unknown | "(x - x + 13)"  | 13         | false
  zeroth_power     | "y^0"           | 1          | false
}

type LinkCount = Int where 2 <= it <= 4

// Each link is a slash, or else a way to write a product, and then a factor.
test "a term means what a person would read, or is refused where that isn't left to right" (
  links: [(Times?, Factor); 4],
  count: LinkCount,
) {
  // A person reads a product without a sign as part of the divisor before it, unless that's a
  // number.
  var text = "6", top = 6, bottom = 1, is_in_divisor = false, doubts = List<Int>()
  for (times, factor) in links[..count] {
    has_no_sign = times is some(:adjacent | :gap)
    text.add(times?.sign else "/")
    is_in_divisor = if times is none {
      factor.is_of_degree_one
    } else {
      has_no_sign and is_in_divisor
    }

    if has_no_sign and is_in_divisor { doubts.push(text.char_count() + 1) }
    if times is none or is_in_divisor { bottom *= factor.value } else { top *= factor.value }
    text.add(
      if has_no_sign and factor is :negative | :number { "({factor.text})" } else { factor.text }
    )
  }

  for (before, after) in [("", " = {top}/{bottom}"), ("{top}/{bottom} + 1 = (1 + ", ")")] {
    equation = parse("{before}{text}{after}") catch e {
      if doubts.first() is some(doubt) and before.size + doubt <= e.column {
        expect e.column == before.size + doubt
        expect e.message == "write / or * here, as in 1/x/y or 1/x*y"
      } else {
        expect e.message.contains("a degree above two")
      }

      continue
    }

    expect equation.quadratic.at(Point.of(5, 7)).is_zero()
    expect doubts.is_empty()
  }
}
