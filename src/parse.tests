// The equation as it's multiplied out, or else the column and the message of its mistake.
fn reading(text: Str) -> Text {
  equation = parse(text) catch e { return "{e.column}: {e.message}" }
  "{equation.names.pair()} {equation.names.quadratic(equation.quadratic)}"
}

test reading {
  "x^2 - 61y^2 = 1"            => "(x, y) x^2 - 61y^2 - 1"
  "n(n+1)/2 = m^2"             => "(m, n) -2m^2 + n^2 + n"
  "x² − 2*x*y + y**2 = 0"      => "(x, y) x^2 - 2xy + y^2"
  "-x^2 = -(y - 1)^2"          => "(x, y) -x^2 + y^2 - 2y + 1"
  "x/2 + y/-3 = 1/6"           => "(x, y) 3x - 2y - 1"
  "1/2x = +y"                  => "(x, y) x - 2y"
  "2x = 4y"                    => "(x, y) 2x - 4y"
  "yx = 2^10 + x^0 + y^1"      => "(x, y) xy - y - 1025"
  "y = 1^99999999999999999999" => "(x, y) y - 1"
  "n^2 = 4"                    => "(n, x) n^2 - 4"
  "0 = 0"                      => "(x, y) 0"
}

test "each mistake is named, with its column" {
  expect reading("") == "1: expected a number, a lower-case letter or ("
  expect reading("X = 1") == "1: expected a number, a lower-case letter or ("
  expect reading("x + y") == "6: expected an operator or ="
  expect reading("x2 = 1") == "2: expected an operator or ="
  expect reading("x = 1 = y") == "7: expected an operator or the end"
  expect reading("(x = 1") == "4: expected an operator or )"
  expect reading("x^y = 1") == "3: expected a whole exponent"
  expect reading("x^2y = 1") == "4: a term here has a degree above two"
  expect reading("x + y = z") == "9: z is a third unknown, after x and y"
  expect reading("1/x = y") == "3: can't divide by an unknown"
  expect reading("x/(1-1) = y") == "3: can't divide by zero"
  expect reading("1.5x = y") == "2: write a decimal as a fraction, such as 3/2"
  expect reading("(".repeat(2000)).ends_with("the brackets are nested too deeply")
}

test "a number may have 100 digits, and no more" {
  nines = "9".repeat(100)
  expect reading("x = {nines}") == "(x, y) x - {nines}"
  for number in ["{nines}9", "{nines} + 1", "10^100", "9^999999999", "1/{nines}/2"] {
    expect reading("x = {number}").ends_with("a number here has more than 100 digits")
  }
}

test "what's written reads back the same" (n: [i8; 6]) {
  quadratic = Quadratic.of(n[0], n[1], n[2], n[3], n[4], n[5])
  names = Names { x: "x", y: "y" }
  expect parse("{names.quadratic(quadratic)} = 0") == Equation { names, quadratic }
}

test "brackets and fractions keep their values" (n: [i8; 6], divisor: u8) {
  denominator = Int(divisor) + 1
  point = algebra.Point.of(n[4], n[5])
  typed = "{denominator}(({n[0]}x + {n[1]})(y - {n[2]})/{denominator}) = (x + {n[3]}y)^2"
  left = (Int(n[0]) * n[4] + n[1]) * (Int(n[5]) - n[2])
  right = (Int(n[3]) * n[5] + n[4]).pow(2)
  expect parse(typed).quadratic.at(point) == whole(left - right)
}
