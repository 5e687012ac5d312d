// Writes polynomials as the user would type them.
import big { Integer }
import ./algebra { Linear, Point, Quadratic }
import ./whole { is_negative, whole }

// The letters that stand for the two unknowns.
pub data Names { x: Text, y: Text }

// The letters for substitutions are capitals, which the user's can't be.
pub const square_names = Names { x: "X", y: "Y" }
pub const second_names = Names { x: "U", y: "V" }

// A coefficient, and what it multiplies, which is empty for a constant.
pub type Term = (Integer, Text)

// Leaves out terms that are zero, and coefficients that are one.
pub fn sum_text(terms: [Term]) -> Text {
  var text = ""
  for (coefficient, unknown) in terms {
    if coefficient.is_zero() { continue }
    if not text.is_empty() {
      text.add(if is_negative(coefficient) { " - " } else { " + " })
    } else if is_negative(coefficient) {
      text.add("-")
    }

    if unknown.is_empty() or coefficient.abs() != whole(1) { text.add("{coefficient.abs()}") }
    text.add(unknown)
  }

  if text.is_empty() { "0" } else { text }
}

pub fn Names.pair(self) -> Text { "({@x}, {@y})" }

pub fn Names.linear(self, linear: Linear) -> Text {
  sum_text([(linear.a, @x), (linear.b, @y), (linear.c, "")])
}

pub fn Names.quadratic(self, quadratic: Quadratic) -> Text {
  sum_text([
    (quadratic.a, "{@x}^2"),
    (quadratic.b, "{@x}{@y}"),
    (quadratic.c, "{@y}^2"),
    (quadratic.d, @x),
    (quadratic.e, @y),
    (quadratic.f, ""),
  ])
}

pub fn point_text(point: Point) -> Text { "({point.x}, {point.y})" }

// Every character keeps its place.
pub fn on_one_line(text: Str) -> Text { text.replace("\r", " ").replace("\n", " ") }

test "polynomials are written without needless ones, zeros or signs" {
  names = Names { x: "m", y: "n" }
  expect names.quadratic(Quadratic.of(-1, 2, 1, 0, -1, 1)) == "-m^2 + 2mn + n^2 - n + 1"
  expect names.linear(Linear.of(0, 3, -1)) == "3n - 1"
  expect names.linear(Linear.of(0, 0, 0)) == "0"
}
