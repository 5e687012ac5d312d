// Reads conditions such as "0 < m <= n/2, n < 99", and turns each comparison into a margin.
import scan { Scanner }
import ./algebra { Linear, Pair }
import ./conditions { Conditions }
import ./fraction { Fraction, gap_between }
import ./notation { Names, on_one_line }
import ./parse { Parser, begins_factor, is_unknown }
import ./whole { whole }

const comparison_starts = ascii_set("<>")

// A sign comes before any other that it begins with.
table Comparison | sign: Str | is_strict: Bool | is_left_larger: Bool {
  at_most        | "<="      | false           | false
  below          | "<"       | true            | false
  at_least       | ">="      | false           | true
  above          | ">"       | true            | true
}

spec fn Comparison.holds(self, left: Int, right: Int) -> Bool {
  match self {
    :at_most => left <= right
    :below => left < right
    :at_least => left >= right
    :above => left > right
  }
}

fn Comparison.margin(self, left: Fraction, right: Fraction) -> Linear {
  // It's negative at just the pairs where the comparison of the two fractions is false.
  claim if succeeds {
    every pair: Pair {
      (result.value(pair) >= 0)
        == @holds(left.top(pair) * right.bottom(pair), right.top(pair) * left.bottom(pair))
    }
  }

  // The gap is whole, so if it's above zero then it's at least one.
  gap_between(left, right)
    .scaled(whole(if @is_left_larger { 1 } else { -1 }))
    .plus(Linear.of(0, 0, if @is_strict { -1 } else { 0 }))
}

// One comparison of a chain.
type Link { left: Shape, comparison: Comparison, right: Shape, margin: Linear }

// How an expression looks as it's typed, whatever its value.
type Shape = no_unknown | letter(u8) | other

fn Shape.of(typed: Str) -> Shape {
  if not typed.bytes.any(is_unknown) { return :no_unknown }
  if typed.trim().bytes is [letter] { :letter(letter) } else { :other }
}

// Whether a comma between these could be read as "and" between two letters, as in "0 < x, y < 8".
fn reads_as_one_range(before: Link, after: Link) -> Bool {
  (before.left, before.right, after.left, after.right)
      is (:no_unknown, :letter(first), :letter(second), :no_unknown)
    and first != second
    and before.comparison.is_left_larger == after.comparison.is_left_larger
}

// Each text is one use of --where, and a mistake's column counts from the start of its own text.
pub fn parse_conditions(typed: [Text], names: Names) -> Conditions fails scan.ParseError {
  var margins = List<Linear>()
  for text in typed {
    line = on_one_line(text)
    var parser = Parser.new(line, names, :condition)
    margins += chains(edit parser)
  }

  Conditions { typed, margins }
}

// Reads chains up to the end of the text, and returns their margins.
fn chains(edit parser: Parser) -> List<Linear> {
  var links = chain(edit parser)
  while parser.input.eat_token(",") {
    comma = parser.input.offset() - 1
    next = chain(edit parser)
    if reads_as_one_range(links[links.size - 1], next[0]) {
      fail parser.input.error_at(
        comma,
        "give each letter its own bounds, as in 0 < x < 8, 0 < y < 8",
      )
    }

    links += next
  }

  if parser.input.skip_to_token() is not none {
    fail parser.unexpected("an operator, a comma or the end")
  }

  links.map(link => link.margin)
}

// Each expression is compared with the next, as in "-5 < x <= y".
fn chain(edit parser: Parser) -> List<Link> {
  var start = parser.input.offset()
  var left = parser.expression()
  var left_shape = Shape.of(parser.input.text_since(start))
  var links = List<Link>()
  while eat_comparison(edit parser) is some(comparison) {
    start = parser.input.offset()
    right = right_side(edit parser)
    right_shape = Shape.of(parser.input.text_since(start))
    margin = comparison.margin(left, right) catch refusal { fail parser.mistake(refusal) }
    links.push(Link { left: left_shape, comparison, right: right_shape, margin })
    left = right
    left_shape = right_shape
  }

  if links.is_empty() { fail parser.unexpected("an operator, <, <=, > or >=") }
  links
}

fn eat_comparison(edit parser: Parser) -> Comparison? {
  for comparison in Comparison.all {
    if parser.input.eat_token(comparison.sign) { return comparison }
  }

  none
}

// Reads what follows a comparison. If another comparison comes after that, then a product across
// white space is more likely a missing comma, as in "x > 0 y > 0".
fn right_side(edit parser: Parser) -> Fraction {
  start = parser.input.offset()
  side = parser.expression() catch mistake {
    // The missing comma may be what stopped it, as in "0 < x y < 8", where xy has degree two.
    is_compared_later = parser.input.rest.cut(',').0.find_in(comparison_starts) is not none
    if is_compared_later { refuse_spaced_product(parser.input, start) }
    fail mistake
  }

  is_compared_next = parser.input.skip_to_token() is some(next) and comparison_starts.has(next)
  if is_compared_next { refuse_spaced_product(parser.input, start) }
  side
}

// Fails at the first product that crosses white space outside brackets, in what has been read since
// `start`. If the reading stopped inside brackets, then no missing comma explains that.
fn refuse_spaced_product(input: Scanner, start: Size) {
  typed = input.text_since(start)
  if typed.count("(") > typed.count(")") { return }

  var open_brackets = 0
  for at, byte in typed.bytes {
    if open_brackets == 0 and begins_factor(byte) and ends_in_operand_and_space(typed[..at]) {
      fail input.error_at(start + at, "put a comma or * here")
    }

    if byte == '(' { open_brackets += 1 } else if byte == ')' { open_brackets -= 1 }
  }
}

fn ends_in_operand_and_space(typed: Str) -> Bool {
  trimmed = typed.trim_end()
  last = trimmed.bytes.last() else return false
  trimmed.size < typed.size
    and (last.is_digit() or is_unknown(last) or last == ')' or trimmed.ends_with("²"))
}
