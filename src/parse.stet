// Reads an equation such as "n(n + 1)/2 = m^2", or conditions such as "0 < m <= n/2", and
// multiplies them out.
import big { Integer }
import scan { Scanner }
import ./algebra { Linear, Pair, Quadratic }
import ./conditions { Conditions }
import ./fraction {
  Degree, Fraction, Refusal, add, equate, gap_between, max_digits, multiply, raise, reciprocal,
}
import ./notation { Names, on_one_line }
import ./whole { whole }

pub data Equation {
  names: Names,
  quadratic: Quadratic,         // The left side minus the right, with any denominators cleared.
  divisors: List<Linear> = [],  // Those with an unknown. A solution makes none of them zero.
}

const too_large_message: Text = "a number here has more than {max_digits} digits"
const digits = ascii_set("0123456789")
const comparison_starts = ascii_set("<>")

// A sign comes before any other that it begins with.
table Comparison | sign: Str | is_strict: Bool | is_left_larger: Bool {
  at_most        | "<="      | false           | false
  below          | "<"       | true            | false
  at_least       | ">="      | false           | true
  above          | ">"       | true            | true
}

spec fn Comparison.holds(self, left: Int, right: Int) -> Bool {
  match self {
    :at_most => left <= right
    :below => left < right
    :at_least => left >= right
    :above => left > right
  }
}

fn Comparison.margin(self, left: Fraction, right: Fraction) -> Linear {
  // It's negative at just the pairs where the comparison of the two fractions is false.
  claim if succeeds {
    every pair: Pair {
      (result.value(pair) >= 0)
        == @holds(left.top(pair) * right.bottom(pair), right.top(pair) * left.bottom(pair))
    }
  }

  // The gap is whole, so if it's above zero then it's at least one.
  gap_between(left, right)
    .scaled(whole(if @is_left_larger { 1 } else { -1 }))
    .plus(Linear.of(0, 0, if @is_strict { -1 } else { 0 }))
}

// One comparison of a chain.
type Link { left: Shape, comparison: Comparison, right: Shape, margin: Linear }

// How an expression looks as it's typed, whatever its value.
type Shape = no_unknown | letter(u8) | other

fn Shape.of(typed: Str) -> Shape {
  if not typed.bytes.any(is_unknown) { return :no_unknown }
  if typed.trim().bytes is [letter] { :letter(letter) } else { :other }
}

// Whether a comma between these could be read as "and" between two letters, as in "0 < x, y < 8".
fn reads_as_one_range(before: Link, after: Link) -> Bool {
  (before.left, before.right, after.left, after.right)
      is (:no_unknown, :letter(first), :letter(second), :no_unknown)
    and first != second
    and before.comparison.is_left_larger == after.comparison.is_left_larger
}

// What an expression is part of, and so what it may have in it.
table Subject | max_degree: Degree | may_divide_by_unknown: Bool {
  equation    | :two               | true
  condition   | :one               | false
}

type Parser {
  input: Scanner,  // It's given one line, since its columns would start again after a line break.
  names: Names,
  subject: Subject,
  operand_start: Size = 0,      // Where the latest operand began, for a mistake in the arithmetic.
  divisor_start: Size = 0,      // Where the latest divisor with an unknown began.
  divisors: List<Linear> = [],  // Each of those once, even if a power of zero has since dropped it.
  open_brackets: Int = 0,
  // Where a product without a sign first crossed white space in this expression, outside brackets.
  spaced_factor: Size? = none,
}

pub fn parse(text: Str) -> Equation fails scan.ParseError {
  line = on_one_line(text)
  var parser = Parser { input: scan.new(line), names: unknowns_in(line), subject: :equation }
  quadratic = parser.equation()
  Equation { names: parser.names, quadratic, divisors: parser.divisors }
}

// Each text is one use of --where, and a mistake's column counts from the start of its own text.
pub fn parse_conditions(typed: [Text], names: Names) -> Conditions fails scan.ParseError {
  var margins = List<Linear>()
  for text in typed {
    line = on_one_line(text)
    var parser = Parser { input: scan.new(line), names, subject: :condition }
    margins += parser.conditions()
  }

  Conditions { typed, margins }
}

fn is_unknown(byte: u8) -> Bool { byte is 'a'..='z' }

// The first two letters, in alphabetical order. If there are fewer, x and y make up the pair.
fn unknowns_in(text: Str) -> Names {
  var letters = List<u8>()
  for byte in concat([text, "xy"]) {
    if is_unknown(byte) and letters.size < 2 { letters.push_unique(byte) }
  }

  letters.sort()
  Names { x: "{Char(letters[0])}", y: "{Char(letters[1])}" }
}

fn Parser.equation(edit self) -> Quadratic {
  left = @expression()
  if not @input.eat_token("=") { fail @unexpected("an operator or =") }
  right = @expression()
  if @input.skip_to_token() is not none { fail @unexpected("an operator or the end") }
  equate(left, right) catch refusal { fail @mistake(refusal) }
}

fn Parser.conditions(edit self) -> List<Linear> {
  var links = @chain()
  while @input.eat_token(",") {
    comma = @input.offset() - 1
    next = @chain()
    if reads_as_one_range(links[links.size - 1], next[0]) {
      fail @input.error_at(comma, "give each letter its own bounds, as in 0 < x < 8, 0 < y < 8")
    }

    links += next
  }

  if @input.skip_to_token() is not none { fail @unexpected("an operator, a comma or the end") }
  links.map(link => link.margin)
}

// Each expression is compared with the next, as in "-5 < x <= y".
fn Parser.chain(edit self) -> List<Link> {
  var start = @input.offset()
  var left = @expression(), left_shape = Shape.of(@input.text_since(start)), links = List<Link>()
  while @eat_comparison() is some(comparison) {
    start = @input.offset()
    right = @right_side()
    right_shape = Shape.of(@input.text_since(start))
    margin = comparison.margin(left, right) catch refusal { fail @mistake(refusal) }
    links.push(Link { left: left_shape, comparison, right: right_shape, margin })
    left = right
    left_shape = right_shape
  }

  if links.is_empty() { fail @unexpected("an operator, <, <=, > or >=") }
  links
}

// What follows a comparison. If another comes after it, then a product across white space is more
// likely a missing comma, as in "x > 0 y > 0".
fn Parser.right_side(edit self) -> Fraction {
  @spaced_factor = none
  side = @expression() catch e {
    // The missing comma may be what stopped it, as in "0 < x y < 8", where xy has degree two.
    if @open_brackets == 0 and @input.rest.cut(',').0.find_in(comparison_starts) is not none {
      @refuse_spaced_factor()
    }

    fail e
  }

  if @input.skip_to_token() is some(next) and comparison_starts.has(next) {
    @refuse_spaced_factor()
  }

  side
}

fn Parser.refuse_spaced_factor(self) {
  if @spaced_factor is some(start) { fail @input.error_at(start, "put a comma or * here") }
}

fn Parser.eat_comparison(edit self) -> Comparison? {
  for comparison in Comparison.all {
    if @input.eat_token(comparison.sign) { return comparison }
  }

  none
}

// Reads as far as the text makes an expression, and multiplies that out.
fn Parser.expression(edit self) -> Fraction fails scan.ParseError {
  @sum() catch e {
    fail match e {
      scan.ParseError(error) => error
      Refusal(refusal) => @mistake(refusal)
      TooDeep(_) => @input.error("the brackets are nested too deeply")
    }
  }
}

fn Parser.sum(edit self) -> Fraction {
  max_depth 1000

  var total = @term()
  loop {
    if @input.eat_token("+") {
      total = add(total, @term())
    } else if @eat_minus() {
      total = add(total, @term().negated())
    } else {
      return total
    }
  }
}

fn Parser.term(edit self) -> Fraction {
  _ = @input.skip_to_token()
  start = @input.offset()
  @product().as_term(start)
}

// The * may be left out before a letter or a bracket, but not before a number, since "x2" is more
// likely a mistyped power than a product. Nor after a divisor with an unknown, since "1/xy" may
// mean either y/x or one over xy.
fn Parser.product(edit self) -> Fraction {
  max_degree = @subject.max_degree
  var total = @signed_power()
  loop {
    if @input.eat_token("/") {
      inverse = @inverse_of_divisor()
      total = multiply(total, inverse, max_degree)
      if not inverse.factors.is_empty() and @is_at_factor() {
        fail @input.error("write / or * here, as in 1/x/y or 1/x*y")
      }
    } else if @input.eat_token("*") {
      total = multiply(total, @signed_power(), max_degree)
    } else if @is_at_factor() {
      start = @input.offset()
      if @open_brackets == 0 and @input.text[start - 1].is_space() {
        @spaced_factor = @spaced_factor else start
      }

      total = multiply(total, @signed_power(), max_degree)
    } else {
      return total
    }
  }
}

// Reads what follows a slash.
fn Parser.inverse_of_divisor(edit self) -> Fraction {
  inverse = reciprocal(@signed_power())
  if inverse.factors is [divisor] {
    if not @subject.may_divide_by_unknown {
      fail @input.error_at(@operand_start, "can't divide by an unknown")
    }

    @divisor_start = @operand_start
    @divisors.push_unique(divisor)
  }

  inverse
}

// Skips white space, and says whether what's next would make a product without a sign.
fn Parser.is_at_factor(edit self) -> Bool {
  @input.skip_to_token() is some(next) and (next == '(' or is_unknown(next))
}

fn Parser.signed_power(edit self) -> Fraction {
  if @eat_minus() { return @power().negated() }
  _ = @input.eat_token("+")
  @power()
}

fn Parser.power(edit self) -> Fraction {
  _ = @input.skip_to_token()
  start = @input.offset()
  base = @operand()
  @operand_start = start
  if @input.eat_token("²") { return multiply(base, base, @subject.max_degree) }
  if not @input.eat_token("^") and not @input.eat_token("**") { return base }

  exponent = @number("a whole exponent")
  raise(base, exponent.magnitude, @subject.max_degree)
}

fn Parser.operand(edit self) -> Fraction {
  if @input.eat_token("(") {
    @open_brackets += 1
    inside = @sum()
    if not @input.eat_token(")") { fail @unexpected("an operator or )") }
    @open_brackets -= 1
    return inside
  }

  if @input.eat(@names.x) { return Fraction.of(Quadratic.of(0, 0, 0, 1, 0, 0)) }

  if @input.eat(@names.y) { return Fraction.of(Quadratic.of(0, 0, 0, 0, 1, 0)) }

  if @input.peek_byte() is some(next) and is_unknown(next) {
    fail @input.error("{Char(next)} is a third unknown, after {@names.x} and {@names.y}")
  }

  Fraction.of(Quadratic.constant(@number("a number, a lower-case letter or (")))
}

fn Parser.number(edit self, expected: Str) -> Integer {
  word = @input.eat_word(digits)
  if word.is_empty() { fail @unexpected(expected) }
  Integer.parse_decimal(word, max_digits) else fail @input.error(too_large_message)
}

// Text that's pasted from a page often has the typographic minus sign.
fn Parser.eat_minus(edit self) -> Bool { @input.eat_token("-") or @input.eat_token("−") }

fn Parser.unexpected(self, expected: Str) -> scan.ParseError {
  if @input.peek_byte() == '.' {
    return @input.error("write a decimal as a fraction, such as 3/2")
  }

  @input.error("expected {expected}")
}

// Words what the arithmetic has just refused, and points at the text that led to it.
fn Parser.mistake(self, refusal: Refusal) -> scan.ParseError {
  match refusal {
    :too_many_digits => @input.error_at(@operand_start, too_large_message)
    :product_degree =>
      @input.error_at(@operand_start, "a term here has a degree above {@subject.max_degree.name}")
    :denominator_degree =>
      @input.error_at(@divisor_start, "the common denominator has a degree above two")
    :term_degree(start) =>
      @input.error_at(start, "this term has a degree above two once it's multiplied through")
    :divisor_degree => @input.error_at(
      @operand_start,
      "can't divide by an unknown, except in an expression of degree one",
    )
    :zero_divisor => @input.error_at(@operand_start, "can't divide by zero")
  }
}
