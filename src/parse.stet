// Reads an equation such as "n(n + 1)/2 = m^2", and multiplies it out. Its Parser reads the
// expressions in conditions too.
import big { Integer }
import scan { Scanner }
import ./algebra { Linear, Quadratic }
import ./fraction {
  Degree, Fraction, Refusal, add, equate, max_digits, multiply, raise, reciprocal,
}
import ./notation { Names, on_one_line }

pub data Equation {
  names: Names,
  quadratic: Quadratic,  // The left side minus the right, with any denominators cleared.
  typed_divisors: List<Linear> = [],  // All those with an unknown. No solution makes one zero.
}

const too_large_message: Text = "a number here has more than {max_digits} digits"
const digits = ascii_set("0123456789")

// What an expression is part of, and so what it may have in it.
pub table Subject | max_degree: Degree | may_divide_by_unknown: Bool {
  equation        | :two               | true
  condition       | :one               | false
}

pub type Parser {
  pub input: Scanner,
  names: Names,
  subject: Subject,
  operand_start: Size = 0,      // Where the latest operand began, for a mistake in the arithmetic.
  divisor_start: Size = 0,      // Where the latest divisor with an unknown began.
  divisors: List<Linear> = [],  // Each of those once, even if a power of zero has since dropped it.
}

// `line` mustn't have a line break, since the scanner's columns would start again after one.
pub fn Parser.new(line: Str, names: Names, subject: Subject) -> Parser {
  Parser { input: scan.new(line), names, subject }
}

pub fn parse(text: Str) -> Equation fails scan.ParseError {
  line = on_one_line(text)
  var parser = Parser.new(line, unknowns_in(line), :equation)
  quadratic = parser.equation()
  Equation { names: parser.names, quadratic, typed_divisors: parser.divisors }
}

pub fn is_unknown(byte: u8) -> Bool { byte is 'a'..='z' }

// Whether this could follow an operand with no * between them.
pub fn begins_factor(byte: u8) -> Bool { byte == '(' or is_unknown(byte) }

// The first two letters, in alphabetical order. If there are fewer, x and y make up the pair.
fn unknowns_in(text: Str) -> Names {
  var letters = List<u8>()
  for byte in concat([text, "xy"]) {
    if is_unknown(byte) and letters.size < 2 { letters.push_unique(byte) }
  }

  letters.sort()
  Names { x: "{Char(letters[0])}", y: "{Char(letters[1])}" }
}

fn Parser.equation(edit self) -> Quadratic {
  left = @expression()
  if not @input.eat_token("=") { fail @unexpected("an operator or =") }
  right = @expression()
  if @input.skip_to_token() is not none { fail @unexpected("an operator or the end") }
  equate(left, right) catch refusal { fail @mistake(refusal) }
}

// Reads as far as the text makes an expression, and multiplies that out.
pub fn Parser.expression(edit self) -> Fraction fails scan.ParseError {
  @sum() catch e {
    fail match e {
      scan.ParseError(error) => error
      Refusal(refusal) => @mistake(refusal)
      TooDeep(_) => @input.error("the brackets are nested too deeply")
    }
  }
}

fn Parser.sum(edit self) -> Fraction {
  max_depth 1000

  var total = @term()
  loop {
    if @input.eat_token("+") {
      total = add(total, @term())
    } else if @eat_minus() {
      total = add(total, @term().negated())
    } else {
      return total
    }
  }
}

fn Parser.term(edit self) -> Fraction {
  _ = @input.skip_to_token()
  start = @input.offset()
  @product().as_term(start)
}

// The * may be left out before a letter or a bracket, but not before a number, since "x2" is more
// likely a mistyped power than a product. Nor after a divisor with an unknown, since "1/xy" may
// mean either y/x or one over xy.
fn Parser.product(edit self) -> Fraction {
  max_degree = @subject.max_degree
  var total = @signed_power()
  loop {
    if @input.eat_token("/") {
      inverse = @inverse_of_divisor()
      total = multiply(total, inverse, max_degree)
      if not inverse.factors.is_empty() and @is_at_factor() {
        fail @input.error("write / or * here, as in 1/x/y or 1/x*y")
      }
    } else if @input.eat_token("*") or @is_at_factor() {
      total = multiply(total, @signed_power(), max_degree)
    } else {
      return total
    }
  }
}

// Reads what follows a slash.
fn Parser.inverse_of_divisor(edit self) -> Fraction {
  inverse = reciprocal(@signed_power())
  if inverse.factors is [divisor] {
    if not @subject.may_divide_by_unknown {
      fail @input.error_at(@operand_start, "can't divide by an unknown")
    }

    @divisor_start = @operand_start
    @divisors.push_unique(divisor)
  }

  inverse
}

// Skips white space, and says whether what's next would make a product without a sign.
fn Parser.is_at_factor(edit self) -> Bool {
  @input.skip_to_token() is some(next) and begins_factor(next)
}

fn Parser.signed_power(edit self) -> Fraction {
  if @eat_minus() { return @power().negated() }
  _ = @input.eat_token("+")
  @power()
}

fn Parser.power(edit self) -> Fraction {
  _ = @input.skip_to_token()
  start = @input.offset()
  base = @operand()
  @operand_start = start
  if @input.eat_token("²") { return multiply(base, base, @subject.max_degree) }
  if not @input.eat_token("^") and not @input.eat_token("**") { return base }

  exponent = @number("a whole exponent")
  raise(base, exponent.magnitude, @subject.max_degree)
}

fn Parser.operand(edit self) -> Fraction {
  if @input.eat_token("(") {
    inside = @sum()
    if not @input.eat_token(")") { fail @unexpected("an operator or )") }
    return inside
  }

  if @input.peek_byte() is some(next) and is_unknown(next) { return @unknown() }
  Fraction.of(Quadratic.constant(@number("a number, a lower-case letter or (")))
}

fn Parser.unknown(edit self) -> Fraction {
  if @input.eat(@names.x) { return Fraction.of(Quadratic.of(0, 0, 0, 1, 0, 0)) }
  if @input.eat(@names.y) { return Fraction.of(Quadratic.of(0, 0, 0, 0, 1, 0)) }

  // It's read all the same, so that a missing comma is noticed before it, as in "x > 0 z > 0".
  start = @input.offset()
  letter = @input.next() else panic("there's no letter here")
  fail @input.error_at(start, "{letter} is a third unknown, after {@names.x} and {@names.y}")
}

fn Parser.number(edit self, expected: Str) -> Integer {
  word = @input.eat_word(digits)
  if word.is_empty() { fail @unexpected(expected) }
  Integer.parse_decimal(word, max_digits) else fail @input.error(too_large_message)
}

// Text that's pasted from a page often has the typographic minus sign.
fn Parser.eat_minus(edit self) -> Bool { @input.eat_token("-") or @input.eat_token("−") }

pub fn Parser.unexpected(self, expected: Str) -> scan.ParseError {
  if @input.peek_byte() == '.' {
    return @input.error("write a decimal as a fraction, such as 3/2")
  }

  @input.error("expected {expected}")
}

// Words what the arithmetic has just refused, and points at the text that led to it.
pub fn Parser.mistake(self, refusal: Refusal) -> scan.ParseError {
  match refusal {
    :too_many_digits => @input.error_at(@operand_start, too_large_message)
    :product_degree =>
      @input.error_at(@operand_start, "a term here has a degree above {@subject.max_degree.name}")
    :denominator_degree =>
      @input.error_at(@divisor_start, "the common denominator has a degree above two")
    :term_degree(start) =>
      @input.error_at(start, "this term has a degree above two once it's multiplied through")
    :divisor_degree => @input.error_at(
      @operand_start,
      "can't divide by an unknown, except in an expression of degree one",
    )
    :zero_divisor => @input.error_at(@operand_start, "can't divide by zero")
  }
}
