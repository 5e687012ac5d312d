// Reads an equation such as "n(n + 1)/2 = m^2", or conditions such as "0 < m <= n/2", and
// multiplies them out.
import big { Integer, power }
import scan { Scanner }
import ./algebra { Linear, Pair, Quadratic }
import ./conditions { Conditions }
import ./denominators { Split, product_at, split }
import ./notation { Names, on_one_line }
import ./whole { exact_div, gcd, sign_of_product, whole, zero_product }

pub data Equation {
  names: Names,
  quadratic: Quadratic,         // The left side minus the right, with any denominators cleared.
  divisors: List<Linear> = [],  // Those with an unknown. A solution makes none of them zero.
}

// The spec's "modest coefficients". Without a limit, a short power could fill the memory.
const max_digits = 100
const too_large: Integer = whole(10).pow(max_digits)
const too_large_message: Text = "a number here has more than {max_digits} digits"
const too_deep_message = "the brackets are nested too deeply"
const digits = ascii_set("0123456789")
const comparison_starts = ascii_set("<>")

// The value of a part of the equation. Its numbers are in lowest terms, but a factor with an
// unknown is never canceled.
type Fraction {
  numerator: Quadratic,
  denominator: Integer = whole(1),
  factors: List<Linear> = [],  // The rest of the denominator.
  highest: Term = Term {},     // In a sum, the term of the highest degree, even if it has canceled.
}
  claim @denominator.value() > 0

// Where a term begins, and its numerator's degree minus its denominator's.
type Term { start: Size = 0, degree: Int = 0 }

// Whether its value at this pair is top/bottom, or else neither has a value.
spec fn Fraction.equals(self, pair: Pair, top: Int, bottom: Int) -> Bool {
  (@bottom(pair) == 0) == (bottom == 0) and @top(pair) * bottom == top * @bottom(pair)
}

spec fn Fraction.is_product_of(self, left: Fraction, right: Fraction) -> Bool {
  every pair: Pair {
    @equals(pair, left.top(pair) * right.top(pair), left.bottom(pair) * right.bottom(pair))
  }
}

spec fn Fraction.is_power_of(self, base: Fraction, n: Int) -> Bool {
  every pair: Pair {
    @equals(pair, base.top(pair).power(n), base.bottom(pair).power(n))
  }
}

spec fn Fraction.top(self, pair: Pair) -> Int { @numerator.value(pair) }

spec fn Fraction.bottom(self, pair: Pair) -> Int {
  @denominator.value() * product_at(@factors, pair)
}

// A sign comes before any other that it begins with.
table Comparison | sign: Str | is_strict: Bool | is_left_larger: Bool {
  at_most        | "<="      | false           | false
  below          | "<"       | true            | false
  at_least       | ">="      | false           | true
  above          | ">"       | true            | true
}

spec fn Comparison.holds(self, left: Int, right: Int) -> Bool {
  match self {
    :at_most => left <= right
    :below => left < right
    :at_least => left >= right
    :above => left > right
  }
}

// One comparison of a chain.
type Link { left: Shape, comparison: Comparison, right: Shape, margin: Linear }

// How an expression looks as it's typed, whatever its value.
type Shape = no_unknown | letter(u8) | other

fn Shape.of(typed: Str) -> Shape {
  if not typed.bytes.any(is_unknown) { return :no_unknown }
  if typed.trim().bytes is [letter] { :letter(letter) } else { :other }
}

// Whether a comma between these could be read as "and" between two letters, as in "0 < x, y < 8".
fn reads_as_one_range(before: Link, after: Link) -> Bool {
  (before.left, before.right, after.left, after.right)
      is (:no_unknown, :letter(first), :letter(second), :no_unknown)
    and first != second
    and before.comparison.is_left_larger == after.comparison.is_left_larger
}

type Degree = one | two

type Parser {
  input: Scanner,  // It's given one line, since its columns would start again after a line break.
  names: Names,
  max_degree: Degree,
  operand_start: Size = 0,      // Where the latest operand began, for a mistake in the arithmetic.
  divisor_start: Size = 0,      // Where the latest divisor with an unknown began.
  divisors: List<Linear> = [],  // Each of those once, even if a power of zero has since dropped it.
  open_brackets: Int = 0,
  // Where a product without a sign first crossed white space in this expression, outside brackets.
  spaced_factor: Size? = none,
}

pub fn parse(text: Str) -> Equation fails scan.ParseError {
  line = on_one_line(text)
  var parser = Parser { input: scan.new(line), names: unknowns_in(line), max_degree: :two }
  quadratic = parser.equation() catch TooDeep(_) { fail parser.input.error(too_deep_message) }
  Equation { names: parser.names, quadratic, divisors: parser.divisors }
}

// Each text is one use of --where, and a mistake's column counts from the start of its own text.
pub fn parse_conditions(typed: [Text], names: Names) -> Conditions fails scan.ParseError {
  var margins = List<Linear>()
  for text in typed {
    line = on_one_line(text)
    var parser = Parser { input: scan.new(line), names, max_degree: :one }
    margins += parser.conditions() catch TooDeep(_) { fail parser.input.error(too_deep_message) }
  }

  Conditions { typed, margins }
}

fn is_unknown(byte: u8) -> Bool { byte is 'a'..='z' }

// The first two letters, in alphabetical order. If there are fewer, x and y make up the pair.
fn unknowns_in(text: Str) -> Names {
  var letters = List<u8>()
  for byte in concat([text, "xy"]) {
    if is_unknown(byte) and letters.size < 2 { letters.push_unique(byte) }
  }

  letters.sort()
  Names { x: "{Char(letters[0])}", y: "{Char(letters[1])}" }
}

fn Parser.equation(edit self) -> Quadratic {
  left = @sum()
  if not @input.eat_token("=") { fail @unexpected("an operator or =") }
  right = @sum()
  if @input.skip_to_token() is not none { fail @unexpected("an operator or the end") }
  @equate(left, right)
}

fn Parser.conditions(edit self) -> List<Linear> {
  var links = @chain()
  while @input.eat_token(",") {
    comma = @input.offset() - 1
    next = @chain()
    if reads_as_one_range(links[links.size - 1], next[0]) {
      fail @input.error_at(comma, "give each letter its own bounds, as in 0 < x < 8, 0 < y < 8")
    }

    links += next
  }

  if @input.skip_to_token() is not none { fail @unexpected("an operator, a comma or the end") }
  links.map(link => link.margin)
}

// Each expression is compared with the next, as in "-5 < x <= y".
fn Parser.chain(edit self) -> List<Link> {
  var start = @input.offset()
  var left = @sum(), left_shape = Shape.of(@input.text_since(start)), links = List<Link>()
  while @eat_comparison() is some(comparison) {
    start = @input.offset()
    right = @right_side()
    right_shape = Shape.of(@input.text_since(start))
    margin = @margin(left, comparison, right)
    links.push(Link { left: left_shape, comparison, right: right_shape, margin })
    left = right
    left_shape = right_shape
  }

  if links.is_empty() { fail @unexpected("an operator, <, <=, > or >=") }
  links
}

// What follows a comparison. If another comes after it, then a product across white space is more
// likely a missing comma, as in "x > 0 y > 0".
fn Parser.right_side(edit self) -> Fraction {
  @spaced_factor = none
  side = @sum() catch scan.ParseError(e) {
    // The missing comma may be what stopped it, as in "0 < x y < 8", where xy has degree two.
    if @open_brackets == 0 and @input.rest.cut(',').0.find_in(comparison_starts) is not none {
      @refuse_spaced_factor()
    }

    fail e
  }

  if @input.skip_to_token() is some(next) and comparison_starts.has(next) {
    @refuse_spaced_factor()
  }

  side
}

fn Parser.refuse_spaced_factor(self) {
  if @spaced_factor is some(start) { fail @input.error_at(start, "put a comma or * here") }
}

fn Parser.eat_comparison(edit self) -> Comparison? {
  for comparison in Comparison.all {
    if @input.eat_token(comparison.sign) { return comparison }
  }

  none
}

fn Parser.sum(edit self) -> Fraction {
  max_depth 1000

  var total = @term()
  loop {
    if @input.eat_token("+") {
      total = @add(total, @term())
    } else if @eat_minus() {
      total = @add(total, @term().negated())
    } else {
      return total
    }
  }
}

fn Parser.term(edit self) -> Fraction {
  _ = @input.skip_to_token()
  start = @input.offset()
  term = @product()
  Fraction { ..term, highest: Term { start, degree: term.numerator.degree() - term.factors.size } }
}

// The * may be left out before a letter or a bracket, but not before a number, since "x2" is more
// likely a mistyped power than a product. Nor after a divisor with an unknown, since "1/xy" may
// mean either y/x or one over xy.
fn Parser.product(edit self) -> Fraction {
  var total = @signed_power()
  loop {
    if @input.eat_token("/") {
      inverse = @reciprocal(@signed_power())
      if inverse.factors is [divisor] {
        @divisor_start = @operand_start
        @divisors.push_unique(divisor)
      }

      total = @multiply(total, inverse)
      if not inverse.factors.is_empty() and @is_at_factor() {
        fail @input.error("write / or * here, as in 1/x/y or 1/x*y")
      }
    } else if @input.eat_token("*") {
      total = @multiply(total, @signed_power())
    } else if @is_at_factor() {
      start = @input.offset()
      if @open_brackets == 0 and @input.text[start - 1].is_space() {
        @spaced_factor = @spaced_factor else start
      }

      total = @multiply(total, @signed_power())
    } else {
      return total
    }
  }
}

// Skips white space, and says whether what's next would make a product without a sign.
fn Parser.is_at_factor(edit self) -> Bool {
  @input.skip_to_token() is some(next) and (next == '(' or is_unknown(next))
}

fn Parser.signed_power(edit self) -> Fraction {
  if @eat_minus() { return @power().negated() }
  _ = @input.eat_token("+")
  @power()
}

fn Parser.power(edit self) -> Fraction {
  _ = @input.skip_to_token()
  start = @input.offset()
  base = @operand()
  @operand_start = start
  if @input.eat_token("²") { return @multiply(base, base) }
  if not @input.eat_token("^") and not @input.eat_token("**") { return base }

  exponent = @number("a whole exponent")
  @raise(base, exponent.magnitude)
}

fn Parser.operand(edit self) -> Fraction {
  if @input.eat_token("(") {
    @open_brackets += 1
    inside = @sum()
    if not @input.eat_token(")") { fail @unexpected("an operator or )") }
    @open_brackets -= 1
    return inside
  }

  if @input.eat(@names.x) {
    return Fraction { numerator: Quadratic.of(0, 0, 0, 1, 0, 0) }
  }

  if @input.eat(@names.y) {
    return Fraction { numerator: Quadratic.of(0, 0, 0, 0, 1, 0) }
  }

  if @input.peek_byte() is some(next) and is_unknown(next) {
    fail @input.error("{Char(next)} is a third unknown, after {@names.x} and {@names.y}")
  }

  Fraction { numerator: Quadratic.constant(@number("a number, a lower-case letter or (")) }
}

fn Parser.number(edit self, expected: Str) -> Integer {
  word = @input.eat_word(digits)
  if word.is_empty() { fail @unexpected(expected) }
  Integer.parse_decimal(word, max_digits) else fail @input.error(too_large_message)
}

// Text that's pasted from a page often has the typographic minus sign.
fn Parser.eat_minus(edit self) -> Bool { @input.eat_token("-") or @input.eat_token("−") }

fn Parser.unexpected(self, expected: Str) -> scan.ParseError {
  if @input.peek_byte() == '.' {
    return @input.error("write a decimal as a fraction, such as 3/2")
  }

  @input.error("expected {expected}")
}

fn Parser.operand_error(self, message: Str) -> scan.ParseError {
  @input.error_at(@operand_start, message)
}

fn Parser.degree_error(self) -> scan.ParseError {
  @operand_error("a term here has a degree above {@max_degree.name}")
}

fn Parser.equate(self, left: Fraction, right: Fraction) -> Quadratic {
  // Wherever both sides have a value, clearing the denominators neither adds nor loses a solution.
  claim if succeeds {
    every pair: Pair {
      if left.bottom(pair) != 0 and right.bottom(pair) != 0 {
        result.holds_at(pair) == left.equals(pair, right.top(pair), right.bottom(pair))
      }
    }
  }

  difference = @add(left, right.negated())
  prove every pair: Pair {
    if left.bottom(pair) != 0 and right.bottom(pair) != 0 {
      difference.numerator.holds_at(pair) == left.equals(pair, right.top(pair), right.bottom(pair))
    }
  } by {
    zero_product(left.bottom(pair) * right.bottom(pair), difference.top(pair))
    zero_product(
      difference.bottom(pair),
      left.top(pair) * right.bottom(pair) - right.top(pair) * left.bottom(pair),
    )
  }

  difference.numerator
}

fn Parser.margin(self, left: Fraction, comparison: Comparison, right: Fraction) -> Linear {
  require left.factors.is_empty() and right.factors.is_empty()

  // It's negative at just the pairs where the comparison of the two fractions is false.
  claim if succeeds {
    every pair: Pair {
      (result.value(pair) >= 0) == comparison.holds(
        left.top(pair) * right.bottom(pair),
        right.top(pair) * left.bottom(pair),
      )
    }
  }

  difference = @add(left, right.negated())
  gap = difference.numerator.to_linear() else panic("no term has a degree above one")
  prove difference.factors.is_empty()
  prove every pair: Pair {
    gap.value(pair).sign()
      == (left.top(pair) * right.bottom(pair) - right.top(pair) * left.bottom(pair)).sign()
  } by {
    crossed = left.top(pair) * right.bottom(pair) - right.top(pair) * left.bottom(pair)
    prove gap.value(pair) * (left.bottom(pair) * right.bottom(pair))
      == crossed * difference.bottom(pair)
    sign_of_product(left.bottom(pair), right.bottom(pair))
    sign_of_product(gap.value(pair), left.bottom(pair) * right.bottom(pair))
    sign_of_product(crossed, difference.bottom(pair))
  }

  // The numerator is whole, so if it's above zero then it's at least one.
  gap.scaled(whole(if comparison.is_left_larger { 1 } else { -1 }))
    .plus(Linear.of(0, 0, if comparison.is_strict { -1 } else { 0 }))
}

fn Fraction.negated(self) -> Fraction {
  claim every pair: Pair { result.equals(pair, -@top(pair), @bottom(pair)) }

  Fraction { ..self, numerator: @numerator.scaled(whole(-1)) }
}

fn Parser.add(self, left: Fraction, right: Fraction) -> Fraction {
  claim if succeeds {
    every pair: Pair {
      result.equals(
        pair,
        left.top(pair) * right.bottom(pair) + right.top(pair) * left.bottom(pair),
        left.bottom(pair) * right.bottom(pair),
      )
    }
  }

  claim if succeeds {
    result.factors.size <= left.factors.size + right.factors.size
  }

  Split { shared, only_left, only_right } = split(left.factors, right.factors)
  factors = @joined(left.factors, only_right)
  highest = if right.highest.degree > left.highest.degree { right.highest } else { left.highest }
  if highest.degree + factors.size > 2 {
    fail @input.error_at(
      highest.start,
      "this term has a degree above two once it's multiplied through",
    )
  }

  first = times_all(left.numerator, only_right).scaled(right.denominator)
  second = times_all(right.numerator, only_left).scaled(left.denominator)
  total = @lowest_terms(first.plus(second), left.denominator.mul(right.denominator), factors)
  prove every pair: Pair {
    total.equals(
      pair,
      left.top(pair) * right.bottom(pair) + right.top(pair) * left.bottom(pair),
      left.bottom(pair) * right.bottom(pair),
    )
  } by {
    common = product_at(shared, pair)
    top = first.value(pair) + second.value(pair)
    bottom = left.denominator.value() * right.denominator.value() * product_at(factors, pair)
    prove total.equals(pair, top, bottom)
    prove top * common == left.top(pair) * right.bottom(pair) + right.top(pair) * left.bottom(pair)
    prove bottom * common == left.bottom(pair) * right.bottom(pair)
    prove if common == 0 { bottom == 0 }
    equals_scaled(total, pair, top, bottom, common)
  }

  Fraction { ..total, highest }
}

// Multiplying the top and the bottom by a factor that the bottom already has changes nothing.
proof fn equals_scaled(fraction: Fraction, pair: Pair, top: Int, bottom: Int, factor: Int) {
  require fraction.equals(pair, top, bottom), factor != 0 or bottom == 0
  claim fraction.equals(pair, top * factor, bottom * factor)
}

// The factors of a product of two denominators.
fn Parser.joined(self, left: [Linear], right: [Linear]) -> List<Linear> {
  claim if succeeds {
    every pair: Pair {
      product_at(result, pair) == product_at(left, pair) * product_at(right, pair)
    }
  }

  if left.size + right.size > 2 {
    fail @input.error_at(@divisor_start, "the common denominator has a degree above two")
  }

  left + right
}

// The product's degree mustn't be above two.
fn times_all(quadratic: Quadratic, factors: [Linear]) -> Quadratic {
  claim every pair: Pair {
    result.value(pair) == quadratic.value(pair) * product_at(factors, pair)
  }

  var total = copy quadratic
  for factor in factors {
    total = factor.times(total.to_linear() else panic("a term's degree is above two"))
  }

  total
}

fn Parser.multiply(self, left: Fraction, right: Fraction) -> Fraction {
  claim if succeeds { result.is_product_of(left, right) }

  numerator = quadratic_product(left.numerator, right.numerator) else fail @degree_error()
  if @max_degree == :one and numerator.to_linear() is none { fail @degree_error() }
  factors = @joined(left.factors, right.factors)
  @lowest_terms(numerator, left.denominator.mul(right.denominator), factors)
}

fn Parser.raise(self, base: Fraction, exponent: big.Nat) -> Fraction {
  claim if succeeds { result.is_power_of(base, exponent.value()) }

  var total = Fraction { numerator: Quadratic.constant(whole(1)) }
  for bit in reverse 0..exponent.bit_length() {
    invariant total.is_power_of(base, exponent.value() / power(2, bit))

    spec done = exponent.value() / power(2, bit + 1)
    spec before = total
    total = @multiply(total, total)
    proof exponents_add(base, before, done, before, done, total)
    if exponent.has_bit(bit) {
      spec squared = total
      total = @multiply(total, base)
      proof exponents_add(base, squared, 2 * done, base, 1, total)
    }

    prove exponent.value() / power(2, bit) / 2 == done
  }

  total
}

proof fn exponents_add(
  base: Fraction,
  left: Fraction,
  m: Int,
  right: Fraction,
  n: Int,
  product: Fraction,
) {
  require m >= 0,
    n >= 0,
    left.is_power_of(base, m),
    right.is_power_of(base, n),
    product.is_product_of(left, right)
  claim product.is_power_of(base, m + n)

  prove every pair: Pair {
    product.equals(pair, base.top(pair).power(m + n), base.bottom(pair).power(m + n))
  } by {
    (top, bottom) = (base.top(pair), base.bottom(pair))
    power_of_sum(top, m, n)
    power_of_sum(bottom, m, n)
    prove product.equals(
      pair,
      left.top(pair) * right.top(pair),
      left.bottom(pair) * right.bottom(pair),
    )
    zero_product(
      left.bottom(pair) * right.bottom(pair),
      product.top(pair) * bottom.power(m + n) - top.power(m + n) * product.bottom(pair),
    )
  }
}

// Returns none if the product's degree is above two.
fn quadratic_product(left: Quadratic, right: Quadratic) -> Quadratic? {
  claim if result is some(product) {
    every pair: Pair { product.value(pair) == left.value(pair) * right.value(pair) }
  }

  if left.to_constant() is some(factor) { return right.scaled(factor) }
  if right.to_constant() is some(factor) { return left.scaled(factor) }
  (try left.to_linear()).times(try right.to_linear())
}

fn Parser.reciprocal(self, fraction: Fraction) -> Fraction {
  claim if succeeds {
    every pair: Pair {
      result.equals(pair, fraction.bottom(pair), fraction.top(pair))
    }
  }

  (number, factors) = @divisor_parts(fraction)
  if number.is_zero() { fail @operand_error("can't divide by zero") }
  Fraction {
    numerator: Quadratic.constant(fraction.denominator.mul_int(number.sign())),
    denominator: number.abs(),
    factors,
  }
}

// A divisor's numerator, as a number times at most one factor of degree one.
fn Parser.divisor_parts(self, divisor: Fraction) -> (Integer, List<Linear>) {
  claim if succeeds { divisor.factors.is_empty() }
  claim if succeeds {
    every pair: Pair {
      divisor.top(pair) == result.0.value() * product_at(result.1, pair)
    }
  }

  if divisor.factors.is_empty() and divisor.numerator.to_linear() is some(linear) {
    if divisor.numerator.to_constant() is some(number) { return (number, []) }
    if @max_degree == :two {
      return (linear.content(), [linear.divided(linear.content())])
    }
  }

  exception = if @max_degree == :two { ", except in an expression of degree one" } else { "" }
  fail @operand_error("can't divide by an unknown{exception}")
}

fn Parser.lowest_terms(
  self,
  numerator: Quadratic,
  denominator: Integer,
  factors: [Linear],
) -> Fraction {
  proved require denominator.value() > 0
  claim if succeeds {
    every pair: Pair {
      result.equals(pair, numerator.value(pair), denominator.value() * product_at(factors, pair))
    }
  }

  common = gcd([numerator.content(), denominator])
  reduced = Fraction {
    numerator: numerator.divided(common),
    denominator: exact_div(denominator, common),
    factors,
  }

  numbers = reduced.numerator.coefficients() + [reduced.denominator]
  if numbers.any(n => n.abs().compare(too_large) >= 0) { fail @operand_error(too_large_message) }
  reduced
}
