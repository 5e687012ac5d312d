// Expressions of any shape, for parse.tests. Each is written out with as few brackets as school
// algebra allows, and valued by plain fractions that share nothing with the parser.
import big { Integer }
import ./whole { whole }

pub type Expression =
  | small(u8)
  | large(u64)
  | unknown(is_first: Bool)
  | signed(Minus?, Expression)
  | sum(Expression, Minus?, Expression)
  | product(Expression, Times, Expression, Share)
  | quotient(Expression, Expression)
  | raised(Expression, Raising)

pub table Minus | sign: Str {
  hyphen        | "-"
  spaced        | " - "
  typographic   | "−"
}

pub table Times | sign: Str {
  star          | "*"
  spaced        | " * "
  adjacent      | ""
  gap           | " "
}

pub table Raising | sign: Str | exponent: Int {
  none_at_all     | "^0"      | 0
  once            | " ^ 1"    | 1
  caret           | "^2"      | 2
  stars           | "**2"     | 2
  superscript     | "²"       | 2
  fifth           | " ** 5"   | 5
  sixth           | "^6"      | 6
}

pub type Share = Int where 0 <= it <= 2  // How much of a product's degree its left side may have.
pub type Letter = u8 where 'a' <= it <= 'z'
pub type Binding = sum | product | signed | raised | operand  // From loosest to tightest.

pub data Place { letters: (Letter, Letter), x: Int, y: Int, divisor_degree: Int = 0 }

// A letter that wasn't typed mustn't matter.
pub fn Place.value_of(self, name: Str) -> Int {
  if name[0] == @letters.0 { @x } else if name[0] == @letters.1 { @y } else { 1000 }
}

// Its value is top/bottom. No number that's met in multiplying it out has more than `digits`.
pub data Written {
  text: Text,
  binding: Binding,
  top: Integer,
  bottom: Integer = whole(1),
  digits: Int,
  ends_in_unknown_divisor: Bool = false,
}

pub type DividesByZero {}

fn Written.within(self, binding: Binding) -> Text {
  if Int(@binding) < Int(binding) { "({@text})" } else { @text }
}

fn written_number(n: u64) -> Written {
  Written {
    text: "{n}",
    binding: :operand,
    top: big.Nat.from_u64(n).to_integer(),
    digits: "{n}".size,
  }
}

// An unknown that would go above `degree` is written as a number.
pub fn written(expression: Expression, degree: Int, place: Place) -> Written {
  match expression {
    :small(n) => written_number(n)
    :large(n) => written_number(n)
    :unknown(_) if degree == 0 => written_number(7)
    :unknown(is_first) => {
      (letter, value) = if is_first {
        (place.letters.0, place.x)
      } else {
        (place.letters.1, place.y)
      }

      Written { text: "{Char(letter)}", binding: :operand, top: whole(value), digits: 1 }
    }
    :signed(minus, inner) => {
      part = written(inner, degree, place)
      text = "{minus?.sign else "+"}{part.within(:raised)}"
      Written { ..part, text, binding: :signed, top: with_sign(minus, part.top) }
    }
    :sum(left, minus, right) =>
      written_sum(written(left, degree, place), minus, written(right, degree, place))
    :product(left, times, right, share) => written_product(
      written(left, min(share, degree), place),
      times,
      written(right, max(degree - share, 0), place),
    )
    :quotient(left, right) =>
      written_quotient(written(left, degree, place), written(right, place.divisor_degree, place))
    :raised(inner, raising) =>
      written_power(written(inner, degree / max(raising.exponent, 1), place), raising)
  }
}

fn with_sign(minus: Minus?, n: Integer) -> Integer {
  if minus is none { n } else { n.neg() }
}

pub fn written_sum(left: Written, minus: Minus?, right: Written) -> Written {
  Written {
    text: "{left.text}{minus?.sign else " + "}{right.within(:product)}",
    binding: :sum,
    top: left.top.mul(right.bottom).add(with_sign(minus, right.top).mul(left.bottom)),
    bottom: left.bottom.mul(right.bottom),
    digits: left.digits + right.digits + 1,
  }
}

fn written_product(left: Written, times: Times, right: Written) -> Written {
  var factor = right.within(:signed)
  needs_star = factor[0] is not '(' | 'a'..='z'
  if needs_star and times is :adjacent | :gap { factor = "({factor})" }
  needs_bracket = left.ends_in_unknown_divisor and times is :adjacent | :gap
  Written {
    text: "{left.within(if needs_bracket { :operand } else { :product })}{times.sign}{factor}",
    binding: :product,
    top: left.top.mul(right.top),
    bottom: left.bottom.mul(right.bottom),
    digits: left.digits + right.digits + 1,
  }
}

fn written_quotient(left: Written, right: Written) -> Written {
  if right.top.is_zero() { fail DividesByZero {} }
  Written {
    text: "{left.within(:product)}/{right.within(:signed)}",
    binding: :product,
    top: left.top.mul(right.bottom),
    bottom: left.bottom.mul(right.top),
    digits: left.digits + right.digits,
    ends_in_unknown_divisor: right.text.bytes.any(byte => byte is 'a'..='z'),
  }
}

fn written_power(base: Written, raising: Raising) -> Written {
  Written {
    text: "{base.within(:operand)}{raising.sign}",
    binding: :raised,
    top: base.top.pow(raising.exponent),
    bottom: base.bottom.pow(raising.exponent),
    digits: (base.digits + 1) * max(raising.exponent, 1),
  }
}
