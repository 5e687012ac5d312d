// The algebra of the numbers (t + u sqrt(d))/2, for claims. Nothing here is built into the program.
import ./algebra { Pair }
import ./divisibility { same_square }
import ./whole { AnyInt }

pub spec data SurdValue { t: Int, u: Int, d: Int }

// X + Y sqrt(d).
pub spec fn SurdValue.of(pair: Pair, d: Int) -> SurdValue {
  SurdValue { t: 2 * pair.x, u: 2 * pair.y, d }
}

pub spec fn one(d: Int) -> SurdValue { SurdValue { t: 2, u: 0, d } }

// Four times its product with its conjugate.
pub spec fn SurdValue.norm(self) -> Int { @t * @t - @d * @u * @u }

// Products of these never leave quarters.
pub spec fn SurdValue.is_integral(self) -> Bool { @norm() % 4 == 0 }

pub spec fn SurdValue.is_unit(self) -> Bool { @norm() == 4 }

pub spec fn SurdValue.conjugate(self) -> SurdValue { SurdValue { t: @t, u: -@u, d: @d } }

pub spec fn SurdValue.negated(self) -> SurdValue { SurdValue { t: -@t, u: -@u, d: @d } }

pub spec fn SurdValue.is_plus_or_minus(self, other: SurdValue) -> Bool {
  self == other or self == other.negated()
}

pub spec fn SurdValue.times(self, other: SurdValue) -> SurdValue {
  opaque

  claim result.d == @d

  SurdValue {
    t: (@t * other.t + @d * @u * other.u) / 2,
    u: (@t * other.u + @u * other.t) / 2,
    d: @d,
  }
}

pub spec fn SurdValue.is_product_of(self, a: SurdValue, b: SurdValue) -> Bool {
  2 * @t == a.t * b.t + a.d * a.u * b.u and 2 * @u == a.t * b.u + a.u * b.t and @d == a.d
}

// Times the kth power of a unit, where k may be negative.
pub spec fn SurdValue.shifted(self, unit: SurdValue, k: Int) -> SurdValue {
  decreases k.abs()
  claim result.d == @d

  if k == 0 { return self }
  if k > 0 {
    @shifted(unit, k - 1).times(unit)
  } else {
    @shifted(unit, k + 1).times(unit.conjugate())
  }
}

// Whether `other` is plus or minus this number, times a power of the unit.
pub spec fn SurdValue.leads_to(self, other: SurdValue, unit: SurdValue) -> Bool {
  any k: AnyInt { other.is_plus_or_minus(@shifted(unit, k.n)) }
}

pub spec fn SurdValue.is_fundamental(self) -> Bool {
  @is_unit() and every other: SurdValue {
    if other.d == @d and other.is_unit() { one(@d).leads_to(other, self) }
  }
}

proof fn neighbors_have_an_even_product(n: Int) { claim n * (n + 1) % 2 == 0 }

proof fn parts_agree_in_parity(a: SurdValue) {
  require a.is_integral()
  claim (a.t - a.d * a.u) % 2 == 0

  prove a.t - a.d * a.u == 2 * (a.norm() / 2 - (a.t - 1) * a.t / 2 + a.d * ((a.u - 1) * a.u / 2))
}

pub proof fn product_is_unique(product: SurdValue, a: SurdValue, b: SurdValue) {
  require product.is_product_of(a, b)
  claim product == a.times(b)
}

pub proof fn times_is_exact(a: SurdValue, b: SurdValue) {
  require a.is_integral(), b.is_integral(), a.d == b.d
  claim a.times(b).is_product_of(a, b)
  claim a.times(b).is_integral() and 4 * a.times(b).norm() == a.norm() * b.norm()

  parts_agree_in_parity(a)
  parts_agree_in_parity(b)
  neighbors_have_an_even_product(a.d)
  (d, g, h) = (a.d, (a.t - a.d * a.u) / 2, (b.t - b.d * b.u) / 2)
  product = SurdValue {
    t: d * (d + 1) / 2 * a.u * b.u + d * (g * b.u + h * a.u) + 2 * g * h,
    u: d * a.u * b.u + g * b.u + h * a.u,
    d,
  }

  norms_multiply(product, a, b)
}

proof fn norms_multiply(product: SurdValue, a: SurdValue, b: SurdValue) {
  require product.is_product_of(a, b), a.d == b.d
  claim 4 * product.norm() == a.norm() * b.norm()
}

pub proof fn times_is_associative(a: SurdValue, b: SurdValue, c: SurdValue) {
  require a.is_integral(), b.is_integral(), c.is_integral(), a.d == b.d, b.d == c.d
  claim a.times(b).times(c) == a.times(b.times(c))

  times_is_exact(a, b)
  times_is_exact(b, c)
  times_is_exact(a.times(b), c)
  products_regroup(a, b, c, a.times(b), b.times(c), a.times(b).times(c))
}

proof fn products_regroup(
  a: SurdValue,
  b: SurdValue,
  c: SurdValue,
  ab: SurdValue,
  bc: SurdValue,
  abc: SurdValue,
) {
  require ab.is_product_of(a, b), bc.is_product_of(b, c), abc.is_product_of(ab, c), a.d == b.d
  claim abc.is_product_of(a, bc)
}

pub proof fn times_keeps_sign(a: SurdValue, b: SurdValue) {
  claim a.negated().times(b) == a.times(b).negated()
    and a.times(b.negated()) == a.times(b).negated()
}

pub proof fn unit_cancels(a: SurdValue, unit: SurdValue) {
  require a.is_integral(), unit.is_unit(), a.d == unit.d
  claim a.times(unit).times(unit.conjugate()) == a

  times_is_associative(a, unit, unit.conjugate())
  product_is_unique(one(a.d), unit, unit.conjugate())
}

pub proof fn shift_keeps_norm(a: SurdValue, unit: SurdValue, k: Int) {
  decreases k.abs()
  require a.is_integral(), unit.is_unit(), a.d == unit.d
  claim a.shifted(unit, k).norm() == a.norm()

  if k != 0 {
    shift_keeps_norm(a, unit, k - k.sign())
    times_is_exact(a.shifted(unit, k - k.sign()), if k > 0 { unit } else { unit.conjugate() })
  }
}

pub proof fn shift_by_one(a: SurdValue, unit: SurdValue, k: Int) {
  require a.is_integral(), unit.is_unit(), a.d == unit.d
  claim a.shifted(unit, k).times(unit) == a.shifted(unit, k + 1)
  claim a.shifted(unit, k).times(unit.conjugate()) == a.shifted(unit, k - 1)

  shift_keeps_norm(a, unit, k - 1)
  unit_cancels(a.shifted(unit, k - 1), unit)
  unit_cancels(a.shifted(unit, k + 1), unit.conjugate())
}

// Multiplying by the kth power of the unit adds k to the shift.
pub proof fn shifts_add(a: SurdValue, unit: SurdValue, j: Int, k: Int) {
  decreases k.abs()
  require a.is_integral(), unit.is_unit(), a.d == unit.d
  claim a.shifted(unit, j).times(one(a.d).shifted(unit, k)) == a.shifted(unit, j + k)

  if k != 0 {
    (nearer, factor) = (k - k.sign(), if k > 0 { unit } else { unit.conjugate() })
    shifts_add(a, unit, j, nearer)
    shift_keeps_norm(one(a.d), unit, nearer)
    times_is_associative(a.shifted(unit, j), one(a.d).shifted(unit, nearer), factor)
    shift_by_one(a, unit, j + nearer)
  }
}

pub proof fn conjugate_is_the_opposite_power(unit: SurdValue, k: Int) {
  require k >= 0
  claim one(unit.d).shifted(unit, k).conjugate() == one(unit.d).shifted(unit, -k)

  if k > 0 { conjugate_is_the_opposite_power(unit, k - 1) }
}

// Dividing a unit above one by a unit that's no larger makes it smaller.
proof fn quotient_is_smaller(t: Int, u: Int, unit: SurdValue) {
  require unit.is_unit(),
    unit.d > 0,
    unit.t > 0,
    0 < unit.u <= u,
    t > 0,
    t * t - unit.d * u * u == 4
  claim 0 <= u * unit.t - t * unit.u < 2 * u

  (difference, sum) = (u * unit.t - t * unit.u, u * unit.t + t * unit.u)
  prove difference * sum == u * u * unit.norm() - unit.u * unit.u * (t * t - unit.d * u * u)
  product_grows(unit.u, unit.u, u, u)
  product_grows(1, 1, unit.u, unit.u)
  mul_nonnegative(unit.d, unit.u * unit.u)
  mul_monotonic(2, unit.t, u)
  mul_nonnegative(t, unit.u)
  prove 0 <= difference * sum < 4 * u * u
  product_grows(2 * u, 2 * u, difference, sum)
}

// Whether no unit above one has a smaller u.
pub spec fn SurdValue.is_least_unit(self) -> Bool {
  @is_unit() and @d > 0 and @t > 0 and @u > 0 and every other: SurdValue {
    if other.d == @d and other.is_unit() and other.t > 0 and other.u > 0 { other.u >= @u }
  }
}

proof fn is_a_power_of_the_least(other: SurdValue, unit: SurdValue) {
  decreases other.u.abs()
  require unit.is_least_unit(), other.is_unit(), other.d == unit.d
  claim one(unit.d).leads_to(other, unit)

  if other.u == 0 {
    same_square(other.t, 2)
    zero = AnyInt { n: 0 }
    prove other.is_plus_or_minus(one(unit.d).shifted(unit, zero.n))
  } else {
    mul_nonnegative(unit.d, other.u * other.u)
    positive = SurdValue { t: other.t.abs(), u: other.u.abs(), d: unit.d }
    prove positive.is_unit() and positive.t > 0
    quotient_is_smaller(positive.t, positive.u, unit)

    is_above_one = (other.t > 0) == (other.u > 0)
    factor = if is_above_one { unit.conjugate() } else { unit }
    times_is_exact(other, factor)
    smaller = other.times(factor)
    prove 2 * smaller.u.abs() == positive.u * unit.t - positive.t * unit.u
    is_a_power_of_the_least(smaller, unit)
    unit_cancels(other, factor)
    next_power(smaller, other, unit, if is_above_one { 1 } else { -1 })
  }
}

proof fn next_power(known: SurdValue, next: SurdValue, unit: SurdValue, direction: Int) {
  spec factor = if direction == 1 { unit } else { unit.conjugate() }

  require unit.is_unit(),
    direction.abs() == 1,
    one(unit.d).leads_to(known, unit),
    next == known.times(factor)

  claim one(unit.d).leads_to(next, unit)

  prove every k: AnyInt {
    if known.is_plus_or_minus(one(unit.d).shifted(unit, k.n)) { one(unit.d).leads_to(next, unit) }
  } by {
    shift_by_one(one(unit.d), unit, k.n)
    times_keeps_sign(one(unit.d).shifted(unit, k.n), factor)
  }
}

pub proof fn least_unit_is_fundamental(unit: SurdValue) {
  require unit.is_least_unit()
  claim unit.is_fundamental()

  prove every other: SurdValue {
    if other.d == unit.d and other.is_unit() { one(unit.d).leads_to(other, unit) }
  } by {
    is_a_power_of_the_least(other, unit)
  }
}
