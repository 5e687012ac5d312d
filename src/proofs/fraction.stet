// Lemmas about when a fraction has a given value.
part of fraction

// Multiplying the top and the bottom by a factor that the bottom already has changes nothing.
proof fn equals_scaled(fraction: Fraction, pair: Pair, top: Int, bottom: Int, factor: Int) {
  require fraction.equals(pair, top, bottom), factor != 0 or bottom == 0
  claim fraction.equals(pair, top * factor, bottom * factor)
}

proof fn exponents_add(
  base: Fraction,
  left: Fraction,
  m: Int,
  right: Fraction,
  n: Int,
  product: Fraction,
) {
  require m >= 0,
    n >= 0,
    left.is_power_of(base, m),
    right.is_power_of(base, n),
    product.is_product_of(left, right)
  claim product.is_power_of(base, m + n)

  prove every pair: Pair {
    product.equals(pair, base.top(pair).power(m + n), base.bottom(pair).power(m + n))
  } by {
    (top, bottom) = (base.top(pair), base.bottom(pair))
    power_of_sum(top, m, n)
    power_of_sum(bottom, m, n)
    prove product.equals(
      pair,
      left.top(pair) * right.top(pair),
      left.bottom(pair) * right.bottom(pair),
    )
    zero_product(
      left.bottom(pair) * right.bottom(pair),
      product.top(pair) * bottom.power(m + n) - top.power(m + n) * product.bottom(pair),
    )
  }
}
