// Terms and lemmas about whole numbers, for claims. Nothing here is built into the program.

// What `n` is `factor` times, if it's a multiple of it at all.
pub spec fn cofactor(n: Int, factor: Int) -> Int {
  opaque
  if factor == 0 { 0 } else { n / factor }
}

pub spec fn divides(factor: Int, n: Int) -> Bool { n == cofactor(n, factor) * factor }

pub proof fn is_multiple(n: Int, times: Int, factor: Int) {
  require n == times * factor
  claim divides(factor, n)
  claim if factor != 0 { cofactor(n, factor) == times }

  unfold cofactor(n, factor)
}

pub proof fn divides_combination(factor: Int, a: Int, b: Int, u: Int, v: Int) {
  require divides(factor, a), divides(factor, b)
  claim divides(factor, a * u + b * v)

  is_multiple(a * u + b * v, cofactor(a, factor) * u + cofactor(b, factor) * v, factor)
}

pub proof fn no_smaller_multiple(factor: Int, n: Int) {
  require divides(factor, n), -factor < n < factor
  claim n == 0
}

pub proof fn squares_keep_order(a: Int, b: Int) {
  require b >= 0, a * a < b * b
  claim -b < a < b

  product_grows(b, b, a.abs(), a.abs())
}

pub proof fn same_square(a: Int, b: Int) {
  require a * a == b * b
  claim a == b or a == -b

  prove (a - b) * (a + b) == 0
}
