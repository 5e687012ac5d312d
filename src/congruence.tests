import ./factors { factorize }

type Modulus = Int where 1 <= it <= 400

fn roots_of(polynomial: Polynomial, modulus: Int) -> List<Residue> {
  var budget = Budget.new(1_000_000)
  roots(polynomial, factorize(whole(modulus), edit budget), edit budget)
}

fn expect_plain_roots(a: Int, b: Int, c: Int, modulus: Int) {
  residues = roots_of(Polynomial.of(a, b, c), modulus)
  for t in 0..modulus {
    matches = residues.count(residue => floor_mod(whole(t), residue.modulus) == residue.remainder)
    expect matches == if (a * t * t + b * t + c) % modulus == 0 { 1 } else { 0 }
  }
}

test "each root is in exactly one residue" (a: i8, b: i8, c: i8, modulus: Modulus) {
  expect_plain_roots(a, b, c, modulus)
}

test "square roots are found modulo powers, and modulo primes just above a power of two" {
  modulus = each(17, 64, 81, 97, 257)
  for n in 0..modulus { expect_plain_roots(1, 0, -n, modulus) }
}

test "a billion roots are one residue" {
  expect roots_of(Polynomial.of(1, 0, 0), 1_000_000_000_000_000_000)
    == [Residue { remainder: whole(0), modulus: whole(1_000_000_000) }]
}
