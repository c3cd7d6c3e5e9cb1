import ../tests/plain

fn expect_exact(n: u64, a: u64, b: u64) {
  modulus = Modulus(n)
  (x, y) = (modulus.form_of(a), modulus.form_of(b))

  expect modulus.one == modulus.form_of(1)
  expect modulus.add(x, y) == modulus.form_of(u64((i128(a) + b) % n))
  expect modulus.subtract(x, y) == modulus.form_of(u64((i128(a) - b).floor_mod(n)))
  expect modulus.multiply(x, y) == modulus.form_of(plain.multiply_modulo(a, b, n))
}

test "sums, differences and products match wide arithmetic" (n: u64, a: u64, b: u64) {
  expect_exact(n | 3, a, b)
  expect_exact(~n | 3, a, b)
  expect_exact(n | 5, ~a, ~b)
}

test "nothing is lost at the ends of the range" {
  n: u64 = each(3, 0xffff_ffff, (1 << 63) - 1, (1 << 63) + 1, u64.max_value())
  expect_exact(n, each(0, 1, n / 2, n - 1), each(0, 1, n / 2 + 1, n - 1))
}

test "an odd word times its inverse is 1" (n: u64) { expect (n | 1) *% word_inverse(n | 1) == 1 }
