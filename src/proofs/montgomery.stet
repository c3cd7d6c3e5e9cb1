// The lemmas behind montgomery.stet's claims.

part of montgomery

// After this many of Newton's steps, an inverse is right modulo the result.
spec fn right_below(steps: Int) -> Int {
  match steps {
    0 => 1 << 2
    1 => 1 << 4
    2 => 1 << 8
    3 => 1 << 16
    4 => 1 << 32
    else => 1 << 64
  }
}

proof fn newton_step(odd: u64, inverse: u64, step: Int) {
  require 0 <= step < 5, (odd * inverse) % right_below(step) == 1
  claim (odd * (inverse *% (2 -% odd *% inverse))) % right_below(step + 1) == 1
}

proof fn reduction_is_exact(a: u64, b: u64, n: u64, inverse: u64) {
  require a < n, b < n, n *% inverse == 1

  spec multiple = a *% b *% inverse
  claim a.mul_high(b) < n and multiple.mul_high(n) < n
  claim (a.mul_high(b) - multiple.mul_high(n)) * (1 << 64) == a * b - multiple * n

  spec word = 1 << 64
  spec low = a *% b
  spec carry = low * inverse / word
  spec wraps = n * inverse / word
  prove n * inverse == wraps * word + 1
  prove multiple * n == (low * wraps - carry * n) * word + low
  proof product_grows(a, b, word - 1, n)
  proof product_grows(multiple, n, word - 1, n)
}

// 2^64 has an inverse modulo n, so it cancels.
proof fn Modulus.word_cancels(self, a: Int, b: Int) {
  require a >= 0, b >= 0, (a * (1 << 64)) % @n == (b * (1 << 64)) % @n
  claim a % @n == b % @n
}

pub proof fn Modulus.forms_compare(self, x: Int, y: Int) {
  require x >= 0, y >= 0
  claim (@form(x) == @form(y)) == (x % @n == y % @n)

  divisibility.remainder_of_product(x, 1 << 64, @n)
  divisibility.remainder_of_product(y, 1 << 64, @n)
}

pub proof fn Modulus.forms_add(self, x: Int, y: Int) {
  require x >= 0, y >= 0
  claim (@form(x) + @form(y)) % @n == @form(x + y)

  divisibility.remainder_of_sum(x * (1 << 64), y * (1 << 64), @n)
}

pub proof fn Modulus.forms_multiply(self, x: Int, y: Int) {
  require x >= 0, y >= 0
  claim @multiply(@form(x), @form(y)) == @form(x * y)

  spec word = 1 << 64
  spec product = @multiply(@form(x), @form(y))
  divisibility.remainder_of_product(x * word, @form(y), @n)
  divisibility.remainder_of_product(y * word, x * word, @n)
  @word_cancels(product, x * y * word)
}

pub proof fn Modulus.forms_of_units(self) {
  claim @one == @form(1) and @subtract(0, @one) == @form(@n - 1)

  @forms_add(@n - 1, 1)
}
