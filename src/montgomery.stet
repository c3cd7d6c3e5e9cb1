// Arithmetic modulo an odd number, with no division and no product wider than two words.
//
// A number x is kept as x * 2^64 % n, its Montgomery form. Sums and comparisons work on that form
// as they would on x, and a product takes three multiplications.

part proofs/montgomery

import ./proofs/divisibility

pub type Modulus {
  pub readonly n: u64,
  // n's inverse modulo 2^64.
  inverse: u64,
  // The Montgomery form of 1.
  pub readonly one: u64,
} where 1 < n and one < n
  claim @n *% @inverse == 1
  claim @one == (1 << 64) % @n

pub fn Modulus.new(n: u64) -> Modulus {
  require n > 1 and n % 2 == 1
  claim result.n == n

  Modulus { n, inverse: word_inverse(n), one: (0 -% n) % n }
}

// Returns the number whose product with an odd one wraps around to 1.
pub fn word_inverse(odd: u64) -> u64 {
  require odd % 2 == 1
  claim odd *% result == 1

  // An odd number is its own inverse in the low 2 bits, and each of Newton's steps doubles that.
  var inverse = odd
  for step in 0..5 {
    // The inverse is right in its low 2, 4, 8, 16, 32 and at last 64 bits.
    invariant (odd * inverse) % right_below(step) == 1

    proof newton_step(odd, inverse, step)
    inverse = inverse *% (2 -% odd *% inverse)
  }

  inverse
}

// The Montgomery form of a number of any size.
pub spec fn Modulus.form(self, x: Int) -> u64 {
  opaque

  claim result < @n

  u64((max(x, 0) * (1 << 64)) % @n)
}

// Returns the Montgomery form of x.
pub fn Modulus.form_of(self, x: u64) -> u64 {
  claim result < @n
  claim result == (x % @n * (1 << 64)) % @n
  claim result == @form(x)

  proof divisibility.remainder_of_product(x, 1 << 64, @n)
  (x % @n).div_wide(0, @n).1
}

pub inline fn Modulus.add(self, a: u64, b: u64) -> u64 {
  proved require a < @n and b < @n
  claim result < @n
  claim result == (a + b) % @n

  @subtract(a, @n -% b)  // This can't wrap, and `-` would keep a guard.
}

pub inline fn Modulus.subtract(self, a: u64, b: u64) -> u64 {
  proved require a < @n and b <= @n
  claim result < @n
  claim result == if a < b { a - b + @n } else { a - b }

  // A difference that wraps below zero is brought back by adding n.
  (a -% b) +% (if a < b { @n } else { 0 })
}

pub inline fn Modulus.multiply(self, a: u64, b: u64) -> u64 {
  proved require a < @n and b < @n
  claim result < @n
  claim (result * (1 << 64)) % @n == (a * b) % @n

  // This multiple of n has the same low word as a * b, so subtracting it divides exactly by 2^64.
  multiple = a *% b *% @inverse
  proof reduction_is_exact(a, b, @n, @inverse)
  @subtract(a.mul_high(b), multiple.mul_high(@n))
}
