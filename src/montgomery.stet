// Arithmetic modulo an odd number, with no division and no product wider than two words.
//
// A number x is kept as x * 2^64 % n, its Montgomery form. Sums and comparisons work on that form
// as they would on x, and a product takes three multiplications.

pub type Modulus {
  pub readonly n: u64,
  // n's inverse modulo 2^64.
  inverse: u64,
  // The Montgomery form of 1.
  pub readonly one: u64,
}

pub fn Modulus.new(n: u64) -> Modulus {
  require n > 1 and n % 2 == 1

  Modulus { n, inverse: word_inverse(n), one: (0 -% n) % n }
}

// Returns the number whose product with an odd one wraps around to 1.
pub fn word_inverse(odd: u64) -> u64 {
  require odd % 2 == 1

  // This is right in its low 5 bits, and each of Newton's steps doubles that count.
  var inverse = (odd *% 3) ^ 2
  for _ in 0..4 { inverse = inverse *% (2 -% odd *% inverse) }
  inverse
}

// Returns the Montgomery form of x.
pub fn Modulus.form_of(self, x: u64) -> u64 { (x % @n).div_wide(0, @n).1 }

// The operands of these three must be less than n, and the result then is too.

pub inline fn Modulus.add(self, a: u64, b: u64) -> u64 { @subtract(a, @n - b) }

pub inline fn Modulus.subtract(self, a: u64, b: u64) -> u64 {
  // A difference that wraps below zero is brought back by adding n.
  (a -% b) +% (if a < b { @n } else { 0 })
}

pub inline fn Modulus.multiply(self, a: u64, b: u64) -> u64 {
  // This multiple of n has the same low word as a * b, so subtracting it divides exactly by 2^64.
  multiple = a *% b *% @inverse
  @subtract(a.mul_high(b), multiple.mul_high(@n))
}
