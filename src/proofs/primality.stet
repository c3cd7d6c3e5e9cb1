// The lemmas that tie primality.stet to the definition of Miller-Rabin.

part of primality

proof fn first_primes_are_bases(i: Int) {
  require 0 <= i < odd_bases.size
  claim small_primes.odd_primes[i].value == odd_bases[i]
}

// The powers of a base that divides n are multiples of it, and 1 and -1 aren't.
proof fn multiple_of_base(n: u64, base: u64) {
  require n > 1, odd_bases.has(base)
  claim if n % base == 0 { is_probable_prime(n) == (n == base) }

  if n % base == 0 and n > 37 {
    unfold passes_base(n, base)
    power_is_no_unit(n, base, odd_part(n - 1))
    prove every r in 0..twos_in(n - 1) {
      Int(base).power(odd_part(n - 1) * Int(2).power(r)) % n != n - 1
    } by {
      power_is_no_unit(n, base, odd_part(n - 1) * Int(2).power(r))
    }
  }
}

proof fn power_is_no_unit(n: Int, base: Int, exponent: Int) {
  require n > 1, base > 1, n % base == 0, exponent > 0
  claim base.power(exponent) % n != 1 and base.power(exponent) % n != n - 1

  spec times = base.power(exponent - 1) - base.power(exponent) / n * (n / base)
  prove base.power(exponent) % n == times * base
}

proof fn small_survivor_passes(n: u64) {
  require n > 1, n % 2 == 1, every base in odd_bases { n % base != 0 }
  claim n > 37
  claim if n < 41 * 41 { is_probable_prime(n) }

  spec least = divisibility.least_factor(n)
  divisibility.least_factor_is_small_prime(n)
  if least < 41 {
    fermat.primes_pass(least)
    prove definitions.bases.has(least)
  }
}

proof fn twos_are_unique(n: Int, odd: Int, twos: Int) {
  require odd > 0, odd % 2 == 1, twos >= 0, n == odd * (1 << twos)
  claim odd_part(n) == odd and twos_in(n) == twos
  decreases twos

  if twos > 0 { twos_are_unique(n / 2, odd, twos - 1) }
}

// The base to the power of the exponent's bits from `bit` up.
spec fn raised_to_top_bits(modulus: Modulus, base: Int, exponent: u64, bit: Int) -> u64 {
  require 0 <= bit <= 64

  modulus.form(base.power(if bit == 64 { 0 } else { exponent >> bit }))
}

proof fn next_bit(modulus: Modulus, base: Int, exponent: u64, bit: Int) {
  require base > 0, 0 <= bit < 64

  spec power = raised_to_top_bits(modulus, base, exponent, bit + 1)
  spec square = modulus.multiply(power, power)
  claim raised_to_top_bits(modulus, base, exponent, bit)
    == if (exponent >> bit) & 1 == 1 {
      modulus.multiply(square, modulus.form(base))
    } else {
      square
    }

  spec half = if bit == 63 { 0 } else { exponent >> (bit + 1) }
  prove exponent >> bit == half + half + ((exponent >> bit) & 1)
  power_of_sum(base, half, half)
  modulus.forms_multiply(base.power(half), base.power(half))
  modulus.forms_multiply(base.power(half + half), base)
}

// Base 2 is multiplied in by an addition.
proof fn doubling(modulus: Modulus, exponent: u64, bit: Int) {
  require 0 <= bit < 64

  spec power = raised_to_top_bits(modulus, 2, exponent, bit + 1)
  spec square = modulus.multiply(power, power)
  claim modulus.add(square, square) == modulus.multiply(square, modulus.form(2))

  spec plain = Int(2).power(if bit == 63 { 0 } else { exponent >> (bit + 1) })
  modulus.forms_multiply(plain * plain, 2)
  modulus.forms_add(plain * plain, plain * plain)
}

spec fn squared(modulus: Modulus, power: u64, times: Int) -> u64 {
  require power < modulus.n
  claim result < modulus.n

  if times <= 0 { return power }
  root = squared(modulus, power, times - 1)
  modulus.multiply(root, root)
}

spec fn meets_minus_one(modulus: Modulus, power: u64, twos: Int) -> Bool {
  require power < modulus.n

  any r in 0..twos {
    squared(modulus, power, r) == modulus.subtract(0, modulus.one)
  }
}

proof fn squaring_doubles_exponent(modulus: Modulus, base: Int, odd: Int, r: Int) {
  require base > 0, odd > 0, r >= 0
  claim squared(modulus, modulus.form(base.power(odd)), r)
    == modulus.form(base.power(odd * Int(2).power(r)))
  decreases r

  if r > 0 {
    spec half = odd * Int(2).power(r - 1)
    squaring_doubles_exponent(modulus, base, odd, r - 1)
    power_of_sum(base, half, half)
    modulus.forms_multiply(base.power(half), base.power(half))
  }
}

// The code compares Montgomery forms, where the definition compares remainders.
proof fn verdict_on_forms(modulus: Modulus, base: Int) {
  require base > 0

  spec n = modulus.n
  spec odd = odd_part(n - 1)
  spec power = modulus.form(base.power(odd))
  claim passes_base(n, base)
    == (power == modulus.one or meets_minus_one(modulus, power, twos_in(n - 1)))

  modulus.forms_of_units()
  modulus.forms_compare(base.power(odd), 1)
  prove every r in 0..twos_in(n - 1) {
    (squared(modulus, power, r) == modulus.subtract(0, modulus.one))
      == (base.power(odd * Int(2).power(r)) % n == n - 1)
  } by {
    squaring_doubles_exponent(modulus, base, odd, r)
    modulus.forms_compare(base.power(odd * Int(2).power(r)), n - 1)
  }
}
