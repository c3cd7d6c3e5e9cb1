// The Miller-Rabin test, with the first twelve primes as its bases.
//
// The least composite that passes for all twelve is 318,665,857,834,031,151,167,461 (Sorenson and
// Webster, "Strong pseudoprimes to twelve prime bases", 2017), so the test is exact for a u64.

part proofs/primality

import ./definitions { is_probable_prime, is_true_prime, odd_part, passes_base, twos_in }
import ./montgomery { Modulus }
import ./proofs/divisibility
import ./proofs/fermat
import ./small_primes

// Base 2 is tried by itself, before these.
const odd_bases: [u64; 11] = [3, 5, 7, 11, 13, 17, 19, 23, 29, 31, 37]

pub fn is_prime(n: u64) -> Bool {
  claim terminates
  claim result == is_probable_prime(n)

  // That implies this, but a caller's guards can't use a claim that names a spec function. This
  // form lets a caller divide by a number that was accepted, as a range's primes may have been.
  claim if result { n >= 2 }

  if n < 2 { return false }
  if n % 2 == 0 { return n == 2 }

  // Miller-Rabin would reject a prime that is one of its own bases.
  for i, prime in small_primes.odd_primes[..odd_bases.size] {
    proof first_primes_are_bases(i)
    proof multiple_of_base(n, odd_bases[i])
    if prime.divides(n) { return n == prime.value }
  }

  proof small_survivor_passes(n)
  if n < 41 * 41 { return true }  // 41 is the least prime that hasn't been tried.

  modulus = Modulus(n)
  twos = (n - 1).trailing_zeros()
  exponent = (n - 1) >> twos
  proof twos_are_unique(n - 1, exponent, twos)
  prove is_probable_prime(n)
    == (passes_base(n, 2) and every base in odd_bases { passes_base(n, base) })

  // Nearly every composite is caught by the first base, and never pays for the rest.
  looks_prime(modulus, power_of_two(modulus, exponent), twos)
    and powers_of_odd_bases(modulus, exponent).all(power => looks_prime(modulus, power, twos))
}

// Takes a base to the power d, where n - 1 is d * 2^twos. If n is prime, then either that power is
// 1, or it's -1 before it has been squared `twos` times.
fn looks_prime(modulus: Modulus, power: u64, twos: Int) -> Bool {
  proved require power < modulus.n
  proved require twos == twos_in(modulus.n - 1)
  claim every base in 2..38 {
    if power == modulus.form(base.power(odd_part(modulus.n - 1))) {
      result == passes_base(modulus.n, base)
    }
  }

  prove every base in 2..38 {
    if power == modulus.form(base.power(odd_part(modulus.n - 1))) {
      passes_base(modulus.n, base)
        == (power == modulus.one or meets_minus_one(modulus, power, twos))
    }
  } by {
    verdict_on_forms(modulus, base)
  }

  if power == modulus.one { return true }

  minus_one = modulus.subtract(0, modulus.one)
  var square = power
  for done in 0..twos {
    invariant square == squared(modulus, power, done) and not meets_minus_one(modulus, power, done)

    if square == minus_one { return true }
    square = modulus.multiply(square, square)
  }

  false
}

fn power_of_two(modulus: Modulus, exponent: u64) -> u64 {
  claim result < modulus.n
  claim result == modulus.form(Int(2).power(exponent))

  var power = modulus.one
  for bit in reverse 0..exponent.bit_width() {
    invariant power == raised_to_top_bits(modulus, 2, exponent, bit)

    proof next_bit(modulus, 2, exponent, bit)
    proof doubling(modulus, exponent, bit)
    power = modulus.multiply(power, power)

    // A mask chooses whether to double, since a branch would be mispredicted half the time.
    power = modulus.add(power, power & (0 -% ((exponent >> bit) & 1)))
  }

  power
}

// The powers are raised side by side, so that the processor can overlap their multiplications.
fn powers_of_odd_bases(modulus: Modulus, exponent: u64) -> [u64; 11] {
  claim every power in result { power < modulus.n }
  claim every i, power in result { power == modulus.form(Int(odd_bases[i]).power(exponent)) }

  var bases = [modulus.one; 11]
  for i in 0..bases.size { bases[i] = modulus.form_of(odd_bases[i]) }

  var powers = [modulus.one; 11]
  for bit in reverse 0..exponent.bit_width() {
    invariant every i, power in powers {
      power == raised_to_top_bits(modulus, odd_bases[i], exponent, bit)
    }

    prove every i, power in powers {
      square = modulus.multiply(power, power)
      raised_to_top_bits(modulus, odd_bases[i], exponent, bit)
        == if (exponent >> bit) & 1 == 1 { modulus.multiply(square, bases[i]) } else { square }
    } by {
      next_bit(modulus, odd_bases[i], exponent, bit)
    }

    for edit power in powers { power = modulus.multiply(power, power) }
    if (exponent >> bit) & 1 == 1 {
      for i in 0..bases.size { powers[i] = modulus.multiply(powers[i], bases[i]) }
    }
  }

  powers
}
