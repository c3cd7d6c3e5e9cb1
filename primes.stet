// Tests primes, lists those in a range, and finds a number's factors, divisors and totient. It also
// pads or trims a transform's length to fit its radices, and splits that length into stages. Every
// answer is exact for every u64.

pub module

// This proves that nothing in the package overflows, divides by zero or reads out of range.
must not panic

import ./src/arithmetic
import ./src/definitions {
  Choice, are_allowed, are_from, coprime_count, fits, has_divisors_once, is_as_good, is_choice,
  is_first_bad_radix, is_probable_prime, is_strictly_ascending, is_true_prime, product, repeated,
  twelve_bases_suffice,
}
import ./src/factoring
import ./src/lengths
import ./src/primality
import ./src/proofs/fermat
import ./src/proofs/fitting
import ./src/radix { Radix }
import ./src/sieve
import ./src/stages

// The failure of a call that needs the factors of zero, which no primes multiply to.
pub data Zero {}

Zero is Shown {
  fn text(self) -> Text { "zero has no prime factorisation" }
}

// The failure of a call that's given a radix outside 2 to 32. It has the first such one.
pub data BadRadix { radix: u64 }

BadRadix is Shown {
  fn text(self) -> Text { "radix {@radix} isn't from 2 to 32" }
}

pub data PrimePower { prime: u64, exponent: Int }

// A length's stages and its leftover primes. Both are in ascending order, with repeats.
pub data Split { stages: List<u64>, leftover_primes: List<u64> }

// An iterator over the primes in a range.
pub type Primes = sieve.Primes

// Whether n is prime. Zero and one aren't.
pub fn is_prime(n: u64) -> Bool {
  claim terminates

  // It's exactly the Miller-Rabin test, and each of the twelve bases has a say.
  claim result == is_probable_prime(n)

  // No prime is ever rejected.
  claim if is_true_prime(n) { result }
  claim if twelve_bases_suffice() { result == is_true_prime(n) }

  proof if is_true_prime(n) { fermat.primes_pass(n) }
  primality.is_prime(n)
}

// Returns the least prime that is n or more, as for a hash table's capacity. There's none above
// 2^64 - 59.
pub fn at_least(n: u64) -> u64? {
  claim terminates
  claim if result is some(prime) { prime >= n and is_prime(prime) }
  claim every other: u64 {
    if other >= n and is_prime(other) { result is some(prime) and prime <= other }
  }

  for candidate in n..=u64.max_value() {
    decreases u64.max_value() - candidate

    if is_prime(candidate) { return candidate }
  }

  none
}

// Returns the greatest prime that is n or less. There's none below 2.
pub fn at_most(n: u64) -> u64? {
  claim terminates
  claim if result is some(prime) { prime <= n and is_prime(prime) }
  claim every other: u64 {
    if other <= n and is_prime(other) { result is some(prime) and prime >= other }
  }

  for candidate in reverse 0..=n {
    if is_prime(candidate) { return candidate }
  }

  none
}

// Returns the primes from low to high, including both, in ascending order. There are none if low is
// above high. They're found as they're asked for, in a few megabytes whatever the range, so loop
// over them with `for`, or call `list()` or `count()`. `has(n)` and `last()` answer at once.
pub fn between(low: u64, high: u64) -> Primes {
  // proved.stet puts these together with the claims on `next`, for a whole loop.
  claim result.byte_limit() <= 4_000_000
  claim every n: u64 { result.awaits(n) == (low <= n <= high) }

  sieve.between(low, high)
}

// Returns n's prime factors in ascending order, with repeats, so 12 gives [2, 2, 3]. One has none.
pub fn factors(n: u64) -> List<u64> fails Zero {
  claim terminates
  claim fails == (n == 0)
  claim if succeeds { product(result) == n and result.is_sorted() }
  claim if succeeds {
    every factor in result { factor >= 2 and is_prime(factor) }
  }

  claim if succeeds and twelve_bases_suffice() {
    every factor in result { is_true_prime(factor) }
  }

  if n == 0 { fail Zero {} }
  factoring.factors(n)
}

// Each power's prime, as many times as its exponent says.
spec fn spelled_out(powers: [PrimePower]) -> [u64] {
  last = powers.last() else return []
  spelled_out(powers[..powers.size - 1]) + repeated(last.prime, last.exponent)
}

// Returns each of n's prime factors once, in ascending order, with the number of times it occurs.
pub fn prime_powers(n: u64) -> List<PrimePower> fails Zero {
  claim terminates
  claim fails == (n == 0)
  claim if succeeds { spelled_out(result) == factors(n) }
  claim if succeeds {
    every power in result { power.exponent >= 1 and is_prime(power.prime) }
  }

  claim if succeeds {
    every i in 1..result.size { result[i - 1].prime < result[i].prime }
  }

  all = factors(n)
  var powers = List<PrimePower>()
  for done, prime in all {
    invariant spelled_out(powers) == all[..done]
    invariant every power in powers { 1 <= power.exponent <= done and is_prime(power.prime) }
    invariant every i in 1..powers.size { powers[i - 1].prime < powers[i].prime }
    invariant if powers.last() is some(last) { done > 0 and last.prime == all[done - 1] }

    if edit powers.last() is some(last) and last.prime == prime {
      last.exponent += 1
    } else {
      powers.push(PrimePower { prime, exponent: 1 })
    }
  }

  powers
}

// Returns every divisor of n in ascending order, from 1 to n. No u64 has more than 184,320.
pub fn divisors(n: u64) -> List<u64> fails Zero {
  claim terminates
  claim fails == (n == 0)
  claim if succeeds {
    result.is_sorted() and every divisor in result { divisor > 0 and n % divisor == 0 }
  }

  claim if succeeds and twelve_bases_suffice() { has_divisors_once(result, n) }

  arithmetic.divisors(factors(n))
}

// Euler's totient: how many of the numbers from 1 to n share no prime factor with n.
pub fn totient(n: u64) -> u64 fails Zero {
  claim terminates
  claim fails == (n == 0)
  claim if succeeds { 1 <= result <= n }
  claim if succeeds and twelve_bases_suffice() { result == coprime_count(n, n) }

  arithmetic.totient(factors(n))
}

// Returns each radix once, in ascending order.
fn checked_radices(radices: [u64]) -> List<Radix> fails BadRadix {
  claim fails == not are_allowed(radices)
  claim if fails BadRadix { radix } { is_first_bad_radix(radix, radices) }
  claim if succeeds { are_allowed(result) and is_strictly_ascending(result) }
  claim if succeeds { are_from(result, radices) and are_from(radices, result) }
  claim if succeeds {
    every length: u64 { fits(length, result) == fits(length, radices) }
  }

  for radix in radices {
    if radix < 2 or radix > 32 { fail BadRadix { radix } }
  }

  var distinct = List<Radix>()
  for radix in u64(2)..=32 {
    invariant is_strictly_ascending(distinct) and every earlier in distinct { earlier < radix }

    if radices.has(radix) { distinct.push(radix) }
  }

  proof fitting.same_radices_fit(distinct, radices)
  distinct
}

// Returns the least length that fits and is n or more, or none if no u64 is one. A length fits if
// it's a product of the radices, each used any number of times, so 1 always does. Each radix is
// from 2 to 32, and their order and repeats make no difference.
pub fn pad(n: u64, radices: [u64]) -> u64? fails BadRadix {
  claim terminates
  claim fails == not are_allowed(radices)
  claim if fails BadRadix { radix } { is_first_bad_radix(radix, radices) }
  claim if succeeds and result is some(length) { length >= n and fits(length, radices) }
  claim if succeeds {
    every other: u64 {
      if other >= n and fits(other, radices) { result is some(length) and length <= other }
    }
  }

  lengths.pad(n, checked_radices(radices))
}

// Returns the least even length that fits, as `pad` means it, and is n or more, as for a transform
// of real samples. There's none if no radix is even, or if that length is too large for a u64.
pub fn pad_even(n: u64, radices: [u64]) -> u64? fails BadRadix {
  claim terminates
  claim fails == not are_allowed(radices)
  claim if fails BadRadix { radix } { is_first_bad_radix(radix, radices) }
  claim if succeeds and result is some(length) {
    length >= n and length % 2 == 0 and fits(length, radices)
  }

  claim if succeeds {
    every other: u64 {
      if other >= n and other % 2 == 0 and fits(other, radices) {
        result is some(length) and length <= other
      }
    }
  }

  // Asking for an even length never changes one that was even already.
  claim if succeeds and pad(n, radices) is some(padded) and padded % 2 == 0 { result == padded }

  lengths.pad_even(n, checked_radices(radices))
}

// Returns the greatest length that fits, as `pad` means it, and is n or less. There's none for
// zero.
pub fn trim(n: u64, radices: [u64]) -> u64? fails BadRadix {
  claim terminates
  claim fails == not are_allowed(radices)
  claim if fails BadRadix { radix } { is_first_bad_radix(radix, radices) }
  claim if succeeds and result is some(length) { length <= n and fits(length, radices) }
  claim if succeeds {
    every other: u64 {
      if other <= n and fits(other, radices) { result is some(length) and length >= other }
    }
  }

  lengths.trim(n, checked_radices(radices))
}

// Splits a length into stages, which are radices, and the prime factors of what they leave. The
// stages multiply to the greatest divisor that fits, as `pad` means it, and are as few as possible.
// A tie goes to the way whose largest stage is smallest, then its second largest, and so on. A bad
// radix is refused even if the length is zero.
pub fn split(length: u64, radices: [u64]) -> Split fails BadRadix | Zero {
  claim terminates
  claim (fails BadRadix) == not are_allowed(radices)
  claim if fails BadRadix { radix } { is_first_bad_radix(radix, radices) }
  claim (fails Zero) == (are_allowed(radices) and length == 0)
  claim if succeeds {
    product(result.stages) * product(result.leftover_primes) == length
  }

  claim if succeeds {
    result.stages.is_sorted() and are_from(result.stages, radices)
  }

  claim if succeeds { result.leftover_primes.is_sorted() }
  claim if succeeds {
    every prime in result.leftover_primes { is_prime(prime) }
  }

  claim if succeeds and twelve_bases_suffice() {
    every prime in result.leftover_primes { is_true_prime(prime) }
  }

  claim if succeeds and twelve_bases_suffice() {
    every other: Choice {
      if is_choice(other.stages, length, radices) { is_as_good(result.stages, other.stages) }
    }
  }

  claim if succeeds and twelve_bases_suffice() {
    result.leftover_primes.is_empty() == fits(length, radices)
  }

  distinct = checked_radices(radices)
  all = divisors(length)
  cover = stages.best_cover(all, distinct)
  proof if twelve_bases_suffice() {
    stages.cover_is_best(cover, all, length, distinct, radices)
    fitting.best_covers_what_fits(cover.stages, length, radices)
  }

  leftover_primes = factors(length / cover.length)
  Split { stages: cover.stages, leftover_primes }
}
