import primes
import ./inputs { top }
import ./plain

test "every small number gets trial division's answer" {
  for n in u64(0)..30_000 { expect primes.is_prime(n) == plain.is_prime(n) }
}

test "any 32-bit number gets trial division's answer" (n: u32) {
  expect primes.is_prime(n) == plain.is_prime(n)
  expect primes.is_prime(~n | 1) == plain.is_prime(~n | 1)
}

test "no product is prime" (a: u32, b: u32) {
  expect not primes.is_prime(u64(~a | 3) * u64(~b | 3))
}

// These are the least composites that pass the first 1, 2, 3, 4, 5, 6, 8 and 11 bases (OEIS
// A014233). Only the twelfth base catches the last of them.
test "strong pseudoprimes aren't prime" {
  n: u64 = each(
    2047,
    1_373_653,
    25_326_001,
    3_215_031_751,
    2_152_302_898_747,
    3_474_749_660_383,
    341_550_071_728_321,
    3_825_123_056_546_413_051,
  )

  expect not primes.is_prime(n)
}

// When its three factors are prime, this product passes Fermat's test for every base that's coprime
// to it. The last k is the largest for which the product fits.
test "Carmichael numbers aren't prime" {
  for start in [u64(1), 237_348] {
    for k in start..start + 5000 {
      expect not primes.is_prime((6 * k + 1) * (12 * k + 1) * (18 * k + 1))
    }
  }
}

test "the primes just below 2^64 are the known ones" {
  var distances = List<u64>()
  for below in u64(0)..363 {
    if primes.is_prime(top - below) { distances.push(below + 1) }
  }

  expect distances == [59, 83, 95, 179, 189, 257, 279, 323, 353, 363]
}

// Here n - 1 has one factor of 2, or dozens of them.
expect primes.is_prime((1 << 61) - 1) and primes.is_prime(0xffff_ffff_0000_0001)
expect not primes.is_prime((1 << 32) + 1) and not primes.is_prime((1 << 63) + 1)

test "the nearest primes are the ones that trial division finds" (n: u16) {
  // Primes of this size are less than 100 apart.
  low = u64(n).saturating_sub(100)
  expect primes.at_least(n) == plain.primes_between(n, u64(n) + 100).first()
  expect primes.at_most(n) == plain.primes_between(low, n).last()
}

expect primes.at_least(0) == 2 and primes.at_most(2) == 2
expect primes.at_most(0) is none and primes.at_most(1) is none
expect primes.at_least(top - 58) == top - 58 and primes.at_most(top) == top - 58
expect primes.at_least(top - 57) is none and primes.at_least(top) is none

// No gap between 64-bit primes is longer than this one.
expect primes.at_least(18_361_375_334_787_046_698) == 18_361_375_334_787_046_697 + 1550
expect primes.at_most(18_361_375_334_787_048_246) == 18_361_375_334_787_046_697
