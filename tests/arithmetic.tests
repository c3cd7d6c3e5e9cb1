import primes { Zero }
import ./inputs { scatter, top }
import ./plain

expect primes.divisors(0) fails Zero {}
expect primes.totient(0) fails Zero {}
expect primes.divisors(1) == [1] and primes.totient(1) == 1
expect primes.divisors(1 << 63) == List.filled_by(64, i => u64(1) << i)
expect primes.totient(1 << 63) == 1 << 62
expect primes.totient(top) == 9_208_981_628_670_443_520
expect primes.totient(top - 58) == top - 59
expect primes.totient(4_294_967_291 * 4_294_967_291) == 4_294_967_291 * 4_294_967_290
expect primes.divisors(18_446_744_030_759_878_681) == [1, 4_294_967_291, 18_446_744_030_759_878_681]
expect primes.totient(18_401_055_938_125_660_800) == 2_669_876_745_338_880_000

test "small numbers have the divisors and totients that counting finds" {
  for n in u64(1)..1000 {
    expect primes.divisors(n) == plain.divisors(n)
    expect primes.totient(n) == plain.totient(n)
  }
}

// Gauss's identity. It would fail if a divisor were missing or repeated, or a totient were wrong.
test "the totients of a number's divisors add up to it" (seed: u64) {
  n = max(scatter(seed), 1)
  expect primes.divisors(n).sum(divisor => i128(primes.totient(divisor))) == n
}

test "the number with the most divisors has them all, in order" {
  n: u64 = 18_401_055_938_125_660_800
  divisors = primes.divisors(n)
  expect divisors.size == 184_320
  for i, divisor in divisors {
    expect divisor * divisors[divisors.size - 1 - i] == n
    expect i == 0 or divisors[i - 1] < divisor
  }
}
