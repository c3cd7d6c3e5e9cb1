import primes { PrimePower, Zero }
import ./inputs { scatter, top }
import ./plain

expect primes.factors(0) fails Zero {}
expect primes.prime_powers(0) fails Zero {}
expect "{Zero {}}" == "zero has no prime factorisation"
expect primes.factors(1).is_empty() and primes.prime_powers(1).is_empty()
expect primes.factors(1 << 63) == List.filled(63, u64(2))
expect primes.factors(top) == [3, 5, 17, 257, 641, 65_537, 6_700_417]
expect primes.factors(top - 58) == [top - 58]
expect primes.factors(4_294_967_291 * 4_294_967_279) == [4_294_967_279, 4_294_967_291]
expect primes.factors(3_825_123_056_546_413_051) == [149_491, 747_451, 34_233_211]

expect primes.prime_powers(360).map(power => (power.prime, power.exponent))
  == [(2, 3), (3, 2), (5, 1)]

expect primes.prime_powers(18_401_055_938_125_660_800).map(power => (power.prime, power.exponent))
  == [(u64(2), 7), (3, 4), (5, 2), (7, 2)] + plain.primes_between(11, 41).map(prime => (prime, 1))

// The second range has 1021^2 and 1031^2, where trial division hands over to rho.
test "small numbers have the factors that trial division finds" {
  (low, high) = each((u64(1), u64(10_000)), (1_042_000, 1_064_000))
  for n in low..high { expect primes.factors(n) == plain.factors(n) }
}

test "a product has the factors of its parts" (a: u32, b: u32) {
  (x, y) = (u64(~a | 1), u64(b) + 1)
  expect primes.factors(x * y) == (plain.factors(x) + plain.factors(y)).sorted()
}

test "any number's factors are primes that multiply back to it" (seed: u64) {
  n = max(scatter(seed), 1)
  var product: u64 = 1, spelled_out = List<u64>(), previous: u64 = 0
  for power in primes.prime_powers(n) {
    expect primes.is_prime(power.prime) and power.prime > previous and power.exponent > 0
    product *= power.prime.pow(power.exponent)
    spelled_out.grow_by(power.exponent, power.prime)
    previous = power.prime
  }

  expect product == n and spelled_out == primes.factors(n)
}

// The last five are the largest primes that have a power of 6, 5, 4, 3 and 2 in a u64.
test "every power of a prime is taken apart" {
  prime: u64 = each(2, 3, 1021, 1031, 1621, 7129, 65_521, 2_642_239, 4_294_967_291)
  var exponent = 1
  while prime.checked_pow(exponent) is some(n) {
    expect primes.prime_powers(n) == [PrimePower { prime, exponent }]
    exponent += 1
  }
}

// Trial division would give the same answers, so only the time shows that `factors` uses rho. Rho
// takes a fraction of a second over these, and trial division would take minutes.
test "products of two 32-bit primes are factored in good time" {
  set_time_limit(20s)
  large = primes.between((1 << 32) - 500, 1 << 32).list()
  expect large.size >= 15
  for i, q in large {
    for p in large[..i] { expect primes.factors(p * q) == [p, q] }
  }
}
