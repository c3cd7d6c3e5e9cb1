// Primes, factors, divisors and totients, exact for every u64.

pub module

import ./src/primality

// Whether n is prime. Zero and one aren't.
pub fn is_prime(n: u64) -> Bool { primality.is_prime(n) }

// Returns the least prime that is n or more, as for a hash table's capacity. There's none above
// 2^64 - 59.
pub fn at_least(n: u64) -> u64? {
  for candidate in n..=u64.max_value() {
    if is_prime(candidate) { return candidate }
  }

  none
}

// Returns the greatest prime that is n or less. There's none below 2.
pub fn at_most(n: u64) -> u64? {
  for candidate in reverse 0..=n {
    if is_prime(candidate) { return candidate }
  }

  none
}
