// Factors a number: first by trial division for the small primes, and then by Pollard's rho.

import ./primality
import ./rho
import ./small_primes

// Returns n's prime factors in ascending order, with repeats.
pub fn factors(n: u64) -> List<u64> {
  require n > 0

  var found = List<u64>(), rest = n
  divide_out(2, edit rest, edit found)
  for prime in small_primes.odd_primes {
    if prime.value * prime.value > rest { break }
    if prime.divides(rest) { divide_out(prime.value, edit rest, edit found) }
  }

  if rest > 1 { split_into_primes(rest, edit found) }
  found.sort()
  found
}

fn divide_out(prime: u64, edit rest: u64, edit found: List<u64>) {
  while rest % prime == 0 {
    found.push(prime)
    rest /= prime
  }
}

// n must be prime, or have no factor among the small primes.
fn split_into_primes(n: u64, edit found: List<u64>) {
  var pending: List<u64> = [n]
  while pending.pop() is some(part) {
    is_prime = part < small_primes.limit * small_primes.limit or primality.is_prime(part)
    if not is_prime and rho.find_divisor(part) is some(divisor) {
      pending.push(divisor)
      pending.push(part / divisor)
    } else {
      found.push(part)
    }
  }
}
