// Factors a number: first by trial division for the small primes, and then by Pollard's rho.

import ./primality
import ./products { product }
import ./rho
import ./small_primes

// Returns n's prime factors in ascending order, with repeats.
pub fn factors(n: u64) -> List<u64> {
  require n > 0
  claim product(result) == n and result.is_sorted()
  claim every factor in result { factor >= 2 }

  var found = List<u64>(), rest = n
  divide_out(2, edit rest, edit found)
  for prime in small_primes.odd_primes {
    invariant rest % 2 == 1 and product(found) * rest == n

    if prime.value * prime.value > rest { break }
    if prime.divides(rest) { divide_out(prime.value, edit rest, edit found) }
  }

  if rest > 1 { split_into_primes(rest, edit found) }
  spec unsorted = found
  found.sort()
  proof products.order_is_ignored(found, unsorted)
  found
}

fn divide_out(prime: u64, edit rest: u64, edit found: List<u64>) {
  proved require prime >= 2 and rest > 0
  proved require every factor in found { factor >= 2 }
  claim product(found) * rest == product(old found) * old rest
  claim every factor in found { factor >= 2 }
  claim rest > 0 and rest % prime != 0
  claim if old rest % 2 == 1 { rest % 2 == 1 }

  while rest % prime == 0 {
    decreases rest

    found.push(prime)
    rest /= prime
  }
}

// n must be prime, or have no factor among the small primes.
fn split_into_primes(n: u64, edit found: List<u64>) {
  proved require n > 1 and n % 2 == 1
  proved require every factor in found { factor >= 2 }
  claim product(found) == product(old found) * n
  claim every factor in found { factor >= 2 }

  var pending: List<u64> = [n]
  while pending.pop() is some(part) {
    invariant product(found) * product(pending) == product(old found) * n
    invariant every waiting in pending { waiting > 1 and waiting % 2 == 1 }
    invariant every factor in found { factor >= 2 }
    decreases pending.sum()

    is_prime = part < small_primes.limit * small_primes.limit or primality.is_prime(part)
    if not is_prime and rho.find_divisor(part) is some(divisor) {
      proof products.odd_has_odd_factors(divisor, part / divisor)
      proof products.product_of_push(pending + [divisor], part / divisor)
      prove part / divisor >= 3 and divisor + part / divisor < part
      pending.push(divisor)
      pending.push(part / divisor)
    } else {
      found.push(part)
    }
  }
}
