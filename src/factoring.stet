// Factors a number: first by trial division for the small primes, and then by Pollard's rho.

import ./definitions { is_probable_prime, is_true_prime, product }
import ./primality
import ./proofs/divisibility { has_no_factor_below }
import ./proofs/fermat
import ./proofs/products
import ./rho
import ./small_primes

// Returns n's prime factors in ascending order, with repeats.
pub fn factors(n: u64) -> List<u64> {
  require n > 0
  claim product(result) == n and result.is_sorted()
  claim every factor in result { factor >= 2 and is_probable_prime(factor) }

  var found = List<u64>(), rest = n
  divide_out(2, edit rest, edit found)
  for i, prime in small_primes.odd_primes {
    invariant rest % 2 == 1 and product(found) * rest == n
    invariant has_no_factor_below(rest, small_primes.tried_up_to(i))

    proof small_primes.none_is_skipped(i)
    proof if rest > 1 { divisibility.survivor_is_prime(rest, prime.value) }
    if prime.value * prime.value > rest { break }
    if prime.divides(rest) { divide_out(prime.value, edit rest, edit found) }
  }

  if rest > 1 { split_into_primes(rest, edit found) }
  spec unsorted = found
  found.sort()
  proof products.order_is_ignored(found, unsorted)
  found
}

fn divide_out(prime: u64, edit rest: u64, edit found: List<u64>) {
  require prime >= 2 and rest > 0
  proved require is_true_prime(prime)
  proved require every factor in found { factor >= 2 and is_probable_prime(factor) }
  claim product(found) * rest == product(old found) * old rest
  claim every factor in found { factor >= 2 and is_probable_prime(factor) }
  claim rest > 0 and rest % prime != 0 and old rest % rest == 0
  claim if old rest % 2 == 1 { rest % 2 == 1 }

  proof fermat.primes_pass(prime)
  while rest % prime == 0 {
    decreases rest

    found.push(prime)
    rest /= prime
  }
}

// Trial division has gone as far as it can with n.
spec fn is_past_small_primes(n: Int) -> Bool {
  is_true_prime(n) or has_no_factor_below(n, small_primes.limit)
}

fn split_into_primes(n: u64, edit found: List<u64>) {
  require n > 1 and n % 2 == 1
  proved require is_past_small_primes(n)
  proved require every factor in found { factor >= 2 and is_probable_prime(factor) }
  claim terminates
  claim product(found) == product(old found) * n
  claim every factor in found { factor >= 2 and is_probable_prime(factor) }

  var pending: List<u64> = [n]
  while pending.pop() is some(part) {
    invariant product(found) * product(pending) == product(old found) * n
    invariant every waiting in pending { waiting > 1 and waiting % 2 == 1 }
    invariant every waiting in pending { is_past_small_primes(waiting) }
    invariant every factor in found { factor >= 2 and is_probable_prime(factor) }
    decreases pending.sum()

    proof if not is_true_prime(part) { divisibility.survivor_is_prime(part, small_primes.limit) }
    proof if is_true_prime(part) { fermat.primes_pass(part) }
    is_prime = part < small_primes.limit * small_primes.limit or primality.is_prime(part)
    if not is_prime and rho.find_divisor(part) is some(divisor) {
      proof divisibility.odd_has_odd_factors(divisor, part / divisor)
      proof products.product_of_push(pending + [divisor], part / divisor)
      prove part / divisor >= 3 and divisor + part / divisor < part
      proof divisibility.cofactor_divides(divisor, part)
      proof divisibility.divisor_survives(divisor, part, small_primes.limit)
      pending.push(divisor)
      pending.push(part / divisor)
    } else {
      found.push(part)
    }
  }
}
