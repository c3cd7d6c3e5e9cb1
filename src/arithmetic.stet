// What follows from a number's prime factors. Each function takes them in ascending order, with
// repeats.

part proofs/divisors

import ./definitions { coprime_count, has_divisors_once, is_true_prime, product }
import ./proofs/coprimes
import ./proofs/divisibility
import ./proofs/products

// What keeps the arithmetic here from overflowing.
spec fn are_factors(factors: [u64]) -> Bool {
  product(factors) <= u64.max_value() and every factor in factors { factor >= 2 }
}

// What makes the answers right.
pub spec fn are_sorted_primes(factors: [u64]) -> Bool {
  factors.is_sorted() and every factor in factors { is_true_prime(factor) }
}

pub fn divisors(factors: [u64]) -> List<u64> {
  proved require are_factors(factors)
  claim result.is_sorted()
  claim every divisor in result { divisor > 0 and product(factors) % divisor == 0 }
  claim if are_sorted_primes(factors) { has_divisors_once(result, product(factors)) }

  var found: List<u64> = [1], newest = 0
  for i, prime in factors {
    // This keeps the inner loop within the list.
    invariant 0 <= newest <= found.size
    invariant every divisor in found { divisor > 0 and product(factors[..i]) % divisor == 0 }
    invariant if are_sorted_primes(factors) { lists_divisors_so_far(factors, i, found, newest) }

    proof products.prefix_grows(factors, i)

    // A repeated prime multiplies only the divisors that its last occurrence added, since
    // multiplying the others would give those again.
    start = if is_repeat(factors, i) { newest } else { 0 }
    spec (earlier, earlier_newest) = (found, newest)
    newest = found.size
    for at in start..newest {
      // The list has gained the multiples of those from `start` up to here.
      invariant extends_by_multiples(found, earlier, start, at, prime)

      found.push(exact_product(found[at], prime))
    }

    proof if are_sorted_primes(factors) {
      next_factor_adds_divisors(factors, i, earlier, earlier_newest, found)
    }
  }

  found.sort()
  found
}

// Each power p^k contributes (p - 1) * p^(k - 1).
pub fn totient(factors: [u64]) -> u64 {
  proved require are_factors(factors)
  claim 1 <= result <= product(factors)
  claim if are_sorted_primes(factors) {
    result == coprime_count(product(factors), product(factors))
  }

  var count: u64 = 1
  for i, prime in factors {
    spec before = product(factors[..i])

    invariant 1 <= count <= before

    // The count is the totient of the factors so far.
    invariant if are_sorted_primes(factors) { count == coprime_count(before, before) }

    proof if are_sorted_primes(factors) {
      repeat_divides_product(factors, i)
      coprimes.totient_grows(before, prime)
    }

    proof products.prefix_grows(factors, i)
    prove prime -% 1 == prime - 1  // A plain `-` would keep a guard.
    count = exact_product(count, if is_repeat(factors, i) { prime } else { prime -% 1 })
  }

  count
}

// Each caller proves that this doesn't wrap. A plain `*` would keep a guard that only the claims
// rule out, and a program under `must not panic` can be refused for that.
fn exact_product(a: u64, b: u64) -> u64 {
  proved require a * b <= u64.max_value()
  claim result == a * b

  a *% b
}

fn is_repeat(factors: [u64], i: Int) -> Bool {
  require i < factors.size

  i > 0 and factors[i] == factors[i - 1]
}
