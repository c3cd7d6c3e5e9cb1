// The odd primes below 1024, each prepared so that one multiplication tests whether it divides a
// number.

part proofs/small_primes

import ./definitions { is_true_prime }
import ./montgomery
import ./proofs/divisibility

pub const limit: u64 = 1024

pub type SmallPrime { pub readonly value: u64, inverse: u64, max_quotient: u64 }
  where 3 <= value < limit
  claim @value *% @inverse == 1 and @max_quotient == u64.max_value() / @value

// In ascending order.
pub const odd_primes: List<SmallPrime> = find_odd_primes()

// Multiplying by the inverse permutes the words, and takes each multiple of the prime to its
// quotient. So nothing else lands on a number as small as a quotient.
pub fn SmallPrime.divides(self, n: u64) -> Bool {
  claim result == (n % @value == 0)

  proof inverse_finds_quotient(n, @value, @inverse)
  n *% @inverse <= @max_quotient
}

// Where trial division has got to, once it has tried the table's first few primes.
pub spec fn tried_up_to(count: Int) -> Int {
  if 0 <= count < odd_primes.size { odd_primes[count].value } else { limit }
}

pub proof fn none_is_skipped(i: Int) {
  require 0 <= i < odd_primes.size
  claim is_true_prime(odd_primes[i].value)
  claim every n in odd_primes[i].value + 1..tried_up_to(i + 1) { not is_true_prime(n) }

  table_lists_odd_primes()
}

fn find_odd_primes() -> List<SmallPrime> {
  claim lists_odd_primes(result, limit)

  var found = List<SmallPrime>()
  for value in 3..limit by 2 {
    proof table_decides(found, value)
    if found.any(prime => prime.divides(value)) { continue }
    inverse = montgomery.word_inverse(value)
    found.push(SmallPrime { value, inverse, max_quotient: u64.max_value() / value })
  }

  found
}
