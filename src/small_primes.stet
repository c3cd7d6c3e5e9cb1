// The odd primes below 1024, each prepared so that one multiplication tests whether it divides a
// number.

import ./definitions { is_true_prime }
import ./montgomery
import ./proofs/divisibility

pub const limit: u64 = 1024

pub type SmallPrime { pub readonly value: u64, inverse: u64, max_quotient: u64 }
  where 3 <= value < limit
  claim @value *% @inverse == 1 and @max_quotient == u64.max_value() / @value

// In ascending order.
pub const odd_primes: List<SmallPrime> = find_odd_primes()

// Multiplying by the inverse permutes the words, and takes each multiple of the prime to its
// quotient. So nothing else lands on a number as small as a quotient.
pub fn SmallPrime.divides(self, n: u64) -> Bool {
  claim result == (n % @value == 0)

  proof inverse_finds_quotient(n, @value, @inverse)
  n *% @inverse <= @max_quotient
}

proof fn inverse_finds_quotient(n: u64, value: u64, inverse: u64) {
  require value > 0, value *% inverse == 1
  claim (n *% inverse <= u64.max_value() / value) == (n % value == 0)

  spec word = 1 << 64
  spec wraps = value * inverse / word
  prove value * inverse == wraps * word + 1
  if n % value == 0 {
    spec quotient = n / value
    prove n * inverse == quotient * wraps * word + quotient
  } else if n *% inverse <= u64.max_value() / value {
    spec quotient = n *% inverse
    spec carry = n * inverse / word
    prove quotient * value == (n * wraps - carry * value) * word + n
  }
}

// Where trial division has got to, once it has tried the table's first few primes.
pub spec fn tried_up_to(count: Int) -> Int {
  if 0 <= count < odd_primes.size { odd_primes[count].value } else { limit }
}

pub proof fn none_is_skipped(i: Int) {
  require 0 <= i < odd_primes.size
  claim is_true_prime(odd_primes[i].value)
  claim every n in odd_primes[i].value + 1..tried_up_to(i + 1) { not is_true_prime(n) }

  table_is_exact()
}

proof fn table_is_exact() { claim lists_odd_primes(odd_primes, limit) }

// The table has the odd primes below `end`, in ascending order, and nothing else.
spec fn lists_odd_primes(table: [SmallPrime], end: Int) -> Bool {
  (every prime in table { prime.value < end and is_true_prime(prime.value) })
    and (every j in 0..table.size {
      every i in 0..j { table[i].value < table[j].value }
    })
    and every n in 3..end {
      if is_true_prime(n) {
        any prime in table { prime.value == n }
      }
    }
}

proof fn table_decides(table: [SmallPrime], n: Int) {
  require n >= 3, n % 2 == 1, lists_odd_primes(table, n)
  claim is_true_prime(n) == every prime in table { n % prime.value != 0 }
  claim not is_true_prime(n + 1)

  prove (n + 1) % 2 == 0

  divisibility.least_factor_is_small_prime(n)
}

fn find_odd_primes() -> List<SmallPrime> {
  claim lists_odd_primes(result, limit)

  var found = List<SmallPrime>()
  for value in 3..limit by 2 {
    proof table_decides(found, value)
    if found.any(prime => prime.divides(value)) { continue }
    inverse = montgomery.word_inverse(value)
    found.push(SmallPrime { value, inverse, max_quotient: u64.max_value() / value })
  }

  found
}
