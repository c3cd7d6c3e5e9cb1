// The odd primes below 1024, each prepared so that one multiplication tests whether it divides a
// number.

import ./montgomery

pub const limit: u64 = 1024

pub type SmallPrime { pub readonly value: u64, inverse: u64, max_quotient: u64 }
  where 3 <= value < limit

// In ascending order.
pub const odd_primes: List<SmallPrime> = find_odd_primes()

// Multiplying by the inverse permutes the words, and takes each multiple of the prime to its
// quotient. So nothing else lands on a number as small as a quotient.
pub fn SmallPrime.divides(self, n: u64) -> Bool { n *% @inverse <= @max_quotient }

fn find_odd_primes() -> List<SmallPrime> {
  var found = List<SmallPrime>()
  for value in 3..limit by 2 {
    if found.any(prime => prime.divides(value)) { continue }
    inverse = montgomery.word_inverse(value)
    found.push(SmallPrime { value, inverse, max_quotient: u64.max_value() / value })
  }

  found
}
