// The lemmas behind small_primes.stet's claims.

part of small_primes

proof fn inverse_finds_quotient(n: u64, value: u64, inverse: u64) {
  require value > 0, value *% inverse == 1
  claim (n *% inverse <= u64.max_value() / value) == (n % value == 0)

  spec word = 1 << 64
  spec wraps = value * inverse / word
  prove value * inverse == wraps * word + 1
  if n % value == 0 {
    spec quotient = n / value
    prove n * inverse == quotient * wraps * word + quotient
  } else if n *% inverse <= u64.max_value() / value {
    spec quotient = n *% inverse
    spec carry = n * inverse / word
    prove quotient * value == (n * wraps - carry * value) * word + n
  }
}

proof fn table_lists_odd_primes() { claim lists_odd_primes(odd_primes, limit) }

// The table has the odd primes below `end`, in ascending order, and nothing else.
spec fn lists_odd_primes(table: [SmallPrime], end: Int) -> Bool {
  (every prime in table { prime.value < end and is_true_prime(prime.value) })
    and (every j in 0..table.size {
      every i in 0..j { table[i].value < table[j].value }
    })
    and every n in 3..end {
      if is_true_prime(n) {
        any prime in table { prime.value == n }
      }
    }
}

proof fn table_decides(table: [SmallPrime], n: Int) {
  require n >= 3, n % 2 == 1, lists_odd_primes(table, n)
  claim is_true_prime(n) == every prime in table { n % prime.value != 0 }
  claim not is_true_prime(n + 1)

  prove (n + 1) % 2 == 0

  divisibility.least_factor_is_small_prime(n)
}
