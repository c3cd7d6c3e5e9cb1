import ../tests/plain

expect odd_primes.map(prime => prime.value) == plain.primes_between(3, limit - 1)

test "the quick test agrees with the remainder" (n: u64) {
  for prime in odd_primes {
    last_multiple = u64.max_value().round_down(prime.value)
    for m in [n, ~n, n.round_down(prime.value), last_multiple, last_multiple +% prime.value] {
      expect prime.divides(m) == (m % prime.value == 0)
    }
  }
}
