// Claims that span several of the package's calls. Nothing imports this file.

import ./primes
import ./src/definitions { is_true_prime, twelve_bases_suffice }

// What a `for` over a whole range sees.
pub fn loop_over(low: u64, high: u64) -> List<u64> {
  claim terminates
  claim every n in result { low <= n <= high and primes.is_prime(n) }
  claim every i in 1..result.size { result[i - 1] < result[i] }
  claim every n: u64 {
    if low <= n <= high and is_true_prime(n) { result.has(n) }
  }

  claim if twelve_bases_suffice() {
    every n: u64 { result.has(n) == (low <= n <= high and is_true_prime(n)) }
  }

  var seen = List<u64>()
  for prime in primes.between(low, high) {
    invariant every n: u64 {
      if _rest.awaits(n) {
        low <= n <= high and (seen.is_empty() or seen[seen.size - 1] < n)
      }
    }

    invariant every n: u64 {
      if low <= n <= high and is_true_prime(n) { seen.has(n) or _rest.awaits(n) }
    }

    decreases _rest.steps_left()

    seen.push(prime)
  }

  seen
}

// A range, after it has been asked for any number of primes.
pub fn part_way_through(low: u64, high: u64, calls: u64) -> primes.Primes {
  claim result.bytes_held() <= 4_000_000

  var range = primes.between(low, high)
  for _ in 0..calls { _ = range.next() }

  range
}

// What a new range answers. Sieving takes memory, so these two can't be going through its primes.
pub fn ask(low: u64, high: u64, n: u64) -> (Bool, u64?) {
  claim never allocates
  claim result.0 == (low <= n <= high and primes.is_prime(n))
  claim result.1 == if primes.at_most(high) is some(prime) and prime >= low { prime } else { none }

  (primes.between(low, high).has(n), primes.between(low, high).last())
}

// Wherever a range has got to, its answers are about just the primes that it goes on to give.
pub fn ask_then_take(take range: primes.Primes, n: u64) -> (Bool, u64?, List<u64>) {
  claim if twelve_bases_suffice() { result.0 == result.2.has(n) and result.1 == result.2.last() }

  (has, last) = (range.has(n), range.last())
  spec whole = range
  var seen = List<u64>()
  for prime in take range {
    invariant every m in seen { whole.has(m) }
    invariant seen.is_sorted()
    invariant every m: u64 {
      if _rest.awaits(m) {
        whole.awaits(m) and (seen.is_empty() or seen[seen.size - 1] < m)
      }
    }

    invariant every m: u64 {
      if whole.awaits(m) and is_true_prime(m) { seen.has(m) or _rest.awaits(m) }
    }

    seen.push(prime)
  }

  (has, last, seen)
}

// Any range can be counted, wherever it has got to.
pub fn count_the_rest(take range: primes.Primes) -> Int {
  claim never panics

  (take range).count()
}
