// Claims that span several of the package's calls. Nothing imports this file.

import ./primes
import ./src/definitions { is_strictly_ascending, is_true_prime, twelve_bases_suffice }

// What a `for` over a range sees, wherever the range has got to.
fn take_the_rest(take range: primes.Primes) -> List<u64> {
  claim terminates
  claim every n in result { range.awaits(n) and primes.is_prime(n) }
  claim is_strictly_ascending(result)
  claim every n: u64 {
    if range.awaits(n) and is_true_prime(n) { result.has(n) }
  }

  spec whole = range
  var seen = List<u64>()
  for prime in take range {
    invariant every n: u64 {
      if _rest.awaits(n) {
        whole.awaits(n) and (seen.is_empty() or seen[seen.size - 1] < n)
      }
    }

    invariant every n: u64 {
      if whole.awaits(n) and is_true_prime(n) { seen.has(n) or _rest.awaits(n) }
    }

    decreases _rest.steps_left()

    seen.push(prime)
  }

  seen
}

// What a `for` over a whole range sees.
pub fn loop_over(low: u64, high: u64) -> List<u64> {
  claim terminates
  claim every n in result { low <= n <= high and primes.is_prime(n) }
  claim every i in 1..result.size { result[i - 1] < result[i] }
  claim every n: u64 {
    if low <= n <= high and is_true_prime(n) { result.has(n) }
  }

  claim if twelve_bases_suffice() {
    every n: u64 { result.has(n) == (low <= n <= high and is_true_prime(n)) }
  }

  take_the_rest(primes.between(low, high))
}

// A range, after it has been asked for any number of primes.
pub fn part_way_through(low: u64, high: u64, calls: u64) -> primes.Primes {
  claim result.bytes_held() <= 4_000_000

  var range = primes.between(low, high)
  for _ in 0..calls { _ = range.next() }

  range
}

// Whether a range says that it has some number n, and what it says that its last prime is.
pub data Answers { has_n: Bool, last: u64? }

// What a new range answers. Sieving takes memory, so these two can't be going through its primes.
pub fn ask(low: u64, high: u64, n: u64) -> Answers {
  claim never allocates
  claim result.has_n == (low <= n <= high and primes.is_prime(n))
  claim result.last
    == if primes.at_most(high) is some(prime) and prime >= low { prime } else { none }

  Answers { has_n: primes.between(low, high).has(n), last: primes.between(low, high).last() }
}

// A range's answers, and the primes that it gave after them.
pub data AskedAndTaken { answers: Answers, taken: List<u64> }

// Wherever a range has got to, its answers are about just the primes that it goes on to give.
pub fn ask_then_take(take range: primes.Primes, n: u64) -> AskedAndTaken {
  claim if twelve_bases_suffice() {
    result.answers.has_n == result.taken.has(n) and result.answers.last == result.taken.last()
  }

  answers = Answers { has_n: range.has(n), last: range.last() }
  AskedAndTaken { answers, taken: take_the_rest(range) }
}

// Any range can be counted, wherever it has got to.
pub fn count_the_rest(take range: primes.Primes) -> Int {
  claim never panics

  (take range).count()
}
