// Why the sieve keeps every prime, and why what it's certain of is prime.

part of sieve

spec fn has_primes_to(known: Segment, depth: Int) -> Bool {
  every n: u64 {
    if least_prime <= n <= depth and is_true_prime(n) { known.has(n) }
  }
}

spec fn is_within_depth(known: Segment, depth: u32) -> Bool {
  known.turn_count() <= depth / turn_size + 1
}

// The segment has the same range, and has lost nothing but composites.
spec fn keeps_primes(before: Segment, after: Segment) -> Bool {
  after.low == before.low
    and after.high == before.high
    and after.turn_count() == before.turn_count()
    and (every n: u64 {
      if after.has(n) { before.has(n) }
    })
    and every n: u64 {
      if before.has(n) and is_true_prime(n) { after.has(n) }
    }
}

spec fn only_drops_composites(before: Primes, after: Primes) -> Bool {
  (every n: u64 {
    if after.awaits(n) { before.awaits(n) }
  })
    and every n: u64 {
      if before.awaits(n) and is_true_prime(n) { after.awaits(n) }
    }
}

spec fn turn_of(segment: Segment, n: u64) -> Int { n / turn_size - segment.low / turn_size }

// The prime that's sure to cross off a composite.
spec fn catcher(n: u64) -> u64 {
  opaque

  if n < 2 { n } else { u64(divisibility.least_factor(n)) }
}

// Whether n is a composite that sieving to this depth is sure to cross off.
spec fn is_caught(n: u64, depth: Int) -> Bool {
  least_prime <= catcher(n) <= depth and is_true_prime(catcher(n)) and not is_true_prime(n)
}

proof fn hits_composites(segment: Segment, prime: u64, from: Int, to: Int) {
  require prime >= least_prime
  claim every n: u64 {
    if segment.is_hit(n, prime, from, to) { not is_true_prime(n) }
  }

  claim every n: u64 {
    if catcher(n) == prime and not is_true_prime(n) and from <= turn_of(segment, n) < to {
      segment.is_hit(n, prime, from, to)
    }
  } by {
    divisibility.least_factor_is_small_prime(n)
  }
}

proof fn uncaught_is_prime(n: u64, depth: Int) {
  require n >= least_prime, n % 2 != 0, n % 3 != 0, n % 5 != 0
  require depth >= 0, n <= depth * (depth + 2), not is_caught(n, depth)
  claim is_true_prime(n)

  spec least = divisibility.least_factor(n)
  divisibility.least_factor_is_small_prime(n)

  product_grows(depth + 1, depth + 1, least, least)
}

// How many of the numbers below `end` the range says that it has.
spec fn count_below(range: Primes, end: Int) -> Int {
  claim result >= 0

  if end <= 0 {
    0
  } else {
    count_below(range, end - 1) + Int(end <= 1 << 64 and range.has(u64(end - 1)))
  }
}

proof fn gap_adds_nothing(range: Primes, from: Int, to: Int) {
  require 0 <= from <= to <= 1 << 64
  claim count_below(range, from) <= count_below(range, to)
  claim if every n: u64 { not (from <= n < to and range.has(n)) } {
    count_below(range, from) == count_below(range, to)
  }

  decreases to

  if from < to { gap_adds_nothing(range, from, to - 1) }
}
