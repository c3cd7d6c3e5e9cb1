// A segmented sieve of Eratosthenes, whose memory doesn't depend on the range.
//
// To sieve near 2^64 completely would take all 203 million primes below 2^32. So a segment is only
// sieved by the primes up to some depth, and Miller-Rabin decides on the numbers that are left
// above that depth's square.
//
// Segments start small and double, and the depth grows with them, so a caller who only wants a few
// primes pays for only a few.

part proofs/sieve

import ./definitions { is_probable_prime, is_true_prime, twelve_bases_suffice }
import ./primality
import ./proofs/divisibility
import ./proofs/fermat
import ./segment { Segment, bits_per_turn, last_turn, least_prime, padding, turn_size }

// A size in turns, which take a byte each.
type Turns = u32 where it > 0

// Tests use smaller sizes.
data Tuning {
  first_segment: Turns = 16,
  // This fits in a level 2 cache, and a block fits in level 1.
  max_segment: Turns = 1 << 20,
  block: Turns = 1 << 15,
  // The primes up to this depth take 2.2 MB, and sieve the numbers up to 2^52 completely.
  max_depth: u32 = 1 << 26,
  // Past this depth for each of its turns, a segment is quicker to test than to sieve.
  depth_per_turn: u32 = 256,
}

// The primes in a range, in ascending order. They're found as they're asked for.
pub type Primes {
  // The numbers from here to `high` come after the current segment, and haven't been looked at.
  // It's none once a segment has reached `high`.
  unsieved_from: u64?,
  // The range's high end. Its low end isn't kept, since it's only where `unsieved_from` begins.
  high: u64,
  // The numbers that were sieved last, and the next of their bits to read.
  segment: Segment = Segment(),
  cursor: Int = 0,
  // What's left of the segment is known to be prime if it's no more than this.
  certain_to: u64 = 0,
  // The primes from 7 up, which segments are sieved by.
  known: Segment = Segment(),
  tuning: Tuning = Tuning {},
} where known.low >= least_prime and segment.low >= least_prime and cursor >= 0
  claim @segment.turn_count() <= @tuning.max_segment and is_within_depth(@known, @tuning.max_depth)
  claim has_primes_to(@known, @known.high)
  claim every n: u64 {
    if @segment.has(n) and n <= @certain_to { is_true_prime(n) }
  }
  claim every n: u64 {
    if @segment.has(n) { n <= @high }
  }
  claim every n: u64 {
    if @segment.has(n) and @unsieved_from is some(start) { n < start }
  }

// Whether n is still to come, should it turn out to be prime.
pub spec fn Primes.awaits(self, n: u64) -> Bool {
  @segment.has_ahead(@cursor, n) or (@unsieved_from is some(start) and start <= n <= @high)
}

// A bound on how many more primes it can give, which falls with each one. A prime takes up a bit of
// this segment or of a later one, unless it's too small to have a bit.
//
// This is what keeps a count from overflowing. A caller's build can only use it while it's short,
// and isn't a spec function. test/importer.sh checks that it does.
fn Primes.most_left(self) -> Int {
  unread_bits = max(bits_per_turn * @segment.turn_count() - @cursor, 0)
  unsieved = if @unsieved_from is some(start) {
    turns_to_top = last_turn - Int(start / turn_size) + 1
    numbers_too_small = Int(least_prime - min(start, least_prime))
    bits_per_turn * turns_to_top + numbers_too_small
  } else {
    0
  }

  unread_bits + unsieved
}

// The same bound, for a caller's `decreases`.
pub spec fn Primes.steps_left(self) -> Int {
  claim result >= 0

  @most_left()
}

// The size of its two bitmaps. It leaves out any spare room in their lists.
pub spec fn Primes.bytes_held(self) -> Int { @segment.bytes_held() + @known.bytes_held() }

pub spec fn Primes.byte_limit(self) -> Int {
  claim @bytes_held() <= result

  @tuning.max_segment + @tuning.max_depth / turn_size + 1 + 2 * padding
}

pub fn between(low: u64, high: u64) -> Primes {
  claim result.byte_limit() <= 4_000_000
  claim every n: u64 { result.awaits(n) == (low <= n <= high) }

  Primes { unsieved_from: low, high }
}

pub Primes is Iterator {
  fn next(edit self) -> u64? {
    claim terminates
    claim @byte_limit() == (old self).byte_limit()

    // A loop over it ends.
    claim result is none or 0 <= @most_left() < (old self).most_left()

    // A caller can divide by it. Its guards can't use the claims below, which name spec functions.
    claim if result is some(prime) { prime >= 2 }

    // What it returns is from the range, and is accepted by `is_prime`.
    claim if result is some(prime) { (old self).awaits(prime) and is_probable_prime(prime) }

    // All that comes later is larger, and nothing comes after none.
    claim every n: u64 {
      if @awaits(n) { (old self).awaits(n) and result is some(prime) and prime < n }
    }

    // No prime is skipped.
    claim every n: u64 {
      if (old self).awaits(n) and is_true_prime(n) { result == n or @awaits(n) }
    }

    loop {
      invariant only_drops_composites(old self, self)
      invariant @most_left() <= (old self).most_left()
      decreases if @unsieved_from is some(start) { u64.max_value() - start + 1 } else { 0 }

      while @segment.next(edit @cursor) is some(candidate) {
        // The prover would find this, but not in the brief search that removes `count`'s guard.
        invariant @most_left() <= (old self).most_left()

        proof if is_true_prime(candidate) { fermat.primes_pass(candidate) }
        if candidate <= @certain_to or primality.is_prime(candidate) { return candidate }
      }

      start = try @unsieved_from
      if start > @high { return none }

      // A segment has no bits for 2, 3 and 5.
      if start < least_prime {
        @unsieved_from = start + 1
        if start is 2 | 3 | 5 { return start }
      } else {
        @sieve_segment(start)
      }
    }
  }
}

// Whether x is one of the primes that it has still to give. This and `last` take the place of
// Iterator's methods, which would go through every prime. A caller may pass `x` by that name.
pub fn Primes.has(self, x: u64) -> Bool {
  claim terminates
  claim result == (@awaits(x) and is_probable_prime(x))

  // That implies this, but names spec functions. This form lets a caller divide by x.
  claim if result { x >= 2 }

  is_unsieved = @unsieved_from is some(start) and start <= x <= @high
  (is_unsieved or @segment.will_give(@cursor, x)) and primality.is_prime(x)
}

// The greatest prime that it has still to give. The search goes down from the range's end, so it
// crosses one gap between primes at most.
pub fn Primes.last(self) -> u64? {
  claim terminates
  claim if result is some(prime) { @has(prime) }
  claim every n: u64 {
    if @has(n) { result is some(prime) and n <= prime }
  }

  // The first of those implies this, but a caller's guards need this form to divide by the prime.
  claim if result is some(prime) { prime >= 2 }

  var cursor = @cursor
  least = try (@segment.next(edit cursor) else @unsieved_from)
  for candidate in reverse least..=@high {
    if @has(candidate) { return candidate }
  }

  none
}

// How many primes it has still to give. It goes through them as Iterator's method does, but is
// known not to overflow.
pub fn Primes.count(take self) -> Int {
  claim terminates
  claim 0 <= result <= count_below(self, 1 << 64)
  claim if twelve_bases_suffice() { result == count_below(self, 1 << 64) }

  spec whole = self
  spec var passed = 0
  var count = 0
  for prime in take self {
    invariant count + _rest.most_left() <= Int.max_value()

    // What has been counted is below `passed`, and the rest is still to come.
    invariant 0 <= passed <= 1 << 64 and 0 <= count <= count_below(whole, passed)
    invariant if twelve_bases_suffice() { count == count_below(whole, passed) }
    invariant every n: u64 {
      if _rest.awaits(n) { whole.awaits(n) and n >= passed }
    }

    invariant every n: u64 {
      if whole.awaits(n) and n >= passed and is_true_prime(n) { _rest.awaits(n) }
    }

    decreases _rest.most_left()

    proof gap_adds_nothing(whole, passed, prime)
    spec passed = prime + 1
    count += 1
  }

  proof gap_adds_nothing(whole, passed, 1 << 64)
  count
}

// Replaces the segment, which has been read to its end, with the next one.
fn Primes.sieve_segment(edit self, start: u64) {
  require least_prime <= start <= @high and @unsieved_from == start
  proved require every n: u64 { not @segment.has_ahead(@cursor, n) }
  claim only_drops_composites(old self, self) and @tuning == old @tuning
  claim @unsieved_from is none or (@unsieved_from is some(next_start) and next_start > start)
  claim @most_left() <= (old self).most_left()

  turns = min(max(2 * @segment.turn_count(), @tuning.first_segment), @tuning.max_segment)
  last = u64(min((i128(start / turn_size) + turns) * turn_size - 1, @high))
  @unsieved_from = if last < @high { last + 1 } else { none }
  @segment.reset(start, last)
  @cursor = 0

  affordable = min(i128(@segment.turn_count()) * @tuning.depth_per_turn, @tuning.max_depth)
  depth = u32(min(last.isqrt(), affordable))
  find_primes_to(edit @known, depth, @tuning.max_depth)
  cross_off_all(edit @segment, @known, depth, @tuning.block)

  // A composite that's left has two factors above the depth, so it's at least (depth + 1)^2.
  @certain_to = u64(depth) * (u64(depth) + 2)
  prove every n: u64 {
    if @segment.has(n) and n <= @certain_to { is_true_prime(n) }
  } by {
    uncaught_is_prime(n, depth)
  }
}

fn find_primes_to(edit known: Segment, depth: u32, max_depth: u32) {
  require known.low >= least_prime
  proved require has_primes_to(known, known.high)
  proved require depth <= max_depth and is_within_depth(known, max_depth)
  claim known.low >= least_prime
  claim has_primes_to(known, max(depth, known.high))
  claim is_within_depth(known, max_depth)

  if depth < least_prime or depth <= known.high { return }

  // Doubling keeps the work of starting over in proportion to the final depth.
  known.reset(least_prime, max(depth, min(2 * known.high, max_depth)))
  root = known.high.isqrt()
  var cursor = 0
  while known.next(edit cursor) is some(prime) and prime <= root {
    decreases bits_per_turn * known.turn_count() - cursor

    known.cross_off(u32(prime), 0, known.turn_count())
  }
}

// Crosses off the multiples of the known primes that are no more than `depth`.
fn cross_off_all(edit segment: Segment, known: Segment, depth: u32, block: Turns) {
  require known.low >= least_prime
  proved require has_primes_to(known, depth)
  claim keeps_primes(old segment, segment)
  claim every n: u64 {
    if segment.has(n) { not is_caught(n, depth) }
  }

  // A small prime hits every cache line, so all the small ones finish one block before the next.
  small = min(block / 8, depth)
  for from in 0..segment.turn_count() by Int(block) {
    // The small primes have finished with the blocks before this one.
    invariant every n: u64 {
      if segment.has(n) and is_caught(n, small) { turn_of(segment, n) >= from }
    }

    to = min(from + block, segment.turn_count())
    var cursor = 0
    while known.next(edit cursor) is some(prime) and prime <= small {
      invariant every n: u64 {
        if segment.has(n) and is_caught(n, small) {
          turn_of(segment, n) >= from
            and (turn_of(segment, n) >= to or known.has_ahead(cursor, catcher(n)))
        }
      }

      proof hits_composites(segment, prime, from, to)
      segment.cross_off(u32(prime), from, to)
    }
  }

  var cursor = 0
  while known.next(edit cursor) is some(prime) and prime <= depth {
    invariant every n: u64 {
      if segment.has(n) and is_caught(n, depth) {
        catcher(n) > small and known.has_ahead(cursor, catcher(n))
      }
    }

    proof hits_composites(segment, prime, 0, segment.turn_count())
    if prime > small { segment.cross_off(u32(prime), 0, segment.turn_count()) }
  }
}
