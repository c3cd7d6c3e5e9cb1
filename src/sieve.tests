import sim
import ../tests/plain

// With these, a short range has many segments and blocks, and needs both sieving and testing.
fn tiny_tuning(max_segment: u8, block: u8, max_depth: u8) -> Tuning {
  Tuning {
    first_segment: 1,
    max_segment: u32(max_segment) + 1,
    block: u32(block) + 1,
    max_depth,
    depth_per_turn: 8,
  }
}

test "any tuning finds the primes that trial division does" (low: u16, sizes: (u8, u8, u8)) {
  high = u64(low) + 4000
  sieve = Primes { unsieved_from: u64(low), high, tuning: tiny_tuning(sizes.0, sizes.1, sizes.2) }
  expect sieve.list() == plain.primes_between(low, high)
}

test "at each step, a range's answers are about the primes left" (low: u16, sizes: (u8, u8, u8)) {
  start = each(u64(low % 8), u64(low))
  high = start + 300
  var sieve = Primes {
    unsieved_from: start,
    high,
    tuning: tiny_tuning(sizes.0 % 8, sizes.1, sizes.2),
  }

  all = plain.primes_between(start, high)

  // The last step is after it has returned none.
  for taken in 0..=all.size + 1 {
    left = all.last_items(max(all.size - taken, 0))
    expect sieve.last() == left.last() and (copy sieve).count() == left.size
    for n in start.saturating_sub(30)..high + 30 { expect sieve.has(n) == left.has(n) }
    expect sieve.next() == left.first()
  }
}

test "the square of the first prime past the depth isn't taken for a prime" {
  tuning = tiny_tuning(255, 255, u8(each(0..45)))
  expect Primes { unsieved_from: 0, high: 2500, tuning }.list() == plain.primes_between(0, 2500)
}

test "memory stays within the tuning's limits, up to the last number" (sizes: (u8, u8, u8)) {
  tuning = tiny_tuning(sizes.0, sizes.1, sizes.2)
  var sieve = Primes { unsieved_from: u64.max_value() - 1000, high: u64.max_value(), tuning }
  var count = 0
  while sieve.next() is not none {
    count += 1
    expect sieve.segment.turn_count() <= tuning.max_segment
    expect sieve.known.turn_count() <= tuning.max_depth / turn_size + 1
  }

  expect count == 21
}

// Miller-Rabin would hide a sieve that stopped short, apart from the time that it takes.
test "a wide range of low numbers is sieved completely" {
  var sieve = between(0, 100_000)
  while sieve.next() is some(prime) { expect prime < 7 or prime <= sieve.certain_to }
}

// The claims count the bitmaps' bytes, and this counts all that's allocated. It skips the numbers
// that each segment leaves, since testing them takes most of the time and no memory.
test "at the real settings, the largest segments and the deepest table take under 5 MB" {
  set_time_limit(120s)
  var sieve = between(1 << 63, u64.max_value())
  allocated = sim.bytes_allocated(() => {
    for _ in 0..18 {
      sieve.sieve_segment(sieve.unsieved_from else panic("the range is far wider"))
    }
  })

  expect allocated < 5_000_000
  expect sieve.segment.turn_count() == sieve.tuning.max_segment
  expect sieve.known.high == sieve.tuning.max_depth
}
