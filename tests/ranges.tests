import primes
import sim
import ./inputs { top }
import ./plain

// The primes that a range gives.

expect primes.between(0, 30).list() == [2, 3, 5, 7, 11, 13, 17, 19, 23, 29]
expect primes.between(0, 1_000_000).count() == 78_498
expect primes.between(top - 100, top).list() == [top - 94, top - 82, top - 58]
expect primes.between(top, top).count() == 0 and primes.between(top, 0).count() == 0

// These cross 2^32, and then 2^52, where Miller-Rabin starts to decide on what the sieve leaves.
expect primes.between(4_294_967_280, 4_294_967_360).list()
  == [4_294_967_291, 4_294_967_311, 4_294_967_357]

expect primes.between((1 << 52) - 96, (1 << 52) + 64).list()
  == [(1 << 52) - 47, (1 << 52) + 21, (1 << 52) + 37, (1 << 52) + 55]

// These would never finish if the whole range were sieved first.
expect primes.between(0, top).get(999) == 7919
expect primes.between(1 << 63, top).first() == (1 << 63) + 29

test "both ends count, and a backward range is empty" {
  for low in u64(0)..65 {
    for high in u64(0)..65 {
      expect primes.between(low, high).list() == plain.primes_between(low, high)
    }
  }
}

test "a range has the primes that trial division finds" (seed: u32, width: u8) {
  low = u64(seed % 50_000_000)
  high = low + 4 * u64(width)
  expect primes.between(low, high).list() == plain.primes_between(low, high)
}

test "at any height, the sieve and the primality test agree" (seed: u64, width: u8) {
  for low in [seed, ~seed] {
    high = low.saturating_add(4 * u64(width))
    var expected = List<u64>()
    for n in low..=high {
      if primes.is_prime(n) { expected.push(n) }
    }

    expect primes.between(low, high).list() == expected
  }
}

test "a range that has ended stays ended" {
  var range = primes.between(each(u64(0), 90, top - 70), each(u64(0), 100))
  var last = primes.between(top - 70, top)
  while range.next() is not none {}
  expect last.next() == top - 58
  for _ in 0..100 { expect range.next() is none and last.next() is none }
}

test "a copy of a range goes on from the same place, and leaves the original there" {
  var range = primes.between(0, 30)
  for _ in 0..4 { _ = range.next() }
  expect (copy range).list() == [11, 13, 17, 19, 23, 29]
  expect range.next() == 11
}

// What a range costs.

test "counting millions of primes takes under 5 MB" {
  set_time_limit(120s)
  var count = 0
  allocated = sim.bytes_allocated(() => { count = primes.between(0, 500_000_000).count() })
  expect count == 26_355_867
  expect allocated < 5_000_000
}

// A full segment or a deep table would give the same prime, at many times the cost.
test "the first prime of a wide range takes under 4 kB, at any height" {
  low = u64(1) << each(0..64)
  var first: u64? = none
  allocated = sim.bytes_allocated(() => { first = primes.between(low, top).first() })
  expect first == primes.at_least(low)
  expect allocated < 4000
}

// What a range says of itself. The wide ones would never answer if they went through their primes.

test "a new range has its primes and nothing else, and knows the last" {
  widest = primes.between(0, top)
  expect widest.has(2) and widest.has(18_446_744_073_709_551_557)
  for n in [u64(0), 1, 4, 3_825_123_056_546_413_051, top] { expect not widest.has(n) }
  expect widest.last() == 18_446_744_073_709_551_557

  // These end just short of a prime.
  expect not primes.between(0, 10_000_000_000).has(10_000_000_019)
  expect primes.between(0, 10_000_000_000).last() == 9_999_999_967
  expect primes.between(0, 18_446_744_073_709_551_556).last() == 18_446_744_073_709_551_533
}

test "an empty range has nothing, and no last prime" {
  (low, high) = each((u64(24), u64(28)), (0, 1), (101, 89))
  range = primes.between(low, high)
  expect range.last() is none and not range.has(23) and not range.has(97)
  expect range.count() == 0
}

test "asking doesn't advance a range, and what was taken no longer counts" {
  var narrow = primes.between(89, 101)
  expect narrow.next() == 89
  expect narrow.has(97) and narrow.has(101) and not narrow.has(89)
  expect narrow.last() == 101 and (copy narrow).count() == 2
  expect narrow.next() == 97 and narrow.next() == 101
  expect not narrow.has(101) and narrow.last() is none and (copy narrow).count() == 0

  var widest = primes.between(0, top)
  for _ in 0..5 { _ = widest.next() }
  expect widest.has(13) and not widest.has(2) and not widest.has(11)
  expect widest.last() == 18_446_744_073_709_551_557
}

test "any range's answers match the primality test's" (ends: (u64, u64), taken: u8, seed: u64) {
  low = each(ends.0, ~ends.0)
  high = each(ends.1, ~ends.1)
  var range = primes.between(low, high), latest: u64 = 0
  for _ in 0..taken { latest = range.next() else latest }

  greatest = primes.at_most(high) else 0
  expect range.last() == if greatest >= low and greatest > latest { greatest } else { none }
  for near in [low, high, latest, latest + 1, seed, ~seed] {
    for n in [near, primes.at_most(near) else near, primes.at_least(near) else near] {
      expect range.has(n) == (low <= n <= high and n > latest and primes.is_prime(n))
    }
  }
}

test "has, last and count can be called as Iterator's methods are" {
  var range = primes.between(0, 10)
  expect range.next() == 2
  expect (copy range).has(x: 3) and (copy range).last() == 7
  count: Int = (take range).count()
  expect count == 3
}
