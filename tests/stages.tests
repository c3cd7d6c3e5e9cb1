import primes { BadRadix, Zero }
import sim
import ./inputs { Radix, every_radix, hard_ten, picked_by, scatter, top, usual }
import ./plain

fn split(length: u64, radices: [u64]) -> (List<u64>, List<u64>) {
  found = primes.split(length, radices)
  (found.stages, found.leftover_primes)
}

expect split(12, []) == ([], [2, 2, 3])
expect split(48_000, usual) == ([3, 4, 4, 5, 5, 5, 8], [])
expect split(1024, usual) == ([4, 4, 8, 8], [])
expect split(1, usual) == ([], [])
expect split(216, [6, 8, 9, 12]) == ([6, 6, 6], [])
expect split(48, [4, 6]) == ([4, 6], [2])
expect split(4004, usual) == ([4, 7], [11, 13])
expect split(10_007, usual) == ([], [10_007])
expect split(10_816, [31, 13, 26]) == ([26, 26], [2, 2, 2, 2])
expect split(7_776, [32, 6, 6, 27, 4, 9]) == ([9, 27, 32], [])
expect split(1 << 63, [2]) == (List.filled(63, u64(2)), [])
expect split(top, [3, 5, 15, 17]) == ([15, 17], [257, 641, 65_537, 6_700_417])

expect split(18_401_055_938_125_660_800, every_radix)
  == ([13, 17, 19, 21, 21, 22, 23, 24, 24, 25, 29, 31], [37, 41])

expect split(0, usual) fails Zero {}

test "the first bad radix is refused, even for zero" {
  length: u64 = each(0, 1, 8, top)
  expect split(length, [2, 33, 1]) fails BadRadix { radix: 33 }

  radix: u64 = each(0, 1, 33, 258, top)
  expect split(length, [radix]) fails BadRadix { radix }
}

test "small lengths get the best of all choices" (mask: u32) {
  radices = picked_by(mask)
  for length in u64(1)..100 {
    expect split(length, radices) == plain.split(length, radices)
  }
}

// These radices overlap the most, so greedy choices go wrong and ties are common.
test "any radices made of twos and threes get the best of all choices" (mask: u32) {
  radices = picked_by(u32.wrap(scatter(mask))).filter(radix => plain.fits(radix, [2, 3]))
  for length in primes.divisors(512 * 243) {
    expect split(length, radices) == plain.split(length, radices)
  }
}

// The radices come in any order, and may repeat.
test "long lengths get the best of all choices" (five: [Radix; 5], picks: [u8; 10], extra: u8) {
  radices = five.map(radix => u64(radix))
  var length = u64(extra) + 1
  for pick in picks { length *= radices[pick % 5] }
  expect split(length, radices) == plain.split(length, radices)
}

// No other length below 2^32 has as many divisors that radices up to 16 can make.
test "splitting a length below 2^32 takes under 1 MB" {
  expect sim.bytes_allocated(() => { _ = primes.split(3_632_428_800, hard_ten) }) < 1_000_000
}
