import primes { BadRadix }
import sim
import ./inputs { Radix, every_radix, hard_ten, picked_by, scatter, top, usual }
import ./plain

// Padding.

expect primes.pad(10_007, usual) == 10_080
expect primes.pad(44_100, usual) == 44_100
expect primes.pad(0, usual) == 1 and primes.pad(0, []) == 1
expect primes.pad(100, [6, 4, 6]) == 144
expect primes.pad(24, [4, 6]) == 24 and primes.pad(12, [4, 6]) == 16
expect primes.pad(2, []) is none
expect primes.pad((1 << 63) + 1, [2]) is none
expect primes.pad((1 << 63) + 1, [3]) == 12_157_665_459_056_928_801
expect primes.pad(top, [2, 3, 5]) is none
expect primes.pad(1_000_001, every_radix) == 1_000_065
expect primes.pad(10_000_000_000_000_000_001, every_radix) == 10_000_000_828_125_000_000

// Padding to an even length.

expect primes.pad_even(10_007, usual) == 10_080
expect primes.pad_even(44_100, usual) == 44_100
expect primes.pad_even(0, usual) == 2 and primes.pad_even(1, usual) == 2
expect primes.pad_even(2, usual) == 2 and primes.pad_even(3, usual) == 4
expect primes.pad_even(120, [5, 2, 5, 3]) == 120 and primes.pad_even(121, [5, 2, 5, 3]) == 128
expect primes.pad_even(6_500, [2, 3]) == 6_912
expect primes.pad_even(205_891_132_094_649, [2, 3, 5]) == 205_993_652_343_750
expect primes.pad_even(1_000_001, every_radix) == 1_000_188

test "an odd padded length gives way to the next even one" {
  n: u64 = each(11_000, 11_025)
  expect primes.pad(n, usual) == 11_025
  expect primes.pad_even(n, usual) == 11_200
  expect primes.split(11_200, usual)
    == primes.Split { stages: [5, 5, 7, 8, 8], leftover_primes: [] }
}

test "an even length has to fit when 2 isn't a radix" {
  expect primes.pad_even(0, [3, 32]) == 32
  expect primes.pad_even(5, [3, 4]) == 12
  expect primes.pad_even(27, [3, 26]) == 78
  expect primes.pad_even(17, [3, 4, 6]) == 18
}

test "there's no even length without an even radix" {
  n: u64 = each(0, 1, 2, 15, top)
  expect primes.pad_even(n, []) is none
  expect primes.pad_even(n, [3, 5, 31]) is none
}

test "there's no even length past the last that a u64 holds, though an odd one may be left" {
  expect primes.pad_even(1 << 63, [2]) == 1 << 63
  expect primes.pad_even((1 << 63) + 1, [2]) is none

  odd = u64(3).pow(40)
  expect primes.pad(odd, [3, 26]) == odd
  expect primes.pad_even(odd, [3, 26]) is none
}

test "small numbers get the next even length that fits" (mask: u32) {
  radices = picked_by(mask)
  var from: u64 = 0
  for even in u64(2)..150 by 2 {
    if plain.fits(even, radices) {
      for n in from..=even { expect primes.pad_even(n, radices) == even }
      from = even + 1
    }
  }
}

// Trimming.

expect primes.trim(10_007, usual) == 10_000
expect primes.trim(44_100, usual) == 44_100
expect primes.trim(0, usual) is none
expect primes.trim(100, [6, 4, 6]) == 96
expect primes.trim(24, [4, 6]) == 24 and primes.trim(12, [4, 6]) == 6
expect primes.trim(2, []) == 1
expect primes.trim(top, [2, 3, 5]) == 18_432_000_000_000_000_000
expect primes.trim(top, every_radix) == 18_446_741_872_289_280_000

// The calls together.

test "26 makes lengths together with 13, though 2 isn't a radix" {
  radices: List<u64> = [31, 13, 26]
  expect primes.pad(10_000, radices) == 10_478
  expect primes.pad_even(10_000, radices) == 10_478
  expect primes.trim(10_000, radices) == 8_788
}

expect "{BadRadix { radix: 33 }}" == "radix 33 isn't from 2 to 32"

test "the first bad radix is refused, whatever the number" {
  n: u64 = each(0, 1, 8, top)
  expect primes.pad(n, [2, 33, 1]) fails BadRadix { radix: 33 }
  expect primes.pad_even(n, [2, 33, 1]) fails BadRadix { radix: 33 }
  expect primes.trim(n, [2, 33, 1]) fails BadRadix { radix: 33 }

  radix: u64 = each(0, 1, 33, 258, top)
  expect primes.pad(n, [radix]) fails BadRadix { radix }
  expect primes.pad_even(n, [radix]) fails BadRadix { radix }
  expect primes.trim(n, [radix]) fails BadRadix { radix }
}

test "small numbers get the nearest length that fits" (mask: u32) {
  radices = picked_by(mask)
  var below: u64? = none
  for n in u64(0)..150 {
    if plain.fits(n, radices) {
      for padded in (below else 0) + 1..=n { expect primes.pad(padded, radices) == n }
      below = n
    }

    expect primes.trim(n, radices) == below
  }
}

// The radices come in any order, and may repeat.
test "numbers of every size get the nearest length that fits" (three: [Radix; 3], seed: u64) {
  radices = three.map(radix => u64(radix))
  all = plain.fitting_lengths(radices)
  scattered = scatter(seed)
  fitting = all[Int(scattered % u64(all.size))]
  for n in [scattered >> Int(seed % 64), fitting - 1, fitting, fitting + 1, top] {
    expect primes.pad(n, radices) == all.filter(length => length >= n).min()
    expect primes.pad_even(n, radices)
      == all.filter(length => length >= n and length % 2 == 0).min()
    expect primes.trim(n, radices) == all.filter(length => length <= n).max()
  }
}

// Listing the products up to 2^64 would give the same answers, at many times the cost.
test "padding or trimming a number below 2^32 takes under 400 kB" {
  expect sim.bytes_allocated(() => { _ = primes.pad((1 << 32) - 1, hard_ten) }) < 400_000
  expect sim.bytes_allocated(() => { _ = primes.pad_even((1 << 32) - 1, hard_ten) }) < 400_000
  expect sim.bytes_allocated(() => { _ = primes.trim((1 << 32) - 1, hard_ten) }) < 400_000
}

test "padding or trimming the largest number takes under 15 MB" {
  set_time_limit(120s)
  expect sim.bytes_allocated(() => { _ = primes.pad(top, every_radix) }) < 15_000_000
  expect sim.bytes_allocated(() => { _ = primes.pad_even(top, every_radix) }) < 15_000_000
  expect sim.bytes_allocated(() => { _ = primes.trim(top, every_radix) }) < 15_000_000
}
