// Inputs that the tests, test/large.stet and bench/main.stet share. This isn't a .tests file, since
// those two programs couldn't import one.

pub const top = u64.max_value()

// This is 2^64 divided by the golden ratio, whose multiples spread evenly over the u64s. It's odd,
// so no two seeds have the same multiple.
const golden_step: u64 = 0x9e37_79b9_7f4a_7c15

// Turns a small or regular seed into a number that uses all 64 bits.
pub fn scatter(seed: u64) -> u64 { seed *% golden_step }

// The tests have their own, so that a slip in the package's wouldn't narrow what they try.
pub type Radix = u64 where 2 <= it <= 32

pub const usual: List<u64> = [2, 3, 4, 5, 7, 8]
pub const every_radix: List<u64> = List.filled_by(31, i => u64(i + 2))

// These include every prime up to 13, so no ten radices up to 16 make more lengths.
pub const hard_ten: List<u64> = [2, 3, 5, 6, 7, 9, 11, 12, 13, 16]

// Each bit of the mask picks one radix.
pub fn picked_by(mask: u32) -> List<u64> {
  every_radix.filter(radix => ((mask >> Int(radix - 2)) & 1) == 1)
}
