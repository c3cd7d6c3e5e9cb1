// Lists of radices that the tests of transform lengths share.

pub type Radix = u64 where 2 <= it <= 32

pub const usual: List<u64> = [2, 3, 4, 5, 7, 8]
pub const every_radix: List<u64> = List.filled_by(31, i => u64(i + 2))

// Each bit of the mask picks one radix.
pub fn picked_by(mask: u32) -> List<u64> {
  every_radix.filter(radix => ((mask >> Int(radix - 2)) & 1) == 1)
}
