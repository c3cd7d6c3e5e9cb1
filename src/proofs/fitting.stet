// Lemmas about the lengths that fit.

import ../definitions { fits }
import ./divisibility

pub proof fn multiple_fits(length: Int, radix: u64, radices: [u64]) {
  require fits(length, radices), radices.has(radix), radix >= 2
  claim fits(length * radix, radices)

  divisibility.multiple_is_divisible(radix, length)
}

// Returns the position of a radix that can be the last to multiply into the length.
pub spec fn last_used(length: Int, radices: [u64]) -> Int {
  opaque

  require length > 1, fits(length, radices)
  claim 0 <= result < radices.size and radices[result] >= 2
  claim length / radices[result] * radices[result] == length
  claim 1 <= length / radices[result] < length and fits(length / radices[result], radices)

  radices.find_where(radix => radix >= 2 and length % radix == 0 and fits(length / radix, radices))
    else never
}
