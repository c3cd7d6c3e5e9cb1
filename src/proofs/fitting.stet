// Lemmas about the lengths that fit.

import ../definitions { Choice, are_allowed, are_from, fits, is_as_good, is_choice, product }
import ./products

pub proof fn multiple_fits(length: Int, radix: u64, radices: [u64]) {
  require fits(length, radices), radices.has(radix), radix >= 2
  claim fits(length * radix, radices)
}

// Returns the position of a radix that can be the last to multiply into the length.
pub spec fn last_used(length: Int, radices: [u64]) -> Int {
  opaque

  require length > 1, fits(length, radices)
  claim 0 <= result < radices.size and radices[result] >= 2
  claim length / radices[result] * radices[result] == length
  claim 1 <= length / radices[result] < length and fits(length / radices[result], radices)

  radices.find_where(radix => radix >= 2 and length % radix == 0 and fits(length / radix, radices))
    else never
}

pub proof fn product_fits(a: Int, b: Int, radices: [u64]) {
  require fits(a, radices), fits(b, radices)
  claim fits(a * b, radices)
  decreases b

  if b > 1 {
    spec radix = radices[last_used(b, radices)]
    product_fits(a, b / radix, radices)
  }
}

pub proof fn more_radices_fit(length: Int, some_radices: [u64], radices: [u64]) {
  require fits(length, some_radices), every radix in some_radices { radices.has(radix) }
  claim fits(length, radices)
  decreases length

  if length > 1 {
    spec radix = some_radices[last_used(length, some_radices)]
    more_radices_fit(length / radix, some_radices, radices)
  }
}

// Returns what each of two groups of the radices contributes to the length.
pub spec fn parts(length: Int, radices: [u64], left: [u64], right: [u64]) -> (Int, Int) {
  opaque

  require fits(length, radices), every radix in radices { left.has(radix) or right.has(radix) }
  claim fits(result.0, left) and fits(result.1, right) and result.0 * result.1 == length
  claim 1 <= result.0 <= length and 1 <= result.1 <= length
  decreases length

  if length == 1 { return (1, 1) }
  radix = radices[last_used(length, radices)]
  (a, b) = parts(length / radix, radices, left, right)
  if left.has(radix) {
    proof multiple_fits(a, radix, left)
    (a * radix, b)
  } else {
    proof multiple_fits(b, radix, right)
    (a, b * radix)
  }
}

// Odd radices make only odd lengths. So an even length has an even radix, and this returns that
// one's position and the rest of the length.
pub spec fn even_stage(length: Int, radices: [u64]) -> (Int, Int) {
  opaque

  require fits(length, radices), length % 2 == 0
  claim 0 <= result.0 < radices.size and radices[result.0] % 2 == 0
  claim 1 <= result.1 <= length and fits(result.1, radices)
  claim result.1 * radices[result.0] == length
  decreases length

  last = last_used(length, radices)
  radix = radices[last]
  if radix % 2 == 0 { return (last, length / radix) }
  (at, rest) = even_stage(length / radix, radices)
  proof multiple_fits(rest, radix, radices)
  (at, rest * radix)
}

pub proof fn same_radices_fit(a: [u64], b: [u64]) {
  require every radix: u64 { a.has(radix) == b.has(radix) }
  claim every length: u64 { fits(length, a) == fits(length, b) } by {
    if fits(length, a) { more_radices_fit(length, a, b) }

    // The other direction is the same.
    if fits(length, b) { more_radices_fit(length, b, a) }
  }
}

// Returns some stages that multiply to the length.
spec fn stages_of(length: Int, radices: [u64]) -> [u64] {
  require fits(length, radices)
  claim are_from(result, radices) and product(result) == length
  decreases length

  if length == 1 { return [] }
  radix = radices[last_used(length, radices)]
  rest = stages_of(length / radix, radices)
  proof products.product_of_push(rest, radix)
  rest + [radix]
}

proof fn stages_fit(stages: [u64], radices: [u64]) {
  require are_allowed(radices), are_from(stages, radices)
  claim fits(product(stages), radices)
  decreases stages.size

  if stages.last() is some(last) {
    spec rest = stages[..stages.size - 1]
    stages_fit(rest, radices)
  }
}

pub proof fn best_covers_what_fits(stages: [u64], length: u64, radices: [u64]) {
  require length > 0, are_allowed(radices), is_choice(stages, length, radices)
  require every other: Choice {
    if is_choice(other.stages, length, radices) { is_as_good(stages, other.stages) }
  }

  claim (product(stages) == length) == fits(length, radices)

  stages_fit(stages, radices)
  if fits(length, radices) {
    spec whole = Choice { stages: stages_of(length, radices) }
    prove is_choice(whole.stages, length, radices)
  }
}
