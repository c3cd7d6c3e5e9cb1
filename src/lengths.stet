// Finds the nearest length that fits, which means that it's a product of the radices.
//
// Over 10^8 u64s can fit, which is too many to list. So the radices are put in two groups, and each
// length is found as a product of the first group's times a product of the second's.

part proofs/lengths

import ./definitions { fits, is_strictly_ascending }
import ./proofs/fitting
import ./radix { Radix }

// Returns the least length that fits and is n or more.
pub fn pad(n: u64, radices: [Radix]) -> u64? {
  claim if result is some(length) { length >= n and fits(length, radices) }
  claim every other: u64 {
    if other >= n and fits(other, radices) { result is some(length) and length <= other }
  }

  GroupProducts { firsts, seconds } = group_products(n, radices)
  proof pairs_fit(firsts, seconds, radices)
  least_pair(n, firsts, seconds)
}

// Returns the least even length that fits and is n or more. Each even length is an even radix times
// a length that fits, so this pads what each even radix leaves of n, from the same two lists.
pub fn pad_even(n: u64, radices: [Radix]) -> u64? {
  claim if result is some(length) { length >= n and length % 2 == 0 and fits(length, radices) }
  claim every other: u64 {
    if other >= n and other % 2 == 0 and fits(other, radices) {
      result is some(length) and length <= other
    }
  }

  GroupProducts { firsts, seconds } = group_products(n, radices)
  var least: u64? = none
  for done, radix in radices {
    invariant if least is some(length) { length >= n and length % 2 == 0 and fits(length, radices) }
    invariant every j in 0..done {
      if radices[j] % 2 == 0 { beats_multiples(least, radices[j], n, radices) }
    }

    if radix % 2 == 1 { continue }
    rest = least_pair(n.ceil_div(radix), firsts, seconds) else continue
    proof pairs_fit(firsts, seconds, radices)
    proof fitting.multiple_fits(rest, radix, radices)
    if rest.checked_mul(radix) is some(length) { least = min(least else length, length) }
  }

  prove every other: u64 {
    if other >= n and other % 2 == 0 and fits(other, radices) {
      least is some(length) and length <= other
    }
  } by {
    spec (at, rest) = fitting.even_stage(other, radices)
    prove n <= u64(rest) * radices[at]
  }

  least
}

// Returns the greatest length that fits and is n or less.
pub fn trim(n: u64, radices: [Radix]) -> u64? {
  claim if result is some(length) { length <= n and fits(length, radices) }
  claim every other: u64 {
    if other <= n and fits(other, radices) { result is some(length) and length >= other }
  }

  GroupProducts { firsts, seconds } = group_products(n, radices)
  proof pairs_fit(firsts, seconds, radices)
  greatest_pair(n, firsts, seconds)
}

// Returns the least u64 that's n or more, and is one of the firsts times one of the seconds.
fn least_pair(n: u64, firsts: [u64], seconds: [u64]) -> u64? {
  proved require is_strictly_ascending(firsts)
  claim if result is some(length) { length >= n and has_pair(firsts, seconds, length, length) }
  claim every other: u64 {
    if has_pair(firsts, seconds, n, other) { result is some(length) and length <= other }
  }

  var least: u64? = none
  for second in seconds {
    at = firsts.partition_point(first => first.checked_mul(second) is some(length) and length < n)

    // The products are in order as the firsts are, so the search finds the least.
    proof order_is_kept(firsts, second)
    if at < firsts.size and firsts[at].checked_mul(second) is some(length) {
      least = min(least else length, length)
    }
  }

  least
}

// Returns the greatest number that's n or less, and is one of the firsts times one of the seconds.
fn greatest_pair(n: u64, firsts: [u64], seconds: [u64]) -> u64? {
  proved require is_strictly_ascending(firsts)
  claim if result is some(length) { length <= n and has_pair(firsts, seconds, length, length) }
  claim every other: u64 {
    if has_pair(firsts, seconds, other, n) { result is some(length) and length >= other }
  }

  var greatest: u64? = none
  for second in seconds {
    end = firsts.partition_point(first => first.checked_mul(second) is some(length) and length <= n)

    // The products are in order as the firsts are, so the search finds the greatest.
    proof order_is_kept(firsts, second)
    if end > 0 and firsts[end - 1].checked_mul(second) is some(length) {
      greatest = max(greatest else length, length)
    }
  }

  greatest
}

// Any grouping gives the same answers. This one puts a radix in the first group if it has no prime
// factor above 11, which keeps each list under 400,000 products. So 26 goes with 13, since it would
// bring a sixth prime into the first group, and make that list three times as long.
fn is_in_first_group(radix: u64) -> Bool { radix is not 13 | 17 | 19 | 23 | 26 | 29 | 31 }

// The products of the first group's radices, and those of the second's.
data GroupProducts { firsts: List<u64>, seconds: List<u64> }

// Lists each group's products, as far as a search near n needs them.
fn group_products(n: u64, radices: [Radix]) -> GroupProducts {
  claim is_strictly_ascending(result.firsts)
  claim every first in result.firsts { fits(first, radices) }
  claim every second in result.seconds { fits(second, radices) }

  // Each length that fits is a pair's product, or else some pair's is between it and n.
  claim every length: u64 {
    if fits(length, radices) {
      has_pair(result.firsts, result.seconds, min(n, length), length)
    }
  }

  first_group = radices.filter(radix => is_in_first_group(radix))
  second_group = radices.filter(radix => not is_in_first_group(radix))
  firsts = products_reaching(n, first_group)
  seconds = products_reaching(n, second_group)

  // What a group makes, all the radices make.
  prove every first in firsts { fits(first, radices) } by {
    fitting.more_radices_fit(first, first_group, radices)
  }

  // That goes for either group.
  prove every second in seconds { fits(second, radices) } by {
    fitting.more_radices_fit(second, second_group, radices)
  }

  prove every length: u64 {
    if fits(length, radices) { has_pair(firsts, seconds, min(n, length), length) }
  } by {
    spec (a, b) = fitting.parts(length, radices, first_group, second_group)
    pair_is_listed(u64(a), u64(b), n, firsts, seconds, first_group, second_group)
  }

  GroupProducts { firsts, seconds }
}

// `at` is the position of the first product that the radix takes past all those found so far.
data Cursor { radix: u64, at: Size }

// Returns the radices' products once each and ascending, from 1 to the first that's n or more, or
// else to the last that a u64 holds. This is Dijkstra's way of listing the Hamming numbers.
fn products_reaching(n: u64, radices: [Radix]) -> List<u64> {
  claim terminates
  claim lists_products(result, radices)
  claim reaches(result, n, radices)

  var found: List<u64> = [1], cursors = radices.map(radix => Cursor { radix, at: 0 })
  while found[found.size - 1] < n {
    // No product has been skipped, and each cursor has kept up.
    invariant lists_products(found, radices)
    invariant every cursor in cursors { is_placed(cursor, found) }
    decreases u64.max_value() - found[found.size - 1]

    next = least_multiple(found, cursors) else {
      proof none_between(found, cursors, radices, u64.max_value() + 1)
      break
    }

    proof next_is_listed(found, cursors, radices, next)
    for done, edit cursor in cursors {
      invariant every i in 0..done { is_placed(cursors[i], found + [next]) }

      proof step_places(cursor, found, next)
      if found[cursor.at].checked_mul(cursor.radix) == next { cursor.at += 1 }
    }

    found.push(next)
  }

  found
}

fn least_multiple(found: [u64], cursors: [Cursor]) -> u64? {
  require every cursor in cursors { cursor.at < found.size }
  claim if result is some(least) {
    any cursor in cursors { multiple_at(cursor, found) == least }
  }

  claim every cursor in cursors {
    multiple_at(cursor, found) > u64.max_value()
      or (result is some(least) and least <= multiple_at(cursor, found))
  }

  var least: u64? = none
  for cursor in cursors {
    if found[cursor.at].checked_mul(cursor.radix) is some(multiple) {
      least = min(least else multiple, multiple)
    }
  }

  least
}
