// Why `pad`, `pad_even` and `trim` miss no length.

part of lengths

spec fn multiple_at(cursor: Cursor, found: [u64]) -> Int {
  require cursor.at < found.size

  found[cursor.at] * cursor.radix
}

// The cursor is where its comment says.
spec fn is_placed(cursor: Cursor, found: [u64]) -> Bool {
  cursor.radix >= 2
    and cursor.at < found.size
    and multiple_at(cursor, found) > found[found.size - 1]
    and (cursor.at == 0 or found[cursor.at - 1] * cursor.radix <= found[found.size - 1])
}

proof fn step_places(cursor: Cursor, found: [u64], next: u64) {
  require is_strictly_ascending(found), is_placed(cursor, found)
  require found[found.size - 1] < next <= multiple_at(cursor, found)
  claim if multiple_at(cursor, found) == next {
    (found + [next])[cursor.at + 1] * cursor.radix > next
  }
}

// The list has the lengths that fit, strictly ascending, from 1 up to its last.
spec fn lists_products(found: [u64], radices: [u64]) -> Bool {
  found.size > 0
    and found[0] == 1
    and is_strictly_ascending(found)
    and (every length in found { fits(length, radices) })
    and every length: u64 {
      if length <= found[found.size - 1] and fits(length, radices) { found.has(length) }
    }
}

// The list goes as far as n, or else no u64 beyond it fits.
spec fn reaches(found: [u64], n: u64, radices: [u64]) -> Bool {
  found.size > 0
    and (found[found.size - 1] >= n or every length: u64 {
      if fits(length, radices) { length <= found[found.size - 1] }
    })
}

// Each radix has its cursor, and none of them points to a multiple below `end`.
spec fn cursors_pass(end: Int, cursors: [Cursor], found: [u64], radices: [u64]) -> Bool {
  cursors.size == radices.size and every i in 0..radices.size {
    cursors[i].radix == radices[i]
      and is_placed(cursors[i], found)
      and multiple_at(cursors[i], found) >= end
  }
}

// The least length past the list would be a radix times one that's in it. That one is at or after
// the radix's cursor, so the length is no less than the cursor's multiple.
proof fn none_between(found: [u64], cursors: [Cursor], radices: [u64], end: Int) {
  require lists_products(found, radices), cursors_pass(end, cursors, found, radices)
  claim every length: u64 {
    if length > found[found.size - 1] and fits(length, radices) { length >= end }
  }
}

proof fn next_is_listed(found: [u64], cursors: [Cursor], radices: [u64], next: u64) {
  require lists_products(found, radices), cursors_pass(next, cursors, found, radices)
  require any cursor in cursors { multiple_at(cursor, found) == next }
  claim lists_products(found + [next], radices)

  none_between(found, cursors, radices, next)
}

// One of the firsts times one of the seconds is from low to high.
spec fn has_pair(firsts: [u64], seconds: [u64], low: Int, high: Int) -> Bool {
  any second in seconds {
    any first in firsts { low <= first * second <= high }
  }
}

proof fn pairs_fit(firsts: [u64], seconds: [u64], radices: [u64]) {
  require every first in firsts { fits(first, radices) }
  require every second in seconds { fits(second, radices) }
  claim every length: u64 {
    if has_pair(firsts, seconds, length, length) { fits(length, radices) }
  }

  prove every second in seconds {
    every first in firsts { fits(first * second, radices) }
  } by {
    fitting.product_fits(first, second, radices)
  }
}

// If a list stops short of a or b, then its last is already n or more, and pairs with 1.
proof fn pair_is_listed(
  a: u64,
  b: u64,
  n: u64,
  firsts: [u64],
  seconds: [u64],
  left: [u64],
  right: [u64],
) {
  require fits(a, left), lists_products(firsts, left), reaches(firsts, n, left)
  require fits(b, right), lists_products(seconds, right), reaches(seconds, n, right)
  claim has_pair(firsts, seconds, min(n, a * b), a * b)
}

proof fn order_is_kept(firsts: [u64], second: u64) {
  require is_strictly_ascending(firsts)
  claim every j in 0..firsts.size {
    every i in 0..j { firsts[i] * second <= firsts[j] * second }
  }
}

// No u64 from n on that's the radix times a length that fits is less than `least`.
spec fn beats_multiples(least: u64?, radix: u64, n: u64, radices: [u64]) -> Bool {
  every rest: u64 {
    if fits(rest, radices) and n <= rest * radix <= u64.max_value() {
      least is some(length) and length <= rest * radix
    }
  }
}
