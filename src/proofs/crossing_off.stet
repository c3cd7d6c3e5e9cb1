// Why `cross_off` clears the bits of a prime's multiples, and no others. In these lemmas, `turns`
// is the part of a segment that it works on, and begins at the turn `first`.

part of segment

// The multiples that are gone are those before the turn `at`, and those of the first few spokes
// within one stride after it.
spec fn is_done(n: u64, first: Int, prime: Int, at: Int, spoke_count: Int) -> Bool {
  require prime > 0, 0 <= spoke_count <= 8

  turn = n / turn_size - first
  n % prime == 0
    and (turn < at or (turn < at + prime and spoke_of(n / prime % turn_size) < spoke_count))
}

spec fn is_crossed_off(
  turns: [u8],
  before: [u8],
  first: Int,
  prime: Int,
  at: Int,
  spoke_count: Int,
) -> Bool {
  opaque

  require prime > 0, 0 <= spoke_count <= 8

  turns.size == before.size and every n: u64 {
    is_marked(turns, first, n)
      == (is_marked(before, first, n) and not is_done(n, first, prime, at, spoke_count))
  }
}

// How far it is to the first turn that has one of this spoke's multiples.
spec fn is_offset(offset: Int, first: Int, prime: Int, i: Int) -> Bool {
  require prime > 0, 0 <= i < 8

  0 <= offset < prime and (first + offset) % prime == prime * spokes[i] / turn_size
}

proof fn landing_is_exact(first: Int, prime: Int, i: Int) {
  require first >= 0, prime > 0, 0 <= i < 8

  spec landing = landings[prime % turn_size]
  spec offset = prime / turn_size * spokes[i] + landing.turns[i] - first % prime
  claim is_offset(if offset < 0 { offset + prime } else { offset }, first, prime, i)

  landing_matches_product(prime, i)
}

proof fn landing_matches_product(prime: Int, i: Int) {
  require prime > 0, 0 <= i < 8

  spec within = prime % turn_size
  claim prime / turn_size * spokes[i] + landings[within].turns[i] == prime * spokes[i] / turn_size
  claim landings[within].masks[i] == masks[prime * spokes[i] % turn_size]

  spec product = within * spokes[i]
  prove landings[within].turns[i] == product / turn_size
  prove landings[within].masks[i] == masks[product % turn_size]
}

proof fn mask_clears_one_bit(byte: u8, cleared: Int, within: Int) {
  require 0 <= cleared < turn_size, 0 <= within < turn_size
  claim byte_has(byte & masks[cleared], within) == (byte_has(byte, within) and within != cleared)
}

// A number that has a bit is coprime to 30, and so is what the prime was multiplied by to make it.
proof fn multiplier_is_spoke(bytes: [u8], first: Int, prime: Int, n: u64) {
  require prime > 0, is_marked(bytes, first, n), n % prime == 0
  claim spokes[spoke_of(n / prime % turn_size)] == n / prime % turn_size

  spec times = n / prime
  if times % 2 == 0 { divisibility.divides_multiples(2, times, prime) }
  if times % 3 == 0 { divisibility.divides_multiples(3, times, prime) }
  if times % 5 == 0 { divisibility.divides_multiples(5, times, prime) }
}

// Within a stride, a spoke has just one multiple.
proof fn multiple_lands(n: Int, turn: Int, prime: Int, spoke: Int) {
  require n >= 0, turn >= 0, prime > 0, 0 <= spoke < turn_size
  require turn % prime == prime * spoke / turn_size
  claim (n / turn_size == turn and n % turn_size == prime * spoke % turn_size)
    == (n % prime == 0 and n / prime % turn_size == spoke and -prime < n / turn_size - turn < prime)
}

proof fn next_spoke(
  turns: [u8],
  before: [u8],
  first: Int,
  prime: Int,
  at: Int,
  i: Int,
  offset: Int,
) {
  require first >= 0, prime > 0, at >= 0, at % prime == 0, 0 <= i < 8
  require is_offset(offset, first, prime, i), is_crossed_off(turns, before, first, prime, at, i)

  spec place = at + offset
  spec mask = landings[prime % turn_size].masks[i]
  spec after = if place < turns.size {
    turns.with_item_at(place, turns[place] & mask)
  } else {
    turns
  }

  claim is_crossed_off(after, before, first, prime, at, i + 1)

  spec cleared = prime * spokes[i] % turn_size
  landing_matches_product(prime, i)
  prove every n: u64 {
    is_marked(after, first, n)
        == (is_marked(turns, first, n) and not is_done(n, first, prime, at, i + 1))
      or (is_marked(turns, first, n) and is_done(n, first, prime, at, i))
  } by {
    multiple_lands(n, first + place, prime, spokes[i])
    if place < turns.size { mask_clears_one_bit(turns[place], cleared, n % turn_size) }
    if is_marked(turns, first, n) and n % prime == 0 { multiplier_is_spoke(turns, first, prime, n) }
  }
}

spec fn has_lost_multiples(turns: [u8], before: [u8], first: Int, prime: Int) -> Bool {
  require prime > 0

  every n: u64 {
    is_marked(turns, first, n) == (is_marked(before, first, n) and n % prime != 0)
  }
}

proof fn Segment.only_part_changed(self, before: Segment, prime: Int, from: Int, to: Int) {
  spec start = max(from, prime * prime / turn_size - @first_turn)

  require prime > 0, 0 <= start < to <= @bytes.size, @bytes.size == before.bytes.size
  require @low == before.low, @high == before.high, @first_turn == before.first_turn
  require every at, byte in @bytes { start <= at < to or byte == before.bytes[at] }
  require has_lost_multiples(@bytes[start..to], before.bytes[start..to], @first_turn + start, prime)

  claim every n: u64 {
    @has(n) == (before.has(n) and not @is_hit(n, prime, from, to))
  }
}
