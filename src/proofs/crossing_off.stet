// Why `cross_off` clears the bits of a prime's multiples, and no others. In these lemmas, `turns`
// is the part of a segment that it works on, and begins at the turn `first`.

part of segment

// The multiples that are gone are those before the turn `at`, and those of the first few spokes
// within one stride after it.
spec fn is_done(n: u64, first: Int, prime: Int, at: Int, spoke_count: Int) -> Bool {
  require prime > 0, 0 <= spoke_count <= 8

  turn = n / turn_size - first
  n % prime == 0
    and (turn < at or (turn < at + prime and spoke_of(n / prime % turn_size) < spoke_count))
}

spec fn is_crossed_off(
  turns: [u8],
  before: [u8],
  first: Int,
  prime: Int,
  at: Int,
  spoke_count: Int,
) -> Bool {
  opaque

  require prime > 0, 0 <= spoke_count <= 8

  turns.size == before.size and every n: u64 {
    is_marked(turns, first, n)
      == (is_marked(before, first, n) and not is_done(n, first, prime, at, spoke_count))
  }
}

// How far it is to the first turn that has one of this spoke's multiples.
spec fn is_offset(offset: Int, first: Int, prime: Int, i: Int) -> Bool {
  require prime > 0, 0 <= i < 8

  0 <= offset < prime and (first + offset) % prime == prime * spokes[i] / turn_size
}

proof fn landing_is_exact(first: Int, prime: Int, i: Int) {
  require first >= 0, prime > 0, 0 <= i < 8

  spec landing = landings[prime % turn_size]
  spec offset = prime / turn_size * spokes[i] + landing.turns[i] - first % prime
  claim is_offset(if offset < 0 { offset + prime } else { offset }, first, prime, i)

  table_is_exact(prime, i)
  spec turn = prime * spokes[i] / turn_size
  prove 0 <= turn < prime by { cases i }
  if offset < 0 {
    division_is_unique(first + offset + prime, prime, first / prime + 1, turn)
  } else {
    division_is_unique(first + offset, prime, first / prime, turn)
  }
}

proof fn table_is_exact(prime: Int, i: Int) {
  require prime > 0, 0 <= i < 8

  spec within = prime % turn_size
  claim prime / turn_size * spokes[i] + landings[within].turns[i] == prime * spokes[i] / turn_size
  claim landings[within].masks[i] == masks[prime * spokes[i] % turn_size]

  spec product = within * spokes[i]
  prove landings[within].turns[i] == product / turn_size by { cases i, within }
  prove landings[within].masks[i] == masks[product % turn_size] by { cases i, within }
  division_is_unique(
    prime * spokes[i],
    turn_size,
    prime / turn_size * spokes[i] + product / turn_size,
    product % turn_size,
  )
}

proof fn mask_clears_one_bit(byte: u8, cleared: Int, within: Int) {
  require 0 <= cleared < turn_size, 0 <= within < turn_size
  claim byte_has(byte & masks[cleared], within)
      == (byte_has(byte, within) and within != cleared) by {
    cases cleared, within
  }
}

// A number that has a bit is coprime to 30, and so is what the prime was multiplied by to make it.
proof fn multiplier_is_spoke(bytes: [u8], first: Int, prime: Int, n: u64) {
  require prime > 0, is_marked(bytes, first, n), n % prime == 0
  claim spokes[spoke_of(n / prime % turn_size)] == n / prime % turn_size

  spec times = n / prime
  spec within = times % turn_size
  prove byte_has(0xff, n % turn_size)
  full_byte_has_spokes(n)
  if times % 2 == 0 { divisibility.divides_multiples(2, times, prime) }
  if times % 3 == 0 { divisibility.divides_multiples(3, times, prime) }
  if times % 5 == 0 { divisibility.divides_multiples(5, times, prime) }
  full_byte_has_spokes(u64(times))
  byte_has_bit(0xff, within)
}

// Within a stride, a spoke has just one multiple.
proof fn multiple_lands(n: Int, turn: Int, prime: Int, spoke: Int) {
  require n >= 0, turn >= 0, prime > 0, 0 <= spoke < turn_size
  require turn % prime == prime * spoke / turn_size
  claim (n / turn_size == turn and n % turn_size == prime * spoke % turn_size)
    == (n % prime == 0 and n / prime % turn_size == spoke and -prime < n / turn_size - turn < prime)

  spec lap = turn / prime
  if n / turn_size == turn and n % turn_size == prime * spoke % turn_size {
    division_is_unique(n, prime, turn_size * lap + spoke, 0)
  } else if n % prime == 0 and n / prime % turn_size == spoke {
    spec other = n / prime / turn_size
    prove n / prime == turn_size * other + spoke
    prove n == turn_size * (prime * other) + prime * spoke
    division_is_unique(n, turn_size, prime * other + turn % prime, prime * spoke % turn_size)
    prove n / turn_size - turn == prime * (other - lap)
    prove other != lap
  }
}

proof fn nothing_is_crossed_off(turns: [u8], first: Int, prime: Int) {
  require prime > 0
  claim is_crossed_off(turns, turns, first, prime, 0, 0)

  unfold is_crossed_off(turns, turns, first, prime, 0, 0)
}

proof fn next_spoke(
  turns: [u8],
  before: [u8],
  first: Int,
  prime: Int,
  at: Int,
  i: Int,
  offset: Int,
) {
  require first >= 0, prime > 0, at >= 0, at % prime == 0, 0 <= i < 8
  require is_offset(offset, first, prime, i), is_crossed_off(turns, before, first, prime, at, i)

  spec place = at + offset
  spec mask = landings[prime % turn_size].masks[i]
  spec after = if place < turns.size {
    turns.with_item_at(place, turns[place] & mask)
  } else {
    turns
  }

  claim is_crossed_off(after, before, first, prime, at, i + 1)

  spec cleared = prime * spokes[i] % turn_size
  table_is_exact(prime, i)
  divisibility.multiple_is_ignored(first + offset, at / prime, prime)
  prove spoke_of(spokes[i]) == i by { cases i }
  prove every n: u64 {
    is_marked(after, first, n)
        == (is_marked(turns, first, n) and not is_done(n, first, prime, at, i + 1))
      or (is_marked(turns, first, n) and is_done(n, first, prime, at, i))
  } by {
    multiple_lands(n, first + place, prime, spokes[i])
    if place < turns.size { mask_clears_one_bit(turns[place], cleared, n % turn_size) }
    if is_marked(turns, first, n) and n % prime == 0 { multiplier_is_spoke(turns, first, prime, n) }
  }

  unfold is_crossed_off(turns, before, first, prime, at, i)
  unfold is_crossed_off(after, before, first, prime, at, i + 1)
}

proof fn next_stride(turns: [u8], before: [u8], first: Int, prime: Int, at: Int) {
  require prime > 0, at >= 0, at % prime == 0, is_crossed_off(turns, before, first, prime, at, 8)
  claim (at + prime) % prime == 0 and is_crossed_off(turns, before, first, prime, at + prime, 0)

  divisibility.multiple_is_ignored(at, 1, prime)
  unfold is_crossed_off(turns, before, first, prime, at, 8)
  unfold is_crossed_off(turns, before, first, prime, at + prime, 0)
}

spec fn has_lost_multiples(turns: [u8], before: [u8], first: Int, prime: Int) -> Bool {
  require prime > 0

  every n: u64 {
    is_marked(turns, first, n) == (is_marked(before, first, n) and n % prime != 0)
  }
}

proof fn all_are_crossed_off(turns: [u8], before: [u8], first: Int, prime: Int, at: Int) {
  require prime > 0, at >= turns.size, is_crossed_off(turns, before, first, prime, at, 0)
  claim has_lost_multiples(turns, before, first, prime)

  unfold is_crossed_off(turns, before, first, prime, at, 0)
}

proof fn Segment.only_part_changed(self, before: Segment, prime: Int, from: Int, to: Int) {
  spec start = max(from, prime * prime / turn_size - @first_turn)

  require prime > 0, 0 <= start < to <= @bytes.size, @bytes.size == before.bytes.size
  require @low == before.low, @high == before.high, @first_turn == before.first_turn
  require every at, byte in @bytes { start <= at < to or byte == before.bytes[at] }
  require has_lost_multiples(@bytes[start..to], before.bytes[start..to], @first_turn + start, prime)

  claim every n: u64 {
    @has(n) == (before.has(n) and not @is_hit(n, prime, from, to))
  } by {
    unfold @has(n)
    unfold before.has(n)
    if start <= n / turn_size - @first_turn < to {
      part_has_same_marks(@bytes, @first_turn, start, to, n)
      part_has_same_marks(before.bytes, @first_turn, start, to, n)
    }
  }
}

proof fn part_has_same_marks(bytes: [u8], first_turn: Int, from: Int, to: Int, n: u64) {
  require 0 <= from <= n / turn_size - first_turn < to <= bytes.size
  claim is_marked(bytes[from..to], first_turn + from, n) == is_marked(bytes, first_turn, n)
}
