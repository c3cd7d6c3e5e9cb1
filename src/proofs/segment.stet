// What a segment's bits stand for, and the lemmas behind segment.stet's claims.

part of segment

// Whether a turn's byte has a bit for this number within the turn, and it's set.
spec fn byte_has(byte: u8, within: Int) -> Bool {
  require 0 <= within < turn_size

  byte & ~masks[within] != 0
}

spec fn is_marked(bytes: [u8], first_turn: Int, n: u64) -> Bool {
  at = n / turn_size - first_turn
  0 <= at < bytes.size and byte_has(bytes[at], n % turn_size)
}

spec fn is_set(bytes: [u8], bit: Int) -> Bool {
  0 <= bit < 8 * bytes.size and (bytes[bit / 8] >> (bit % 8)) & 1 == 1
}

spec fn number_at(first_turn: Int, bit: Int) -> Int {
  require bit >= 0

  (first_turn + bit / 8) * turn_size + spokes[bit % 8]
}

proof fn full_byte_has_spokes(n: u64) {
  claim byte_has(0xff, n % turn_size) == (n % 2 != 0 and n % 3 != 0 and n % 5 != 0)

  spec within = n % turn_size
  prove n % 2 == within % 2 and n % 3 == within % 3 and n % 5 == within % 5
  prove byte_has(0xff, within) == (within % 2 != 0 and within % 3 != 0 and within % 5 != 0) by {
    cases within
  }
}

// Which of a byte's bits stands for a number within its turn, if any does.
spec fn spoke_of(within: Int) -> Int {
  claim 0 <= result < 8

  Int(within >= 7)
    + Int(within >= 11)
    + Int(within >= 13)
    + Int(within >= 17)
    + Int(within >= 19)
    + Int(within >= 23)
    + Int(within >= 29)
}

proof fn byte_has_bit(byte: u8, within: Int) {
  require 0 <= within < turn_size
  claim byte_has(byte, within)
      == (spokes[spoke_of(within)] == within and (byte >> spoke_of(within)) & 1 == 1) by {
    cases within
  }
}

spec fn bit_of(first_turn: Int, n: u64) -> Int {
  8 * (n / turn_size - first_turn) + spoke_of(n % turn_size)
}

// A number is there if its bit is set, and the bits are in the numbers' order.
proof fn Segment.number_has_bit(self, n: u64, cursor: Int) {
  require cursor >= 0

  spec bit = bit_of(@first_turn, n)
  claim @has(n) == (@low <= n <= @high and is_set(@bytes, bit) and number_at(@first_turn, bit) == n)
  claim @has_ahead(cursor, n) == (@has(n) and bit >= cursor)

  unfold @has(n)
  spec at = n / turn_size - @first_turn
  if 0 <= at < @bytes.size {
    byte_has_bit(@bytes[at], n % turn_size)
    prove bit / 8 == at and bit % 8 == spoke_of(n % turn_size)
    numbers_ascend(@first_turn, bit, cursor)
  }
}

proof fn numbers_ascend(first_turn: Int, a: Int, b: Int) {
  require a >= 0, b >= 0
  claim (number_at(first_turn, a) < number_at(first_turn, b)) == (a < b)

  prove (spokes[a % 8] < spokes[b % 8]) == (a % 8 < b % 8) by { cases a % 8, b % 8 }
}

proof fn Segment.skip_clear_bits(self, from: Int, to: Int) {
  require 0 <= from <= to, every bit in from..to { not is_set(@bytes, bit) }
  claim every n: u64 { @has_ahead(to, n) == @has_ahead(from, n) } by {
    @number_has_bit(n, from)
    @number_has_bit(n, to)
  }
}

proof fn Segment.pass_set_bit(self, bit: Int) {
  require is_set(@bytes, bit)

  spec number = number_at(@first_turn, bit)
  claim if @low <= number <= @high { @has_ahead(bit, u64(number)) }
  claim every n: u64 {
    @has_ahead(bit + 1, n) == (@has_ahead(bit, n) and n != number)
  }

  claim every n: u64 {
    if @has_ahead(bit, n) { n >= number }
  }

  if @low <= number <= @high {
    prove spoke_of(spokes[bit % 8]) == bit % 8 by { cases bit % 8 }
    division_is_unique(number, turn_size, @first_turn + bit / 8, spokes[bit % 8])
    prove bit_of(@first_turn, u64(number)) == bit
    @number_has_bit(u64(number), bit)
  }

  prove every n: u64 {
    @has_ahead(bit + 1, n) == (@has_ahead(bit, n) and n != number)
      and (not @has_ahead(bit, n) or n >= number)
  } by {
    @number_has_bit(n, bit)
    @number_has_bit(n, bit + 1)
    if @has(n) {
      numbers_ascend(@first_turn, bit, bit_of(@first_turn, n))
      numbers_ascend(@first_turn, bit_of(@first_turn, n), bit)
    }
  }
}

proof fn Segment.nothing_past_end(self, cursor: Int) {
  require cursor >= 0, cursor / 8 + 8 > @bytes.size
  claim every n: u64 { not @has_ahead(cursor, n) } by { @number_has_bit(n, cursor) }
}

spec fn word_at(bytes: [u8], cursor: Int) -> u64 {
  require cursor >= 0, cursor / 8 + 8 <= bytes.size

  bytes.le64(cursor / 8) else 0
}

proof fn word_has_bits(bytes: [u8], cursor: Int, bit: Int) {
  require cursor >= 0, cursor / 8 + 8 <= bytes.size, cursor <= bit < cursor / 8 * 8 + 64
  claim is_set(bytes, bit) == has_bit(word_at(bytes, cursor) >> (cursor % 8), bit - cursor)

  spec word = word_at(bytes, cursor)
  spec k = bit / 8 - cursor / 8
  prove (word >> (8 * k)) & 0xff == bytes[cursor / 8 + k] by { cases k }
  prove has_bit(word, 8 * k + bit % 8) == is_set(bytes, bit)
}

proof fn empty_word(bytes: [u8], cursor: Int) {
  require cursor >= 0, cursor / 8 + 8 <= bytes.size, word_at(bytes, cursor) >> (cursor % 8) == 0
  claim every bit in cursor..cursor / 8 * 8 + 64 { not is_set(bytes, bit) } by {
    word_has_bits(bytes, cursor, bit)
  }
}

proof fn first_set_bit(bytes: [u8], cursor: Int) {
  require cursor >= 0, cursor / 8 + 8 <= bytes.size

  spec bits = word_at(bytes, cursor) >> (cursor % 8)
  spec first = cursor + bits.trailing_zeros()

  require bits != 0

  claim is_set(bytes, first) and every bit in cursor..first { not is_set(bytes, bit) }

  prove cursor % 8 + bits.trailing_zeros() < 64
  word_has_bits(bytes, cursor, first)
  prove every bit in cursor..first { not is_set(bytes, bit) } by {
    word_has_bits(bytes, cursor, bit)
  }
}
