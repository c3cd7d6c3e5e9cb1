// What a segment's bits stand for, and the lemmas behind segment.stet's claims.

part of segment

// Whether a turn's byte has a bit for this number within the turn, and it's set.
spec fn byte_has(byte: u8, within: Int) -> Bool {
  require 0 <= within < turn_size

  byte & ~masks[within] != 0
}

spec fn is_marked(bytes: [u8], first_turn: Int, n: u64) -> Bool {
  at = n / turn_size - first_turn
  0 <= at < bytes.size and byte_has(bytes[at], n % turn_size)
}

spec fn is_set(bytes: [u8], bit: Int) -> Bool {
  0 <= bit < 8 * bytes.size and (bytes[bit / 8] >> (bit % 8)) & 1 == 1
}

spec fn number_at(first_turn: Int, bit: Int) -> Int {
  require bit >= 0

  (first_turn + bit / 8) * turn_size + spokes[bit % 8]
}

// Which of a byte's bits stands for a number within its turn, if any does.
spec fn spoke_of(within: Int) -> Int {
  claim 0 <= result < 8

  Int(within >= 7)
    + Int(within >= 11)
    + Int(within >= 13)
    + Int(within >= 17)
    + Int(within >= 19)
    + Int(within >= 23)
    + Int(within >= 29)
}

// Nothing is lost by passing over bits that are clear, since each number has a bit of its own.
proof fn Segment.skip_clear_bits(self, from: Int, to: Int) {
  require 0 <= from <= to, every bit in from..to { not is_set(@bytes, bit) }
  claim every n: u64 { @has_ahead(to, n) == @has_ahead(from, n) }
}

proof fn Segment.pass_set_bit(self, bit: Int) {
  require is_set(@bytes, bit)

  spec number = number_at(@first_turn, bit)
  claim if @low <= number <= @high { @has_ahead(bit, u64(number)) }
  claim every n: u64 {
    @has_ahead(bit + 1, n) == (@has_ahead(bit, n) and n != number)
  }

  claim every n: u64 {
    if @has_ahead(bit, n) { n >= number }
  }
}

spec fn word_at(bytes: [u8], cursor: Int) -> u64 {
  require cursor >= 0, cursor / 8 + 8 <= bytes.size

  bytes.le64(cursor / 8) else 0
}

proof fn word_has_bits(bytes: [u8], cursor: Int, bit: Int) {
  require cursor >= 0, cursor / 8 + 8 <= bytes.size, cursor <= bit < cursor / 8 * 8 + 64
  claim is_set(bytes, bit) == has_bit(word_at(bytes, cursor) >> (cursor % 8), bit - cursor)

  spec word = word_at(bytes, cursor)
  spec k = bit / 8 - cursor / 8
  prove (word >> (8 * k)) & 0xff == bytes[cursor / 8 + k]
}

proof fn first_set_bit(bytes: [u8], cursor: Int) {
  require cursor >= 0, cursor / 8 + 8 <= bytes.size

  spec bits = word_at(bytes, cursor) >> (cursor % 8)
  spec first = cursor + bits.trailing_zeros()

  require bits != 0

  claim is_set(bytes, first) and every bit in cursor..first { not is_set(bytes, bit) }

  word_has_bits(bytes, cursor, first)
}
