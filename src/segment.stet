// A range of numbers as a bitmap, from which the multiples of primes can be crossed off.
//
// Only 8 of every 30 numbers are coprime to 2, 3 and 5, so one byte covers a turn of 30. Positions
// count turns and not numbers, which also keeps them far from overflowing at the top of a u64.

part proofs/segment, proofs/crossing_off

import ./proofs/divisibility

pub const turn_size = 30
pub const bits_per_turn = 8

// The least prime that has a bit. 2, 3 and 5 have none.
pub const least_prime: u64 = 7

// The turn that the largest u64 is in.
pub const last_turn = Int(u64.max_value() / turn_size)

// The numbers that a byte's bits stand for, within its turn.
const spokes: [u8; 8] = [1, 7, 11, 13, 17, 19, 23, 29]

// For each number within a turn, the mask that clears its bit, if it has one.
const masks: List<u8> = List.filled_by(turn_size, n => {
  if spokes.find(u8(n)) is some(bit) { ~(u8(1) << bit) } else { 0xff }
})

// Where a number within a turn lands when it's multiplied by each spoke.
data Landings { turns: [u8; 8], masks: [u8; 8] }

const landings: List<Landings> = List.filled_by(turn_size, n => {
  var landing = Landings { turns: [0; 8], masks: [0; 8] }
  for i, spoke in spokes {
    landing.turns[i] = u8(n * spoke / turn_size)
    landing.masks[i] = masks[n * spoke % turn_size]
  }

  landing
})

// Zeros after the last turn, so that any turn can be read as the start of a word.
pub const padding = 8

type Turn = Int where 0 <= it <= last_turn

// A new one is empty.
pub type Segment {
  pub readonly low: u64 = u64.max_value(),
  pub readonly high: u64 = 0,
  first_turn: Turn = 0,
  bytes: List<u8> = [],
}
  where if low <= high {
    first_turn == low / turn_size and bytes.size == high / turn_size - first_turn + 1 + padding
  }

// Whether n is in the range, and hasn't been crossed off.
pub spec fn Segment.has(self, n: u64) -> Bool {
  opaque

  claim if result {
    @low <= n <= @high and n / turn_size - @low / turn_size < @turn_count()
  }

  @low <= n <= @high and is_marked(@bytes, @first_turn, n)
}

// Whether n is there, and the cursor hasn't passed it.
pub spec fn Segment.has_ahead(self, cursor: Int, n: u64) -> Bool {
  @has(n) and (cursor <= 0 or n >= number_at(@first_turn, cursor))
}

pub spec fn Segment.bytes_held(self) -> Int { @bytes.size }

pub fn Segment.new() -> Segment {
  claim result.low == u64.max_value() and result.high == 0 and result.bytes_held() == 0

  Segment {}
}

// Starts again with every number in low..=high that's coprime to 30. The memory is reused.
pub fn Segment.reset(edit self, low: u64, high: u64) {
  require low <= high
  claim @low == low and @high == high
  claim @turn_count() == high / turn_size - low / turn_size + 1
  claim every n: u64 {
    @has(n) == (low <= n <= high and n % 2 != 0 and n % 3 != 0 and n % 5 != 0)
  }

  @low = low
  @high = high
  @first_turn = Int(low / turn_size)
  @bytes.clear()
  @bytes.grow_by(Int(high / turn_size) - @first_turn + 1, 0xff)
  @bytes.grow_by(padding, 0)
}

pub fn Segment.turn_count(self) -> Size { max(@bytes.size - padding, 0) }

// Returns the next number that hasn't been crossed off, and moves the cursor past it. A cursor
// starts at 0.
pub inline fn Segment.next(self, edit cursor: Int) -> u64? {
  proved require cursor >= 0
  claim cursor >= old cursor
  claim if result is some(n) {
    @low <= n <= @high and old cursor < cursor <= bits_per_turn * @turn_count()
  }

  claim if result is some(n) { @has_ahead(old cursor, n) }
  claim every other: u64 {
    @has_ahead(cursor, other) == (@has_ahead(old cursor, other) and result != other)
  }

  claim every other: u64 {
    if @has_ahead(cursor, other) { result is some(n) and n < other }
  }

  while @bytes.le64(cursor >> 3) is some(word) {
    invariant every other: u64 { @has_ahead(cursor, other) == @has_ahead(old cursor, other) }
    decreases bits_per_turn * @bytes.size - cursor

    bits = word >> (cursor & 7)
    if bits == 0 {
      proof @skip_clear_bits(cursor, (cursor & ~7) + 64)
      cursor = (cursor & ~7) + 64
      continue
    }

    bit = cursor + bits.trailing_zeros()
    proof first_set_bit(@bytes, cursor)
    proof @skip_clear_bits(cursor, bit)
    proof @pass_set_bit(bit)
    cursor = bit + 1

    // The first and last turns may reach outside the range, and even past the largest u64.
    number = i128(@first_turn + (bit >> 3)) * turn_size + spokes[bit & 7]
    if number > @high { return none }
    if number >= @low { return u64(number) }
  }

  none
}

// Whether `next` would still come to n, from this cursor. It only reads n's own bit.
pub fn Segment.will_give(self, cursor: Int, n: u64) -> Bool {
  claim result == @has_ahead(cursor, n)

  if n < @low or n > @high { return false }
  spoke = spokes.find(u8(n % turn_size)) else return false
  turn = Int(n / turn_size) - @first_turn
  bits_per_turn * turn + spoke >= cursor and (@bytes[turn] >> spoke) & 1 == 1
}

// Whether crossing off a prime in the turns from..to removes n. Any multiple in the same turn as
// the prime's square goes too.
pub spec fn Segment.is_hit(self, n: u64, prime: Int, from: Int, to: Int) -> Bool {
  require prime > 0

  n % prime == 0
    and n / turn_size >= prime * prime / turn_size
    and from <= n / turn_size - @low / turn_size < to
}

// Crosses off a prime's multiples, from its square on, in the segment's turns from..to.
pub fn Segment.cross_off(edit self, prime: u32, from: Int, to: Int) {
  require prime >= least_prime and 0 <= from and to <= @turn_count()
  claim @turn_count() == (old self).turn_count() and @low == old @low
  claim @high == old @high
  claim every n: u64 {
    @has(n) == ((old self).has(n) and not @is_hit(n, prime, from, to))
  }

  stride = Int(prime)
  start = max(from, Int(u64(prime) * prime / turn_size) - @first_turn)
  if start >= to { return }

  // The multiples that have a bit are prime * (30 * k + spoke). Those of one spoke come every
  // `prime` turns, and always at the same bit.
  phase = (@first_turn + start) % stride
  landing = landings[prime % turn_size]
  var offsets = [0; 8]
  spec first = @first_turn + start
  for i in 0..8 {
    invariant every j in 0..i { is_offset(offsets[j], first, prime, j) }

    proof landing_is_exact(first, prime, i)
    offset = Int(prime / turn_size) * spokes[i] + landing.turns[i] - phase
    offsets[i] = if offset < 0 { offset + stride } else { offset }
  }

  edit turns = @bytes[start..to]
  spec before = turns
  var at = 0
  while at + stride <= turns.size {
    invariant at >= 0 and at % stride == 0 and is_crossed_off(turns, before, first, prime, at, 0)

    for i in 0..8 {
      invariant is_crossed_off(turns, before, first, prime, at, i)

      proof next_spoke(turns, before, first, prime, at, i, offsets[i])
      turns[at + offsets[i]] &= landing.masks[i]
    }

    at += stride
  }

  for i in 0..8 {
    proof next_spoke(turns, before, first, prime, at, i, offsets[i])
    if at + offsets[i] < turns.size { turns[at + offsets[i]] &= landing.masks[i] }
  }

  proof @only_part_changed(old self, prime, from, to)
}
