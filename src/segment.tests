fn Segment.numbers(self) -> List<u64> {
  var numbers = List<u64>(), cursor = 0
  while @next(edit cursor) is some(n) { numbers.push(n) }
  numbers
}

fn coprime_to_30(low: u64, high: u64) -> List<u64> {
  var numbers = List<u64>()
  for n in low..=high {
    if n % 2 != 0 and n % 3 != 0 and n % 5 != 0 { numbers.push(n) }
  }

  numbers
}

expect Segment().numbers().is_empty()

test "a segment starts with the numbers that are coprime to 30" (seed: u64, width: u8) {
  var segment = Segment()
  for low in [seed, ~seed] {
    high = low.saturating_add(width)
    segment.reset(low, high)
    expect segment.numbers() == coprime_to_30(low, high)
  }
}

test "crossing off removes a prime's multiples, but not the prime" (seed: u64, split: u8) {
  for prime in [u32(7), 11, 13, 17, 19, 23, 29, 31, 101, 65_537, 4_294_967_291] {
    square = u64(prime) * prime
    for low in [seed, ~seed, square.saturating_sub(seed % 1000)] {
      high = low.saturating_add(1000)
      var segment = Segment()
      segment.reset(low, high)
      middle = min(Int(split), segment.turn_count())
      segment.cross_off(prime, 0, middle)
      segment.cross_off(prime, middle, segment.turn_count())

      // Smaller multiples in the square's own turn go too, as they aren't prime either.
      expect segment.numbers()
        == coprime_to_30(low, high).filter(n => n % prime != 0 or n / 30 < square / 30)
    }
  }
}

test "a long stretch with nothing left is skipped" {
  var segment = Segment()
  segment.reset(0, 2999)
  segment.bytes[..99].fill(0)
  expect segment.numbers() == coprime_to_30(2970, 2999)
}
