// Why `pad` and `trim` miss no length.

part of lengths

spec fn is_ascending(list: [u64]) -> Bool {
  every j in 0..list.size {
    every i in 0..j { list[i] < list[j] }
  }
}

spec fn multiple_at(cursor: Cursor, found: [u64]) -> Int {
  require cursor.at < found.size

  found[cursor.at] * cursor.radix
}

// The cursor is where its comment says.
spec fn is_placed(cursor: Cursor, found: [u64]) -> Bool {
  cursor.radix >= 2
    and cursor.at < found.size
    and multiple_at(cursor, found) > found[found.size - 1]
    and (cursor.at == 0 or found[cursor.at - 1] * cursor.radix <= found[found.size - 1])
}

proof fn step_places(cursor: Cursor, found: [u64], next: u64) {
  require is_ascending(found), is_placed(cursor, found)
  require found[found.size - 1] < next <= multiple_at(cursor, found)
  claim if multiple_at(cursor, found) == next {
    (found + [next])[cursor.at + 1] * cursor.radix > next
  }
}
