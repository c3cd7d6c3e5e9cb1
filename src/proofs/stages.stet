// Why `best_cover` gives a way to make a length, and the best one.

part of stages

// The stages are radices, in ascending order, and multiply to the length.
spec fn is_way(stages: [u64], length: Int, radices: [u64]) -> Bool {
  is_ascending(stages) and are_from(stages, radices) and product(stages) == length
}

spec fn has_ways(best: Map<u64, List<u64>>, radices: [u64]) -> Bool {
  every length: u64 {
    if best.get(length) is some(stages) { is_way(stages, length, radices) }
  }
}

spec fn is_no_worse(a: [u64], b: [u64]) -> Bool {
  a.size < b.size or (a.size == b.size and wins_tie(a, b))
}

// There are stages if there's any way to make the length, and no way is better.
spec fn is_best(found: List<u64>?, length: Int, radices: [u64]) -> Bool {
  every way: Choice {
    if is_way(way.stages, length, radices) {
      found is some(stages) and is_no_worse(stages, way.stages)
    }
  }
}

proof fn best_beats(found: List<u64>?, length: Int, radices: [u64], way: [u64]) {
  require is_best(found, length, radices), is_way(way, length, radices)
  claim found is some(stages) and is_no_worse(stages, way)
}

// If the radix can go last, after the best stages for what it leaves, then that's no better.
spec fn beats_try(found: List<u64>?, radix: u64, length: u64, best: Map<u64, List<u64>>) -> Bool {
  if radix < 2 or length % radix != 0 { return true }
  rest = best.get(length / radix) else return true
  if rest.size > 0 and rest[rest.size - 1] > radix { return true }
  stages = found else return false
  stages.size < rest.size + 1
    or (stages.size == rest.size + 1 and (stages[rest.size] < radix or stages == rest + [radix]))
}

// Returns the stages with one more, in its place.
spec fn inserted(stages: [u64], stage: u64) -> [u64] {
  claim result.size == stages.size + 1 and product(result) == product(stages) * stage
  claim every item in result { item == stage or stages.has(item) }
  claim if is_ascending(stages) { is_ascending(result) }

  end = stages.size - 1
  if end < 0 or stages[end] <= stage {
    proof products.product_of_push(stages, stage)
    stages + [stage]
  } else {
    before = inserted(stages[..end], stage)
    proof products.product_of_push(before, stages[end])
    before + [stages[end]]
  }
}

// The search for this length had the best stages for its other divisors, and tried every radix.
spec fn is_searched(
  found: List<u64>?,
  length: u64,
  radices: [u64],
  best: Map<u64, List<u64>>,
) -> Bool {
  has_ways(best, radices) and every radix in radices {
    radix >= 2
      and beats_try(found, radix, length, best)
      and (length % radix != 0 or is_best(best.get(length / radix), length / radix, radices))
  }
}

proof fn search_beats(
  found: List<u64>?,
  length: u64,
  radices: [u64],
  best: Map<u64, List<u64>>,
  way: [u64],
) {
  require length > 1, is_searched(found, length, radices, best), is_way(way, length, radices)
  claim found is some(stages) and is_no_worse(stages, way)
  decreases way.size

  spec (others, largest) = (way[..way.size - 1], way[way.size - 1])
  best_beats(best.get(length / largest), length / largest, radices, others)
  spec rest = best.get(length / largest) else never
  if rest.size > 0 and rest[rest.size - 1] > largest {
    // That radix wasn't tried. But `rest` can only have beaten the others by being shorter, which
    // gives a shorter way.
    prove rest.size < others.size
    search_beats(found, length, radices, best, inserted(rest, largest))
  }
}

// The list is ascending, and has every divisor of each number in it.
pub spec fn are_all_divisors(divisors: [u64]) -> Bool {
  is_ascending(divisors) and every divisor in divisors {
    divisor > 0 and every smaller: u64 {
      if smaller > 0 and divisor % smaller == 0 { divisors.has(smaller) }
    }
  }
}

proof fn cofactor_comes_earlier(divisors: [u64], at: Int, radix: u64) {
  require are_all_divisors(divisors), 0 <= at < divisors.size
  require radix >= 2, divisors[at] % radix == 0
  claim divisors[..at].has(divisors[at] / radix)

  spec cofactor = u64(divisors[at] / radix)
  prove divisors.has(cofactor)
}

proof fn divisor_is_settled(
  found: List<u64>?,
  divisors: [u64],
  done: Int,
  radices: [u64],
  best: Map<u64, List<u64>>,
) {
  require are_all_divisors(divisors), 0 <= done < divisors.size, has_ways(best, radices)
  require every i in 0..done { is_best(best.get(divisors[i]), divisors[i], radices) }

  spec length = divisors[done]

  require every radix in radices { radix >= 2 and beats_try(found, radix, length, best) }

  claim if length > 1 { is_best(found, length, radices) }

  prove every radix in radices {
    if length % radix == 0 { is_best(best.get(length / radix), length / radix, radices) }
  } by {
    cofactor_comes_earlier(divisors, done, radix)
  }

  if length > 1 {
    prove every way: Choice {
      if is_way(way.stages, length, radices) {
        found is some(stages) and is_no_worse(stages, way.stages)
      }
    } by {
      search_beats(found, length, radices, best, way.stages)
    }
  }
}

// No divisor above the cover's can be made, and no way to make that one is better.
pub spec fn is_best_cover(cover: Cover, divisors: [u64], radices: [u64]) -> Bool {
  every way: Choice {
    every divisor in divisors {
      if is_way(way.stages, divisor, radices) {
        divisor < cover.length
          or (divisor == cover.length and is_no_worse(cover.stages, way.stages))
      }
    }
  }
}

// Returns the stages in ascending order.
spec fn ordered(stages: [u64]) -> [u64] {
  claim result.size == stages.size and product(result) == product(stages) and is_ascending(result)
  claim every item in result { stages.has(item) }

  last = stages.last() else return []
  inserted(ordered(stages[..stages.size - 1]), last)
}

proof fn cover_beats(cover: Cover, divisors: [u64], length: u64, radices: [u64], other: [u64]) {
  require length > 0, has_divisors_once(divisors, length), is_best_cover(cover, divisors, radices)
  require product(cover.stages) == cover.length, is_choice(other, length, radices)
  claim is_as_good(cover.stages, other)

  spec way = Choice { stages: if is_ascending(other) { other } else { ordered(other) } }
  spec divisor = u64(product(other))
  prove divisors.has(divisor) and is_way(way.stages, divisor, radices)
}

// The cover was found from `distinct`, which has the same radices as the caller's list.
pub proof fn cover_is_best(
  cover: Cover,
  divisors: [u64],
  length: u64,
  distinct: [u64],
  radices: [u64],
) {
  require length > 0, has_divisors_once(divisors, length), is_ascending(divisors)
  require every divisor in divisors { divisor > 0 and length % divisor == 0 }
  require are_from(radices, distinct), product(cover.stages) == cover.length
  require if are_all_divisors(divisors) { is_best_cover(cover, divisors, distinct) }
  claim every other: Choice {
    if is_choice(other.stages, length, radices) { is_as_good(cover.stages, other.stages) }
  } by {
    cover_beats(cover, divisors, length, distinct, other.stages)
  }
}
