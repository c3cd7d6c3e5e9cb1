// Why `best_cover` gives a way to make a length, and the best one.

part of stages

// The stages are radices, in ascending order, and multiply to the length.
spec fn is_way(stages: [u64], length: Int, radices: [u64]) -> Bool {
  are_in_order(stages) and are_from(stages, radices) and product(stages) == length
}

spec fn has_ways(best: Map<u64, List<u64>>, radices: [u64]) -> Bool {
  every length: u64 {
    if best.get(length) is some(stages) { is_way(stages, length, radices) }
  }
}

proof fn way_grows(rest: [u64], radix: u64, length: u64, radices: [u64]) {
  require radix >= 2, radices.has(radix), length % radix == 0
  require is_way(rest, length / radix, radices), rest.is_empty() or rest[rest.size - 1] <= radix
  claim is_way(rest + [radix], length, radices)

  products.product_of_push(rest, radix)
}
