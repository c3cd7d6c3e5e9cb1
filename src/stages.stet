// Groups as much of a length as it can into the fewest stages.

part proofs/stages

import ./definitions {
  Choice, are_from, has_divisors_once, is_as_good, is_ascending, is_choice, is_strictly_ascending,
  product, wins_tie,
}
import ./proofs/products
import ./radix { Radix }

// Some stages, and the length that they multiply to.
pub data Cover { stages: List<u64>, length: u64 } where length > 0

// Returns the greatest of the divisors that fits, with its best stages. It takes all of a length's
// divisors, and both lists are strictly ascending.
//
// Taking the largest stage off a divisor's best stages leaves the best ones for a smaller divisor,
// so each is worked out from those before it.
pub fn best_cover(divisors: [u64], radices: [Radix]) -> Cover {
  proved require is_strictly_ascending(radices)
  claim is_way(result.stages, result.length, radices)
  claim result.length == 1 or divisors.has(result.length)
  claim if are_all_divisors(divisors) { is_best_cover(result, divisors, radices) }

  var best = Map<u64, List<u64>>(), greatest = Cover { stages: [], length: 1 }
  best[1] = []
  for done, divisor in divisors {
    invariant best.get(greatest.length) == greatest.stages
    invariant if are_all_divisors(divisors) {
      every length: u64 {
        if best.has(length) { length <= greatest.length }
      }
    }

    invariant greatest.length == 1 or divisors[..done].has(greatest.length)

    // Each divisor so far has its best stages, or has none because it doesn't fit.
    invariant if are_all_divisors(divisors) {
      every i in 0..done { is_best(best.get(divisors[i]), divisors[i], radices) }
    }

    found = best_stages(divisor, radices, best)
    proof if are_all_divisors(divisors) { divisor_is_settled(found, divisors, done, radices, best) }
    if divisor > 1 and found is some(stages) {
      greatest = Cover { stages, length: divisor }
      best[divisor] = stages
    }
  }

  greatest
}

// Tries each radix as the largest stage. Only fewer stages displace an earlier try, so a tie goes
// to the smaller radix.
fn best_stages(length: u64, radices: [Radix], best: Map<u64, List<u64>>) -> List<u64>? {
  proved require is_strictly_ascending(radices)
  proved require has_ways(best, radices)
  claim if result is some(stages) { is_way(stages, length, radices) }
  claim every radix in radices { beats_try(result, radix, length, best) }

  var chosen: List<u64>? = none
  for done, radix in radices {
    invariant if chosen is some(stages) {
      done > 0 and stages.size > 0 and stages[stages.size - 1] <= radices[done - 1]
    }

    // No radix so far would have done better.
    invariant every i in 0..done { beats_try(chosen, radices[i], length, best) }

    if length % radix != 0 { continue }
    rest = best.get(length / radix) else continue
    if rest.last() is some(largest) and largest > radix { continue }
    if chosen is some(stages) and stages.size <= rest.size + 1 { continue }
    chosen = rest + [radix]
  }

  chosen
}
