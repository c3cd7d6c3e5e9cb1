// What follows from a number's prime factors. Each function takes them in ascending order, with
// repeats.

pub fn divisors(factors: [u64]) -> List<u64> {
  var found: List<u64> = [1], newest = 0
  for i, prime in factors {
    // A repeated prime multiplies only the divisors that its last occurrence added, since
    // multiplying the others would give those again.
    start = if is_repeat(factors, i) { newest } else { 0 }
    newest = found.size
    for at in start..newest { found.push(found[at] * prime) }
  }

  found.sort()
  found
}

// Each power p^k contributes (p - 1) * p^(k - 1).
pub fn totient(factors: [u64]) -> u64 {
  var count: u64 = 1
  for i, prime in factors {
    count *= if is_repeat(factors, i) { prime } else { prime - 1 }
  }

  count
}

fn is_repeat(factors: [u64], i: Int) -> Bool { i > 0 and factors[i] == factors[i - 1] }
