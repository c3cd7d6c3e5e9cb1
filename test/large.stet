// Runs the package at sizes that are too slow for an ordinary test, with the sieve's real tuning.
import primes
import ../tests/inputs { every_radix, top }

data Mismatch { what: Text }

fn check(what: Str, holds: Bool) {
  if not holds { fail Mismatch { what } }
}

// Compares the sieve with the primality test on every number in a range, and asks it what's left
// along the way.
fn compare_range(low: u64, high: u64) {
  var sieve = primes.between(low, high)
  last = primes.at_most(high)
  for n in low..=high {
    if not primes.is_prime(n) { continue }
    is_asked = n % 100 == 1 or n == last
    if is_asked {
      check("what's left at {n}", sieve.has(n) and sieve.last() == last)
    }

    if sieve.next() != n or sieve.has(n) { fail Mismatch { what: "the sieve at {n}" } }
  }

  check("the sieve's end at {high}", sieve.last() is none and sieve.next() is none)
}

// The three calls have to agree: the nearest lengths on each side of n split with nothing left
// over, and each is the other's neighbour.
fn compare_transforms(n: u64, radices: [u64]) {
  below = primes.trim(n, radices) else fail Mismatch { what: "trimming {n} with {radices}" }
  above = primes.pad(n + 1, radices) else fail Mismatch { what: "padding {n} with {radices}" }
  check("padding past {below} with {radices}", primes.pad(below + 1, radices) == above)
  check("trimming short of {above} with {radices}", primes.trim(above - 1, radices) == below)
  for length in [below, above] {
    split = primes.split(length, radices)
    var product: u64 = 1
    for stage in split.stages { product *= stage }
    check("splitting {length} with {radices}", product == length and split.leftover_primes == [])
  }
}

// Compares `pad_even` with a hunt by hand, which pads again past each odd length.
fn compare_even(n: u64, radices: [u64]) {
  var hunted = primes.pad(n, radices)
  while hunted is some(length) and length % 2 == 1 { hunted = primes.pad(length + 1, radices) }
  check("padding {n} to an even length with {radices}", primes.pad_even(n, radices) == hunted)
}

fn main() {
  // This count is published (OEIS A006880).
  check("the primes below 10^9", primes.between(0, 1_000_000_000).count() == 50_847_534)

  // The second range reaches the sieve's full depth, and then passes the square of the next prime.
  past_depth: u64 = 67_108_879 * 67_108_879
  compare_range(0, 10_000_000)
  compare_range(past_depth - 40_000_000, past_depth + 1_000_000)
  compare_range(top - 10_000_000, top)

  // The first length has the most divisors that fit, so it's among the slowest to split.
  for radices in [every_radix, primes.between(2, 32).list(), every_radix.filter(r => r > 16)] {
    compare_transforms(17_345_754_773_579_232_000, radices)
    compare_transforms(18_446_000_000_000_000_000, radices)
    compare_even(18_446_000_000_000_000_000, radices)
    compare_even(u64(27).pow(13), radices)  // This fits each list, and is odd.
    compare_even(top, radices)
  }

  // Rho is slowest on two primes of 32 bits.
  large = primes.between((1 << 32) - 1500, 1 << 32).list()
  for i, q in large {
    for p in large[..i + 1] {
      check("the factors of {p * q}", primes.factors(p * q) == [p, q])
    }
  }
}
