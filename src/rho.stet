// Splits a composite number by Pollard's rho, with Brent's way of finding a cycle.
//
// The walk x -> x^2 + c repeats modulo a prime factor p after about sqrt(p) steps. Two of its
// positions then differ by a multiple of p, which a gcd with n reveals.

import ./definitions { is_true_prime }
import ./montgomery { Modulus }
import ./proofs/divisibility

// One gcd covers this many steps.
const batch_size = 256

// The last lap is 2^22 steps. A walk modulo a 32-bit prime repeats after about 2^16.
const last_lap = 22

// Returns a divisor of n other than 1 and n, or none if n is prime. Only call it on a number that's
// known to be composite, since it takes many seconds to give up on a large prime.
pub fn find_divisor(n: u64, attempts: u8 = 32) -> u64? {
  require n > 1 and n % 2 == 1
  claim if result is some(divisor) { 1 < divisor < n and n % divisor == 0 }
  claim (result is none) == is_true_prime(n)

  // A square gives the walks only one prime to find, so it would be their slowest case.
  root = n.isqrt()
  if root * root == n { return root }

  modulus = Modulus(n)
  for attempt in 0..attempts {
    // The walks only propose a divisor, so that no slip in them can make a factorisation wrong.
    divisor = try_walks(modulus, attempt) else continue
    if 1 < divisor < n and n % divisor == 0 { return divisor }
  }

  // No input is known to get this far, but nothing says that rho has to succeed.
  spec least = divisibility.least_factor(n)
  proof divisibility.least_factor_is_small_prime(n)

  prove is_true_prime(n) or least <= root by { product_grows(root + 1, root + 1, least, least) }
  for divisor in 3..=root by 2 {
    invariant divisor % 2 == 1 and divisor <= least

    if n % divisor == 0 { return divisor }
  }

  none
}

// Two walks take little longer than one, as the processor overlaps them, and one of two repeats
// sooner. Each is compared with its mark, which is where it was when the lap began.
type Walks { modulus: Modulus, increments: [u64; 2], positions: [u64; 2], marks: [u64; 2] }
  claim every i in 0..2 {
    max(@increments[i], max(@positions[i], @marks[i])) < @modulus.n
  }

// Each attempt has its own walks.
fn Walks.new(modulus: Modulus, attempt: u8) -> Walks {
  start = [modulus.form_of(2); 2]
  increments = [modulus.form_of(2 * u64(attempt) + 1), modulus.form_of(2 * u64(attempt) + 2)]
  Walks { modulus, increments, positions: start, marks: start }
}

inline fn Walks.step(edit self) {
  for i in 0..2 {
    @positions[i] = @modulus.add(@modulus.multiply(@positions[i], @positions[i]), @increments[i])
  }
}

inline fn Walks.distance(self, i: Int) -> u64 { @modulus.subtract(@positions[i], @marks[i]) }

// Returns none if a walk repeats modulo all of n's factors at once.
fn try_walks(modulus: Modulus, attempt: u8) -> u64? {
  var walks = Walks(modulus, attempt)
  for lap in 4..=last_lap {
    steps = 1 << lap
    walks.marks = walks.positions

    // A cycle that is shorter than the lap has a multiple in the second stretch, so the first
    // stretch needs no comparisons.
    for _ in 0..steps { walks.step() }
    for _ in 0..steps by batch_size {
      divisor = walks.search(min(steps, batch_size))
      if divisor == modulus.n { return none }
      if divisor > 1 { return divisor }
    }
  }

  none
}

// Takes some steps, and returns a divisor of n that the distances from the marks reveal. That's 1
// if neither walk has repeated.
fn Walks.search(edit self, steps: Int) -> u64 {
  var replay = copy self, products = [@modulus.one; 2]
  for _ in 0..steps {
    @step()
    for i in 0..2 { products[i] = @modulus.multiply(products[i], @distance(i)) }
  }

  divisor = @modulus.multiply(products[0], products[1]).gcd(@modulus.n)
  if divisor != @modulus.n { return divisor }

  // The batch caught every factor, so look for the step that caught the first.
  for _ in 0..steps {
    replay.step()
    for i in 0..2 {
      first = replay.distance(i).gcd(@modulus.n)
      if first > 1 { return first }
    }
  }

  @modulus.n
}
