// Lemmas about remainders, divisors and primes.

import ../definitions { is_true_prime }

pub proof fn multiple_is_divisible(divisor: Int, times: Int) {
  require divisor > 0, times >= 0
  claim (divisor * times) % divisor == 0 and (divisor * times) / divisor == times
}

pub proof fn divides_multiples(divisor: Int, n: Int, times: Int) {
  require divisor > 0, n >= 0, times >= 0, n % divisor == 0
  claim (n * times) % divisor == 0
}

pub proof fn divides_in_turn(a: Int, b: Int, c: Int) {
  require a > 0, b > 0, c >= 0, b % a == 0, c % b == 0
  claim c % a == 0
}

pub proof fn cofactor_divides(divisor: Int, n: Int) {
  require divisor > 0, n > 0, n % divisor == 0
  claim 1 <= n / divisor <= n and divisor * (n / divisor) == n and n % (n / divisor) == 0
}

pub proof fn odd_has_odd_factors(a: u64, b: u64) {
  claim if (a * b) % 2 == 1 { a % 2 == 1 and b % 2 == 1 }
}

pub proof fn multiple_is_ignored(a: Int, times: Int, n: Int) {
  require a >= 0, n > 0, a + times * n >= 0
  claim (a + times * n) % n == a % n
}

pub proof fn remainder_of_sum(a: Int, b: Int, n: Int) {
  require a >= 0, b >= 0, n > 0
  claim (a % n + b % n) % n == (a + b) % n
}

pub proof fn remainder_of_product(a: Int, b: Int, n: Int) {
  require a >= 0, b >= 0, n > 0
  claim (a % n * b) % n == (a * b) % n
}

// Euclid's lemma.
pub proof fn prime_divides_a_factor(prime: Int, a: Int, b: Int) {
  require is_true_prime(prime), a >= 0, b >= 0, (a * b) % prime == 0
  claim a % prime == 0 or b % prime == 0
  decreases a

  if a >= prime {
    prime_divides_a_factor(prime, a % prime, b)
  } else if a > 1 {
    // The prime's remainder by a is smaller than a, isn't 0, and also takes b to a multiple.
    prove prime % a != 0 and prime % a * b == (b - prime / a * (a * b / prime)) * prime
    prime_divides_a_factor(prime, prime % a, b)
  }
}

// Returns n's least divisor from `from` on.
spec fn least_divisor(n: Int, from: Int) -> Int {
  require 2 <= from <= n
  decreases n - from
  claim from <= result <= n and n % result == 0
  claim every smaller in from..result { n % smaller != 0 }

  if n % from == 0 { from } else { least_divisor(n, from + 1) }
}

pub spec fn least_factor(n: Int) -> Int {
  opaque

  require n >= 2
  claim 2 <= result <= n and n % result == 0

  least_divisor(n, 2)
}

// This is why trial division can stop at the square root, and need only try primes.
pub proof fn least_factor_is_small_prime(n: Int) {
  require n >= 2

  spec least = least_factor(n)
  claim is_true_prime(least)
  claim is_true_prime(n) or least * least <= n

  if least < n { cofactor_divides(least, n) }
}

// Trial division has ruled out every prime below `end`.
pub spec fn has_no_factor_below(n: Int, end: Int) -> Bool {
  every prime in 2..end {
    if is_true_prime(prime) { n % prime != 0 }
  }
}

pub proof fn survivor_is_prime(n: Int, end: Int) {
  require n >= 2, end >= 0, has_no_factor_below(n, end)
  claim if n < end * end { is_true_prime(n) }

  least_factor_is_small_prime(n)
}

pub proof fn divisor_survives(divisor: Int, n: Int, end: Int) {
  require divisor > 0, n > 0, n % divisor == 0, has_no_factor_below(n, end)
  claim has_no_factor_below(divisor, end)
}

pub proof fn factor_cancels(divisor: Int, n: Int, factor: Int) {
  require divisor > 0, n > 0, factor > 0
  claim ((n * factor) % (divisor * factor) == 0) == (n % divisor == 0)
}

// The divisors that a prime adds to n's are all multiples of it.
pub proof fn new_divisor_has_prime(divisor: Int, n: Int, prime: Int) {
  require divisor > 0, n > 0, is_true_prime(prime), (n * prime) % divisor == 0, n % divisor != 0
  claim divisor % prime == 0 and divisor / prime > 0 and n % (divisor / prime) == 0

  spec times = n * prime / divisor
  prime_divides_a_factor(prime, divisor, times)
  if times % prime == 0 { prove n == divisor * (times / prime) }

  cofactor_divides(prime, divisor)
}
