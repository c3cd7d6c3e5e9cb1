// Every prime passes Miller-Rabin, by Fermat's little theorem.

import ../definitions { is_probable_prime, is_true_prime, odd_part, passes_base, twos_in }
import ./divisibility

pub proof fn primes_pass(n: Int) {
  require is_true_prime(n)
  claim is_probable_prime(n)

  if n > 37 {
    prove every base in 2..38 { passes_base(n, base) } by { prime_passes_base(n, base) }
  }
}

proof fn prime_passes_base(prime: Int, base: Int) {
  require is_true_prime(prime), 0 < base < prime
  claim passes_base(prime, base)

  little_theorem(prime, base)
  roots_lead_to_one(prime, base, odd_part(prime - 1), twos_in(prime - 1))
}

// If squaring ends at 1, then it either began there or came by way of -1.
proof fn roots_lead_to_one(prime: Int, base: Int, odd: Int, twos: Int) {
  require is_true_prime(prime), base > 0, odd > 0, twos >= 0
  require base.power(odd * Int(2).power(twos)) % prime == 1
  claim base.power(odd) % prime == 1
    or any r in 0..twos { base.power(odd * Int(2).power(r)) % prime == prime - 1 }
  decreases twos

  if twos > 0 {
    spec half = odd * Int(2).power(twos - 1)
    power_of_sum(base, half, half)
    square_root_of_one(prime, base.power(half))
    if base.power(half) % prime == 1 { roots_lead_to_one(prime, base, odd, twos - 1) }
  }
}

proof fn square_root_of_one(prime: Int, root: Int) {
  require is_true_prime(prime), root > 0, (root * root) % prime == 1
  claim root % prime == 1 or root % prime == prime - 1

  // The square, less 1, is a multiple of the prime, and has these two factors.
  divisibility.prime_divides_a_factor(prime, root - 1, root + 1)
}

proof fn little_theorem(prime: Int, base: Int) {
  require is_true_prime(prime), 0 < base < prime
  claim base.power(prime - 1) % prime == 1

  power_is_base(prime, base)
  spec rest = base.power(prime - 1) - 1
  divisibility.prime_divides_a_factor(prime, base, rest)
}

// Expanding (a + 1)^p gives a^p + 1 and multiples of p.
proof fn power_is_base(prime: Int, base: Int) {
  require is_true_prime(prime), 0 <= base < prime
  claim base.power(prime) % prime == base
  decreases base

  if base > 0 {
    spec a = base - 1
    power_is_base(prime, a)
    binomial_theorem(prime, a)
    middle_terms_vanish(prime, a, prime)
  }
}

// Pascal's triangle.
spec fn choose(n: Int, k: Int) -> Int {
  decreases n
  claim result >= 0
  claim if 0 <= n < k or k < 0 { result == 0 }
  claim if k == 0 or 0 <= k == n { result == 1 }

  if n <= 0 { Int(k == 0) } else { choose(n - 1, k - 1) + choose(n - 1, k) }
}

// The first terms of (a + 1)^n.
spec fn expansion(n: Int, a: Int, terms: Int) -> Int {
  decreases terms
  claim if a >= 0 { result >= 0 }

  if terms <= 0 {
    0
  } else {
    expansion(n, a, terms - 1) + choose(n, terms - 1) * a.power(terms - 1)
  }
}

proof fn expansion_grows(n: Int, a: Int, terms: Int) {
  require n > 0, terms > 0
  claim expansion(n, a, terms) == expansion(n - 1, a, terms) + a * expansion(n - 1, a, terms - 1)
  decreases terms

  if terms > 1 { expansion_grows(n, a, terms - 1) }
}

proof fn binomial_theorem(n: Int, a: Int) {
  require n >= 0
  claim (a + 1).power(n) == expansion(n, a, n + 1)
  decreases n

  if n > 0 {
    binomial_theorem(n - 1, a)
    expansion_grows(n, a, n + 1)
  }
}

proof fn choose_absorbs(n: Int, k: Int) {
  require n > 0
  claim k * choose(n, k) == n * choose(n - 1, k - 1)
  decreases n

  if n > 1 {
    choose_absorbs(n - 1, k)
    choose_absorbs(n - 1, k - 1)
  }
}

proof fn middle_terms_vanish(prime: Int, a: Int, terms: Int) {
  require is_true_prime(prime), a >= 0, 1 <= terms <= prime
  claim expansion(prime, a, terms) % prime == 1
  decreases terms

  if terms > 1 {
    spec k = terms - 1
    middle_terms_vanish(prime, a, k)
    choose_absorbs(prime, k)
    divisibility.prime_divides_a_factor(prime, k, choose(prime, k))
    divisibility.divides_multiples(prime, choose(prime, k), a.power(k))
    divisibility.remainder_of_sum(expansion(prime, a, k), choose(prime, k) * a.power(k), prime)
  }
}
