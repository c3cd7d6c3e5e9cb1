// Why `divisors` misses none, and repeats none.

part of arithmetic

// After i factors, the list has their product's divisors. Those that the last factor added come at
// the end, from `newest` on.
spec fn lists_divisors_so_far(factors: [u64], i: Int, found: [u64], newest: Int) -> Bool {
  opaque

  require 0 <= i <= factors.size

  has_divisors_once(found, product(factors[..i]))
    and (i == 0 or every at, divisor in found {
      divisor > 0 and (at < newest) == (product(factors[..i - 1]) % divisor == 0)
    })
}

// `found` is `earlier`, followed by each of earlier[from..to] times the prime.
spec fn extends_by_multiples(found: [u64], earlier: [u64], from: Int, to: Int, prime: Int) -> Bool {
  0 <= from <= to <= earlier.size
    and found.size == earlier.size + to - from
    and earlier.is_prefix_of(found)
    and every at in earlier.size..found.size {
      found[at] == earlier[at - earlier.size + from] * prime
    }
}

proof fn larger_prime_is_absent(factors: [u64], prime: Int) {
  require is_true_prime(prime), every factor in factors { 0 < factor < prime }
  claim product(factors) % prime != 0
  decreases factors.size

  if factors.last() is some(last) {
    spec rest = factors[..factors.size - 1]
    larger_prime_is_absent(rest, prime)
    if product(factors) % prime == 0 {
      divisibility.prime_divides_a_factor(prime, product(rest), last)
    }
  }
}

// In a sorted list, a prime only divides the product before it if it has just occurred.
proof fn repeat_divides_product(factors: [u64], i: Int) {
  require are_sorted_primes(factors), 0 <= i < factors.size
  claim (product(factors[..i]) % factors[i] == 0) == (i > 0 and factors[i] == factors[i - 1])

  if i == 0 or factors[i] != factors[i - 1] { larger_prime_is_absent(factors[..i], factors[i]) }
}

// Multiplying a divisor gives a new one exactly when it comes from `start` on.
proof fn multiple_is_new(factors: [u64], i: Int, earlier: [u64], newest: Int, at: Int) {
  require are_sorted_primes(factors), 0 <= i < factors.size, 0 <= at < earlier.size
  require lists_divisors_so_far(factors, i, earlier, newest), earlier[at] > 0

  spec start = if i > 0 and factors[i] == factors[i - 1] { newest } else { 0 }
  claim (product(factors[..i]) % (earlier[at] * factors[i]) != 0) == (at >= start)

  repeat_divides_product(factors, i)
  if i > 0 and factors[i] == factors[i - 1] {
    divisibility.factor_cancels(earlier[at], product(factors[..i - 1]), factors[i])
  }
}

proof fn divisor_is_listed(list: [u64], n: Int, divisor: u64) {
  require has_divisors_once(list, n), divisor > 0, n % divisor == 0
  claim list.has(divisor)
}

proof fn next_factor_adds_divisors(
  factors: [u64],
  i: Int,
  earlier: [u64],
  newest: Int,
  found: [u64],
) {
  require are_sorted_primes(factors), 0 <= i < factors.size

  spec (before, prime) = (product(factors[..i]), factors[i])
  spec start = if i > 0 and prime == factors[i - 1] { newest } else { 0 }

  require lists_divisors_so_far(factors, i, earlier, newest)
  require every divisor in earlier { divisor > 0 and before % divisor == 0 }
  require extends_by_multiples(found, earlier, start, earlier.size, prime)

  claim lists_divisors_so_far(factors, i + 1, found, earlier.size)

  prove every at in earlier.size..found.size { found[at] > 0 and before % found[at] != 0 } by {
    multiple_is_new(factors, i, earlier, newest, at - earlier.size + start)
  }

  prove every divisor: u64 {
    if divisor > 0 and (before * prime) % divisor == 0 { found.has(divisor) }
  } by {
    if before % divisor != 0 {
      divisibility.new_divisor_has_prime(divisor, before, prime)
      divisor_is_listed(earlier, before, u64(divisor / prime))
      spec at = earlier.find(divisor / prime) else never
      multiple_is_new(factors, i, earlier, newest, at)
    }
  }
}
