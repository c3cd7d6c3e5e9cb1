// How the count of the numbers that share no factor with n changes when n gains a prime.

import ../definitions { coprime_count, is_true_prime, share_no_factor }
import ./divisibility

pub proof fn totient_grows(n: Int, prime: Int) {
  require n > 0, is_true_prime(prime)
  claim coprime_count(n * prime, n * prime)
    == coprime_count(n, n) * if n % prime == 0 { prime } else { prime - 1 }

  divisibility.multiple_is_divisible(prime, n)
  count_scales(n, prime)
  multiples_drop_out(n, prime, n * prime)
}

proof fn order_is_ignored(a: Int, b: Int) {
  require a > 0, b > 0
  claim share_no_factor(a, b) == share_no_factor(b, a)
}

proof fn count_repeats(n: Int, last: Int) {
  require n > 0, last >= 0
  claim coprime_count(n, last + n) == coprime_count(n, last) + coprime_count(n, n)
  decreases last

  if last > 0 {
    count_repeats(n, last - 1)
    prove every divisor in 2..=n {
      if n % divisor == 0 { (last + n) % divisor == last % divisor }
    } by {
      divisibility.multiple_is_ignored(last, n / divisor, divisor)
    }

    prove share_no_factor(last + n, n) == share_no_factor(last, n)
  }
}

proof fn count_scales(n: Int, times: Int) {
  require n > 0, times >= 0
  claim coprime_count(n, n * times) == coprime_count(n, n) * times
  decreases times

  if times > 0 {
    count_scales(n, times - 1)
    count_repeats(n, n * (times - 1))
  }
}

proof fn sharing_with_product(a: Int, n: Int, prime: Int) {
  require a > 0, n > 0, is_true_prime(prime)
  claim share_no_factor(a, n * prime) == (share_no_factor(a, n) and a % prime != 0)

  if share_no_factor(a, n * prime) {
    divisibility.multiple_is_divisible(prime, n)
    prove n <= n * prime and prime <= n * prime
    prove every divisor in 2..=n { a % divisor != 0 or n % divisor != 0 } by {
      if n % divisor == 0 { divisibility.divides_multiples(divisor, n, prime) }
    }
  } else if share_no_factor(a, n) and a % prime != 0 {
    prove every divisor in 2..=n * prime { a % divisor != 0 or (n * prime) % divisor != 0 } by {
      if a % divisor == 0 and (n * prime) % divisor == 0 {
        prove n % divisor != 0
        divisibility.new_divisor_has_prime(divisor, n, prime)
        divisibility.divides_in_turn(prime, divisor, a)
      }
    }
  }
}

// A new prime takes its multiples out of the count, unless n had it already.
proof fn multiples_drop_out(n: Int, prime: Int, last: Int) {
  require n > 0, is_true_prime(prime), last >= 0
  claim coprime_count(n * prime, last)
    == coprime_count(n, last) - if n % prime == 0 { 0 } else { coprime_count(n, last / prime) }
  decreases last

  if last > 0 {
    multiples_drop_out(n, prime, last - 1)
    sharing_with_product(last, n, prime)
    if last % prime == 0 {
      divisibility.cofactor_divides(prime, last)
      division_is_unique(last - 1, prime, last / prime - 1, prime - 1)
      sharing_with_product(n, last / prime, prime)
      order_is_ignored(n, last)
      order_is_ignored(n, last / prime)
    } else {
      division_is_unique(last - 1, prime, last / prime, last % prime - 1)
    }
  }
}
