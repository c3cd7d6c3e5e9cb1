// How the count of the numbers that share no factor with n changes when n gains a prime.

import ../definitions { coprime_count, is_true_prime, share_no_factor }
import ./divisibility

pub proof fn totient_grows(n: Int, prime: Int) {
  require n > 0, is_true_prime(prime)
  claim coprime_count(n * prime, n * prime)
    == coprime_count(n, n) * if n % prime == 0 { prime } else { prime - 1 }

  count_scales(n, prime)
  multiples_drop_out(n, prime, n * prime)
}

proof fn count_repeats(n: Int, last: Int) {
  require n > 0, last >= 0
  claim coprime_count(n, last + n) == coprime_count(n, last) + coprime_count(n, n)
  decreases last

  if last > 0 { count_repeats(n, last - 1) }
}

proof fn count_scales(n: Int, times: Int) {
  require n > 0, times >= 0
  claim coprime_count(n, n * times) == coprime_count(n, n) * times
  decreases times

  if times > 0 {
    count_scales(n, times - 1)
    count_repeats(n, n * (times - 1))
  }
}

proof fn sharing_with_product(a: Int, n: Int, prime: Int) {
  require a > 0, n > 0, is_true_prime(prime)
  claim share_no_factor(a, n * prime) == (share_no_factor(a, n) and a % prime != 0)

  if share_no_factor(a, n) and a % prime != 0 {
    prove every divisor in 2..=n * prime { a % divisor != 0 or (n * prime) % divisor != 0 } by {
      if a % divisor == 0 and (n * prime) % divisor == 0 {
        divisibility.new_divisor_has_prime(divisor, n, prime)
      }
    }
  }
}

// A new prime takes its multiples out of the count, unless n had it already.
proof fn multiples_drop_out(n: Int, prime: Int, last: Int) {
  require n > 0, is_true_prime(prime), last >= 0
  claim coprime_count(n * prime, last)
    == coprime_count(n, last) - if n % prime == 0 { 0 } else { coprime_count(n, last / prime) }
  decreases last

  if last > 0 {
    multiples_drop_out(n, prime, last - 1)
    if last % prime == 0 {
      division_is_unique(last - 1, prime, last / prime - 1, prime - 1)
      sharing_with_product(n, last / prime, prime)
    }
  }
}
