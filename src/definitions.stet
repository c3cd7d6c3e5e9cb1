// What the claims mean by a prime, by a number's factors, divisors and totient, by a length that
// fits and by its best stages, written as a textbook would. Nothing here is compiled, and nothing
// here may call the code that it's used to judge.

// Slow trial division.
pub spec fn is_true_prime(n: Int) -> Bool {
  n >= 2 and every divisor in 2..n { n % divisor != 0 }
}

pub const bases: [Int; 12] = [2, 3, 5, 7, 11, 13, 17, 19, 23, 29, 31, 37]

// The Miller-Rabin test, with the first twelve primes as its bases.
pub spec fn is_probable_prime(n: Int) -> Bool {
  opaque

  bases.has(n) or (n > 37 and n % 2 == 1 and every base in bases { passes_base(n, base) })
}

// Write n - 1 as d * 2^s, with d odd. Modulo n, either base^d is 1, or base^(d * 2^r) is -1 for
// some r below s.
pub spec fn passes_base(n: Int, base: Int) -> Bool {
  opaque

  require n > 1

  base.power(odd_part(n - 1)) % n == 1
    or any r in 0..twos_in(n - 1) { base.power(odd_part(n - 1) * Int(2).power(r)) % n == n - 1 }
}

pub spec fn twos_in(n: Int) -> Int {
  claim result >= 0

  if n > 0 and n % 2 == 0 { 1 + twos_in(n / 2) } else { 0 }
}

pub spec fn odd_part(n: Int) -> Int {
  claim if n > 0 { result > 0 and result * Int(2).power(twos_in(n)) == n }

  if n > 0 and n % 2 == 0 { odd_part(n / 2) } else { n }
}

// No composite u64 passes all twelve bases (Sorenson and Webster, "Strong pseudoprimes to twelve
// prime bases", 2017). That was shown by a long search, and isn't proved here, so a claim that
// needs it has it as a condition.
pub spec fn twelve_bases_suffice() -> Bool {
  every n: u64 {
    if is_probable_prime(n) { is_true_prime(n) }
  }
}

pub spec fn product(numbers: [u64]) -> Int {
  claim result >= 0

  last = numbers.last() else return 1
  product(numbers[..numbers.size - 1]) * last
}

pub spec fn repeated(number: u64, count: Int) -> [u64] {
  if count <= 0 { [] } else { repeated(number, count - 1) + [number] }
}

// Each of n's divisors is in the list, and nothing is there twice.
pub spec fn has_divisors_once(list: [u64], n: Int) -> Bool {
  (every divisor: u64 {
    if divisor > 0 and n % divisor == 0 { list.has(divisor) }
  })
    and every j in 0..list.size {
      every i in 0..j { list[i] != list[j] }
    }
}

pub spec fn share_no_factor(a: Int, b: Int) -> Bool {
  every divisor in 2..=b { a % divisor != 0 or b % divisor != 0 }
}

// How many of the numbers from 1 to `last` share no factor with n.
pub spec fn coprime_count(n: Int, last: Int) -> Int {
  if last <= 0 { 0 } else { coprime_count(n, last - 1) + Int(share_no_factor(last, n)) }
}

pub spec fn are_allowed(radices: [u64]) -> Bool {
  every radix in radices { 2 <= radix <= 32 }
}

pub spec fn is_first_bad_radix(radix: u64, radices: [u64]) -> Bool {
  any at in 0..radices.size {
    radices[at] == radix and are_allowed(radices[..at]) and not (2 <= radix <= 32)
  }
}

// The length is a product of the radices, each used any number of times.
pub spec fn fits(length: Int, radices: [u64]) -> Bool {
  decreases length

  length == 1
    or (length > 1 and any radix in radices {
      radix >= 2 and length % radix == 0 and fits(length / radix, radices)
    })
}

pub spec fn are_from(stages: [u64], radices: [u64]) -> Bool {
  every stage in stages { radices.has(stage) }
}

// Each is at least as large as the one before it. Throughout the package, ascending allows repeats.
//
// std's `is_sorted` means the same, and the public calls' claims use it, since callers know it. But
// it's ordinary code, with a limit on a list's size, so it can't be asked of a `Choice` or of any
// other list that a proof makes up.
pub spec fn is_ascending(list: [u64]) -> Bool {
  every j in 0..list.size {
    every i in 0..j { list[i] <= list[j] }
  }
}

// Ascending, with no repeats.
pub spec fn is_strictly_ascending(list: [u64]) -> Bool {
  every j in 0..list.size {
    every i in 0..j { list[i] < list[j] }
  }
}

// Any list of stages at all, however long.
pub spec data Choice { stages: List<u64> }

// The stages are radices, and multiply to a divisor of the length.
pub spec fn is_choice(stages: [u64], length: Int, radices: [u64]) -> Bool {
  are_from(stages, radices) and product(stages) > 0 and length % product(stages) == 0
}

// The other stages don't cover more, or as much in fewer, or win a tie.
pub spec fn is_as_good(stages: [u64], other: [u64]) -> Bool {
  if product(stages) != product(other) { return product(stages) > product(other) }
  if stages.size != other.size { return stages.size < other.size }
  not is_ascending(other) or wins_tie(stages, other)
}

// Both lists are ascending, and of one size. The first has the smaller largest stage, or else the
// smaller second largest, and so on, or else they're the same.
pub spec fn wins_tie(a: [u64], b: [u64]) -> Bool {
  a_last = a.last() else return true
  b_last = b.last() else return true
  a_last < b_last or (a_last == b_last and wins_tie(a[..a.size - 1], b[..b.size - 1]))
}
