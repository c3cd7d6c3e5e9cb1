// Slow and obvious versions, written from the definitions. They call nothing of the package's.

pub fn is_prime(n: u64) -> Bool {
  var divisor: u64 = 2
  while divisor <= n / divisor {
    if n % divisor == 0 { return false }
    divisor += 1
  }

  n >= 2
}

pub fn primes_between(low: u64, high: u64) -> List<u64> {
  var found = List<u64>()
  for n in low..=high {
    if is_prime(n) { found.push(n) }
  }

  found
}

pub fn multiply_modulo(a: u64, b: u64, n: u64) -> u64 { (a.mul_high(b) % n).div_wide(a *% b, n).1 }

pub fn power_modulo(base: u64, exponent: u64, n: u64) -> u64 {
  if exponent == 0 { return 1 }
  half = power_modulo(base, exponent / 2, n)
  square = multiply_modulo(half, half, n)
  if exponent % 2 == 0 { square } else { multiply_modulo(square, base, n) }
}

pub fn factors(n: u64) -> List<u64> {
  var found = List<u64>(), rest = n, divisor: u64 = 2
  while divisor <= rest / divisor {
    if rest % divisor == 0 {
      found.push(divisor)
      rest /= divisor
    } else {
      divisor += 1
    }
  }

  if rest > 1 { found.push(rest) }
  found
}

pub fn divisors(n: u64) -> List<u64> {
  var found = List<u64>()
  for divisor in 1..=n {
    if n % divisor == 0 { found.push(divisor) }
  }

  found
}

pub fn totient(n: u64) -> u64 {
  var count: u64 = 0
  for other in 1..=n {
    if other.gcd(n) == 1 { count += 1 }
  }

  count
}

pub fn fits(length: u64, radices: [u64]) -> Bool {
  length == 1
    or (length > 1 and radices.any(radix => length % radix == 0 and fits(length / radix, radices)))
}

// Every u64 that fits, in no order. There are too many unless the radices are few.
pub fn fitting_lengths(radices: [u64]) -> List<u64> {
  var found: List<u64> = [1]
  for radix in radices {
    var at = 0
    while at < found.size {
      if found[at].checked_mul(radix) is some(length) { found.push(length) }
      at += 1
    }
  }

  found
}

// Every choice of radices whose product divides the length, each with its largest stage first.
fn choices(length: u64, radices: [u64]) -> List<List<u64>> {
  var found: List<List<u64>> = [[]]
  for largest in Set.of(radices) {
    if length % largest != 0 { continue }
    for rest in choices(length / largest, radices.filter(radix => radix <= largest)) {
      found.push([largest] + rest)
    }
  }

  found
}

fn left_by(stages: [u64], length: u64) -> u64 {
  var left = length
  for stage in stages { left /= stage }
  left
}

// Returns the stages and the leftover primes.
pub fn split(length: u64, radices: [u64]) -> (List<u64>, List<u64>) {
  ranked = choices(length, radices).map(stages => (left_by(stages, length), stages.size, stages))
  (left, _, best) = ranked.min() else panic("no stages at all is a choice")
  (best.reversed(), factors(left))
}
