#!/bin/sh
# Adds the package to a new project as README.md says, since a caller's proofs see less of it there
# than its own do.
set -eu

package=$PWD
project=$(mktemp -d)
trap 'rm -rf "$project"' EXIT
cd "$project"
stet new . tool empty
stet add "$package" local/primes

# Releases the program that's on the standard input, and checks that it prints the arguments, one on
# each line.
release_prints() {
  cat > src/main.stet
  stet release
  out/main > printed.txt
  printf '%s\n' "$@" | diff - printed.txt
}

# Prints README.md's block of code in the given language.
readme_block() {
  sed -n '/^```'"$1"'$/,/^```$/p' "$package/README.md" | grep -v '^```'
}

# README.md's example prints what it shows, and is accepted in a program that mustn't panic.
readme_block stet > src/main.stet
stet run > printed.txt
readme_block text | diff - printed.txt
{
  printf 'must not panic\n\n'
  readme_block stet
} > src/main.stet
stet prove --thorough

# It can divide by a range's prime without testing it.
release_prints '91: (7, 13)' '18446744073709551615: (3, 6148914691236517205)' '10403: none' <<'END'
must not panic

import local/primes

fn first_factor(n: u64) -> (u64, u64)? {
  for prime in primes.between(0, 100) {
    if n % prime == 0 { return (prime, n / prime) }
  }

  none
}

fn main() {
  for n in [91, u64.max_value(), 10_403] {
    Console.print(if first_factor(n) is some(found) { "{n}: {found}" } else { "{n}: none" })
  }
}
END

# That holds for any range, however the prime is got from it.
release_prints '[1, 2, 1, 2, 1, 2, 1, 2, 1, 2, 1, 1, 2, 2, 1, 1] true false' <<'END'
must not panic

import local/primes

fn divide(n: u64, low: u64, high: u64) -> Text {
  var left = List<u64>(), range = primes.between(low, high)
  for prime in copy range { left.push(n % prime) }
  for prime in (copy range).list() { left.push(n % prime) }
  for prime in (copy range).filter(p => n / p > 0) { left.push(n % prime) }
  left.extend((copy range).map(p => n % p))
  left.extend((copy range).filter_map(p => u64.of(n % p)))
  if (copy range).first() is some(prime) { left.push(n % prime) }
  if (copy range).first_where(p => n % p > 0) is some(prime) { left.push(n % prime) }
  if (copy range).get(1) is some(prime) { left.push(n % prime) }
  if range.last() is some(prime) { left.push(n % prime) }
  if range.has(low) { left.push(n % low) }
  if range.next() is some(prime) { left.push(n % prime) }
  "{left} {(copy range).all(p => n % p > 0)} {(copy range).any(p => n % p == 0)}"
}

fn main() { Console.print(divide(37, 3, 5)) }
END

# It can count a range whose ends are passed in.
release_prints 25 78498 <<'END'
must not panic

import local/primes

fn count_between(low: u64, high: u64) -> Int { primes.between(low, high).count() }

fn main() {
  Console.print("{count_between(0, 100)}")
  Console.print("{count_between(0, 1_000_000)}")
}
END

# A guard that only the package's claims rule out passes here, but may be held against a caller,
# depending on what else it proves. So the package has to keep none.
cd "$package"
stet check primes.stet -v > "$project/guards.txt" 2>&1
cat "$project/guards.txt"
grep -q '^Guards  *[0-9]* proved, 0 remain$' "$project/guards.txt"
