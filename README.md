# primes
This is a Stet package for questions about primes, and its answers are exact for every `u64`. It
tells you whether a number is prime, and finds its factors, its divisors and its totient. It lists
the primes in a range, and picks a prime capacity for a hash table. For a signal processor, it also
chooses a transform's length, and splits that length into stages.

## Getting started
Add the package to your project with `stet add PATH/TO/THIS/FOLDER local/primes`. Then put this
program in src/main.stet, and start it with `stet run`.

```stet
import local/primes

fn main() {
  for n in [u64(44_100), 18_446_744_073_709_551_557] {
    if primes.is_prime(n) {
      Console.print("{n} is prime.")
    } else {
      Console.print("{n} has the factors {primes.factors(n)}.")
    }
  }

  for prime in primes.between(89, 101) { Console.print("{prime} is in the range.") }

  // A transform with code for these sizes of stage has 10,007 samples to work on.
  radices: List<u64> = [2, 3, 4, 5, 7, 8]
  if primes.pad(10_007, radices) is some(length) {
    Console.print("Pad to {length}, in the stages {primes.split(length, radices).stages}.")
  }
}
```

It prints this:

```text
44100 has the factors [2, 2, 3, 3, 5, 5, 7, 7].
18446744073709551557 is prime.
89 is in the range.
97 is in the range.
101 is in the range.
Pad to 10080, in the stages [3, 3, 4, 5, 7, 8].
```

There's a longer example in demo/main.stet.

## The calls
Every list and range comes in ascending order, with any repeats side by side.

### Primes and factors
| Call | What it returns |
|-|-|
| `is_prime(n)` | Whether n is prime. Zero and one aren't. |
| `at_least(n)`, `at_most(n)` | The nearest prime on that side, which may be n. It's none if no `u64` is one. |
| `factors(n)` | The prime factors, with repeats. One has none. |
| `prime_powers(n)` | Each prime factor once, as `PrimePower { prime, exponent }`. |
| `divisors(n)` | Every divisor, from 1 to n. |
| `totient(n)` | How many of the numbers from 1 to n share no prime factor with n. |

The last four calls fail with `Zero` if n is 0.

### Ranges
`between(low, high)` returns an iterator over the primes from low to high, including both. It's empty
if low is above high. Loop over it with `for`, or call `list()` or `count()`. It finds primes as you
ask for them, in a few megabytes, so even `between(n, u64.max_value())` is cheap to start.

A range's `has(n)` and `last()` answer at once, however high or wide it is. They speak only of the
primes that it has still to give, and don't advance it. Its other methods, such as `count()`, go
through its primes one by one.

### Transform lengths
A transform's *radices* are the sizes of stage that it has code for. Each is from 2 to 32, and
needn't be prime. Their order and repeats make no difference, and there may be none. A length *fits*
if it's a product of the radices, each used any number of times. One always fits, and zero never
does. With radices 4 and 6, 24 fits and 12 doesn't.

| Call | What it returns |
|-|-|
| `pad(n, radices)` | The least length that fits and is n or more. It's none if no `u64` is one. |
| `pad_even(n, radices)` | The least even length that fits and is n or more, so it's `pad`'s whenever that's even. It suits real samples, which are taken in pairs. It's none if no `u64` is one, as when no radix is even. |
| `trim(n, radices)` | The greatest length that fits and is n or less. It's none for zero. |
| `split(length, radices)` | The length's stages and what they leave, as `Split { stages, leftover_primes }`. |

The stages are radices, and multiply to the greatest divisor of the length that fits. They're as few
as possible. A tie goes to the way whose largest stage is smallest, then its second largest, and so
on. The leftover primes are the prime factors of the rest of the length, with repeats, so there are
none exactly when it fits.

Given any other radix, all four calls fail with `BadRadix { radix }`, which has the first one, even
if the number is 0. Otherwise `split` fails with `Zero` if the length is 0.

## Limits
- **Code that's generic over `Iterator`** always gets std's methods in place of a range's own. There
  `has` and `last` go through the primes one by one.
- **A program under `must not panic`** can use every call. It can count any range, and divide by a
  range's primes without testing them. But std's `count()`, which generic code gets, may be refused.
  So may dividing by an untested number from `factors`, `prime_powers`, `divisors`, `totient` or
  `split`, and arithmetic that relies on where a padded or trimmed length lies. That depends on what
  else the program does, such as looping over a range. To be sure, test the number first.
- **A program under `must terminate`** can't rely on being able to loop over a range. Stet accepts
  such a loop today, but the package doesn't promise that. For a `claim terminates` on one, give the
  loop `decreases _rest.steps_left()`, as proved.stet does.

## Speed and memory
These figures are for a native build on one core of a Xeon server. The times are from
bench/main.stet, and those for any radices also take in a search by hand among the lengths with the
most divisors.

| Work | Time |
|-|-:|
| `is_prime` of a random 64-bit number | 0.15 µs |
| `is_prime` of a 64-bit prime | 2.7 µs |
| `factors` of a random 64-bit number, on average | 18 µs |
| `factors` of two 32-bit primes' product, on average | 0.5 ms |
| `divisors` of the number that has the most, 184,320 | 11 ms |
| A range of 10^9 numbers, from 0 | 0.7 s |
| The same from 10^12 | 1 s |
| The same from 10^15 | 3.6 s |
| The same just below 2^52 | 4.5 s |
| The same just above 2^52 | 35 s |
| The same from 10^16 | 50 s |
| The same just below 2^64 | 76 s |
| A range's `has` of a 64-bit prime | 2.4 µs |
| A range's `last`, across the widest gap between primes | 0.1 ms |
| The slowest `pad` or `trim`, for ten radices up to 16 and a number below 2^32 | 1.5 ms |
| The slowest `pad_even` for those | 1.8 ms |
| The slowest `split` for those | 0.9 ms |
| The slowest `pad` or `trim` that was found, for any radices and any number | 60 ms |
| The slowest `pad_even` that was found for those | 150 ms |
| The slowest `split` that was found for those | 180 ms |

The last four ranges' times are scaled up from narrower ones. **A range is about eight times slower
once it passes 2^52,** which is about 4.5 × 10^15. The step is sudden, and is the price of small
memory.

A range holds at most a 1 MB segment and a 2.2 MB table of primes. The most memory that a whole
process took was 4.3 MB for `pad`, `pad_even` or `trim`, and 45 MB for `split`, with the primes up
to 31 as its radices.

Every limit on time, here and in NOTES.md, is for native builds. A JavaScript build (`--js`, on
node) gives the same answers, but pads and splits 10 to 20 times more slowly, so the slowest of
those calls take 2 or 3 seconds each. It sieves about 7 times more slowly, and tests or factors a
64-bit number 40 to 100 times more slowly.

## How it works
The primality test is Miller-Rabin, with the first twelve primes as its bases. Factoring uses trial
division below 1024 and then Pollard's rho, with a fixed series of retries and no random numbers.

A range is sieved a segment at a time, by the primes below 2^26. Above 2^52, and in ranges too
narrow to repay a full sieve, Miller-Rabin decides on the numbers that the sieve leaves.

`pad` and `trim` list the products of two groups of the radices, and search for the nearest pair.
`pad_even` makes the same lists, and searches them once for each even radix. `split` works out the
best stages for each of the length's divisors, from the smallest up.

## What's proved
One fact is taken from the literature: no composite below 2^64 passes Miller-Rabin for the first
twelve primes (Sorenson and Webster, 2017). A claim that needs it has it as a condition, named
`twelve_bases_suffice`. That's in src/definitions.stet, with the other terms that the claims use.

These are proved for every input, without that fact:
- Nothing overflows, divides by zero or reads out of range, and every call ends, as does a `for`
  loop over a whole range. How soon isn't proved, and the widest ranges would take centuries.
- `is_prime` gives exactly the verdict of Miller-Rabin with all twelve bases, and accepts every
  prime.
- `at_least` and `at_most` return the nearest number that `is_prime` accepts, and none only if
  there isn't one.
- The numbers that `factors` returns multiply back to n, are in ascending order, and are each
  accepted by `is_prime`. `prime_powers` has the same ones, each once and in order, with its count.
- Zero is refused by `factors`, `prime_powers`, `divisors` and `totient`, and nothing else is.
- Each number that `divisors` returns divides n, and they're sorted. A totient is from 1 to n.
- A range gives every prime in it, once and in ascending order. Each number that it gives is in the
  range and is accepted by `is_prime`. Once it has ended, it stays ended. The proofs cover `next` and
  a `for` loop, but not the methods that Stet's standard library adds, such as `list()` and `get()`.
- A new range has n exactly when n is in it and `is_prime` accepts it. Its last prime is the greatest
  such number, and is none only if there isn't one. Neither question changes a range or allocates.
- A range never gives a number below 2, and counting one never overflows, wherever it has got to.
- Between calls, a range's segment and its table of primes hold no more than 4 MB together, however
  high or wide it is. The primes that you keep are extra: `list()` takes 400 MB for those below 10^9.
- `pad`, `pad_even`, `trim` and `split` refuse a list exactly when it has a bad radix, and give the
  first one. The only other refusal is `split`'s, of zero.
- A length from `pad` or `trim` fits and is on the right side of n, and none nearer on that side
  fits. The answer is none only if no `u64` on that side fits.
- A length from `pad_even` is even, fits and is n or more, and it's the least such length. The
  answer is none only if no `u64` is one. Where `pad` gives an even length, it gives the same one.
- A split's stages and leftover primes multiply back to the length, and each list is in ascending
  order. Every stage is one of the radices, and every leftover is accepted by `is_prime`.

These are proved for every input, given that fact:
- `is_prime` agrees with trial division. So the nearest primes and all factors are prime, and a
  range gives nothing but its primes.
- Wherever a range has got to, it has just the primes that a loop would go on to see, and its last
  prime is the last of those. Its count is how many it has.
- `divisors` has every divisor, once each.
- `totient` is the count of the numbers from 1 to n that share no factor with n.
- A split's leftovers are prime, and there are none exactly when the length fits.
- A split's stages multiply to the greatest divisor of the length that fits. They're as few as
  possible, and a tie is settled as "Transform lengths" says.

## What's only tested
- **That twelve bases are enough.** `is_prime` is compared with trial division, and tried on strong
  pseudoprimes, Carmichael numbers and the primes just below 2^64. That can't stand in for the
  published search.
- **The rest of a range's memory,** such as the spare room in its lists. At the real settings, tests
  count under 5 MB allocated for the primes up to 500,000,000, and for the largest segment with the
  deepest table.
- **That factoring is quick.** Rho only proposes a divisor, which is checked on every call. If all of
  its retries failed, trial division would finish the job. No input is known to need that.
- **That a range is cheap to start.** Tests count under 4 kB allocated for the first prime of a
  range that's too wide to finish. The times above are only measured.
- **That `has` and `last` are quick.** Tests ask them of the widest range and of random ones, where
  going through the primes would never finish. Their times are only measured.
- **That another project can count a range and divide by its primes under `must not panic`.** That
  depends on what Stet sees from outside the package, so test/importer.sh releases such programs.
- **That `pad`, `pad_even`, `trim` and `split` are quick and small.** Tests count what they allocate
  on hard inputs: under 1 MB below 2^32, and under 15 MB to pad the largest number either way, or
  trim it. Their times, and `split`'s worst memory, are only measured.
