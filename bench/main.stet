// Times each call on its hardest inputs. Build it with optimization, or it takes minutes.
import primes
import ../tests/inputs { every_radix, picked_by, scatter, top }

fn time(label: Str, calls: Int, work: fn() -> Int) {
  start = Clock.monotonic()
  answer = work()
  nanoseconds = (Clock.monotonic() - start).micros() * 1000 / calls
  Console.print("{label.pad_end(44)} {nanoseconds.with_commas().pad_start(14)} ns  ({answer})")
}

fn time_each(label: Str, inputs: [u64], call: fn(u64) -> Int) {
  time(label, inputs.size, () => inputs.sum(n => call(n)))
}

fn time_range(low: u64, width: u64) {
  time("between {low}, +{width}", 1, () => primes.between(low, low + width).count())
}

fn factor_count(n: u64) -> Int {
  primes.factors(n).size catch _ { panic("no input is zero") }
}

fn prime_below(n: u64) -> u64 { primes.at_most(n) else panic("every input is above 1") }

// Prints the slowest of the calls, since a program makes only a few of them.
fn time_slowest(label: Str, inputs: [u64], lists: [List<u64>], call: fn(u64, [u64]) -> Int) {
  var slowest = 0s, worst = ""
  for radices in lists {
    for n in inputs {
      // The best of three leaves out the machine's own pauses.
      took = List
          .filled_by(3, _ => {
            start = Clock.monotonic()
            _ = call(n, radices)
            Clock.monotonic() - start
          })
          .min()
        else 0s

      if took > slowest { (slowest, worst) = (took, "{n}, {radices}") }
    }
  }

  nanoseconds = slowest.micros() * 1000
  Console.print("{label.pad_end(44)} {nanoseconds.with_commas().pad_start(14)} ns  ({worst})")
}

fn time_transforms(label: Str, inputs: [u64], lists: [List<u64>]) {
  time_slowest("pad, {label}", inputs, lists, (n, radices) => {
    Int(primes.pad(n, radices) is none) catch _ { panic("no radix is bad") }
  })

  time_slowest("pad_even, {label}", inputs, lists, (n, radices) => {
    Int(primes.pad_even(n, radices) is none) catch _ { panic("no radix is bad") }
  })

  time_slowest("trim, {label}", inputs, lists, (n, radices) => {
    Int(primes.trim(n, radices) is none) catch _ { panic("no radix is bad") }
  })

  time_slowest("split, {label}", inputs, lists, (n, radices) => {
    primes.split(n, radices).stages.size catch _ { panic("no radix is bad, and no input is zero") }
  })
}

fn main() {
  numbers = List.filled_by(100_000, i => scatter(u64(i + 1)))
  large_primes = numbers.map(n => prime_below(n | (1 << 63)))
  semiprimes = numbers[..2000].map(n => {
    prime_below((n >> 32) | (1 << 31)) * prime_below((n & 0xffff_ffff) | (1 << 31))
  })

  time_each("is_prime, any number", numbers, n => Int(primes.is_prime(n)))
  time_each("is_prime, a 64-bit prime", large_primes, n => Int(primes.is_prime(n)))
  time_each("factors, a 32-bit number", numbers.map(n => (n >> 32) + 1), n => factor_count(n))
  time_each("factors, any number", numbers, n => factor_count(n))
  time_each("factors, two 32-bit primes", semiprimes, n => factor_count(n))
  time_each("divisors, the most there are", [18_401_055_938_125_660_800], n => {
    primes.divisors(n).size catch _ { panic("no input is zero") }
  })

  time_range(0, 1_000_000_000)
  time_range(1_000_000_000_000, 1_000_000_000)
  time_range(1_000_000_000_000_000, 1_000_000_000)

  // Miller-Rabin takes over from the sieve at 2^52.
  time_range((1 << 52) - 600_000_000, 600_000_000)
  time_range(1 << 52, 600_000_000)
  time_range(10_000_000_000_000_000, 600_000_000)
  time_range(top - 100_000_000, 100_000_000)
  time_range(top - 1000, 1000)
  time_each("has, a 64-bit prime", large_primes, n => Int(primes.between(0, n).has(n)))

  // This is the end of the widest gap between two primes below 2^64, which is 1550.
  time_each("last, across the widest gap", List.filled(100, u64(18_361_375_334_787_048_246)), n => {
    Int(n - (primes.between(0, n).last() else panic("the range has primes")))
  })

  // The inputs are the largest number, the one with the most divisors, and the one with the most
  // that the radices can make.
  tens = List.filled_by(1 << 15, mask => picked_by(u32(mask))).filter(list => list.size == 10)
  time_transforms("ten radices up to 16", [(1 << 32) - 1, 3_491_888_400, 3_632_428_800], tens)

  // Every radix, the primes alone, which take the most memory, and then with a quarter left out.
  most = numbers[..100].map(n => picked_by(u32.wrap(n | (n >> 32))))
  longest: List<u64> = [top, 18_401_055_938_125_660_800, 17_345_754_773_579_232_000]
  time_transforms("any radices", longest, [every_radix, primes.between(2, 32).list()] + most)
}
