// Times each call on its hardest inputs. Build it with optimization, or it takes minutes.
import primes

fn time(label: Str, calls: Int, work: fn() -> Int) {
  start = Clock.monotonic()
  answer = work()
  nanoseconds = (Clock.monotonic() - start).micros() * 1000 / calls
  Console.print("{label.pad_end(44)} {nanoseconds.with_commas().pad_start(14)} ns  ({answer})")
}

fn time_each(label: Str, inputs: [u64], call: fn(u64) -> Int) {
  time(label, inputs.size, () => inputs.sum(n => call(n)))
}

fn time_range(low: u64, width: u64) {
  time("between {low}, +{width}", 1, () => primes.between(low, low + width).count())
}

fn factor_count(n: u64) -> Int {
  primes.factors(n).size catch _ { panic("no input is zero") }
}

fn prime_below(n: u64) -> u64 { primes.at_most(n) else panic("every input is above 1") }

fn main() {
  numbers = List.filled_by(100_000, i => u64(i + 1) *% 0x9e37_79b9_7f4a_7c15)
  large_primes = numbers.map(n => prime_below(n | (1 << 63)))
  semiprimes = numbers[..2000].map(n => {
    prime_below((n >> 32) | (1 << 31)) * prime_below((n & 0xffff_ffff) | (1 << 31))
  })

  time_each("is_prime, any number", numbers, n => Int(primes.is_prime(n)))
  time_each("is_prime, a 64-bit prime", large_primes, n => Int(primes.is_prime(n)))
  time_each("factors, a 32-bit number", numbers.map(n => (n >> 32) + 1), n => factor_count(n))
  time_each("factors, any number", numbers, n => factor_count(n))
  time_each("factors, two 32-bit primes", semiprimes, n => factor_count(n))
  time_each("divisors, the most there are", [18_401_055_938_125_660_800], n => {
    primes.divisors(n).size catch _ { panic("no input is zero") }
  })

  time_range(0, 1_000_000_000)
  time_range(1_000_000_000_000, 1_000_000_000)
  time_range(1_000_000_000_000_000, 1_000_000_000)
  time_range(u64.max_value() - 100_000_000, 100_000_000)
  time_range(u64.max_value() - 1000, 1000)
}
