// A program that uses the package. It sizes a hash table, plans a transform, and takes some large
// numbers apart.
import primes

// A prime capacity that keeps the table at most three quarters full.
fn table_capacity(entries: u32) -> u64 {
  primes.at_least((u64(entries) * 4).ceil_div(3)) else panic("there are primes above 2^33")
}

// Writes 360 as "2^3 * 3^2 * 5".
fn as_powers(n: u64) -> Text {
  powers = primes.prime_powers(n).map(power => {
    if power.exponent == 1 { "{power.prime}" } else { "{power.prime}^{power.exponent}" }
  })

  if powers.is_empty() { "1" } else { powers.join(" * ") }
}

fn main() {
  Console.print("A table for 1000 entries gets {table_capacity(1000)} slots.")

  // This transform has code for stages of these four sizes.
  plan = primes.split(44_100, [2, 3, 5, 7])
  Console.print("A transform of length 44100 has the stages {plan.stages}.")

  Console.print("28 has the divisors {primes.divisors(28)} and the totient {primes.totient(28)}.")

  top = u64.max_value()
  for n in [0, 360, 4_294_967_291 * 4_294_967_279, top] {
    powers = as_powers(n) catch refusal {
      Console.print("{n} is refused: {refusal}.")
      continue
    }

    Console.print("{n} = {powers}")
  }

  Console.print("There are {primes.between(0, 1_000_000).count()} primes below a million.")
  for prime in primes.between(top - 100, top) {
    Console.print("2^64 - {top - prime + 1} is prime.")
  }
}
