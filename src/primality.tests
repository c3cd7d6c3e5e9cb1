import ../tests/plain

expect [2] + odd_bases.map(base => base) == plain.primes_between(0, 37)

fn plain_power(base: u64, exponent: u64, n: u64) -> u64 {
  if exponent == 0 { return 1 }
  half = plain_power(base, exponent / 2, n)
  square = plain.multiply_modulo(half, half, n)
  if exponent % 2 == 0 { square } else { plain.multiply_modulo(square, base, n) }
}

// A base that was skipped or raised wrongly would seldom change is_prime's answer.
test "each of the twelve bases is raised to the right power" (seed: u64, exponent: u64) {
  for n in [seed | 3, ~seed | 3] {
    modulus = Modulus(n)
    expect power_of_two(modulus, exponent) == modulus.form_of(plain_power(2, exponent, n))
    for i, power in powers_of_odd_bases(modulus, exponent) {
      expect power == modulus.form_of(plain_power(odd_bases[i], exponent, n))
    }
  }
}
