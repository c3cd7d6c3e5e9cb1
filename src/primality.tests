import ../tests/plain

expect [2] + odd_bases.map(base => base) == plain.primes_between(0, 37)

// A base that was skipped or raised wrongly would seldom change is_prime's answer.
test "each of the twelve bases is raised to the right power" (seed: u64, exponent: u64) {
  for n in [seed | 3, ~seed | 3] {
    modulus = Modulus(n)
    expect power_of_two(modulus, exponent) == modulus.form_of(plain.power_modulo(2, exponent, n))
    for i, power in powers_of_odd_bases(modulus, exponent) {
      expect power == modulus.form_of(plain.power_modulo(odd_bases[i], exponent, n))
    }
  }
}
