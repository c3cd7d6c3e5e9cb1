import ../tests/plain

fn splits(n: u64, divisor: u64?) -> Bool { divisor is some(d) and 1 < d < n and n % d == 0 }

test "small odd composites are split and primes aren't, with or without rho" {
  attempts: u8 = each(0, 1, 32)
  for n in u64(3)..1500 by 2 {
    divisor = find_divisor(n, attempts)
    expect if plain.is_prime(n) { divisor is none } else { splits(n, divisor) }
  }
}

// Trial division would hide a broken walk, apart from the time that it takes.
test "the first walks split the hardest numbers" {
  n: u64 = each(
    4_294_967_291 * 4_294_967_279,
    2_147_483_647 * 8_589_934_583,
    2_642_239 * 2_642_239 * 2_642_239,
  )

  expect splits(n, try_walks(Modulus(n), 0))
}

test "when an attempt fails, another soon succeeds" {
  factors = plain.primes_between(1024, 1500)
  var retried = 0
  for i, p in factors {
    for q in factors[..i] {
      modulus = Modulus(p * q)
      if splits(p * q, try_walks(modulus, 0)) { continue }
      retried += 1
      expect [u8(1), 2, 3, 4].any(attempt => splits(p * q, try_walks(modulus, attempt)))
    }
  }

  expect 0 < retried < 200
}

// About one such product in 100,000 needs a retry. Without one, trial division would give the same
// answers, but would take a minute or more over these.
test "large numbers that the first walks miss are still split in good time" {
  set_time_limit(5s)
  missed: List<u64> = [
    4_294_940_869 * 4_294_958_027,
    4_294_941_191 * 4_294_952_371,
    4_294_949_059 * 4_294_951_819,
    4_294_952_839 * 4_294_959_013,
    4_294_955_557 * 4_294_964_029,
    4_294_957_553 * 4_294_963_111,
    4_294_960_141 * 4_294_965_601,
    4_294_965_229 * 4_294_966_087,
  ]

  for n in missed {
    expect try_walks(Modulus(n), 0) is none
    expect splits(n, find_divisor(n))
  }
}
