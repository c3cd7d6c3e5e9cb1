import ../tests/plain

fn splits(n: u64, divisor: u64?) -> Bool { divisor is some(d) and 1 < d < n and n % d == 0 }

test "small odd composites are split and primes aren't, with or without rho" {
  attempts: u8 = each(0, 1, 32)
  for n in u64(3)..1500 by 2 {
    divisor = find_divisor(n, attempts)
    expect if plain.is_prime(n) { divisor is none } else { splits(n, divisor) }
  }
}

// Trial division would hide a broken walk, apart from the time that it takes.
test "the first walks split the hardest numbers" {
  n: u64 = each(
    4_294_967_291 * 4_294_967_279,
    2_147_483_647 * 8_589_934_583,
    2_642_239 * 2_642_239 * 2_642_239,
  )

  expect splits(n, try_walks(Modulus(n), 0))
}

test "when an attempt fails, another soon succeeds" {
  factors = plain.primes_between(1024, 1500)
  var retried = 0
  for i, p in factors {
    for q in factors[..i] {
      modulus = Modulus(p * q)
      if splits(p * q, try_walks(modulus, 0)) { continue }
      retried += 1
      expect [u8(1), 2, 3, 4].any(attempt => splits(p * q, try_walks(modulus, attempt)))
    }
  }

  expect 0 < retried < 200
}
