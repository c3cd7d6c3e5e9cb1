import system { FakeLog, FakeStdout }

test "the demo prints what it should" {
  var stdout = FakeStdout.new()
  code = with Console = edit stdout, Log = FakeLog.new() { main() }
  expect code == 0
  expect stdout.out.utf8_lossy() == """
    A table for 1000 entries gets 1361 slots.
    A transform of length 44100 has the stages [2, 2, 3, 3, 5, 5, 7, 7].
    28 has the divisors [1, 2, 4, 7, 14, 28] and the totient 12.
    0 is refused: zero has no prime factorisation.
    360 = 2^3 * 3^2 * 5
    18446743979220271189 = 4294967279 * 4294967291
    18446744073709551615 = 3 * 5 * 17 * 257 * 641 * 65537 * 6700417
    There are 78498 primes below a million.
    2^64 - 95 is prime.
    2^64 - 83 is prime.
    2^64 - 59 is prime.

    """
}
