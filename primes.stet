// Primes, factors, divisors and totients, exact for every u64.

pub module
