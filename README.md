# primes
Exact primality testing, factorisation, divisors and totients for every `u64`, and a segmented sieve
for the primes in a range.
