import ../tests/plain

// With other bases, `twelve_bases_suffice` could be false, and the claims that have it as their
// condition would then say nothing.
expect bases.map(base => u64(base)) == plain.primes_between(0, 37)
