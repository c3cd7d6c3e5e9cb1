# Reviews

## 2027-01-06, at 8ce5da4
**No bug found.** I called the package from another project, and compared its answers with GNU
`factor` and with models written for this review.

- **Primes, factors, divisors and totients:** 103,000 numbers, with both ends of the `u64` range,
  strong pseudoprimes, Carmichael numbers, prime powers, and products of primes near 1024 and of
  32-bit primes. The nearest primes were checked for 3,000 of them.
- **Ranges:** 2,200 narrow ones around powers of two, squares of primes and the top, each also copied
  part way through. The counts up to 2^32 and 10^10 are the published ones.
- **Transform lengths:** 30,000 calls, with radices that were empty, repeated, unsorted or bad, and
  numbers on and beside a length that fits, up to the last in a `u64`. Splits were compared with
  every choice of stages, so ties were checked too.
- **Speed:** a search for slow radices and lengths found 1.6 ms for ten radices up to 16 below 2^32,
  and nothing over 180 ms for any. Repeating the radices to a million entries cost under 17 ms.
- **Callers under `must not panic` or `must terminate`** are accepted and refused as README.md says.

### For the owner to decide
These aren't bugs, but each could catch a user out.

1. **A range's `has` and `last` go through all its primes,** as README.md warns.
   `between(0, 10_000_000_000).has(4)` took 6 s, and so did `last()`. Up to `u64.max_value()`, I
   stopped `has(4)` after 20 s, and at that rate it would take centuries. NOTES.md's rule 5, that no
   call runs forever, holds there only in theory. Should these two answer at once?
2. **A program under `must not panic` can't use a range's `count()`,** even for `between(0, 100)`,
   and one under `must terminate` can't loop over that range. README.md gives both limits. Are they
   acceptable?
