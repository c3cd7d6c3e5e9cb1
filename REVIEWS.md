# Reviews

## 2027-01-06, at 8ce5da4
**No bug found.** I called the package from another project, and compared its answers with GNU
`factor` and with models written for this review.

- **Primes, factors, divisors and totients:** 103,000 numbers, with both ends of the `u64` range,
  strong pseudoprimes, Carmichael numbers, prime powers, and products of primes near 1024 and of
  32-bit primes. The nearest primes were checked for 3,000 of them.
- **Ranges:** 2,200 narrow ones around powers of two, squares of primes and the top, each also copied
  part way through. The counts up to 2^32 and 10^10 are the published ones.
- **Transform lengths:** 30,000 calls, with radices that were empty, repeated, unsorted or bad, and
  numbers on and beside a length that fits, up to the last in a `u64`. Splits were compared with
  every choice of stages, so ties were checked too.
- **Speed:** a search for slow radices and lengths found 1.6 ms for ten radices up to 16 below 2^32,
  and nothing over 180 ms for any. Repeating the radices to a million entries cost under 17 ms.
- **Callers under `must not panic` or `must terminate`** are accepted and refused as README.md says.

### For the owner to decide
These aren't bugs, but each could catch a user out.

1. **A range's `has` and `last` go through all its primes,** as README.md warns.
   `between(0, 10_000_000_000).has(4)` took 6 s, and so did `last()`. Up to `u64.max_value()`, I
   stopped `has(4)` after 20 s, and at that rate it would take centuries. NOTES.md's rule 5, that no
   call runs forever, holds there only in theory. Should these two answer at once?
2. **A program under `must not panic` can't use a range's `count()`,** even for `between(0, 100)`,
   and one under `must terminate` can't loop over that range. README.md gives both limits. Are they
   acceptable?

## 2027-01-06, again, at 6f498a1
**No bug found.** I looked where the review above didn't, also from another project.

- **Input built to defeat rho:** 440,000 numbers. With a model of its walks, I paired primes that it
  catches on the same step, for up to three attempts running, and the 32-bit primes that it's
  slowest to catch, out of 449,000. I added every cube and higher power of a prime above 1024. All
  were factored rightly, and the slowest took 4.2 ms.
- **Wide ranges:** 17 of them, with 313 million primes, matched a complete sieve that uses no
  Miller-Rabin, by count and by a hash in order. They cross 2^32, 2^52, 2^63 and the first composites
  that the deepest table misses, or end at the top, or on and beside a full segment's end.
- **All twelve of a range's methods,** and a `for` with an index, matched GNU `factor` on 1,500
  ranges that were new, part used, ended or empty. `must not panic` accepts all but `count()`.
- **Memory:** a whole process sieving wide ranges, low or high, peaked at 3.7 MB. 300 ranges in a row
  peaked at 1.3 MB.
- **Other builds:** release, development, Wasm and JavaScript builds gave the plain build's answers
  on 6,500 inputs, over every call, with numbers around 2^32, 2^53, 2^63 and the top.
- **Tasks:** 64 at once, each with a copy of one part-used range, gave the answers that they do
  alone. A limit on processor time stops a range that's too wide to finish.
- **A caller's proofs:** README.md's `decreases` works from outside, and `stet prove deps` passes.

### For the owner to decide
These aren't bugs either, and the two above are still open.

3. **The limits on time in NOTES.md don't hold in JavaScript.** It promises about a second at most,
   and a few milliseconds below 2^32, and names no target. In a `--js` release on node, with every
   radix, `split` of 17,345,754,773,579,232,000 and `pad_even` of 2^64 - 1 each took 2.6 to 3.1 s.
   `pad_even` of 2^32 - 1 with radices 2, 3, 5, 7, 8, 10, 11, 12, 14 and 16 took 15 to 51 ms. Native
   builds kept both limits, and Wasm took at most 0.7 s and 8 ms. Stet says that its JavaScript is
   slower at heavy work. Should the limits say that they leave it out?
4. **A program under `must not panic` can't divide by a range's prime without testing it.** A release
   refuses `n % p` inside `for p in primes.between(2, 100)`, since it "may divide by zero". Adding
   `if p > 0` gets it through, and the numbers from `factors`, `divisors` and `at_least` needed no
   such test. Trial division is a likely use of a range, and README.md doesn't warn of this. Should
   it be accepted as it is?
5. **A range is nine times slower once it passes 2^52.** 600 million numbers took 4.2 s just below,
   and 37 s just above. README.md says that the method changes there, but gives the slower rate only
   for the top of the `u64` range. Should it say that the rate starts at 2^52?
