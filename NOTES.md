# Notes

## Open questions
None.

## Rules that must always hold
1. A number is called prime exactly when slow trial division says that it is.
2. Every factor that I'm given is prime, and together, counting repeats, they multiply back to my
   number. One has none, and zero is the only number that's refused.
3. A range gives me every prime in it, once and in order, and nothing else.
4. A number's divisors are all there, once each, and its totient is the count of the numbers up to
   it that share no factor with it.
5. No number, however large, makes a call overflow, crash or run forever.
6. Sieving takes a few megabytes at most, however high or wide the range is.
7. A padded or trimmed length fits, and none nearer on that side does. I get none only when there
   isn't one, even at the very top of the range.
8. My stages and leftover primes together multiply back to my length. Every stage is one of my
   radices, and every leftover is prime.
9. No choice of my radices covers more of my length, or covers as much in fewer stages.
10. Padding to an even length gives me the least even length that fits and is my number or more, so
    it's the same as ordinary padding wherever that's even. If no `u64` is such a length, I get none,
    and am not refused.
11. What a range says that it has, its last prime and its count always agree with the primes that it
    would go on to give.
12. Asking whether a range has a number, or for its last prime, is quick however wide the range is.
    In a native build, it takes a few milliseconds at most.
13. In my own project, a program that mustn't panic can count any range and divide by its primes.

## Other rules
- In a native build, padding of either kind, trimming and splitting take a few milliseconds at most,
  for up to ten radices, none above 16, and a number below 2^32. They take about a second at most for
  any radices and any number.
