# Notes

## Open questions
- SPEC.md refuses to factor zero, and is silent on zero's divisors and totient. Both are refused
  too: every number divides zero, and the totient is defined for positive numbers.

## Rules that must always hold
1. A number is called prime exactly when slow trial division says that it is.
2. Every factor that I'm given is prime, and together, counting repeats, they multiply back to my
   number. One has none, and zero is the only number that's refused.
3. A range gives me every prime in it, once and in order, and nothing else.
4. A number's divisors are all there, once each, and its totient is the count of the numbers up to
   it that share no factor with it.
5. No number, however large, makes a call overflow, crash or run forever.
6. Sieving takes a few megabytes at most, however high or wide the range is.

## Other rules
- A range that has ended stays ended: `next` keeps returning none.
