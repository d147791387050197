# Notes

## Open questions
- **Should composite exponents be listed?** The spec asks for a verdict on each exponent, so they
  are. Their factor is 2^d - 1, for the exponent's smallest divisor d.
- **How is 2^2 - 1 tested?** The Lucas-Lehmer test needs an odd exponent, yet 3 is prime. Its test
  has no squarings, and starts at the residue 0 in place of 4.
- **How large may an exponent be?** The spec gives no limit. Exponents are 32-bit numbers, since a
  test of the largest already needs gigabytes of memory and centuries of work.

## Rules that must always hold
1. A reported factor divides its number exactly, and is neither 1 nor the number itself.
2. A number is called prime only after every squaring of its test is done and has left 0.
3. Every exponent in the range gets one line, in order, with the right verdict and residue.
4. A run that was stopped and resumed reports just what an uninterrupted one does.
5. Work that fails its check is never kept. The run goes back to its last good state.
6. A crash or a damaged checkpoint may cost time, but never changes an answer.
