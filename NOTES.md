# Notes

## Open questions
- **Should composite exponents be listed?** The spec asks for a verdict on each exponent, so they
  are. Their factor is 2^d - 1, for the exponent's smallest divisor d.
- **How is 2^2 - 1 tested?** The Lucas-Lehmer test needs an odd exponent, yet 3 is prime. Its test
  has no squarings, and starts at the residue 0 in place of 4.
- **How large may an exponent be?** The spec gives no limit. Exponents are 32-bit numbers, since a
  test of the largest already needs gigabytes of memory and centuries of work.
- **Should a finished run keep its checkpoint?** It's removed once the last line is written, and
  that line isn't synced. With `> results`, a power cut just then could lose both, and so the whole
  run. Keeping it would prevent that, but would leave two files behind for every range.
- **Should a run stop if it can't save?** It says so each time and goes on, even for weeks, as it
  does with a full disk or a damaged finding in memory. A signal then loses all since the last good
  save. Stopping would be noticed sooner, but would end a run that might have finished.
- **Should a run that's resumed on fewer cores set some exponents aside?** It goes on with all that
  were in hand, so lowering `STET_CORES` saves no memory until they're done.
- **Is a missed factor worth checking for?** Damage in memory to the search can skip one. The
  verdict is still right, but the line has a larger factor or a residue. Catching every miss would
  mean searching twice.

## Rules that must always hold
1. A reported factor divides its number exactly, and is neither 1 nor the number itself.
2. A number is called prime only after every squaring of its test is done and has left 0.
3. Every exponent in the range gets one line, in order, with the right verdict and residue.
4. A run that was stopped and resumed reports just what an uninterrupted one does.
5. Work that fails its check is never kept. The run goes back to its last good state.
6. A crash or a damaged checkpoint may cost time, but never changes an answer.

## Other rules
- Exponents go from 2 to 4,294,967,295, and a range includes both of its ends.
- A prime exponent's factor is the smallest that it has. A composite exponent's is written out if it
  fits in 64 bits, and otherwise as in `2^67-1`.
- The search for factors stops near the number's square root, and a number with none there still
  gets the whole test. By default it goes to 3b - 10 bits for an exponent of b bits, kept within 16
  to 64.
- Work is done in slices of about 20 ms. A long number's slice is stretched to 32 steps, but not
  past a second or two unless one step takes longer. Signals and saves wait for the slices in hand.
- A failed check is reported on standard error, and loses one slice of work. The third try squares
  without floats, and if it fails too the run stops. Its step takes about a second on M136279841,
  and several minutes on the largest exponents.
- A finding that was damaged while it waited to be printed stops the run. The next run resumes from
  the last good checkpoint.
- On several cores, a range's last tests of exponents below about 300,000 are brought to an end
  together, so their lines come at once.
- Each range and `--factor-bits` has its own checkpoint, so a run with others starts afresh. It's
  saved in two files, which are removed when the range is done.
- Checkpoints from before verdicts had seals still resume. A composite's residue in one is taken on
  its CRC, and a prime is tested again. Those earlier versions can't read a sealed verdict, and
  would start over.
- If both files are damaged, the run says so and starts over. If neither is good and one can't be
  read, it refuses to start.
- Each save is reported on standard error. One that fails doesn't stop the run.
- A run whose output is lost, even to `| head`, saves before it exits. A second Ctrl-C ends a run
  without waiting for its save.
