# Notes

## Open questions
None.

## Rules that must always hold
1. A reported factor divides its number exactly, and is neither 1 nor the number itself.
2. A number is called prime only after every squaring of its test is done and has left 0, in this
   run or in a good record. It's never called prime by a run that has its factor, even one that only
   the stopped run found or that was read while the line waited.
3. Every exponent in the range gets one line, in order, with the right verdict and residue. A good
   record's test or depth is taken as right.
4. A resumed run prints just what an uninterrupted one would with the same options and results file,
   whatever options the stopped run had, unless rule 2 forbids that. A crash or a damaged checkpoint
   may cost time, but never changes an answer.
5. Work that fails its check is never kept. The run goes back to its last good state.
6. Finished work is in the results file, on disk, by the next save and before the checkpoint is
   removed. Work that's there, including a pasted factor, is never lost or done again. Damage to the
   file may cost time, but never gives a false line. README.md's limits give the one exception,
   which follows a failed sync.
7. However a signal stops a run, it leaves no false line without a warning. README.md's limits give
   the one exception, for a signal that isn't caught.
8. A test's saved steps are kept until it's finished or a factor is known, whatever records say and
   whichever run saves last.

## Other rules
### Searches and tests
- Exponents go from 2 to 4,294,967,295.
- A prime exponent's factor is the smallest that it has, unless a record gives another. A composite
  exponent's is 2^d - 1, for its smallest divisor d. That's written out if it fits in 64 bits, and
  otherwise as in `2^67-1`.
- M2 is reported as prime. Its test has no squarings, and starts at the residue 0 in place of 4.
- The search for factors stops near the number's square root, and a number with none there still
  gets the whole test. By default it goes to 3b - 10 bits for an exponent of b bits, kept within 16
  to 64.
- Work is done in slices of about 20 ms. A long number's slice is stretched to 32 steps, but not
  past a second or two unless one step takes longer. Signals and saves wait for the slices in hand.
- A failed check is reported on standard error, and loses one slice of work. The third try squares
  without floats, and if it fails too the run stops. Its step takes about a second on M136279841,
  and several minutes on the largest exponents.
- A result that was damaged while it waited to be printed stops the run. The next run resumes from
  the last good checkpoint.
- Cores share one exponent's search, and its steps if it's above about 300,000. A range's last tests
  of smaller exponents are brought to an end together, so their lines come at once.

### Stopping
- A signal that comes before a resumed run says `resuming` ends it with no save, since it has done
  nothing yet. Among saved or recorded lines, a signal waits only for the save.
- A terminal or a socket that has taken part of a line gets half a second for the rest, or else
  standard error says that output was lost.
- A run whose output is lost, even to `| head`, saves before it exits. A second Ctrl-C ends a run
  without waiting for its save, unless the first cut a line short.

### Checkpoints
- A checkpoint is saved in two files, which are removed when the range is done. Each save is
  reported on standard error, and one that fails doesn't stop the run.
- If both files are damaged, the run says so and starts over. A file that can't be read is neither
  replaced nor removed, since it may be further on. If the other isn't good, the run refuses to
  start.
- A checkpoint holds only the work that its run did itself, and nothing from records. If a search
  began at a recorded depth, and is resumed without that record, it starts again. Its test is kept.
- A run that takes a line from a record, in place of a stopped test, keeps its whole checkpoint and
  says so. A later run without the file resumes that test. One that's still at step 0 isn't kept.
- A run that's resumed on fewer cores goes on with all the exponents that were in hand. If it or the
  stopped run had `--factor-only` or `--results`, those that it has no cores for wait their turn.
- Checkpoints from before verdicts had seals still resume. A composite's residue in one is taken on
  its CRC, and a prime is tested again. Earlier versions can't read today's checkpoints, and would
  start over.
- Two runs of a range may go at once, and each prints every line. Their checkpoint keeps the further
  search and the further test of each exponent, and a save says so if that's the other run's. The
  further search is the one that found a factor, or else tried more candidates. A run that's behind
  goes on from its own state until it's stopped and resumed.
- A save waits 200 ms for another run's turn at each file, and then makes do with the other file. If
  it gets neither in 20 s, it fails. A run resumes from the further work of the two files. A
  removal waits 20 s for each file, and then says that it couldn't be done.

### Records
- Each factor, finished test and search without a factor is recorded, for prime exponents only.
  `--factor-bits 0` searches nothing, so `no factor below 2^0` may be printed, but isn't recorded.
- A run adds nothing that the file already shows. It shows a search if it has one that's as deep,
  and a factor or a test if it has the same line, a factor's with or without its CRC. So a test
  that's run because others disagree is added only if it's a new answer.
- A record has to be spelled just as it's printed, with no leading space, extra zero or small hex
  digit. Trailing white space is ignored. A factor that's 2^128 or more, doesn't divide or has a
  wrong CRC is damaged. Damage and disagreement are reported for the whole file, and not only for
  the range.
- A recorded factor needn't be prime, or the smallest. A line that a crash cut short just after the
  factor is as good as a pasted one.
- With `--factor-only`, a recorded test is still printed, and a `no factor below` line gives the
  recorded depth if that's deeper.
- If a stopped run's work contradicts a record, the resumed run prints the record's line, unless
  rule 2 forbids it, and records its own work too. The next run then reports the factor, or that the
  tests disagree.
- Records are written at each save and at the end. A run then also reads what others have added, and
  uses it for the exponents that it hasn't begun.
- A write that fails is reported, takes back the bytes that it added, and is tried again at the next
  save. If it still fails at the end, the checkpoint is kept, so the next run records the work.
- After a failed write, or if the file is edited during a run, it's read from its start, so damage
  is reported again. Any of the run's own work that's no longer there is added again.
