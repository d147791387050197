# mersenne

Tests whether 2^p - 1 is prime, for each exponent p in a range. It tries small factors of the form
2kp + 1, and gives the survivors the Lucas-Lehmer test. Every squaring is checked against its
remainder modulo 2^61 - 1, and a long run saves its progress.

Build it with `stet build -o mersenne`.

    $ ./mersenne 29 32
    M29 composite factor 233
    M30 composite factor 3
    M31 prime residue 0000000000000000
    M32 composite factor 3
    $ ./mersenne 67
    M67 composite residue 677D24EE8AE3B2C2
    $ ./mersenne 67 --factor-bits 28
    M67 composite factor 193707721

A residue is the low 64 bits of the test's last value, in hexadecimal.

| Option | Meaning |
|-|-|
| `--factor-bits N` | Try factors below 2^N, where N is 0 to 64. By default N grows with the exponent |
| `--factor-only` | Test nothing, and print survivors as in `M67 no factor below 2^16` |
| `--results FILE` | Keep finished work in this file, and use what's already there |
| `--checkpoints DIR` | The folder for saved progress, which is `checkpoints` by default |
| `--save-every TIME` | How often to save, such as `30s`. The default is `1m` |

Ctrl-C, SIGTERM and SIGHUP save the run and stop it. To resume after those or a crash, give the same
range, `--factor-bits` and `--factor-only` again. You may add or drop `--results`. A resumed run
prints every line, including the earlier ones.

A stopped run leaves only whole lines in a pipe, however slow its reader. A terminal or a socket may
take part of a line. It then gets half a second to take the rest, or else standard error says that
output was lost. Only a signal that the run doesn't catch, such as SIGKILL, gives no warning there.

Two runs of a range may go at once, and each prints every line. They share a checkpoint, and a run
doesn't save over one that's further on than its own. Where each has work that the other lacks, the
checkpoint keeps the further search and the further test of each exponent. Standard error says so in
both cases. The further search is the one that found a factor, or else tried more candidates.

It exits with 0 when the range is done, 1 if checks keep failing or a finding was damaged in memory,
2 for a wrong command line, a checkpoint that can't be read or a results file that can't be used,
and 3 if output was lost or work couldn't be recorded.

## Keeping results
With a results file, you can factor a range, deepen that, and then test the survivors.

    $ ./mersenne 59 67 --factor-only --factor-bits 20 --results results.txt
    $ ./mersenne 59 67 --factor-only --factor-bits 28 --results results.txt
    $ ./mersenne 59 67 --results results.txt

The file is created if it's missing. A record is a line as it's printed, and then its CRC-32:

    M29 composite factor 233 38C6E7B3
    M67 no factor below 2^16 9EF599C4

Each factor, finished test and search without a factor is recorded, for prime exponents only. A run
only appends, and adds nothing that the file already shows. Runs may share a file at once.

Records serve any range and depth, in any order:
- A recorded factor is reported with no more work, at any depth. Of several, the smallest wins.
- A search starts at the deepest recorded depth, and a survivor's line gives that if it's deeper.
- A recorded test isn't repeated, and is printed even with `--factor-only`. A prime needs no search.
  A composite is first searched to the depth asked for, and a factor wins.
- Tests that disagree are reported, and none of them is used until you delete the wrong ones.
- A factor outranks a recorded prime, even if only the stopped run found it. Standard error then
  says that they disagree, for any exponent in the file.

To double check a recorded test, run it without the file. If you stop that and look the record up,
the run keeps the checkpoint with the unfinished test, and says so. A later run without the file
resumes at that step. The test is dropped if a factor is known.

Blank lines, lines that begin with `#` and trailing white space are ignored. Any other line that
isn't a good record is reported as damaged, and isn't used. A factor is checked to divide its
number. A test or a depth is taken on its CRC, which shows damage but not forgery.

You can paste in factors that others have found. A factor's line may leave out its CRC, with the
space before it, and is otherwise spelled just as it's printed:

    M2944999 composite factor 314584703073057080643101377

It then counts as a record in every way, and a run leaves it as you wrote it. A factor, with or
without a CRC, may be any size below 2^128. One that's larger, doesn't divide or has a wrong CRC is
reported as damaged. Tests and depths need their CRC. If a run has already begun that exponent, stop
it and resume it to use the factor.

Work is on disk by the next save, even if its line is still waiting. A write that fails is reported,
and tried again at the next save. If it still fails at the end, the run keeps its checkpoint, so
running it again records the work.

One loss can't be seen. If the disk fails to sync some records, the run cuts them off and writes
them again. But if it ends before it can cut them off, or another run adds to the file first, they
stay and look like any others, though they may never reach the disk. A later power cut can then lose
them, and the next few records too. That work has to be done again, but no line is false. Only
replacing the file with a copy would prevent this, and a run only appends.

## Speed
Squares are computed by a vectorized floating-point FFT, and reduced by a shift and an addition.
Exponents below 5,000 are squared in integers. Candidate factors are sieved, and then tried 64 at a
time.

A range gives its exponents to different cores. Cores also share one exponent's search for factors,
and its steps if it's above about 300,000. `STET_CORES` limits how many are used.

These times are from a four-core Xeon with AVX-512. With only AVX2, squaring takes two to three
times as long.

| Exponent | One step | Whole test | Memory |
|-|-|-|-|
| 86,243 | 22 µs | 2 s | 5 MB |
| 216,091 | 70 µs | 15 s | 5 MB |
| 1,257,787 | 0.2 ms | 4 minutes | 6 MB |
| 13,466,917 | 2 ms | about 8 hours | 23 MB |
| 136,279,841 | 24 ms | about 5 weeks | 180 to 200 MB |

A range needs that memory for each exponent in hand, which for long numbers is one on each core.

The range from 100,000 to 100,400 takes 9 s. The search for factors of M136279841 covers about 2.5
billion values of k in a second.

Lines that are saved or recorded come at about two million a second. A resumed run first goes
through them all, in about half of that time, and then prints them. A signal meanwhile waits only
for the save, which takes about a second for twenty million lines.

A million records are read in 1 to 2 s, and take 150 to 250 MB. A hundred thousand pasted factors of
128 bits are read in about 0.2 s. A run also keeps about 60 bytes for each exponent that it has
passed, so split a shallow search of hundreds of millions into ranges.

## What's proved
The proofs are about calls that return, on a machine that has no faults. Two theorems are taken as
given: that the Lucas-Lehmer test ends at 0 just for a prime, and that factors have the form
2kp + 1. Reading the command line, and writing a finding out in words and digits, are only tested.

**Factors**
- Every factor divides its number exactly, and is neither 1 nor the number itself. A factor from the
  search, a checkpoint or a record has to pass a proved check each time. That check accepts every
  true factor below 2^128.
- A composite exponent has a factor that needs no search. That a run always gives it is only tested.
- The search tries every prime factor within its limit, until it finds one. Two things are only
  tested: that its floating-point arithmetic then recognizes the factor, and that a
  `no factor below` line gives the depth that was searched.

**The test**
- A test gives a verdict only after p - 2 steps, and the verdict is prime just when its last value
  is 0. The only other sources of a verdict are a record and a stopped run.
- Steps in integers give the true Lucas-Lehmer values, and fail a check only after damage. So a
  range that ends below 5,000, and is run from its start with neither `--results` nor
  `--factor-only`, gets only true verdicts and residues.
- From 5,000 up, steps use the FFT, and verdicts and residues are checked but not proved true.
  It's proved that every step was taken and passed its check, that each check starts where the one
  before ended, and that the value which is kept agrees with the last check. The next section says
  what those checks rely on.
- A failed check leaves the test's last good state as it was, with a spare copy. Going back to the
  spare if that state is damaged, and taking the third try in integers, are only tested.
- A run with `--factor-only` never begins a test, and no other run prints a `no factor below` line.

**Output**
- A run that finishes has printed one finding for each exponent, in order, and nothing else on
  standard output. What a run has printed if it stops early is only tested.

**Checkpoints**
- For a run that has had neither `--results` nor `--factor-only`, a checkpoint's bytes read back
  with every exponent at the stage that it had reached. Saving on time, keeping those bytes on disk
  and resuming from them are only tested.
- Of two runs' work, what's chosen to be kept has each exponent's further search and test. Telling
  which is further, making this choice at every save and taking turns at it are only tested.
- A prime verdict is read from a checkpoint only with its seal, a check value that no composite and
  no other exponent's prime has.
- A run removes its checkpoint only after it has printed every line, and has then written to any
  results file and synced it, with no failure. That it writes all the missing work is only tested.
  The printed lines aren't synced.
- Nor does a run remove its checkpoint while its own work has steps of an unfinished test, unless
  that number has a factor. Carrying those steps over from the stopped run, and looking for tests
  that another run has saved meanwhile, are only tested.

**Records**

These rules are proved for one line or one exponent. Splitting the file into lines, and storing and
looking up each exponent's records, are only tested. Nothing proves a recorded test or depth true.

- A line is taken for a record only if it's just what the program would write, CRC and all, or is a
  factor's line just as it's printed. That its exponent is prime, and that every good line is taken,
  are only tested.
- Of an exponent's records, the smallest factor and the deepest search are kept, and tests that
  disagree are never used. Swapping two records changes nothing. That tests which agree are kept is
  only tested.
- An exponent that's begun with a recorded factor, or else a recorded prime, gets that finding with
  no search or test. One with a recorded composite isn't tested again.
- With `--results`, a number isn't printed as prime if the records that have been read hold a
  factor, or the run's own work does. Carrying a stopped run's factor over into that work, and the
  warning that they disagree, are only tested.
- A verdict that isn't worked out is the one that the records agree on, or else the stopped run's.
- A search skips the candidates below the recorded depth, and no others but those that the stopped
  run noted as tried.
- The results file is only added to, except to take back a write that failed. That no more is taken
  back is only tested.

## What's checked as it runs
- Each square and its reduction, modulo 2^61 - 1. Random damage passes one time in 2^61. The same
  check covers turning a residue into the FFT's digits and back. The code that carries the FFT's
  digits also sums them for this check, so the check relies on those sums, which are only tested.
- A test's count of steps, after each slice and before each save. It's kept both up and down.
- Each finding, just before it's printed or recorded: its exponent, and its factor or its seal.
- Each checkpoint, both before it's written and when it's read: its CRC-32, its factors, the
  remainders of its unfinished residues and the seals of its verdicts. A seal is made as a test
  ends, and shows later damage, but not forgery.
- With `--results` or `--factor-only`, each save reads its bytes back and compares them with the
  run's own work.

Nothing notices a factor that's missed, by the floats or through damage in memory to the search. The
number then gets a larger factor, the whole test or a wrong `no factor` line, which is recorded too.
Nor is damage noticed in the moment between a line's check and its printing.

## What's only tested
- The FFT's steps are compared with exact arithmetic, and so are the two remainders that it reports
  for its check. For each size of transform from exponent 300,000 to 6 million, and for
  M136279841's, two steps are compared on all cores and the rounding error is measured.
- The floats that try candidate factors are compared with plain division, and factors that several
  cores searched for are compared with Python's.
- Whole runs are compared with a slow model, with Python and with the known Mersenne primes.
- A resumed run prints what an uninterrupted one does, after signals, kills, power cuts, disk
  failures and damaged checkpoints, and beside a second run. Earlier versions' checkpoints resume.
- No save loses another run's work, even if they're stopped at once or one is suspended in its save.
- With records, lines are compared with a slow model, also after stopped runs that had other records
  or none. No record's verdict or depth reaches a run that's resumed without it.
- Each result is recorded once, and by the next save, through kills, power cuts, failed writes,
  lines that were cut short and runs that share the file.
- Pasted factors end a resumed run's work on their exponents, wherever it stopped. Their lines are
  left as they were, and get no copy with a CRC.
- A signal stops a run at the end of the slice in hand. It leaves a slow reader whole lines, or else
  a warning. It's also heeded among saved or recorded lines, and those come quickly.
- A run recovers from a wrong square, and from a residue or a count of steps that's damaged in
  memory. On M136279841, it recovers by its third try from digits that floats can't square.
- A finding that's damaged in memory isn't printed or recorded.

Two scripts are too slow for the gate. slow/large_exponents.sh confirms known primes up to M756839,
and takes a few minutes. slow/longest_numbers.sh takes about 15. It measures the error of every size
of transform from 6 million up, compares exact steps up to about 600 million, and takes the third
try on the largest exponent.

## Limits
- Printed lines aren't synced, so a power cut just after a run ends can lose them. A results file is
  synced.
- Another `--factor-bits` starts afresh, with no warning, even if it's the default's value.
- A lock that's held on the results file holds up saves and signals.
- A search for factors crawls beside long tests of later exponents.
- A byte order mark makes the results file's first line damaged.
