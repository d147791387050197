# mersenne

This command hunts for Mersenne primes, the primes of the form 2^p - 1. For each exponent p in a
range, it first searches for a small factor. If it finds none, it runs the Lucas-Lehmer test, whose
p - 2 squarings, or steps, settle whether the number is prime. A test can take weeks, so every step
is checked and progress is saved.

## Testing a range
Build the program with `stet build -o mersenne`, and give it the first and last exponents.

    $ ./mersenne 29 32
    M29 composite factor 233
    M30 composite factor 3
    M31 prime residue 0000000000000000
    M32 composite factor 3

Each exponent gets one line, in order, and M29 stands for 2^29 - 1. The line gives a factor or the
test's residue, which is the low 64 bits of its last value, in hexadecimal. A prime's is 0. A deeper
search may find a factor and spare the test.

    $ ./mersenne 67
    M67 composite residue 677D24EE8AE3B2C2
    $ ./mersenne 67 --factor-bits 28
    M67 composite factor 193707721

| Option | Meaning |
|-|-|
| `--factor-bits N` | Search to a depth of N bits, from 0 to 64. By default it grows with p. |
| `--factor-only` | Search for factors, and test nothing. |
| `--results FILE` | Keep finished work in this file, and use what's already there. |
| `--checkpoints DIR` | Save progress in this folder, which is `checkpoints` by default. |
| `--save-every TIME` | Save this often, such as `30s`. The default is `1m`. |

## Stopping and resuming
Ctrl-C, SIGTERM and SIGHUP save a checkpoint and stop the run. To resume after those or a crash,
give the same range, `--factor-bits` and `--factor-only` again. The run then prints every line,
including the earlier ones. Here `timeout` stops it, and your step will differ.

    $ timeout 3 ./mersenne 216090 216092
    M216090 composite factor 3
    mersenne: saved at M216091, step 82368 of 216089
    $ ./mersenne 216090 216092
    mersenne: resuming at M216091, step 82368 of 216089
    M216090 composite factor 3
    M216091 prime residue 0000000000000000
    M216092 composite factor 3

Lines that begin with `mersenne:` go to standard error. The exit code says how a run ended.

| Code | Meaning |
|-|-|
| 0 | The range is done. |
| 1 | Checks keep failing or memory was damaged, so the machine may be faulty. |
| 2 | The command line is wrong, or a checkpoint or the results file can't be used. |
| 3 | Output was lost, or work couldn't be recorded. Run it again. |

## The results file
A results file keeps finished work for any later run, whatever its range and depth. So you can
search a range, deepen the search, and then test what's left.

    $ ./mersenne 67 --factor-only --results results.txt
    M67 no factor below 2^16
    $ ./mersenne 67 --factor-only --factor-bits 28 --results results.txt
    M67 composite factor 193707721
    $ cat results.txt
    M67 no factor below 2^16 9EF599C4
    M67 composite factor 193707721 712E92EA

A record is a line as it's printed, followed by its CRC-32. A run creates the file if it's missing,
and only appends to it. Several runs may share it, and a resumed run may add or drop `--results`.

- A recorded factor or prime is printed with no more work. The smallest factor wins.
- A search starts at the deepest recorded depth.
- A recorded test isn't repeated, though a composite is still searched as deep as you ask.
- Tests that disagree are reported, and none of them is used until you delete the wrong ones.
- A factor outranks a recorded prime, and the run says that they disagree.
- Blank lines and lines that begin with `#` are ignored. A damaged line is reported, and isn't used.

You can paste in a factor below 2^128 that someone else has found. It's checked to divide its
number, so it needs no CRC.

    $ echo 'M2944999 composite factor 314584703073057080643101377' >> results.txt
    $ ./mersenne 2944999 --results results.txt
    M2944999 composite factor 314584703073057080643101377

To double check a recorded test, run it without the file.

## What's proved and what's only tested
The proofs are about calls that return, on a machine with no faults. They take as given that the
test ends at 0 just for a prime, and that factors have the form 2kp + 1.

**Factors.** Every factor divides its number exactly, and is neither 1 nor the number itself. One
from the search, a checkpoint or a record is checked each time, by a proved check that accepts every
true factor below 2^128. The search tries every prime factor within its depth until it finds one.
It's only tested that its floating-point arithmetic then recognizes the factor, and that a
`no factor below` line gives the depth that was searched.

**The test.** A test gives a verdict only after p - 2 steps, and the verdict is prime just when the
last value is 0. A range that ends below 5,000 is squared in integers, and gets only true verdicts
and residues if it's run from its start with neither `--results` nor `--factor-only`. From 5,000 up,
steps use a floating-point FFT, and are checked but not proved true. It's proved that every step was
taken and passed its check, and that a failed check leaves the last good state as it was. The FFT,
the sums that it supplies for its check, and recovery from damage in memory are only tested.

**Output.** A run that finishes has printed one line for each exponent, in order, and nothing else
on standard output. A run with `--factor-only` never begins a test, and no other run prints
`no factor below`. Reading the command line, spelling the lines, and what a stopped run has printed
are only tested.

**Checkpoints.** These rules are proved:
- A save hands the library's file update only bytes that it has read back and checked, or the bytes
  that the file already had. That they then reach the disk, on time, is only tested.
- Those bytes read back with every exponent where it had got to, if the run has had neither
  `--results` nor `--factor-only`. For any other run, that's checked at every save.
- When two runs' work is compared, what's chosen has each exponent's further search and test.
  Telling which is further, and comparing at every save, are only tested.
- A prime verdict is read from a checkpoint only with a check value that no composite has.
- A run removes its checkpoint only after it has printed every line and synced any results file, and
  never while it holds the steps of an unfinished test of a number with no known factor. It's only
  tested that it has recorded all of its work, and knows of the tests that other runs have saved.

**Records.** These rules are proved for one line or one exponent. Reading the whole file is only
tested, and nothing proves a recorded test or depth true.
- A line is taken for a record only if it's just what the program would write, though a factor may
  lack its CRC. That every good line is taken, and only for a prime exponent, is only tested.
- The smallest factor and the deepest search are kept, in any order, and tests that disagree are
  never used. That tests which agree are kept is only tested.
- An exponent that's begun with a recorded factor or prime needs no work, and one with a recorded
  composite isn't tested again.
- A search skips only the candidates below the recorded depth, and those that a stopped run tried.
- With `--results`, a number isn't printed as prime if the run holds a factor for it. Carrying a
  factor over from a stopped run is only tested.
- The file is only added to, except to take back a failed write. That no more is taken back is only
  tested.

**Checks as it runs.** Each square is checked modulo 2^61 - 1, which random damage passes one time
in 2^61. A test's count of steps is checked too, and so is each result before it's printed or
recorded, and each checkpoint when it's read.

**Whole runs are only tested.** They're compared with a slow model, with Python and with the known
Mersenne primes, also after signals, kills, power cuts and disk failures, and beside other runs.
`.ci/run` runs the proofs and the tests. The two scripts in slow/ try the largest exponents, and
take up to a quarter of an hour.

## Speed
These times are from a four-core Xeon with AVX-512. With only AVX2, a test takes two to three times
as long. A range gives its exponents to different cores, and needs this memory for each that's under
way. `STET_CORES` limits how many cores are used.

| Exponent | Whole test | Memory |
|-|-|-|
| 86,243 | 2 s | 5 MB |
| 1,257,787 | 4 minutes | 6 MB |
| 13,466,917 | about 8 hours | 23 MB |
| 136,279,841 | about 5 weeks | 200 MB |

Saved or recorded lines come at about two million a second. A million records are read in 1 to 2 s,
and take 150 to 250 MB.

## Limits
- Printed lines aren't synced, so a power cut just after a run ends can lose them.
- Another `--factor-bits` starts afresh with no warning, even if it's the default's value.
- A lock that's held on the results file holds up saves and signals.
- A search crawls beside long tests of later exponents.
- A byte order mark makes the results file's first line damaged.
- A run goes on with an exponent that it has begun, even if a factor is pasted in meanwhile. Stop it
  and resume it to use the factor.
- A run keeps about 60 bytes for each exponent, so split a range of hundreds of millions.
- A signal that isn't caught, such as SIGKILL, can cut a line short on a terminal or a socket with
  no warning. A pipe always gets whole lines.
- If the disk fails to sync some records, and the run ends or another appends before they're taken
  back, a later power cut can lose them and the next few. That work then has to be done again.
- Nothing notices a factor that's missed through rounding or damaged memory. The number then gets a
  larger factor, the whole test or a wrong `no factor` line, which is recorded too. Nor is damage
  noticed in the moment between a line's check and its printing.
- The checks on checkpoints and on recorded tests and depths show damage, but not forgery.
