# mersenne

Tests whether 2^p - 1 is prime, for each exponent p in a range. It tries small factors of the form
2kp + 1, and gives the survivors the Lucas-Lehmer test. Every squaring is checked against its
remainder modulo 2^61 - 1, and a long run saves its progress.

Build it with `stet build -o mersenne`.

    $ ./mersenne 29 32
    M29 composite factor 233
    M30 composite factor 3
    M31 prime residue 0000000000000000
    M32 composite factor 3
    $ ./mersenne 67
    M67 composite residue 677D24EE8AE3B2C2
    $ ./mersenne 67 --factor-bits 28
    M67 composite factor 193707721

A residue is the low 64 bits of the test's last value, in hexadecimal.

| Option | Meaning |
|-|-|
| `--factor-bits N` | Try factors below 2^N, where N is 0 to 64. By default N grows with the exponent |
| `--checkpoints DIR` | The folder for saved progress, which is `checkpoints` by default |
| `--save-every TIME` | How often to save, such as `30s`. The default is `1m` |

Ctrl-C, SIGTERM and SIGHUP save the run and stop it. To resume after those or a crash, give the same
range and `--factor-bits` again. A resumed run prints every line, including the earlier ones.

It exits with 0 when the range is done, 1 if checks keep failing, 2 for a wrong command line or a
checkpoint that can't be read, and 3 if output was lost.

## Speed
Squares are computed by a vectorized floating-point FFT, and reduced by a shift and an addition.
Exponents below 5,000 are squared in integers. Candidate factors are sieved, and then tried 64 at a
time.

A range gives its exponents to different cores. Cores also share one exponent's search for factors,
and its steps if it's above about 300,000. `STET_CORES` limits how many are used.

These times are from a four-core Xeon with AVX-512. With only AVX2, squaring takes two to three
times as long.

| Exponent | One step | Whole test | Memory |
|-|-|-|-|
| 86,243 | 22 µs | 2 s | 5 MB |
| 216,091 | 70 µs | 15 s | 5 MB |
| 1,257,787 | 0.2 ms | 4 minutes | 6 MB |
| 13,466,917 | 2 ms | about 8 hours | 23 MB |
| 136,279,841 | 24 ms | about 5 weeks | 180 to 200 MB |

The range from 100,000 to 100,400 takes 9 s. The search for factors of M136279841 covers about 2.5
billion values of k in a second.

## What's proved
- Every factor divides its number exactly, and is neither 1 nor the number itself. The factors that
  the fast search finds, or that a checkpoint holds, meet this by passing a proved check each time.
  That check accepts every true factor. Finding factors and printing them are only tested.
- A composite exponent always yields a factor.
- A test gives a verdict only once it has counted p - 2 steps, and the verdict is prime just when the
  residue is 0. Working on an exponent reaches a verdict in no other way. That the counted steps were
  really taken is only tested, as is carrying a verdict through a checkpoint and on to the output.
- A batch of steps that fails its check leaves the test's state just as it was. Keeping a spare copy
  of that state is only tested.

## What's checked as it runs
- Each square and its reduction, modulo 2^61 - 1. Random damage passes one time in 2^61. The same
  check covers turning a residue into the FFT's digits and back.
- Each checkpoint, both before it's written and when it's read: its CRC-32, its factors and the
  remainders of its unfinished residues.

## What's only tested
- The FFT, the reduction, the remainders and the factor search are compared with plain arithmetic.
  Whole runs are compared with a slow model, with Python and with the known Mersenne primes.
- Steps that are shared among cores pass their checks.
- A resumed run prints what an uninterrupted one does, after signals, kills, power cuts, disk
  failures and damaged checkpoints, and beside a second run.
- A run recovers from a wrong square or a residue that's damaged in memory.

slow/large_exponents.sh confirms known primes up to M756839, and takes a few minutes.
