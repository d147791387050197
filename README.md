# mersenne

Tests whether 2^p - 1 is prime, for each exponent p in a range. It tries small factors of the form
2kp + 1, and gives the survivors the Lucas-Lehmer test. Every squaring is checked against its
remainder modulo 2^61 - 1, and a long run saves its progress.

Build it with `stet build -o mersenne`.

    $ ./mersenne 29 32
    M29 composite factor 233
    M30 composite factor 3
    M31 prime residue 0000000000000000
    M32 composite factor 3
    $ ./mersenne 67
    M67 composite residue 677D24EE8AE3B2C2
    $ ./mersenne 67 --factor-bits 28
    M67 composite factor 193707721

A residue is the low 64 bits of the test's last value, in hexadecimal.

| Option | Meaning |
|-|-|
| `--factor-bits N` | Try factors below 2^N, where N is 0 to 64. By default N grows with the exponent |
| `--checkpoints DIR` | The folder for saved progress, which is `checkpoints` by default |
| `--save-every TIME` | How often to save, such as `30s`. The default is `1m` |

Ctrl-C, SIGTERM and SIGHUP save the run and stop it. To resume after those or a crash, give the same
range and `--factor-bits` again. A resumed run prints every line, including the earlier ones.

It exits with 0 when the range is done, 1 if checks keep failing, 2 for a wrong command line or a
checkpoint that can't be read, and 3 if output was lost.

## Speed
Squares are computed by a vectorized floating-point FFT, and reduced by a shift and an addition. A
range runs one exponent on each core, and `STET_CORES` limits how many are used. These times are
from a four-core Xeon with AVX-512. With only AVX2, squaring takes up to twice as long.

| Exponent | One step | Whole test | Memory |
|-|-|-|-|
| 86,243 | 37 µs | 3 s | |
| 216,091 | 91 µs | 20 s | |
| 1,257,787 | 0.7 ms | about 15 minutes | 5 MB |
| 136,279,841 | 0.15 s | about 8 months | 340 MB |

## What's proved
- Every factor divides its number exactly, and is neither 1 nor the number itself. The factors that
  the fast search finds, or that a checkpoint holds, meet this by passing a proved check each time.
  That check accepts every true factor. Finding factors and printing them are only tested.
- A composite exponent always yields a factor.
- A test gives a verdict only once it has counted p - 2 steps, and the verdict is prime just when the
  residue is 0. Working on an exponent reaches a verdict in no other way. That the counted steps were
  really taken is only tested, as is carrying a verdict through a checkpoint and on to the output.
- A batch of steps that fails its check leaves the test's state just as it was.

## What's checked as it runs
- Each square and its reduction, modulo 2^61 - 1. Random damage passes one time in 2^61.
- Each checkpoint, both before it's written and when it's read: its CRC-32, its factors and the
  remainders of its unfinished residues.

## What's only tested
- The FFT, the reduction, the remainders and the factor search are compared with plain arithmetic.
  Whole runs are compared with a slow model, with Python and with the known Mersenne primes.
- A resumed run prints what an uninterrupted one does, after signals, kills, power cuts, disk
  failures and damaged checkpoints, and beside a second run.
- A run recovers from a wrong square or a residue that's damaged in memory.

slow/large_exponents.sh confirms known primes up to M756839, and takes several minutes.
