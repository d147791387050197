# Reviews

## 2027-01-07, at 48943b3
One bug was found, and it costs time. No line was wrong, unless a record was forged. Times are from
four cores.

### Bug: resuming a wide, shallow search takes nearly as long as doing it, and signals wait
    mersenne 4000000000 4020000000 --factor-only --factor-bits 40 > out

Stop it with SIGTERM after 170 s. It has printed 16 million lines, and saves a checkpoint of 11 MB.
Give the same command again, and send SIGTERM after 5 s.

- **Right:** it reads the checkpoint and prints the earlier lines within seconds, since that work is
  saved. The signal stops it at once: README.md says "at the end of the slice in hand", and NOTES.md
  puts a slice at about 20 ms.
- **Seen:** it ended after 149 s, which is 144 s after the signal. By then it had only got back to
  where it had stopped (`resuming after M4015986683`, `saved after M4015986683`). So the checkpoint
  saved an eighth of the time, and each resume pays again.

A results file saves as little. With `--results r.txt` the range took 220 s on a busy machine. Run
again with every line already recorded, it took 198 s, though its 903,901 records are read in 1.7 s.
README.md says that a recorded factor is reported with no more work, and rule 7 that recorded work
is never done again. Smaller exponents show it too. At 40 bits, 999000000 to 1000000000 takes 7.8 s
and then 6.2 s. At 32 bits, 2 to 30000000 takes 71 s and then 40 s.

### For the owner to decide
Each of these was seen, and could hurt a user. All follow from README.md or NOTES.md as they stand.

1. **Looking up a record throws away a stopped double check.** Record M216091's test in r.txt. Run
   `216091 --factor-bits 0` without the file, to check it, and stop that at step 130,845. The same
   command with `--results r.txt` prints the record and removes the checkpoint, with no warning. The
   double check then starts from step 0. On a long number that's weeks. Should an unfinished test be
   kept, unless there's a factor?
2. **A recorded prime outranks a factor that the run holds.** Stop `23 30000` after it has printed
   `M23 composite factor 47`. Resume it with a file that has the false record
   `M23 prime residue 0000000000000000 DD6569F2`. It prints M23 as prime, and adds the factor to the
   file, with no warning. Nor is there one when a file has both a prime and a factor, though the
   factor then wins. Should a checked factor always win, and the conflict be reported?
3. **A verdict can be lost to a power cut.** Without `--results`, a run that prints to a file
   removes its checkpoints and syncs their folder, but never syncs that file. The calls were traced,
   but no power was cut. Should it sync its output first?
4. **Two runs of one range can set each other back.** Suspend `216091 --factor-bits 0` early, and
   take a second run to step 114,543. Then hang up on the first, as closing its terminal does. Its
   save replaces both files, and the next run resumes at step 11,154. Should the later work be kept?
5. **Another `--factor-bits` starts a test afresh, with no warning.** That's so even if it's the
   default's value: `216091 --factor-bits 44` ignores the checkpoint of `216091`, though it's kept.
6. **A factor that's pasted for the exponent in hand goes unmentioned.** The run reads it at the
   next save, and goes on testing. Should it at least say that a restart would end the test?
7. **A failed sync can look mended.** With the sync and the cut both made to fail, the run exits
   with 3 and says to run it again. The next run exits with 0 and removes the checkpoint, without
   writing those records again. This is the loss that README.md describes.
8. **A held lock holds up the checkpoint too.** While another program has the results file locked,
   a run waits at its next save, says nothing, and neither saves nor heeds SIGTERM.

### What else was tried
- Every residue up to exponent 22,000 matches GMP's. So do M310019's and M310021's, after 26 kills
  and signals on changing numbers of cores. No check failed in short runs of 250 exponents up to 33
  million. M4294967291 saves and resumes.
- The search matches a plain one in C on 6,340 prime exponents, at 34 to 62 bits. 222 of their
  factors are above 2^48, and none was missed.
- About 7,000 runs match a model in Python, and 768 of those were resumed. They had random signals,
  kills, cores and options, and files with pasted, repeated, disputed and damaged records.
- A results file was replaced, edited in place, cut short, emptied and deleted during a run, had
  9,350 factors appended meanwhile, was reached through links, and took the run's own output. None
  of the run's records was lost.
- Also: odd command lines, pasted lines that are nearly right, checkpoints that were cut short or
  missing, full and closed output, and `nohup`.

## 2027-01-07, at 5060753
This review looked where the one above didn't. The code is the same, so that one's bug and questions
still stand. One small bug was found. No run that finished gave a false line.

### Bug: a signal can cut the last line short, so that it shows a false factor
    timeout 2 mersenne 111000 211000 --factor-only --factor-bits 32 | (sleep 6; tail -n 1)

That's on four cores. The reader is slow, but it keeps the pipe open and reads all that it's given.

- **Right:** the output ends with a whole line, such as `M115579 composite factor 2199023255551`.
  SPEC.md and rule 1 say that every reported factor divides its number. If a line can't be finished,
  the run should at least say that output was lost, as it does when a file fills up.
- **Seen:** the output ends with `M115579 composite factor 21990`, which doesn't divide. Only the
  missing line ending shows the cut. Standard error has just `saved after M119191`, and the run ends
  by the signal, like any other that's stopped.

Of 300 such ranges, four ended on a false factor, and one on `no factor below 2^3` in place of 2^32.
Most of the rest end on a fragment that's plainly cut. Lines were also cut by Ctrl-C with `| less`,
with a script that reads 500 lines a second, and in a run that tests (`2 30000`). The checkpoint is
good, and the resumed run prints every line in full.

### For the owner to decide
1. **A search crawls while long tests run beside it.** `136281679 --factor-only` takes 24 s. Now
   record the next exponents' searches, by `136281680 136281800 --factor-only --results r.txt`, and
   run `136281679 136281800 --results r.txt`. After a minute that same search has done 1.2%, so it
   would take about 80 minutes, and every line waits for it. No work is wasted, since the cores are
   on the later tests. Should a search that holds up the output go first?

### What else was tried
- About 3,400 runs of the built program had bits flipped in their memory. With one flip, 456 of
  1,795 failed a check and recovered, 13 crashed, and none printed a wrong line. With up to 16, one
  gave M4336 its true residue in place of the factor 3. Each that stopped was right when run again.
- Whole tests match GMP's, and fail no check, on the largest prime exponent of each size of digit
  and transform from 22,000 to 205,000. So do those of a build without AVX-512.
- From 2^62 to 2^64, the search matches a plain one in C on 90 exponents just below 2^32. Six have a
  factor there.
- Both scripts in slow/ pass. The worst rounding error was 0.31, and a wrong digit needs 0.5.
- On a real terminal, a run saves on Ctrl-C and when the terminal is closed, also after Ctrl-S and
  through `| tee`.
- Four tests of exponents near a billion save and resume together, in 5.5 GB. Memory is as README.md
  says on M136279841, with and without `--results`, and on a range of ten million exponents.
- 24 runs of overlapping ranges shared a results file, saving every millisecond, and recorded each
  result once. A mistyped factor was mended in place during a run, with another appended, and both
  were used.
- Also: checkpoint folders that are links, files or oddly named, closed standard error, an output
  file that fills up, a line of 20 MB, and a byte order mark, which makes line 1 count as damaged.

Not tried: a real power cut, a processor without AVX2, and a checkpoint of more than 500 MB.
