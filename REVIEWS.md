# Reviews

## 2027-01-07, at 3a8be94
One bug, which is about time. No wrong answer or panic was found.

### What was tried
- 20,000 random logs, with every option mixed, against a new model in exact fractions. They had
  arbitrary bit patterns, ties, both zeros, flawed floats and truncated tails. The fit, turnovers,
  spans, every row and the exit code all matched.
- Odd option values and file names, a link, a folder, an empty file, a stalled pipe, a full disk,
  closed input and output, and the program piped into itself.
- Logs of up to 4.4 GB, refits of noisy sweeps, and the gaps that README.md and NOTES.md name.

Below, the curve is `1e-4 (T - 25)^3 - 0.27 (T - 25)` ppm. A sweep follows it from -40 to 85 °C, in
steps of 0.5 °C unless it says otherwise.

### Bug: `--refit` takes minutes on a long, noisy sweep
**Input.** A sweep with evenly spread noise of ±1.7 ppm. Save this as noisy.py, and run
`python3 noisy.py 20000000 > noisy.fcl` and then `fclog --summary --refit noisy.fcl`.

    import random, struct, sys
    n, r, out = int(sys.argv[1]), random.Random(2), sys.stdout.buffer
    out.write(b"FCL1" + struct.pack("<II", 7, 10**7))
    for i in range(n):
        t = -40 + 125 * i / n
        ppm = 1e-4 * (t - 25)**3 - .27 * (t - 25) + r.uniform(-1.7, 1.7)
        out.write(struct.pack("<eeH", ppm, t, 0))

**The right answer** is the same report in seconds. README.md says that sweeps of 20 million records
with noise or hysteresis "have taken up to 40 s". Without `--refit`, this one takes under 1 s. A
throwaway C program that follows README.md's rounds, in 64-bit floats, gets the same number of
samples used in the times below. At 20 million records its coefficients were compared too, and
match to all ten digits.

**What the program did.** It printed nothing for 17 minutes, and then gave the right report.

| Log | Rounds | fclog | The C program |
|-|-|-|-|
| As above, 1 million records | 751 | 35 s | 0.7 s |
| As above, 5 million | 1,410 | 3 min 35 s | 2.3 s |
| As above, 20 million | 2,157 | 17 min 19 s | 6.7 s |
| Hysteresis, 20 million | 321 | 1 min 42 s | 3.9 s |

The last is a sweep up and back down, 0.8 ppm above the curve going up and 0.8 below coming down,
with Gaussian noise of 0.3 ppm. Each time is from one run, with other work on some of the four cores.

### For the owner to decide
Each of these follows the rules as they're written, and exits with 0, but could mislead an engineer.

1. **`--join` seldom joins an S-shaped dip on a fine sweep,** though that's the ticket's first
   example. A sample near the crossing keeps the halves apart (NOTES.md's open question). The test
   was one sine period, 3 °C wide and ±4 ppm, at 200 random places. `--join 2` joined it 155 times
   with steps of 1 °C, 95 with 0.5, 8 with 0.25, and never with 0.1. The ticket's two conditions
   join them all, but SPEC.md forbids a dip to cover such a sample.
2. **A dip on one pass of an up-and-down sweep is missed.** With -5 ppm from 50 to 52 °C on the way
   up only, it says `0 activity dips`, and `0 in dips, 5 elsewhere`.
3. **One stray temperature hides a dip.** Add a reading of 1 ppm at 850 °C to a sweep with that dip,
   and it says `0 activity dips`, with four spans that are too wide. `--range -40:85` leaves it out.
4. **A soak inside a dip hides it, even with `--refit`.** With 600 more readings at 51 °C, the refit
   goes through the dip, leaves out 150 good samples, and says `0 activity dips`. README.md's limits
   of a refit don't name this.
5. **A refit can bend to a dip at the end of a sparse sweep,** as README.md says. It gave no dip, and
   a turnover at 61.5 °C for one that's at 55.
6. **Bytes that aren't samples are kept as samples.** A clean log written twice into one file gets
   two false dips near 0 °C, from its second header. Padding a log to 1,024 records with zero bytes
   adds 773 readings of 0 ppm at 0 °C. That gave two false dips, and a maximum of 0.75 ppm for 5.4.
7. **A log that's cut between two records looks whole.** Cut at 44.5 °C, it loses its dip at 50 °C,
   and only the count of records and `fit from` show the cut.
8. **Noise alone makes dips,** since one sample can be a dip. A sweep of 2,500 records with Gaussian
   noise of 0.35 ppm and no dip got `9 activity dips`.

## 2027-01-07, second review, at 8939ca4
No new bug was found. The slow refit above is still open: such a sweep took 4 s at 100,000 records,
and 17 s at a million.

### What was tried
- 4,000 random logs of up to 1,500 records, each against a changed copy: negated, with every record
  twice, without `--join`, and cut down by hand in place of `--range`. The half that were sweeps
  were shuffled too. All agreed as they should.
- 2,400 refits of sweeps with one known dip, over four ranges and five step sizes. Also
  rounded dips, glitches, a jump in frequency, dropouts, a warm-up and lost bytes.
- A log that grows while it's read, or is replaced or emptied during the listing. Named and
  nonblocking pipes, a limit on the output's size, and signals while reading, refitting and printing.
- Repeated and bundled options, two logs at once, and the smallest and largest thresholds.
- Memory on 20 million records, from a file and from a pipe. It's 7 bytes each, as README.md says.

### For the owner to decide
These follow the rules too, and exit with 0 unless they say otherwise. The curve, the sweep and the
numbering carry on from the review above.

9. **A dip that stops the counter isn't flagged.** If the crystal stops from 50 to 53 °C and the
   counter logs NaN there, it says `0 activity dips`. Only `7 rejected` hints at it, and the summary
   doesn't say that those are together. With NaN all the way from 0 to 60 °C, it still says
   `fit from -40 to 85 C` and `0 activity dips`.
10. **A deeper dip can lower the count,** since the width is measured at the threshold. With
    `--refit`, a dip of `-3 exp(-((T - 50) / 2)^2)` ppm is `1 activity dip`. The same shape at -10 ppm
    is `0 activity dips`, and is listed as too wide. A screen that goes by the count passes the
    worse crystal.
11. **A refit can bend to a dip at the end of a dense sweep too,** if the sweep is short. README.md
    only names sparse ones. From 0 to 70 °C in steps of 1, with -5 ppm from 65 °C up, it puts the
    turnover at 76.27 °C for one that's at 55, and gives the dip's peak as -2.03 ppm. From 0 to 50 °C
    in steps of 0.1, with -5 ppm from 46 °C up, it leaves out 67 good samples, and gives the peak as
    -1.69 ppm. A model of the rounds in exact fractions uses as many samples in both.
12. **A warm-up makes a false dip far from it, even with `--refit`.** Put 3,000 readings at 25 °C
    before a clean sweep, with reading i at `3 exp(-i / 2000)` ppm. It reports a dip from 81.5 to
    85 °C, and a minimum of -3.93 ppm for -5.4. `--range` can't leave out readings in mid-sweep.
13. **A good crystal's header can hide a bad crystal's dip.** Put a clean log and then one with -5 ppm
    from 50 to 52 °C into one file. Only the first serial number is shown, and the real dip is just
    `5 elsewhere`. The two dips that it flags are the second header's bytes, as in 6.
14. **Bytes that are lost in mid-log are reported as a truncated tail.** With the byte at offset 900
    gone, every later record is misread. It exits with 1, but names only offset 1512, so the report
    looks good up to there. It says `0 activity dips` for a log that has one at 50 °C.
15. **The whole file is read before its header is checked.** A 4 GiB file that isn't a log took 4 GiB
    of memory before it was refused, with exit 2.
