# fclog

fclog is for a lab that screens quartz crystals. An oven sweeps a crystal from cold to hot, while a
frequency counter logs the temperature and the crystal's deviation, which is how far it is from its
nominal frequency, in parts per million (ppm). fclog reads that log, throws out the samples that
can't be used, fits a cubic curve to the rest, and flags activity dips.

Its report uses these terms:
- A **residual** is a sample's measured deviation less the curve's.
- An **activity dip** is a narrow span of temperature in which the crystal leaves its curve, on
  either side. It's a fault that can put an oscillator off frequency. fclog flags a span as a dip if
  every kept sample's residual there is past a threshold, and the span is no wider than a limit.
- A **turnover** is a temperature at which the curve has a maximum or a minimum, so the frequency
  hardly changes near it. An AT-cut crystal, which is the usual kind, normally has two.

Read [Limits](#limits) before you pass or fail a crystal by its count of dips. The rules for decoding
a log and flagging dips are [proved](#whats-proved), and the curve is [only tested](#whats-only-tested).

## Running it
Build the program with `stet build -o tmp/fclog`, and give it a log:

    $ tmp/fclog --summary samples/crystal-1042.fcl
    crystal 1042, nominal 10000000 Hz
    251 records: 249 kept, 2 rejected

    fit from -40 to 85 C: ppm = a0 + a1 x + a2 x^2 + a3 x^3, with x = T - 25
      a0 =  2.035581498e-01
      a1 = -2.730211574e-01
      a2 = -2.773128020e-04
      a3 =  1.011487186e-04
    turnover at -4.10 C: maximum of 5.4211 ppm
    turnover at 55.92 C: minimum of -5.5133 ppm
    residuals: rms 0.2961 ppm, largest -3.0665 ppm at offset 1098

    1 activity dip (past 1 ppm, at most 5 C wide)
      dip 1: 50 to 52 C, 4 samples, peak -3.0665 ppm at offset 1098
    samples past the threshold: 4 in dips, 0 elsewhere

This crystal has one dip, from 50 to 52 °C. Without `--summary`, the report goes on to give a row for
each record. These are the rows around the dip:

    $ tmp/fclog samples/crystal-1042.fcl | grep -E 'status|^ +(1086|109.|11[01].|1122) '
      offset  temperature_C        deviation_ppm        flags residual_ppm  status
        1086      49.5                 -5.0234375       00b3        0.1410  kept
        1092      50                   -6.625           00b4       -1.4102  kept dip 1
        1098      50.5                 -8.328125        00b5       -3.0665  kept dip 1
        1104      51               nan:7e00             00b6             -  rejected
        1110      51.5                 -8.1328125       00b7       -2.7889  kept dip 1
        1116      52                   -6.58984375      00b8       -1.2106  kept dip 1
        1122      52.5                 -5.29296875      00b9        0.1177  kept

A record is rejected if either of its floats is NaN, infinite or subnormal. `kept over` marks a sample
that's past the threshold but in no dip. Temperatures and deviations are printed with all their
digits. The fit is worked out exactly, and only its results are rounded, to 64-bit floats. It needs
kept samples at four or more temperatures.

| Option | What it does |
|-|-|
| `-t`, `--threshold PPM` | Sets how far from the curve, on either side, a dip's samples have to be. The default is 1. |
| `-w`, `--max-width DEGREES` | Sets the widest span of temperature that counts as a dip. The default is 5. |
| `--join DEGREES` | Reports dips that are at most this far apart as one. |
| `--range LOW:HIGH` | Uses only the kept samples from LOW to HIGH °C, both included, as in `--range -40:85`. |
| `--refit` | Fits the curve again, without the samples that are past the threshold from it. |
| `-s`, `--summary` | Leaves out the line for each record. |

Give `-` as the log to read standard input. Whatever doesn't start with `FCL1` is refused without
reading the rest.

The exit code is 0 for a whole report, with or without dips. It's 1 if the report was printed but the
log has a second header, a truncated tail or no fit, 2 for a wrong option or a file that can't be
read as a log, and 3 if output was lost. A closed pipe, as after `| head`, ends it quietly with 141.

## Signs of a bad log
These lines follow the count of records. They don't depend on any option, and appear even with no fit.

    dropout: 7 rejected records from offset 1092, after 49.5 C, before 53.5 C
    second header: crystal 8 at offset 1518, so this report mixes logs

A dropout is a whole run of two or more rejected records, as when a crystal stops. Each gets a line,
in the log's order, with the temperatures of the records just before and after it, where there are
any.

A second header is any two whole records in a row that start with `FCL1` and end with the log's own
nominal frequency. Only the first is named, and the exit code is 1. Its bytes are still decoded as
records, so the curve and the dips can't be trusted.

## Fitting the crystal's own curve
By default the curve goes through every kept sample, so dips and stray readings pull it. These two
options leave them out, alone or together. Neither changes which samples are kept or rejected.

    $ tmp/fclog --summary --range -20:70 --refit samples/crystal-1042.fcl
    crystal 1042, nominal 10000000 Hz
    251 records: 249 kept, 2 rejected
    range -20 to 70 C: 69 kept samples outside

    fit from -20 to 70 C: ppm = a0 + a1 x + a2 x^2 + a3 x^3, with x = T - 25
      a0 =  2.673749959e-01
      a1 = -2.697351474e-01
      a2 = -3.018395847e-04
      a3 =  1.000751159e-04
    turnover at -3.99 C: maximum of 5.3951 ppm
    turnover at 56.00 C: minimum of -5.4031 ppm
    residuals: rms 0.0302 ppm, largest -0.1056 ppm at offset 504
    refit: 176 samples used, 4 left out

    1 activity dip (past 1 ppm, at most 5 C wide)
      dip 1: 50 to 52 C, 4 samples, peak -3.1804 ppm at offset 1098
    samples past the threshold: 4 in dips, 0 elsewhere

With `--range`, the fit, the residuals and the spans are those of the samples in range alone, so a
span that the range cuts is judged by the part inside. A sample outside is listed as `kept outside`,
with no residual.

`--refit` starts from the plain fit, with a cut that's the threshold, doubled until no residual
exceeds it. Each round halves the cut, though never below the threshold, and fits the samples that
are within it, including any that were left out before. It stops when the cut is the threshold and
the samples no longer change. Every sample in range then gets its residual from the last curve, but
`fit from`, `outside the sweep` and the `residuals:` line go by the used samples only. If a round
takes fewer than half of the samples in range, or fewer than four temperatures, the report says
`no fit: too few samples lie near one curve`, and the exit code is 1.

## Joining the pieces of one dip
A span ends where the residual changes sign, so an S-shaped or ragged dip comes out in pieces:

    $ tmp/fclog --summary --refit samples/crystal-7.fcl | tail -n 4
    2 activity dips (past 1 ppm, at most 5 C wide)
      dip 1: 49 to 49.5 C, 2 samples, peak 4.0803 ppm at offset 60
      dip 2: 50.5 to 51 C, 2 samples, peak -5.0785 ppm at offset 72
    samples past the threshold: 4 in dips, 0 elsewhere

`--join` reports those as one:

    $ tmp/fclog --summary --refit --join 1 samples/crystal-7.fcl | tail -n 3
    1 activity dip (past 1 ppm, at most 5 C wide, joined within 1 C)
      dip 1: 49 to 51 C, 4 samples, peak -5.0785 ppm at offset 72
    samples past the threshold: 4 in dips, 0 elsewhere

From cold to hot, a dip joins the one before it, which may be joined already, if it starts at most
DEGREES above that one's end and the two together are no wider than the width limit. Their sides of
the curve don't matter. A span that's too wide is never joined, and a kept sample between two dips
keeps them apart, however near they are. A joined dip has one number, in its rows too. Its count is
the total of its pieces, and its peak is the farthest of theirs from the curve, or the colder if they
tie. The option works with `--range` and `--refit`.

## Limits
In each of these cases the program follows its rules, but its report can mislead you.

### The count of dips
- **One sample can be a dip,** so noise alone can make dips.
- **A deeper dip can lower the count.** Width is measured at the threshold, so a deeper dip of the
  same shape can be too wide. It's then listed as `too wide for a dip`, and isn't counted as one.
- **A dip on only one pass of an up-and-down sweep can be missed,** since one sample within the
  threshold keeps its temperature out of every span.
- **A dropout isn't a dip, and changes no exit code,** so a screen has to look for its line.
- **`--join` seldom joins anything on a sweep with steps finer than about 0.5 °C.** Such a sweep
  nearly always has a sample just where an S-shaped dip crosses the curve. That sample is within the
  threshold, so no dip may cover it, and the dip is still reported as two.

### The curve
- **Every sample weighs the same,** so a long soak at one temperature, or a long warm-up, pulls the
  curve. That can hide a dip or make a false one, even with `--refit`.
- **A far stray temperature needs `--range`.** The curve passes close to a lone reading at 850 °C,
  which can hide a dip. A refit uses that reading and leaves out good samples. It may then give up,
  or report a wrong curve.
- **A refit can't always tell a dip from the curve.** At the end of a sweep that's sparse, or short
  however dense it is, the curve can bend to meet a dip, and the report gives no warning. With a
  sample every 20 °C from -40 to 80 °C, a 5 ppm dip at the last one isn't flagged, and moves a
  turnover by 6 °C. With one every degree from 0 to 70 °C, and 5 ppm low from 65 °C up, a turnover
  that's really at 55 °C is put at 76.27 °C.

### Damaged logs
- **Zero padding is read as samples** of 0 ppm at 0 °C, which pull the curve as any others do.
- **A byte that's lost in mid-log shows only as a truncated tail,** and garbles every later record.
- **A log that's cut between two records looks whole,** since the header has no count of records.
- **A second log isn't always noticed.** It's missed if it has another nominal frequency, or starts
  in mid-record, as it does after a log with a truncated tail.
- **A good log can look damaged at 0 °C.** A temperature within 0.00006 °C of 0 is subnormal, unless
  it's 0 itself. So a sweep of millions of records can have a dropout or two there, with no fault in
  the crystal.

### Time and memory
A log is held in memory, at about 7 bytes a record. On one core, a summary takes about 15 ns a record,
and the full listing about 75 ns. The fit adds about 0.1 µs for each different temperature of a usual
sweep.

A refit also keeps a sorted copy of the deviations, at about 4 bytes a record. **Noise makes it
slower.** If many samples are near the threshold, it can need thousands of rounds. Each takes about
3 ms on a dense sweep, however long the log is. These times were measured with `--summary --refit` on
one core, for sweeps from -40 to 85 °C:

| Sweep | Records | Time |
|-|-|-|
| A 40 ppm dip, with little noise | 20 million | 1.2 s |
| Up and back down, 0.8 ppm high and then 0.8 low, with Gaussian noise of 0.3 | 20 million | 2 s |
| Evenly spread noise of ±1.7 ppm | 1 million | 1.5 s |
| The same | 5 million | 3.7 s |
| The same | 20 million | 7.5 s |

The number of rounds depends on how the noise falls. Thirteen other draws of the last sweep took from
6 to 14 s, except for one that took 23 s.

## The log
Numbers are little-endian, and floats are IEEE 754 binary16.

| Offset | Bytes | |
|-|-|-|
| 0 | 4 | `FCL1` |
| 4 | 4 | The crystal's serial number |
| 8 | 4 | Its nominal frequency in Hz |
| 12 + 6i | 2 | Record i's deviation in ppm, a float |
| 14 + 6i | 2 | Its temperature in °C, a float |
| 16 + 6i | 2 | Its flags, which are shown and otherwise ignored |

## What's proved
The compiler proves these rules for every input, and `stet prove` checks them again. A span is a dip,
joined or not, or a stretch that's listed as too wide for one.

### The log
- A file is decoded exactly when it has a whole header that starts with `FCL1`, and decoding never
  crashes. The serial number and the frequency are those in the header.
- A sample is rejected exactly when either float has an all-ones exponent or is subnormal. The
  classifier that takes four records at a time gives the same answers as the plain loop.
- Record i is the six bytes at offset 12 + 6i. Any bytes left over are the tail, and are in no record.
- A kept sample's value is exactly the number that its bits name, and temperatures are put in the
  order of those numbers.
- Every rejected record that's next to another is in exactly one dropout, and no other record is in
  any. A dropout is a whole run. Printing a line for each is only tested.
- A second header is found exactly when there is one. It's the first, with its own offset and serial
  number, and the program then never exits with 0.

### The samples that are used
- The samples in range are exactly the kept ones from LOW to HIGH, or all the kept ones if there's no
  `--range`. The count of those outside is right.
- Neither `--range` nor `--refit` changes which samples are kept, or their values or offsets.
- The plain fit uses every sample in range, and no other.
- Each round of a refit takes from its sorted samples just those that reading the log would.
- If a refit gives a curve, it uses exactly the samples in range that are within the threshold of
  that curve, and those are at least half. Its counts of samples used and left out are right.

### Spans
- A dip covers only kept samples that are past the threshold. Every span starts and ends at a sample
  in range, and all such samples inside it are past the threshold.
- If all the kept samples at a temperature in range are past the threshold, it's in exactly one span.
  If even one isn't, it's in none.
- A span is a dip exactly when it's no wider than the limit.
- Without `--join`, a span stays on one side of the curve, going by the largest residual at each
  temperature. Two spans on the same side are separate only if a sample between them is within the
  threshold or on the other side.
- A span's count is the number of its samples, and its peak is one that's farthest from the curve.
  The total of samples in range that are past the threshold is right.

### Joining
These compare two reports with the same log, curve and limits.
- Every dip that's found without `--join` is a piece of exactly one that's found with it. The spans
  that are too wide, and the count of samples past the threshold, stay the same.
- A joined dip starts and ends with a piece, and each of its pieces is at most DEGREES above the one
  before.
- A dip takes in the next piece whenever that's near enough and the two are narrow enough, unless a
  sample in range lies between them.

### The row for a record
- It starts with that record's offset, temperature and deviation. Turning each float into text is
  only tested.
- It ends with `rejected` exactly when the sample is, and with `kept outside` exactly when it's kept
  and outside the range. Of the rest, `kept dip N` marks just the samples inside the Nth dip, and
  `kept over` the others that are past the threshold.

### Where the proofs stop
- **The curve itself is only tested.** The proofs say which samples it's fitted to, and what follows
  from their residuals. They don't cover solving for the cubic, or working out its height at a
  temperature. A residual is the exact deviation less that height, rounded to a 64-bit float.
- Each step is proved by itself. Reading the options, passing results from one step to the next,
  printing every row, and writing the summary are only tested. The exception is a second header,
  which is followed from the bytes that were read to the exit code.
- Only decoding is proved never to crash. The other rules hold whenever a step finishes, and nothing
  is proved about how long that takes.

## What's only tested
These are checked on many logs, but not on every one. `stet test --scripts` runs the tests.
- A kept value is printed exactly. This is tested on every finite bit pattern.
- The fit, the turnovers and the residuals match cases that were worked by hand, and a fit in exact
  fractions. That includes crowded temperatures, stray records and soaks of millions of samples.
- The quick way to work out the curve's height gives the same bits as the one in big integers.
- A refit follows the rounds above, ends, and gives up only when a model in exact fractions does. Its
  residuals match the model's, even where the curve is huge.
- `--range` and `--join` are read rightly, and the summary's `fit from` and `residuals:` go by the
  used samples.
- `--join` moves no curve or residual, and changes nothing in a report with no fit.
- A sample whose exact residual is just the threshold isn't marked, and one that's past it by a part
  in 10^15 is.
- When several samples tie, the peak and the side are those that NOTES.md gives, on flat and bent
  curves.
- The summary's text, a row's flags and residual, and the other exit codes are right, on logs of up
  to 20 million records.
- The wrong file is refused at its first wrong byte, and takes little memory. A long log takes about
  the memory that's given above.
- A noisy refit takes seconds. `slow/refits.py` times the longest ones, and is run by hand.
