# Notes

## Open questions
- **What is in the header?** SPEC.md says only that it's short. The layout in README.md, its byte
  order and the choice of IEEE 754 binary16 are ours. It has no record count, so a log that was cut
  exactly between two records looks whole. And if two logs are joined, the second header is read as
  two records, which can be flagged as dips. A count in the header would show both.
- **Does a rejected sample split a dip?** We say no. It's thrown out before dips are looked for, so
  no dip counts it, and the kept samples on either side of it belong to one dip. Its temperatures
  may therefore take in rejected samples, as in README.md's example. If SPEC.md's "covers only kept
  samples" forbids that, a dip would have to end at each one.
- **What if the samples at one temperature disagree?** A dip is a span of temperatures, and may cover
  only samples past the threshold. So one sample within the threshold keeps its temperature out of
  every dip, wherever it is in the log. The others are still marked and counted. A log that sweeps
  up and back down, with a dip on one pass only, shows such samples and may show no dip. The
  alternative is to search each pass by itself.
- **How large and how narrow is a dip?** SPEC.md gives no numbers. The defaults, more than 1 ppm on
  either side of the curve and at most 5 °C wide, are ours.
- **Should a dip need several samples?** We say no. On a dense, noisy sweep, one noisy sample can
  then be a dip, and the ragged edge of a span that's too wide can be several. The alternative is a
  least count or width.
- **Should a dip be left out of the fit?** We say no: the fit is plain least squares over every kept
  sample, so it doesn't depend on the threshold. A dip then shifts the turnovers a little, and a deep
  one can pull the curve far enough that other spans are reported. A 40 ppm dip at 50 °C adds a dip
  at each end of a sweep from -40 to 85 °C. The alternative is to fit again without the dips.
- **Should an impossible reading be left out of the fit?** SPEC.md keeps every normal float, so we
  fit them all. One record at 6,400 °C among 250 good ones ruins the turnovers and hides a 4 ppm dip.
  The report then has 0 dips, a large rms and wide spans, and the exit code is 0. The alternative is
  an option for the range of temperatures to fit.

## Rules that must always hold
1. A sample is thrown out exactly when one of its two floats has an all-ones exponent or is subnormal.
2. A kept sample's value is exactly the number that its bits name.
3. Record i is read from, and reported at, the header's size plus six times i.
4. A truncated tail is reported, and never decoded.
5. A flagged dip covers only kept samples whose residual exceeds the threshold.
6. No narrow span of such samples goes unflagged.
7. The curve is the least-squares cubic through the kept samples, and nothing else moves it.
8. Rounding in the fit decides nothing: not a tie, a turnover or which side of the threshold a
   sample is on.

## Other rules that a user would notice
- A span ends where the residual changes sign, so an S-shaped dip is flagged as two. A temperature
  with samples past the threshold on both sides takes the side of its largest residual, or of
  the first in the log if they tie.
- Of a span's samples that tie for its peak, the coldest is named, and then the first in the log.
- A single sample can be a dip, of width 0, and so can a narrow span at either end of the sweep.
- A span's width runs from its coldest sample to its hottest, however far apart the samples are.
- Residuals and the threshold are compared as 64-bit floats, so two that agree to about 16 digits
  count as equal.
- Both zeros are kept, and are one temperature.
- Every turnover of the curve is reported, however shallow it is or far from the sweep. One that's at
  the coldest or the hottest sample is inside the sweep.
