# Notes

## Open questions
- **What is in the header?** SPEC.md says only that it's short. The layout in README.md, its byte
  order and the choice of IEEE 754 binary16 are ours. It has no record count, so a log that was cut
  exactly between two records looks whole.
- **Does a rejected sample split a dip?** We say no. It's thrown out before dips are looked for, so
  no dip counts it, and the kept samples on either side of it belong to one dip.
- **What if the samples at one temperature disagree?** A dip is a span of temperatures, and may cover
  only samples past the threshold. So one sample within the threshold keeps its temperature out of
  every dip, wherever it is in the log. The others are still marked and counted. A log that sweeps
  up and back down, with a dip on one pass only, shows such samples and may show no dip.
- **How large and how narrow is a dip?** SPEC.md gives no numbers. The defaults, more than 1 ppm on
  either side of the curve and at most 5 °C wide, are ours.
- **What if a residual is too close to the threshold to tell?** The fit is made in floats, so one
  that's exactly the threshold can come out a little past it. SPEC.md forbids flagging that, so we
  take a residual as past only if it's past by more than the fit's own error. One that's past by
  less than 1e-10 of the log's largest deviation may therefore count as within.
- **Should a dip be left out of the fit?** We say no: the fit is plain least squares over every kept
  sample, so it doesn't depend on the threshold. A dip then shifts the turnovers a little, and a deep
  one can pull the curve far enough that other spans are reported beside it.

## Rules that must always hold
1. A sample is thrown out exactly when one of its two floats has an all-ones exponent or is subnormal.
2. A kept sample's value is exactly the number that its bits name.
3. Record i is read from, and reported at, the header's size plus six times i.
4. A truncated tail is reported, and never decoded.
5. A flagged dip covers only kept samples whose residual exceeds the threshold.
6. No narrow span of such samples goes unflagged, unless it's too close to the threshold to tell.
7. The curve is the least-squares cubic through the kept samples, and nothing else moves it.

## Other rules that a user would notice
- A span ends where the residual changes sign, so an S-shaped dip is flagged as two. A temperature
  with samples past the threshold on both sides takes the side of its largest residual.
- A single sample can be a dip, of width 0, and so can a narrow span at either end of the sweep.
- A span's width runs from its coldest sample to its hottest, however far apart the samples are.
- Both zeros are kept, and are one temperature.
- A coefficient whose term stays under 1e-11 of the largest deviation is rounding error, and is shown
  as 0. A turnover that only such an error would make isn't reported.
