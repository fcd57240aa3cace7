# Notes

## Open questions
None.

## Rules that must always hold
1. A sample is thrown out exactly when one of its two floats has an all-ones exponent or is subnormal.
2. A kept sample's value is exactly the number that its bits name.
3. Record i is read from, and reported at, the header's size plus six times i.
4. A truncated tail is reported, and never decoded.
5. A flagged dip covers only kept samples whose residual exceeds the threshold. That goes for a
   joined dip too, so `--join` never joins two that have any other kept sample between them.
6. No narrow span of such samples in range goes unflagged. Without `--range`, every kept sample is
   in range.
7. The curve is the least-squares cubic through the samples in range, and nothing else moves it.
   With `--refit`, it's the one through exactly those that aren't past the threshold from it. So the
   number left out is the number in dips plus the number elsewhere.
8. Rounding in the fit decides nothing: not a tie, a turnover or which side of the threshold a
   sample is on.
9. A sample outside the range moves no curve, residual or span.
10. Neither `--range` nor `--refit` changes which samples are kept or rejected, or their values or
    offsets.
11. Joining moves no curve or residual.
12. Every sample that's in a dip without `--join` is in exactly one with it.
13. No dip is wider than the width limit, joined or not.
14. Every rejected record that's next to another is in exactly one dropout, and no other record is in
    any.
15. A log with a second header never exits with 0.

## Other rules that a user would notice
- The header has no record count. So a log that's cut between two records looks whole.
- The lines after the count of records are the dropouts', the second header's, the tail's and the
  range's, in that order.
- A second header's reason on standard error comes before that of a tail or a missing fit, and
  doesn't replace it.
- A rejected sample doesn't split a dip, and isn't counted in it.
- One sample within the threshold keeps its temperature out of every span, wherever it is in the
  log. The others there are still marked and counted. So a dip on only one pass of a sweep that goes
  up and back down may not be flagged.
- A span ends where the residual changes sign, so an S-shaped dip is flagged as two unless `--join`
  joins them. A temperature with samples past the threshold on both sides takes the side of its
  largest residual, or of the first in the log if they tie.
- Of a span's samples that tie for its peak, the coldest is named, and then the first in the log.
- A single sample can be a dip, of width 0, and so can a narrow span at either end of the sweep.
- A span's width runs from its coldest sample to its hottest, however far apart the samples are.
- Residuals and the threshold are compared as 64-bit floats, so two that agree to about 16 digits
  count as equal.
- Both zeros are kept, and are one temperature. A row or a dropout's line shows the sign that was
  logged.
- Every turnover of the curve is reported, however shallow it is or far from the sweep. One that's at
  the coldest or the hottest sample is inside the sweep.
- The range's line appears even if no sample is outside or there's no fit. A sample outside is
  `kept outside` even with no fit.
- LOW and HIGH are read as 64-bit floats, and compared with a sample's exact temperature. So
  `--range 0.1:5` leaves out a reading of 0.0999755859375, the counter's nearest to 0.1.
- A refit judges each sample by itself, even if others share its temperature.
- If there's no plain fit, `--refit` changes nothing in the report.
- A sample that a refit leaves out gets its residual however large that is. It's printed in full,
  with no exponent, though only its first 15 digits or so mean anything.
- DEGREES in `--join` is read as a 64-bit float, and compared with the exact gap between two dips.
  Two dips never share a temperature, so `--join 0` joins nothing.
