# Notes

## Open questions
None.

## Rules that must always hold
1. Whatever the options, a sample is thrown out exactly when one of its two floats has an all-ones
   exponent or is subnormal, and a kept sample's value is exactly the number that its bits name.
2. Record i is read from, and reported at, the header's size plus six times i. A truncated tail is
   reported, and never decoded.
3. A flagged dip, joined or not, covers only kept samples whose residual exceeds the threshold, and
   is no wider than the width limit.
4. No narrow span of such samples in range goes unflagged, and each of its samples is in exactly one
   dip, with or without `--join`. Without `--range`, every kept sample is in range.
5. The curve is the least-squares cubic through the samples in range. With `--refit`, it's the one
   through exactly those that aren't past the threshold from it, so the number left out is the number
   in dips plus the number elsewhere. Nothing else moves the curve or a residual, and a sample outside
   the range moves no span.
6. Rounding in the fit decides nothing: not a tie, a turnover or which side of the threshold a
   sample is on.
7. Every rejected record that's next to another is in exactly one dropout, and no other record is in
   any.
8. A log with a second header never exits with 0.

## Other rules that a user would notice
- The lines after the count of records are the dropouts', the second header's, the tail's and the
  range's, in that order.
- Standard error gives a second header's reason first. After that it gives a truncated tail's, or
  else that of a missing fit.
- A rejected sample doesn't split a dip, and isn't counted in it.
- A span's width runs from its coldest sample to its hottest, however far apart the samples are. A
  narrow span at either end of the sweep is a dip too.
- Of a span's samples that tie for its peak, the coldest is named, and then the first in the log. A
  temperature with samples past the threshold on both sides takes the side of its largest residual,
  or of the first in the log if they tie.
- An option's number is read as a 64-bit float. The threshold is compared with a residual that's one
  too, so two that agree to about 16 digits count as equal. The others are compared with exact
  temperatures, so `--range 0.1:5` leaves out a reading of 0.0999755859375, the counter's nearest to
  0.1. Two dips never share a temperature, so `--join 0` joins nothing.
- Both zeros are kept, and are one temperature. A row or a dropout's line shows the sign that was
  logged.
- Every turnover of the curve is reported, however shallow it is or far from the sweep. One that's at
  the coldest or the hottest sample is inside the sweep.
- The range's line appears even if no sample is outside or there's no fit. A sample outside is
  `kept outside` even with no fit.
- A refit judges each sample by itself, even if others share its temperature. One that it leaves out
  gets its residual however large that is. That's printed in full, with no exponent, though only its
  first 15 digits or so mean anything.
