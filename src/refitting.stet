// Fits the crystal's own curve, by leaving out the samples that are far from it.
//
// A deep dip pulls the plain fit so far that good samples are past the threshold too. So the cut,
// which is how far from the curve a sample may be, starts wide and is halved in each round.
part proofs/refitting

import ./cubic
import ./dips
import ./fitting { Band, Curve, Fit, Usage }
import ./floats
import ./logs { CounterLog }
import ./sorted_samples { SortedSamples }

// Starts from the log's plain fit. Returns none if too few samples lie near one curve.
pub fn refit(log: CounterLog, take plain: Fit, threshold: F64) -> Fit? {
  require threshold > 0.0
  proved require cubic.fit(fitting.points_of(log)) == plain.curve.cubic

  // The curve is the fit of exactly those samples in range that aren't past the threshold from it.
  claim if result is some(fit) {
    band = Band { curve: fit.curve, cut: threshold }
    cubic.fit(fitting.points_taken(log, :within(band), floats.rank_count)) == fit.curve.cubic
  }

  // Those are the ones that it counts as used, and they're at least half. The number left out is
  // the number that `dips.find` counts as past the threshold.
  claim if result is some(fit) {
    band = Band { curve: fit.curve, cut: threshold }
    fit.refit is some(usage)
      and usage.used == fitting.count_taken(log, :within(band), 0, floats.rank_count, log.size())
      and usage.left_out == dips.count_past(log, fit.curve, threshold, log.size())
      and usage.left_out <= usage.used
  }

  all_points = fitting.points_of(log)
  in_range_count = fitting.sample_count(all_points)
  var sorted = SortedSamples(log)
  var curve = take plain.curve, fitted_points = all_points
  var cut = doubled_to_hold(threshold, plain.residuals.largest.residual)

  // This ends. Once the cut stays the same, each new curve lowers the sum of the squared residuals,
  // with each capped at the cut, so no curve comes twice.
  loop {
    invariant cubic.fit(fitted_points) == curve.cubic and identical(sorted.log, log)

    cut = max(cut / 2.0, threshold)
    band_points = sorted.points_in(Band { curve, cut })

    // Other samples could add up to the same points. But those give the same curve, so the next
    // round would take them again.
    if band_points == fitted_points {
      if cut == threshold { break }

      // Nothing changes until the cut is under the largest residual, so skip the rounds till then.
      largest = fitting.measure(log, curve, :within(Band { curve, cut })).largest
      cut = doubled_to_hold(threshold, largest.residual)
      continue
    }

    if 2 * fitting.sample_count(band_points) < in_range_count { return none }
    curve = Curve(try cubic.fit(band_points), all_points)
    fitted_points = band_points
  }

  band = Band { curve, cut: threshold }
  proof taken_or_past(log, band, log.size())
  proof fitting.points_add_up(log, :within(band), floats.rank_count)
  residuals = fitting.measure(log, curve, :within(band))
  used = fitting.sample_count(fitted_points)
  Fit {
    ..Fit(curve, fitted_points, residuals),
    refit: Usage { used, left_out: in_range_count - used },
  }
}

// Doubles the threshold until the residual doesn't exceed it.
fn doubled_to_hold(threshold: F64, residual: F64) -> F64 {
  var cut = threshold
  while fitting.exceeds(residual, cut) { cut *= 2.0 }
  cut
}
