// Fits the crystal's own curve, by leaving out the samples that are far from it.
//
// A deep dip pulls the plain fit so far that good samples are past the threshold too. So the cut,
// which is how far from the curve a sample may be, starts wide and is halved in each round.
import ./cubic { Point }
import ./dips
import ./fitting { Curve, Fit, Usage }
import ./logs { CounterLog }

// Starts from the log's plain fit. Returns none if too few samples lie near one curve.
pub fn refit(log: CounterLog, take plain: Fit, threshold: F64) -> Fit? {
  require threshold > 0.0

  var cut = threshold
  while dips.exceeds(plain.largest.residual, cut) { cut *= 2.0 }

  sampled = fitting.points_of(log)
  total = fitting.sample_count(sampled)
  var curve = take plain.curve, used = sampled

  // This ends. Once the cut stays the same, each new curve lowers the sum of the squared residuals,
  // with each capped at the cut, so no curve comes twice.
  loop {
    cut = max(cut / 2.0, threshold)
    taken = points_near(log, curve, cut)

    // Other samples could add up to the same points. But those give the same curve, so the next
    // round would take them again.
    if taken == used {
      if cut == threshold { break }
      continue
    }

    if 2 * fitting.sample_count(taken) < total { return none }
    curve = Curve(try cubic.fit(taken), sampled)
    used = taken
  }

  count = fitting.sample_count(used)
  Fit {
    ..fitting.measure(log, curve, used, threshold),
    refit: Usage { used: count, left_out: total - count },
  }
}

// The points of the samples in range whose residuals don't exceed the cut.
fn points_near(log: CounterLog, curve: Curve, cut: F64) -> List<Point> {
  fitting.points_where(log, sample => not dips.exceeds(fitting.residual(curve, sample), cut))
}
