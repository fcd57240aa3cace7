// Fits the curve to a log's samples in range, and measures how far they are from it.
part fit_rules, proofs/fitting

import half { F16 }
import ./cubic { Cubic, Height, Point }
import ./floats
import ./logs { CounterLog }
import ./records { Record }

// A cubic, with its height at each rank of temperature that a log has a sample in range at. A long
// log has many samples at each, and looking a height up is quicker than working it out again.
pub type Curve { pub readonly cubic: Cubic, heights: List<Height?> }
  where heights.size == floats.rank_count
  claim every rank, height in @heights {
    if height is some(it) { identical(it, @cubic.at(floats.steps(floats.of_rank(rank)))) }
  }

pub fn Curve.new(take polynomial: Cubic, points: [Point]) -> Curve {
  claim result.cubic == polynomial

  var heights = List<Height?>.filled(floats.rank_count, none)
  for point in points {
    rank = floats.rank(point.temperature)
    heights[rank] = polynomial.at(floats.steps(floats.of_rank(rank)))
  }

  Curve { cubic: polynomial, heights }
}

pub fn Curve.height(self, temperature: F16) -> Height {
  claim identical(result, @cubic.at(floats.signed_steps(temperature.bits())))

  @heights[floats.rank(temperature)] else panic("the curve was made for this sample's log")
}

// Which of the samples in range a curve is fitted through.
pub type Selection = all | within(Band)

// The samples whose residuals from a curve don't exceed the cut.
pub data Band { curve: read Curve, cut: F64 }

// A curve, and what the samples that it was fitted through show.
pub data Fit {
  curve: Curve,
  coldest: F16,
  hottest: F16,
  residuals: Residuals,
  refit: Usage? = none,
}

pub data Residuals {
  rms: F64,          // The root mean square, in ppm.
  largest: Outlier,  // The first sample that's farthest from the curve.
}

// How many of the samples in range a refit used, and how many it left out.
pub data Usage { used: Size, left_out: Size }

pub data Outlier { offset: Size, residual: F64 }

// The measured deviation less the fitted one, in ppm.
pub fn residual(curve: Curve, sample: Record) -> F64 {
  claim identical(result, named_residual(curve, sample))

  curve.height(sample.temperature).residual(sample.deviation)
}

pub fn exceeds(residual: F64, threshold: F64) -> Bool { residual.abs() > threshold }

// Returns none unless there are samples in range at four or more temperatures.
pub fn fit(log: CounterLog) -> Fit? {
  claim result?.curve.cubic == cubic.fit(points_of(log))

  points = points_of(log)
  curve = Curve(try cubic.fit(points), points)
  residuals = measure(log, curve, :all)
  Fit(curve, points, residuals)
}

// The points are those that the curve was fitted through, coldest first.
pub fn Fit.new(take curve: Curve, points: [Point], residuals: Residuals) -> Fit {
  claim identical(result.curve, curve)

  Fit {
    curve,
    coldest: points[0].temperature,
    hottest: points[points.size - 1].temperature,
    residuals,
  }
}

// Sums up how far the selected samples are from a curve. A band has to be around that same curve.
pub fn measure(log: CounterLog, curve: Curve, selection: Selection) -> Residuals {
  proved require if selection is :within(band) { identical(band.curve, curve) }

  var count = 0, squares = 0.0, largest: Outlier? = none
  for index in 0..log.size() {
    sample = log.in_range(index) else continue
    distance = residual(curve, sample)
    if selection is :within(band) and exceeds(distance, band.cut) { continue }
    count += 1
    squares += distance * distance
    if largest is some(known) and known.residual.abs() >= distance.abs() { continue }
    largest = Outlier { offset: log.offset(index), residual: distance }
  }

  Residuals {
    rms: (squares / F64(count)).sqrt(),
    largest: largest else panic("a fit has a sample"),
  }
}

// Sums up all the samples in range. Returns a point for each of their temperatures, coldest first.
// However long the log is, that's fewer than 65,536 points, and the cubic through them is the one
// through the samples.
pub fn points_of(log: CounterLog) -> List<Point> {
  claim result == points_taken(log, :all, floats.rank_count)
  claim every point in result { point.count > 0 and sums_up(point, log, :all, log.size()) }

  // No temperature comes twice, and no sample is missed.
  claim is_coldest_first(result)
  claim result.sum(point => point.count) == count_taken(log, :all, 0, floats.rank_count, log.size())

  var points = List.filled_by(floats.rank_count, rank => Point {
    temperature: floats.of_rank(rank),
    count: 0,
    total: 0,
  })

  for index in 0..log.size() {
    invariant every rank, point in points {
      point.temperature == floats.of_rank(rank) and sums_up(point, log, :all, index)
    }

    invariant points.sum(point => point.count)
      == count_taken(log, :all, 0, floats.rank_count, index)

    proof taken_at(log, :all, index)
    sample = log.in_range(index) else continue
    edit point = points[floats.rank(sample.temperature)]
    point.count += 1
    point.total += floats.steps(sample.deviation)
  }

  proof filter_is_taken(points, log, :all, floats.rank_count)
  points.retain(point => point.count > 0)
  points
}

pub fn sample_count(points: [Point]) -> Size { points.sum(point => point.count) }
