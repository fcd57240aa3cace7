// Fits the curve to a log's samples in range, and measures how far they are from it.
import half { F16 }
import ./cubic { Cubic, Height, Point }
import ./dips
import ./floats
import ./logs { CounterLog }
import ./records { Record }

// A cubic, with its height at each rank of temperature that a log has a sample in range at. A
// height takes big integers to work out, which would be too slow to do for each sample.
pub type Curve { pub readonly cubic: Cubic, heights: List<Height?> }
  where heights.size == floats.rank_count
  claim every rank, height in @heights {
    if height is some(it) { identical(it, @cubic.at(floats.steps(floats.of_rank(rank)))) }
  }

pub fn Curve.new(take polynomial: Cubic, points: [Point]) -> Curve {
  var heights = List<Height?>.filled(floats.rank_count, none)
  for point in points {
    rank = floats.rank(point.temperature)
    heights[rank] = polynomial.at(floats.steps(floats.of_rank(rank)))
  }

  Curve { cubic: polynomial, heights }
}

// A curve, and what the samples that it was fitted through show.
pub data Fit {
  curve: Curve,
  coldest: F16,
  hottest: F16,
  rms: F64,          // The root mean square of the residuals, in ppm.
  largest: Outlier,  // The first sample that's farthest from the curve.
  refit: Usage? = none,
}

// How many of the samples in range a refit used, and how many it left out.
pub data Usage { used: Size, left_out: Size }

pub data Outlier { offset: Size, residual: F64 }

// The measured deviation less the fitted one, in ppm.
pub fn residual(curve: Curve, sample: Record) -> F64 {
  claim identical(result, named_residual(curve, sample))

  height = curve.heights[floats.rank(sample.temperature)]
    else panic("the curve was made for this sample's log")
  height.residual(sample.deviation)
}

// The residual for claims, which is worked out from the numbers that the sample's bits name.
pub spec fn named_residual(curve: Curve, sample: Record) -> F64 {
  opaque

  fitted = curve.cubic.at(floats.signed_steps(sample.temperature.bits()))
  (F64(floats.signed_steps(sample.deviation.bits()) - fitted.whole) - fitted.rest) / 16_777_216.0
}

// Returns none unless there are samples in range at four or more temperatures.
pub fn fit(log: CounterLog) -> Fit? {
  points = points_of(log)
  measure(log, Curve(try cubic.fit(points), points), points, F64.infinity())
}

// The points are those of the samples that the curve was fitted through, which are the ones whose
// residuals don't exceed the cut.
pub fn measure(log: CounterLog, take curve: Curve, points: [Point], cut: F64) -> Fit {
  var squares = 0.0, largest: Outlier? = none
  for index in 0..log.size() {
    sample = log.in_range(index) else continue
    distance = residual(curve, sample)
    if dips.exceeds(distance, cut) { continue }
    squares += distance * distance
    if largest is some(known) and known.residual.abs() >= distance.abs() { continue }
    largest = Outlier { offset: log.offset(index), residual: distance }
  }

  Fit {
    curve,
    coldest: points[0].temperature,
    hottest: points[points.size - 1].temperature,
    rms: (squares / F64(sample_count(points))).sqrt(),
    largest: largest else panic("a log with a fit has a sample in range"),
  }
}

// Returns a point for each temperature in range, coldest first. However long the log is, that's
// fewer than 65,536 points, and the cubic through them is the one through all the samples.
pub fn points_of(log: CounterLog) -> List<Point> { points_where(log, _ => true) }

// The same, for just some of the samples in range.
pub fn points_where(log: CounterLog, is_taken: fn(Record) -> Bool) -> List<Point> {
  var points = List.filled_by(floats.rank_count, rank => Point {
    temperature: floats.of_rank(rank),
    count: 0,
    total: 0,
  })

  for index in 0..log.size() {
    sample = log.in_range(index) else continue
    if not is_taken(sample) { continue }
    edit point = points[floats.rank(sample.temperature)]
    point.count += 1
    point.total += floats.steps(sample.deviation)
  }

  points.retain(point => point.count > 0)
  points
}

pub fn sample_count(points: [Point]) -> Size { points.sum(point => point.count) }
