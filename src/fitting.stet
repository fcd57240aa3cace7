// Fits the curve to a log's kept samples, and measures how far they are from it.
import half { F16 }
import ./cubic { Cubic, Point }
import ./floats
import ./logs { CounterLog }
import ./records { Record }

pub data Fit {
  curve: Cubic,
  coldest: F16,
  hottest: F16,
  rms: F64,          // The root mean square of the residuals, in ppm.
  largest: Outlier,  // The first sample that's farthest from the curve.
}

pub data Outlier { offset: Size, residual: F64 }

// The measured deviation less the fitted one, in ppm.
pub fn residual(curve: Cubic, sample: Record) -> F64 {
  claim if records.is_finite(sample) { identical(result, named_residual(curve, sample)) }

  floats.value(sample.deviation) - curve.at(floats.value(sample.temperature))
}

// The residual for claims, which is worked out from the numbers that the sample's bits name.
pub spec fn named_residual(curve: Cubic, sample: Record) -> F64 {
  opaque

  measured = floats.named_number(sample.deviation.bits())
  measured - curve.at(floats.named_number(sample.temperature.bits()))
}

// Returns none unless there are kept samples at four or more temperatures.
pub fn fit(log: CounterLog) -> Fit? {
  points = points_of(log)
  curve = try cubic.fit(points)

  var squares = 0.0, largest: Outlier? = none
  for index in 0..log.size() {
    sample = log.kept(index) else continue
    distance = residual(curve, sample)
    squares += distance * distance
    if largest is some(known) and known.residual.abs() >= distance.abs() { continue }
    largest = Outlier { offset: log.offset(index), residual: distance }
  }

  Fit {
    curve,
    coldest: F16.from_f64(points[0].temperature),
    hottest: F16.from_f64(points[points.size - 1].temperature),
    rms: (squares / points.sum(point => point.count)).sqrt(),
    largest: largest else panic("a log with a fit has a kept sample"),
  }
}

data Total { count: F64 = 0.0, deviation: F64 = 0.0 }

// Returns a point for each sampled temperature, coldest first. However long the log is, that's
// fewer than 65,536 points, and the cubic through them is the one through all the samples.
fn points_of(log: CounterLog) -> List<Point> {
  var totals = List.filled(floats.rank_count, Total {})
  for index in 0..log.size() {
    sample = log.kept(index) else continue
    edit total = totals[floats.rank(sample.temperature)]
    total.count += 1.0
    total.deviation += floats.value(sample.deviation)
  }

  var points = List<Point>()
  for rank, total in totals {
    if total.count == 0.0 { continue }
    temperature = floats.value(floats.of_rank(rank))
    points.push(Point {
      temperature,
      count: total.count,
      mean_deviation: total.deviation / total.count,
    })
  }

  points
}
