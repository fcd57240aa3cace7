import ./cubic { Point }
import ./sample_logs

// Returns each span as its ends, its number of samples and its peak.
fn plain(spans: [Span]) -> List<(F64, F64, Int, F64)> {
  spans.map(
    span => (
      floats.value(floats.of_rank(span.coldest)),
      floats.value(floats.of_rank(span.hottest)),
      span.outliers.count,
      span.outliers.peak_residual,
    )
  )
}

// The curve is flat, so a deviation is its own residual.
fn findings(rows: [(F64, F64)]) -> Findings {
  points = List.filled_by(4, i => Point { temperature: F64(i), count: 1.0, mean_deviation: 0.0 })
  flat = cubic.fit(points) else panic("there are enough points")
  find(logs.decode(sample_logs.of_numbers(rows)), flat, Limits { threshold: 1.0, max_width: 2.0 })
}

test "a residual that only equals the threshold is in no dip" {
  expect plain(findings([(1.0, 1.0), (2.0, -1.0009765625), (3.0, -1.0)]).dips)
    == [(2.0, 2.0, 1, -1.0009765625)]
}

test "a span of just the greatest width is a dip, and a wider one is listed apart" {
  found = findings([(-1.0, -2.0), (1.0, -3.0), (2.0, 0.0), (3.0, 2.0), (5.00390625, 2.0)])
  expect plain(found.dips) == [(-1.0, 1.0, 2, -3.0)]
  expect plain(found.too_wide) == [(3.0, 5.00390625, 2, 2.0)]
}

test "a rejected sample neither joins a dip nor splits it" {
  expect plain(findings([(1.0, 2.0), (1.5, F64.infinity()), (1.75, 1e-6), (2.0, 3.0)]).dips)
    == [(1.0, 2.0, 2, 3.0)]
}

test "a sample on the curve splits a dip, wherever it is in the log" {
  found = findings([(-1.0, 2.0), (0.0, 5.0), (1.0, 3.0), (9.0, 0.0), (-0.0, 0.5)])
  expect plain(found.dips) == [(-1.0, -1.0, 1, 2.0), (1.0, 1.0, 1, 3.0)]
  expect found.over_count == 3
}

test "a span ends where the residual changes sign" {
  found = findings([(0.0, 2.0), (3.0, 2.0), (4.0, -9.0), (5.0, -8.0), (6.0, 2.0)])
  expect plain(found.dips) == [(4.0, 5.0, 2, -9.0), (6.0, 6.0, 1, 2.0)]
  expect plain(found.too_wide) == [(0.0, 3.0, 2, 2.0)]
}

// With so few temperatures, they often tie and neighbor each other.
type Degrees = Int where -5 <= it <= 5
type Deviation = Int where -3 <= it <= 3

// The sign of the first of the largest deviations at a temperature.
fn side_at(kept: [(Degrees, Deviation)], temperature: Int) -> Int {
  kept.filter(((t, _)) => t == temperature).sorted_by(((_, ppm)) => -ppm.abs())[0].1.sign()
}

test "the spans are those that trying every pair of ends finds" (
  rows: List<(Degrees, Deviation?)>,
) {
  kept = rows.filter_map(((t, ppm)) => ppm.map(it => (t, it)))
  var good = List<(Int, Int)>()
  for low in -5..=5 {
    for high in low..=5 {
      inside = kept.filter(((t, _)) => low <= t <= high)
      has_ends = inside.any(((t, _)) => t == low) and inside.any(((t, _)) => t == high)
      sides = Set.of(inside.map(((t, _)) => side_at(kept, t)))
      if has_ends and sides.size == 1 and inside.all(((_, ppm)) => ppm.abs() > 1) {
        good.push((low, high))
      }
    }
  }

  var dips = List<(F64, F64, Int, F64)>(), too_wide = List<(F64, F64, Int, F64)>()
  for (low, high) in good {
    if good.count(((a, b)) => a <= low and high <= b) > 1 { continue }
    inside = kept.filter(((t, _)) => low <= t <= high).sorted_by(((t, ppm)) => (-ppm.abs(), t))
    span = (F64(low), F64(high), inside.size, F64(inside[0].1))
    if high - low <= 2 { dips.push(span) } else { too_wide.push(span) }
  }

  found = findings(rows.map(((t, ppm)) => (F64(t), ppm.map(it => F64(it)) else F64.nan())))
  expect plain(found.dips) == dips and plain(found.too_wide) == too_wide
  expect found.over_count == kept.count(((_, ppm)) => ppm.abs() > 1)
}
