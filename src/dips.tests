import ./cubic
import ./ranges { Range }
import ./sample_logs

// Returns each span as its ends, its number of samples and its peak.
fn plain(spans: [Span]) -> List<(F64, F64, Int, F64)> {
  spans.map(
    span => (
      floats.value(floats.of_rank(span.coldest)),
      floats.value(floats.of_rank(span.hottest)),
      span.outliers.count,
      span.outliers.peak_residual,
    )
  )
}

// The curve is flat, so a deviation is its own residual.
fn findings(rows: [(F64, F64)], max_gap: F64? = none) -> Findings {
  zeros = sample_logs.of_numbers(List.filled_by(4, i => (F64(i), 0.0)))
  flat = cubic.fit(fitting.points_of(logs.decode(zeros))) else panic("there are enough points")
  bytes = sample_logs.of_numbers(rows)
  log = logs.decode(bytes)
  find(log, Curve(flat, fitting.points_of(log)), Limits { threshold: 1.0, max_width: 2.0, max_gap })
}

test "a residual that only equals the threshold is in no dip" {
  expect plain(findings([(1.0, 1.0), (2.0, -1.0009765625), (3.0, -1.0)]).dips)
    == [(2.0, 2.0, 1, -1.0009765625)]
}

test "a span of just the greatest width is a dip, and a wider one is listed apart" {
  found = findings([(-1.0, -2.0), (1.0, -3.0), (2.0, 0.0), (3.0, 2.0), (5.00390625, 2.0)])
  expect plain(found.dips) == [(-1.0, 1.0, 2, -3.0)]
  expect plain(found.too_wide) == [(3.0, 5.00390625, 2, 2.0)]
}

test "a rejected sample neither joins a dip nor splits it" {
  expect plain(findings([(1.0, 2.0), (1.5, F64.infinity()), (1.75, 1e-6), (2.0, 3.0)]).dips)
    == [(1.0, 2.0, 2, 3.0)]
}

test "a sample on the curve splits a dip, wherever it is in the log" {
  found = findings([(-1.0, 2.0), (0.0, 5.0), (1.0, 3.0), (9.0, 0.0), (-0.0, 0.5)])
  expect plain(found.dips) == [(-1.0, -1.0, 1, 2.0), (1.0, 1.0, 1, 3.0)]
  expect found.over_count == 3
}

test "a span ends where the residual changes sign" {
  found = findings([(0.0, 2.0), (3.0, 2.0), (4.0, -9.0), (5.0, -8.0), (6.0, 2.0)])
  expect plain(found.dips) == [(4.0, 5.0, 2, -9.0), (6.0, 6.0, 1, 2.0)]
  expect plain(found.too_wide) == [(0.0, 3.0, 2, 2.0)]
}

// With so few temperatures, they often tie and neighbor each other.
type Degrees = Int where -5 <= it <= 5
type Deviation = Int where -3 <= it <= 3

// The sign of the first of the largest deviations at a temperature.
fn side_at(kept: [(Degrees, Deviation)], temperature: Int) -> Int {
  kept.filter(((t, _)) => t == temperature).sorted_by(((_, ppm)) => -ppm.abs())[0].1.sign()
}

test "the spans are those that trying every pair of ends finds" (
  rows: List<(Degrees, Deviation?)>,
) {
  kept = rows.filter_map(((t, ppm)) => ppm.map(it => (t, it)))
  var good = List<(Int, Int)>()
  for low in -5..=5 {
    for high in low..=5 {
      inside = kept.filter(((t, _)) => low <= t <= high)
      has_ends = inside.any(((t, _)) => t == low) and inside.any(((t, _)) => t == high)
      sides = Set.of(inside.map(((t, _)) => side_at(kept, t)))
      if has_ends and sides.size == 1 and inside.all(((_, ppm)) => ppm.abs() > 1) {
        good.push((low, high))
      }
    }
  }

  var dips = List<(F64, F64, Int, F64)>(), too_wide = List<(F64, F64, Int, F64)>()
  for (low, high) in good {
    if good.count(((a, b)) => a <= low and high <= b) > 1 { continue }
    inside = kept.filter(((t, _)) => low <= t <= high).sorted_by(((t, ppm)) => (-ppm.abs(), t))
    span = (F64(low), F64(high), inside.size, F64(inside[0].1))
    if high - low <= 2 { dips.push(span) } else { too_wide.push(span) }
  }

  found = findings(rows.map(((t, ppm)) => (F64(t), ppm.map(it => F64(it)) else F64.nan())))
  expect plain(found.dips) == dips and plain(found.too_wide) == too_wide
  expect found.over_count == kept.count(((_, ppm)) => ppm.abs() > 1)
}

test "a gap or a width of just the limit is joined, and a larger one isn't" {
  expect plain(findings([(-1.0, 2.0), (0.0, -3.0), (1.0, 2.0)], 1.0).dips) == [(-1.0, 1.0, 3, -3.0)]
  expect findings([(0.0, 2.0), (1.0009765625, -3.0)], 1.0).dips.size == 2
  expect findings([(0.0, 2.0), (2.001953125, -3.0)], 9.0).dips.size == 2
}

test "dips on both sides of a span that's too wide aren't joined" {
  rows = [(0.0, 2.0), (0.25, -2.0), (2.5, -2.0), (2.75, 2.0)]
  expect findings(rows, 9.0) == findings(rows)
}

type MaxGap = Int where 0 <= it <= 5

// The temperatures and the gap are in half degrees here, so that a dip can have five pieces.
test "joining goes from cold to hot, and loses no sample" (
  halves: List<(Degrees, Deviation)>,
  gap: MaxGap,
) {
  rows = halves.map(((t, ppm)) => (F64(t) / 2.0, F64(ppm)))
  (apart, joined) = (findings(rows), findings(rows, F64(gap) / 2.0))
  var groups = List<List<(F64, F64, Int, F64)>>()
  for piece in plain(apart.dips) {
    if groups.last() is some(group)
        and piece.0 - group[group.size - 1].1 <= F64(gap) / 2.0
        and piece.1 - group[0].0 <= 2.0
        and rows.all(((t, ppm)) => ppm.abs() > 1.0 or not (group[0].0 <= t <= piece.1)) {
      groups[groups.size - 1].push(piece)
    } else {
      groups.push([piece])
    }
  }

  expect plain(joined.dips) == groups.map(
    group => (
      group[0].0,
      group[group.size - 1].1,
      group.sum(piece => piece.2),
      group.sorted_by(piece => (-piece.3.abs(), piece.0))[0].3,
    )
  )

  expect joined.too_wide == apart.too_wide and joined.over_count == apart.over_count
  for (t, _) in rows {
    expect plain(joined.dips).count(dip => dip.0 <= t <= dip.1)
      == plain(apart.dips).count(dip => dip.0 <= t <= dip.1)
  }
}

// The curve is the one that's fitted to the rows.
fn fitted_findings(rows: [(F64, F64)], threshold: F64) -> Findings {
  bytes = sample_logs.of_numbers(rows)
  log = logs.decode(bytes)
  fit = fitting.fit(log) else panic("there are enough temperatures")
  find(log, fit.curve, Limits { threshold, max_width: 2.0 })
}

type Coefficient = Int where -5 <= it <= 5

// Five evenly spaced samples that are off a cubic by 0.25, -1, 1.5, -1 and 0.25 ppm. No cubic has
// any part in that pattern, so those are their exact least-squares residuals.
fn around_cubic(middle: Int, a: [Coefficient; 4]) -> List<(F64, F64)> {
  List.filled_by(5, i => {
    x = i - 2
    on_curve = a[0] + a[1] * x + a[2] * x * x + a[3] * x * x * x
    (F64(middle + x), F64(on_curve) + [0.25, -1.0, 1.5, -1.0, 0.25][i])
  })
}

fn dip_temperatures(found: Findings) -> List<F64> { plain(found.dips).map(span => span.0) }

test "rounding in the fit doesn't push a residual of just the threshold past it" {
  expect dip_temperatures(fitted_findings(around_cubic(-32, [3, -3, 4, 1]), 1.0)) == [-32.0]
}

test "on any cubic, a dip starts just past the threshold" (middle: i8, a: [Coefficient; 4]) {
  t = F64(middle)
  cases: List<(F64, List<F64>)> = [
    (1.5, []),
    (1.5 - 1e-15, [t]),
    (1.0, [t]),
    (1.0 - 1e-15, [t - 1.0, t, t + 1.0]),
    (0.25, [t - 1.0, t, t + 1.0]),
    (0.25 - 1e-15, [t - 2.0, t - 1.0, t, t + 1.0, t + 2.0]),
  ]

  for (threshold, expected) in cases {
    found = fitted_findings(around_cubic(middle, a), threshold)
    expect dip_temperatures(found) == expected and found.over_count == expected.size
  }
}

type Gap = Int where 1 <= it <= 500

// With only four temperatures, the curve goes through the middle of each one's pair of samples.
test "at uneven temperatures, a dip starts just past the threshold" (points: [(Gap, i8); 4]) {
  var rows = List<(F64, F64)>(), t = -40.0
  for (gap, mean) in points {
    t += F64(gap)
    rows.extend([(t, F64(mean) - 0.5), (t, F64(mean) + 0.5)])
  }

  expect fitted_findings(rows, 0.5).over_count == 0
  expect fitted_findings(rows, 0.5 - 1e-15).over_count == 8
}

test "a curve that meets every sample has no dip, however small the threshold" {
  rows = each(
    [(-40.0, 0.3), (1.5, 7.0), (22.0, -0.1), (85.0, 11.0)],
    [(-65_408.0, -65_280.0), (-25.0, 0.0), (-6.12e-5, 6.104e-5), (-6.11e-5, 6.115e-5)],
  )

  found = fitted_findings(rows, 1e-30)
  expect found.dips.is_empty() and found.over_count == 0
}

test "samples outside the range move no curve, residual or span" (
  more: List<(Degrees, Deviation)>,
  strays: List<(i16, i16)>,
) {
  inside = around_cubic(3, [0, 0, 0, 0]) + more.map(((t, ppm)) => (F64(t), F64(ppm)))
  outside = strays.filter(((t, _)) => not (-5 <= t <= 5)).map(((t, ppm)) => (F64(t), F64(ppm)))
  (alone, with_strays) = (sample_logs.of_numbers(inside), sample_logs.of_numbers(inside + outside))
  (clean, cut) = (logs.decode(alone), logs.decode(with_strays, Range { low: -5.0, high: 5.0 }))
  (wanted, got) = (try fitting.fit(clean), try fitting.fit(cut))
  limits = Limits { threshold: 1.0, max_width: 2.0 }
  expect got == wanted and find(cut, got.curve, limits) == find(clean, wanted.curve, limits)
  expect cut.outside_count() == outside.size
}
