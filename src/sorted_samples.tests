import ./fitting { Curve }
import ./sample_logs
import ./ranges

// Few values, so that samples tie with each other, and with the edge of a band.
type Degrees = Int where -2 <= it <= 3
type Halves = Int where -6 <= it <= 6

// The slow model of `points_in`, which reads every record for each band.
fn points_by_reading(log: CounterLog, band: Band) -> List<Point> {
  var by_rank = Map<floats.Rank, Point>()
  for index in 0..log.size() {
    sample = log.in_range(index) else continue
    if fitting.residual(band.curve, sample).abs() > band.cut { continue }

    rank = floats.rank(sample.temperature)
    edit point =
      by_rank.get_or_insert(rank, Point { temperature: floats.of_rank(rank), count: 0, total: 0 })
    point.count += 1
    point.total += floats.steps(sample.deviation)
  }

  by_rank.values().sorted_by(point => floats.value(point.temperature))
}

test "the points in each band are those that reading the log gives" (
  rows: List<(Degrees, Halves?)>,
  bands: List<([Halves; 4], u8)>,
) {
  bytes = sample_logs.of_numbers(rows.map(((t, halves)) => {
    (F64(t), halves.map(it => F64(it) / 2.0) else F64.nan())
  }))

  log = logs.decode(bytes, ranges.Range { low: -2.0, high: 2.0 })
  var samples = SortedSamples(log)
  for (heights, cut) in bands.first_items(4) {
    through = List.filled_by(4, i => Point {
      temperature: F16.from_f64(F64(i - 2)),
      count: 2,
      total: heights[i] * floats.steps_per_unit,
    })

    curve = Curve(try cubic.fit(through), fitting.points_of(log))
    band = Band { curve, cut: F64(cut % 8) / 2.0 }
    expect samples.points_in(band) == points_by_reading(log, band)
  }
}
