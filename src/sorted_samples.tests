import ./fitting { Curve }
import ./sample_logs
import ./ranges

// Few values, so that samples tie with each other, and with the edge of a band.
type Degrees = Int where -2 <= it <= 3
type Halves = Int where -6 <= it <= 6

test "the points in each band are those that reading the log gives" (
  rows: List<(Degrees, Halves?)>,
  bands: List<([Halves; 4], u8)>,
) {
  bytes = sample_logs.of_numbers(rows.map(((t, halves)) => {
    (F64(t), halves.map(it => F64(it) / 2.0) else F64.nan())
  }))

  log = logs.decode(bytes, ranges.Range { low: -2.0, high: 2.0 })
  var samples = SortedSamples(log)
  for (heights, cut) in bands.first_items(4) {
    through = List.filled_by(4, i => Point {
      temperature: F16.from_f64(F64(i - 2)),
      count: 2,
      total: heights[i] * floats.steps_per_unit,
    })

    curve = Curve(try cubic.fit(through), fitting.points_of(log))
    band = Band { curve, cut: F64(cut % 8) / 2.0 }
    expect samples.points_in(band) == fitting.points_of(log, band)
  }
}
