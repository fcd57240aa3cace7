// The terms that the claims about a fit's samples use. They go by the log's records.
part of fitting

// The residual for claims, which is worked out from the numbers that the sample's bits name.
pub spec fn named_residual(curve: Curve, sample: Record) -> F64 {
  opaque

  residual_from(curve.cubic.at(floats.signed_steps(sample.temperature.bits())), sample.deviation)
}

pub spec fn residual_from(height: Height, deviation: F16) -> F64 {
  (F64(floats.signed_steps(deviation.bits()) - height.whole) - height.rest) / 16_777_216.0
}

pub spec fn is_past(residual: F64, threshold: F64) -> Bool { residual.abs() > threshold }

// The rank of record i's temperature if it's a sample in range that's selected, or else -1.
pub spec fn taken_rank(log: CounterLog, selection: Selection, i: Int) -> Int {
  opaque

  if not (0 <= i < log.size()) { return -1 }
  sample = log.in_range(i) else return -1
  if selection is :within(band) and is_past(named_residual(band.curve, sample), band.cut) {
    return -1
  }

  floats.rank(sample.temperature)
}

// How many of the first `done` records are taken, and have a rank in `from..to`.
pub spec fn count_taken(
  log: CounterLog,
  selection: Selection,
  from: Int,
  to: Int,
  done: Int,
) -> Int {
  claim 0 <= result <= max(done, 0)

  if done <= 0 { return 0 }
  count_taken(log, selection, from, to, done - 1)
    + Int(from <= taken_rank(log, selection, done - 1) < to)
}

// The sum of the deviations of those at one rank, in steps.
pub spec fn total_taken(log: CounterLog, selection: Selection, rank: Int, done: Int) -> Int {
  claim result.abs() <= max(done, 0) * (1 << 41)

  if done <= 0 or done > log.size() { return 0 }
  steps = floats.signed_steps(log.record(done - 1).deviation.bits())
  total_taken(log, selection, rank, done - 1)
    + if taken_rank(log, selection, done - 1) == rank { steps } else { 0 }
}

// Whether a point has the count and the total of the samples that are taken at its temperature,
// among the first `done` records.
spec fn sums_up(point: Point, log: CounterLog, selection: Selection, done: Int) -> Bool {
  rank = floats.rank(point.temperature)
  point.count == count_taken(log, selection, rank, rank + 1, done)
    and point.total == total_taken(log, selection, rank, done)
}

// Whether the points go from cold to hot, and no temperature comes twice.
spec fn is_coldest_first(points: [Point]) -> Bool {
  every j, point in points {
    every i in 0..j {
      floats.rank(points[i].temperature) < floats.rank(point.temperature)
    }
  }
}

// A point for each of the first `ranks` temperatures that has a sample taken, coldest first.
pub spec fn points_taken(log: CounterLog, selection: Selection, ranks: Int) -> [Point] {
  claim result.size <= max(ranks, 0)

  if not (0 < ranks <= floats.rank_count) { return [] }

  colder = points_taken(log, selection, ranks - 1)
  point = point_taken(log, selection, ranks - 1)
  if point.count > 0 { colder + [point] } else { colder }
}

pub spec fn point_taken(log: CounterLog, selection: Selection, rank: floats.Rank) -> Point {
  Point {
    temperature: floats.of_rank(rank),
    count: count_taken(log, selection, rank, rank + 1, log.size()),
    total: i128(total_taken(log, selection, rank, log.size())),
  }
}
