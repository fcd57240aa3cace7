// The terms that the claims about a fit's samples use. They go by the log's records.
part of fitting

// The rank of record i's temperature if it's a sample in range and in the band, or else -1.
pub spec fn taken_rank(log: CounterLog, band: Band?, i: Int) -> Int {
  opaque

  if not (0 <= i < log.size()) { return -1 }
  sample = log.in_range(i) else return -1
  if band is some(it) and dips.is_past(named_residual(it.curve, sample), it.cut) { return -1 }
  floats.rank(sample.temperature)
}

// How many of the first `done` records are taken, and have a rank in `from..to`.
pub spec fn count_taken(log: CounterLog, band: Band?, from: Int, to: Int, done: Int) -> Int {
  claim 0 <= result <= max(done, 0)

  if done <= 0 { return 0 }
  count_taken(log, band, from, to, done - 1) + Int(from <= taken_rank(log, band, done - 1) < to)
}

// The sum of the deviations of those at one rank, in steps.
pub spec fn total_taken(log: CounterLog, band: Band?, rank: Int, done: Int) -> Int {
  claim result.abs() <= max(done, 0) * (1 << 41)

  if done <= 0 or done > log.size() { return 0 }
  steps = floats.signed_steps(log.record(done - 1).deviation.bits())
  total_taken(log, band, rank, done - 1)
    + if taken_rank(log, band, done - 1) == rank { steps } else { 0 }
}

// Whether a point has the count and the total of the samples that are taken at its temperature,
// among the first `done` records.
spec fn sums_up(point: Point, log: CounterLog, band: Band?, done: Int) -> Bool {
  rank = floats.rank(point.temperature)
  point.count == count_taken(log, band, rank, rank + 1, done)
    and point.total == total_taken(log, band, rank, done)
}

// A point for each of the first `ranks` temperatures that has a sample taken, coldest first.
pub spec fn points_taken(log: CounterLog, band: Band?, ranks: Int) -> [Point] {
  claim result.size <= max(ranks, 0)

  if not (0 < ranks <= floats.rank_count) { return [] }

  colder = points_taken(log, band, ranks - 1)
  point = point_taken(log, band, ranks - 1)
  if point.count > 0 { colder + [point] } else { colder }
}

pub spec fn point_taken(log: CounterLog, band: Band?, rank: floats.Rank) -> Point {
  Point {
    temperature: floats.of_rank(rank),
    count: count_taken(log, band, rank, rank + 1, log.size()),
    total: i128(total_taken(log, band, rank, log.size())),
  }
}

proof fn filter_is_taken(all: [Point], log: CounterLog, band: Band?, ranks: Int) {
  require 0 <= ranks <= all.size <= floats.rank_count
  require every rank, point in all { point == point_taken(log, band, rank) }
  decreases ranks
  claim all[..ranks].filter(point => point.count > 0) == points_taken(log, band, ranks)

  if ranks > 0 { filter_is_taken(all, log, band, ranks - 1) }
}

// The points' counts add up to that of the samples.
pub proof fn points_add_up(log: CounterLog, band: Band?, ranks: Int) {
  require 0 <= ranks <= floats.rank_count
  decreases ranks
  claim points_taken(log, band, ranks).sum(point => point.count)
    == count_taken(log, band, 0, ranks, log.size())

  counts_add_up(log, band, ranks, log.size())
  if ranks > 0 { points_add_up(log, band, ranks - 1) }
}

proof fn counts_add_up(log: CounterLog, band: Band?, ranks: Int, done: Int) {
  require ranks >= 0
  decreases done
  claim count_taken(log, band, 0, ranks, done)
    == if ranks == 0 {
      0
    } else {
      count_taken(log, band, 0, ranks - 1, done) + count_taken(log, band, ranks - 1, ranks, done)
    }

  if done > 0 { counts_add_up(log, band, ranks, done - 1) }
}

pub proof fn taken_at(log: CounterLog, band: Band?, i: Int) {
  require 0 <= i < log.size()
  claim taken_rank(log, band, i)
    == if log.in_range(i) is some(sample)
        and not (band is some(it) and dips.is_past(named_residual(it.curve, sample), it.cut)) {
          floats.rank(sample.temperature)
        } else {
          -1
        }

  claim if log.in_range(i) is some(sample) and band is some(it) {
    height =
      it.curve.cubic.at(floats.signed_steps(floats.of_rank(floats.rank(sample.temperature)).bits()))
    identical(named_residual(it.curve, sample), residual_from(height, sample.deviation))
  }
}
