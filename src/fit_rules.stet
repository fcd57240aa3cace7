// The terms that the claims about a fit's samples use. They go by the log's records.
part of fitting

// The rank of record i's temperature if it's a sample in range and in the band, or else -1.
pub spec fn taken_rank(log: CounterLog, band: Band?, i: Int) -> Int {
  opaque

  if not (0 <= i < log.size()) { return -1 }
  sample = log.in_range(i) else return -1
  if band is some(it) and dips.is_past(named_residual(it.curve, sample), it.cut) { return -1 }
  floats.rank(sample.temperature)
}

// How many of the first `done` records are taken, and have a rank in `from..to`.
pub spec fn count_taken(log: CounterLog, band: Band?, from: Int, to: Int, done: Int) -> Int {
  claim result >= 0

  if done <= 0 { return 0 }
  count_taken(log, band, from, to, done - 1) + Int(from <= taken_rank(log, band, done - 1) < to)
}

// The sum of the deviations of those at one rank, in steps.
spec fn total_taken(log: CounterLog, band: Band?, rank: Int, done: Int) -> Int {
  if done <= 0 or done > log.size() { return 0 }
  steps = floats.signed_steps(log.record(done - 1).deviation.bits())
  total_taken(log, band, rank, done - 1)
    + if taken_rank(log, band, done - 1) == rank { steps } else { 0 }
}

// Whether a point has the count and the total of the samples that are taken at its temperature,
// among the first `done` records.
spec fn sums_up(point: Point, log: CounterLog, band: Band?, done: Int) -> Bool {
  rank = floats.rank(point.temperature)
  point.count == count_taken(log, band, rank, rank + 1, done)
    and point.total == total_taken(log, band, rank, done)
}

pub proof fn taken_at(log: CounterLog, band: Band?, i: Int) {
  require 0 <= i < log.size()
  claim taken_rank(log, band, i)
    == if log.in_range(i) is some(sample)
        and not (band is some(it) and dips.is_past(named_residual(it.curve, sample), it.cut)) {
          floats.rank(sample.temperature)
        } else {
          -1
        }
}
