// Why the sorted samples give the same points as reading the log does.
part of sorted_samples

// The deviations of the samples in range at one rank, among the first `done` records.
spec fn deviations_at(log: CounterLog, rank: Int, done: Int) -> [F16] {
  if not (0 < done <= log.size()) { return [] }

  earlier = deviations_at(log, rank, done - 1)
  sample = log.in_range(done - 1) else return earlier
  if floats.rank(sample.temperature) == rank { earlier + [sample.deviation] } else { earlier }
}

spec fn steps_of(deviation: F16) -> Int { floats.signed_steps(deviation.bits()) }

spec fn is_rising(deviations: [F16]) -> Bool {
  every j in 0..deviations.size {
    every i in 0..j { steps_of(deviations[i]) <= steps_of(deviations[j]) }
  }
}

spec fn adds_up(lowest: Lowest, deviations: [F16]) -> Bool {
  lowest.count <= deviations.size
    and lowest.total == deviations[..lowest.count].sum(it => steps_of(it))
}

spec fn is_within(deviation: F16, height: Height, cut: F64) -> Bool {
  not fitting.is_past(fitting.residual_from(height, deviation), cut)
}

spec fn count_within(deviations: [F16], height: Height, cut: F64) -> Int {
  deviations.sum(it => Int(is_within(it, height, cut)))
}

spec fn total_within(deviations: [F16], height: Height, cut: F64) -> Int {
  deviations.sum(it => if is_within(it, height, cut) { steps_of(it) } else { 0 })
}

spec fn is_height_at(height: Height, band: Band, rank: floats.Rank) -> Bool {
  identical(height, band.curve.cubic.at(steps_of(floats.of_rank(rank))))
}

// Whether these are the deviations that a band takes at one rank, as far as their sums show.
spec fn sums_to_taken(
  deviations: [F16],
  height: Height,
  log: CounterLog,
  band: Band,
  rank: floats.Rank,
  done: Int,
) -> Bool {
  count_within(deviations, height, band.cut)
      == fitting.count_taken(log, :within(band), rank, rank + 1, done)
    and total_within(deviations, height, band.cut)
      == fitting.total_taken(log, :within(band), rank, done)
}

proof fn group_is_taken(
  deviations: [F16],
  height: Height,
  log: CounterLog,
  band: Band,
  rank: floats.Rank,
) {
  require is_permutation(deviations, deviations_at(log, rank, log.size()))
  require is_height_at(height, band, rank)
  claim sums_to_taken(deviations, height, log, band, rank, log.size())

  unsorted_are_taken(height, log, band, rank, log.size())
}

proof fn unsorted_are_taken(
  height: Height,
  log: CounterLog,
  band: Band,
  rank: floats.Rank,
  done: Int,
) {
  require 0 <= done <= log.size()
  require is_height_at(height, band, rank)
  decreases done
  claim sums_to_taken(deviations_at(log, rank, done), height, log, band, rank, done)

  if done > 0 {
    unsorted_are_taken(height, log, band, rank, done - 1)
    fitting.taken_at(log, :within(band), done - 1)
  }
}

// A rank with no samples has no height, and nothing is taken there.
proof fn none_are_taken(log: CounterLog, band: Band, rank: floats.Rank, done: Int) {
  require 0 <= done <= log.size(), deviations_at(log, rank, done).size == 0
  decreases done
  claim fitting.count_taken(log, :within(band), rank, rank + 1, done) == 0

  if done > 0 { none_are_taken(log, band, rank, done - 1) }
}

// Rounding never gives the higher of two deviations the lower residual.
proof fn residuals_rise(lower: F16, higher: F16, height: Height, edge: F64) {
  require steps_of(lower) <= steps_of(higher)
  claim if fitting.residual_from(height, higher) < edge {
    fitting.residual_from(height, lower) < edge
  }

  claim if fitting.residual_from(height, lower) > edge {
    fitting.residual_from(height, higher) > edge
  }
}

// So the deviations on each side of a stretch's ends show that it's all of those within the cut.
proof fn stretch_is_within(deviations: [F16], height: Height, cut: F64, from: Int, to: Int) {
  require is_rising(deviations), cut >= 0.0
  require 0 <= from <= deviations.size, 0 <= to <= deviations.size
  require from == 0 or fitting.residual_from(height, deviations[from - 1]) < -cut
  require from == deviations.size or not (fitting.residual_from(height, deviations[from]) < -cut)
  require to == 0 or not (fitting.residual_from(height, deviations[to - 1]) > cut)
  require to == deviations.size or fitting.residual_from(height, deviations[to]) > cut
  claim count_within(deviations, height, cut) == to - from
  claim total_within(deviations, height, cut)
    == deviations[..to].sum(it => steps_of(it)) - deviations[..from].sum(it => steps_of(it))

  prove every i, it in deviations { (fitting.residual_from(height, it) < -cut) == (i < from) } by {
    if i < from {
      residuals_rise(it, deviations[from - 1], height, -cut)
    } else {
      residuals_rise(deviations[from], it, height, -cut)
    }
  }

  prove every i, it in deviations { (fitting.residual_from(height, it) > cut) == (i >= to) } by {
    if i < to {
      residuals_rise(it, deviations[to - 1], height, cut)
    } else {
      residuals_rise(deviations[to], it, height, cut)
    }
  }

  sum_stretch(deviations, height, cut, from, to, deviations.size)
}

proof fn sum_stretch(deviations: [F16], height: Height, cut: F64, from: Int, to: Int, done: Int) {
  require 0 <= from <= to <= deviations.size, 0 <= done <= deviations.size
  require every i, it in deviations { is_within(it, height, cut) == (from <= i < to) }
  decreases done
  claim count_within(deviations[..done], height, cut) == min(to, done) - min(from, done)
  claim total_within(deviations[..done], height, cut)
    == deviations[..min(to, done)].sum(it => steps_of(it))
      - deviations[..min(from, done)].sum(it => steps_of(it))

  if done > 0 { sum_stretch(deviations, height, cut, from, to, done - 1) }
}
