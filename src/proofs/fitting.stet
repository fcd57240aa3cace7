// Why a fit's points sum up the samples that it takes.
part of fitting

proof fn filter_is_taken(all: [Point], log: CounterLog, band: Band?, ranks: Int) {
  require 0 <= ranks <= all.size <= floats.rank_count
  require every rank, point in all { point == point_taken(log, band, rank) }
  decreases ranks
  claim all[..ranks].filter(point => point.count > 0) == points_taken(log, band, ranks)

  if ranks > 0 { filter_is_taken(all, log, band, ranks - 1) }
}

// The points' counts add up to that of the samples.
pub proof fn points_add_up(log: CounterLog, band: Band?, ranks: Int) {
  require 0 <= ranks <= floats.rank_count
  decreases ranks
  claim points_taken(log, band, ranks).sum(point => point.count)
    == count_taken(log, band, 0, ranks, log.size())

  counts_add_up(log, band, ranks, log.size())
  if ranks > 0 { points_add_up(log, band, ranks - 1) }
}

proof fn counts_add_up(log: CounterLog, band: Band?, ranks: Int, done: Int) {
  require ranks >= 0
  decreases done
  claim count_taken(log, band, 0, ranks, done)
    == if ranks == 0 {
      0
    } else {
      count_taken(log, band, 0, ranks - 1, done) + count_taken(log, band, ranks - 1, ranks, done)
    }

  if done > 0 { counts_add_up(log, band, ranks, done - 1) }
}

pub proof fn taken_at(log: CounterLog, band: Band?, i: Int) {
  require 0 <= i < log.size()
  claim taken_rank(log, band, i)
    == if log.in_range(i) is some(sample)
        and not (band is some(it) and is_past(named_residual(it.curve, sample), it.cut)) {
          floats.rank(sample.temperature)
        } else {
          -1
        }

  claim if log.in_range(i) is some(sample) and band is some(it) {
    height =
      it.curve.cubic.at(floats.signed_steps(floats.of_rank(floats.rank(sample.temperature)).bits()))
    identical(named_residual(it.curve, sample), residual_from(height, sample.deviation))
  }
}
