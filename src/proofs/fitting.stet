// Why a fit's points sum up the samples that it takes.
part of fitting

// What `points_of` claims of all the samples holds for a band's too. Each point sums up the samples
// at its temperature, and no temperature comes twice.
pub proof fn points_are_right(log: CounterLog, selection: Selection, ranks: Int) {
  require 0 <= ranks <= floats.rank_count
  decreases ranks
  claim every point in points_taken(log, selection, ranks) {
    point.count > 0
      and sums_up(point, log, selection, log.size())
      and floats.rank(point.temperature) < ranks
  }

  claim is_coldest_first(points_taken(log, selection, ranks))

  if ranks > 0 { points_are_right(log, selection, ranks - 1) }
}

proof fn filter_is_taken(all: [Point], log: CounterLog, selection: Selection, ranks: Int) {
  require 0 <= ranks <= all.size <= floats.rank_count
  require every rank, point in all { point == point_taken(log, selection, rank) }
  decreases ranks
  claim all[..ranks].filter(point => point.count > 0) == points_taken(log, selection, ranks)

  if ranks > 0 { filter_is_taken(all, log, selection, ranks - 1) }
}

// The points' counts add up to that of the samples.
pub proof fn points_add_up(log: CounterLog, selection: Selection, ranks: Int) {
  require 0 <= ranks <= floats.rank_count
  decreases ranks
  claim points_taken(log, selection, ranks).sum(point => point.count)
    == count_taken(log, selection, 0, ranks, log.size())

  counts_add_up(log, selection, ranks, log.size())
  if ranks > 0 { points_add_up(log, selection, ranks - 1) }
}

proof fn counts_add_up(log: CounterLog, selection: Selection, ranks: Int, done: Int) {
  require ranks >= 0
  decreases done
  claim count_taken(log, selection, 0, ranks, done)
    == if ranks == 0 {
      0
    } else {
      count_taken(log, selection, 0, ranks - 1, done)
        + count_taken(log, selection, ranks - 1, ranks, done)
    }

  if done > 0 { counts_add_up(log, selection, ranks, done - 1) }
}

pub proof fn taken_at(log: CounterLog, selection: Selection, i: Int) {
  require 0 <= i < log.size()
  claim taken_rank(log, selection, i)
    == if log.in_range(i) is some(sample)
        and not (selection is :within(band)
          and is_past(named_residual(band.curve, sample), band.cut)) {
            floats.rank(sample.temperature)
          } else {
            -1
          }

  claim if log.in_range(i) is some(sample) and selection is :within(band) {
    height = band.curve.cubic.at(
      floats.signed_steps(floats.of_rank(floats.rank(sample.temperature)).bits())
    )
    identical(named_residual(band.curve, sample), residual_from(height, sample.deviation))
  }
}
