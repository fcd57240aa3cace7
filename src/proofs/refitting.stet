// Why a refit's counts of samples used and left out are right.
part of refitting

// Each sample in range is either in a band or past its cut.
proof fn taken_or_past(log: CounterLog, band: Band, done: Int) {
  require 0 <= done <= log.size()
  decreases done
  claim fitting.count_taken(log, :all, 0, floats.rank_count, done)
    == fitting.count_taken(log, :within(band), 0, floats.rank_count, done)
      + dips.count_past(log, band.curve, band.cut, done)

  if done > 0 { taken_or_past(log, band, done - 1) }
}
