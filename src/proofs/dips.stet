// Why the spans are right. `levels_of` sums up the records as a level for each temperature,
// `spans_of` makes spans from the levels, and these lemmas put the two together.
part of dips

// Whether a level sums up the samples in range at one temperature, among the first `done` records.
spec fn shows(
  level: Level,
  log: CounterLog,
  curve: Curve,
  threshold: F64,
  rank: Int,
  done: Int,
) -> Bool {
  match level {
    :unsampled => every i in 0..done { rank_at(log, i) != rank }
    :within => any i in 0..done {
      rank_at(log, i) == rank and not is_past(residual_at(log, curve, i), threshold)
    }
    :over(outliers) => outliers.peak_index < done
      and rank_at(log, outliers.peak_index) == rank
      and identical(outliers.peak_residual, residual_at(log, curve, outliers.peak_index))
      and not outliers.peak_residual.is_nan()
      and every i in 0..done {
        if rank_at(log, i) == rank {
          is_past(residual_at(log, curve, i), threshold)
            and residual_at(log, curve, i).abs() <= outliers.peak_residual.abs()
        }
      }
  }
}

// Whether a level has the count of its samples, among the first `done` records.
spec fn is_counted(level: Level, log: CounterLog, rank: Int, done: Int) -> Bool {
  level is :within or count_of(level) == count_between(log, rank, rank + 1, done)
}

spec fn count_of(level: Level) -> Int {
  if level is :over(it) { it.count } else { 0 }
}

// The sum of the counts of the levels in `from..to`.
spec fn total(levels: [Level], from: Int, to: Int) -> Int {
  decreases to - from

  if to <= from { return 0 }
  total(levels, from, to - 1) + count_of(levels.get(to - 1) else :unsampled)
}

spec fn are_levels_of(levels: [Level], log: CounterLog, curve: Curve, threshold: F64) -> Bool {
  levels.size == floats.rank_count
    and every rank, level in levels { shows(level, log, curve, threshold, rank, log.size()) }
}

// Whether a span runs from one level that's over to another, with none between that's within.
spec fn is_unbroken(span: Span, levels: [Level]) -> Bool {
  span.coldest <= span.hottest < levels.size
    and levels[span.coldest] is :over(_)
    and levels[span.hottest] is :over(_)
    and every rank in span.coldest..span.hottest + 1 { levels[rank] is not :within }
}

// Whether a span's peak is the largest of its levels' peaks.
spec fn is_peak_of(span: Span, levels: [Level]) -> Bool {
  peak = span.outliers
  span.hottest < levels.size
    and (any rank in span.coldest..span.hottest + 1 {
      levels[rank] is :over(it)
        and it.peak_index == peak.peak_index
        and identical(it.peak_residual, peak.peak_residual)
    })
    and every rank in span.coldest..span.hottest + 1 {
      if levels[rank] is :over(it) { it.peak_residual.abs() <= peak.peak_residual.abs() }
    }
}

// Whether the peaks of a span's levels are all on its side.
spec fn keeps_side(span: Span, levels: [Level]) -> Bool {
  span.hottest < levels.size and every rank in span.coldest..span.hottest + 1 {
    if levels[rank] is :over(it) { is_on_side(span, it.peak_residual) }
  }
}

spec fn is_made_of(span: Span, levels: [Level]) -> Bool {
  is_unbroken(span, levels)
    and is_peak_of(span, levels)
    and span.outliers.count == total(levels, span.coldest, span.hottest + 1)
}

// Whether no level after a span and before `next` is over. It's open unless one of them is within.
spec fn is_latest(span: Span, levels: [Level], next: Int, is_open: Bool) -> Bool {
  next <= levels.size
    and span.outliers.count == total(levels, span.coldest, next)
    and (every rank in span.hottest + 1..next { levels[rank] is not :over(_) })
    and if is_open {
      every rank in span.coldest..next { levels[rank] is not :within }
    } else {
      any rank in span.hottest + 1..next { levels[rank] is :within }
    }
}

// Whether each span is on the other side from the one before, or a level between them is within.
spec fn are_split(spans: [Span], levels: [Level]) -> Bool {
  every k in 1..spans.size {
    if is_on_side(spans[k - 1], spans[k].outliers.peak_residual) {
      any rank in spans[k - 1].hottest + 1..spans[k].coldest { levels.get(rank) is some(:within) }
    }
  }
}

// Whether each level that's over is in a dip or a span that's too wide, and none is in both.
spec fn are_all_found(dips: [Span], too_wide: [Span], levels: [Level]) -> Bool {
  (every rank, level in levels {
    if level is :over(_) { is_covered(dips, rank) or is_covered(too_wide, rank) }
  })
    and every dip in dips {
      every span in too_wide { dip.hottest < span.coldest or span.hottest < dip.coldest }
    }
}

// Whether each sampled level in a dip is in one of the pieces.
spec fn adds_no_level(dip: Span, pieces: [Span], levels: [Level]) -> Bool {
  dip.hottest < levels.size and every rank in dip.coldest..dip.hottest + 1 {
    if levels[rank] is not :unsampled { is_covered(pieces, rank) }
  }
}

// Whether a sampled level lies between a dip and each piece that's near it.
spec fn is_complete(
  dip: Span,
  pieces: [Span],
  levels: [Level],
  max_gap: F64,
  max_width: F64,
) -> Bool {
  levels.size == floats.rank_count and every piece in pieces {
    if is_near(dip, piece, max_gap, max_width) {
      any rank in dip.hottest + 1..piece.coldest { levels[rank] is not :unsampled }
    }
  }
}

pub proof fn record_at(log: CounterLog, curve: Curve, i: Int) {
  require 0 <= i < log.size()
  claim if log.in_range(i) is some(sample) {
    rank_at(log, i) == floats.rank(sample.temperature)
      and identical(residual_at(log, curve, i), fitting.named_residual(curve, sample))
  } else {
    rank_at(log, i) == -1
  }
}

proof fn unbroken_is_sound(
  span: Span,
  levels: [Level],
  log: CounterLog,
  curve: Curve,
  threshold: F64,
) {
  require are_levels_of(levels, log, curve, threshold), is_unbroken(span, levels)
  claim is_sound(span, log, curve, threshold)

  prove every i in 0..log.size() {
    if is_inside(span, rank_at(log, i)) { is_past(residual_at(log, curve, i), threshold) }
  } by {
    prove shows(levels[rank_at(log, i)], log, curve, threshold, rank_at(log, i), log.size())
  }
}

proof fn unbroken_has_its_peak(
  span: Span,
  levels: [Level],
  log: CounterLog,
  curve: Curve,
  threshold: F64,
) {
  require are_levels_of(levels, log, curve, threshold)
  require is_unbroken(span, levels), is_peak_of(span, levels)
  claim has_its_peak(span, log, curve)

  prove every i in 0..log.size() {
    if is_inside(span, rank_at(log, i)) {
      residual_at(log, curve, i).abs() <= span.outliers.peak_residual.abs()
    }
  } by {
    prove shows(levels[rank_at(log, i)], log, curve, threshold, rank_at(log, i), log.size())
  }
}

proof fn same_side_is_one_sided(
  span: Span,
  levels: [Level],
  log: CounterLog,
  curve: Curve,
  threshold: F64,
) {
  require are_levels_of(levels, log, curve, threshold)
  require is_unbroken(span, levels), keeps_side(span, levels)
  claim is_one_sided(span, log, curve)

  prove every i in 0..log.size() {
    if is_inside(span, rank_at(log, i)) { takes_side(span, log, curve, rank_at(log, i)) }
  } by {
    prove shows(levels[rank_at(log, i)], log, curve, threshold, rank_at(log, i), log.size())
  }
}

// What holds of every span, whether or not it's joined from pieces.
spec fn is_right(span: Span, log: CounterLog, curve: Curve, limits: Limits) -> Bool {
  is_sound(span, log, curve, limits.threshold)
    and covers_only_excess(span, log, curve, limits.threshold)
    and is_narrow(span, limits.max_width) == (span.width() <= limits.max_width)
    and has_its_peak(span, log, curve)
    and has_its_count(span, log)
}

proof fn made_is_right(span: Span, levels: [Level], log: CounterLog, curve: Curve, limits: Limits) {
  require are_levels_of(levels, log, curve, limits.threshold), is_made_of(span, levels)
  require every rank, level in levels { is_counted(level, log, rank, log.size()) }
  claim is_right(span, log, curve, limits)

  unbroken_is_sound(span, levels, log, curve, limits.threshold)
  sound_in_degrees(span, log, curve, limits)
  unbroken_has_its_peak(span, levels, log, curve, limits.threshold)
  levels_add_up(levels, log, span.coldest, span.hottest + 1)
}

proof fn split_are_apart(
  spans: [Span],
  levels: [Level],
  log: CounterLog,
  curve: Curve,
  threshold: F64,
) {
  require are_levels_of(levels, log, curve, threshold), is_in_order(spans), are_split(spans, levels)
  require every span in spans { is_unbroken(span, levels) and keeps_side(span, levels) }
  claim are_apart(spans, log, curve, threshold)

  prove every k, a in spans {
    every m, b in spans {
      if k < m and is_on_side(a, b.outliers.peak_residual) {
        is_parted(a, b, log, curve, threshold)
      }
    }
  } by {
    // If the next span is on the same side, a level that's within comes before it. If not, its own
    // coldest level parts a from b.
    next = spans[k + 1]
    if not is_on_side(a, next.outliers.peak_residual) {
      level_parts(a, b, levels[next.coldest], next.coldest, log, curve, threshold)
    }
  }
}

proof fn joining_keeps_all(dips: [Span], pieces: [Span], too_wide: [Span], levels: [Level]) {
  require are_all_found(pieces, too_wide, levels)
  require every span in too_wide { is_unbroken(span, levels) }
  require every piece in pieces {
    any dip in dips { is_part_of(piece, dip) }
  }

  require every dip in dips {
    is_unbroken(dip, levels) and adds_no_level(dip, pieces, levels)
  }

  claim are_all_found(dips, too_wide, levels)

  // If they overlapped, the hotter of their cold ends would be a sampled level in both.
  prove every dip in dips {
    every span in too_wide { dip.hottest < span.coldest or span.hottest < dip.coldest }
  }
}

proof fn level_parts(
  a: Span,
  b: Span,
  level: Level,
  rank: Int,
  log: CounterLog,
  curve: Curve,
  threshold: F64,
) {
  require shows(level, log, curve, threshold, rank, log.size()), a.hottest < rank < b.coldest
  require level is :within or (level is :over(it) and not is_on_side(a, it.peak_residual))
  claim is_parted(a, b, log, curve, threshold)
}

proof fn levels_add_up(levels: [Level], log: CounterLog, from: Int, to: Int) {
  require 0 <= from <= to <= levels.size
  require every rank in from..to {
    levels[rank] is not :within and is_counted(levels[rank], log, rank, log.size())
  }

  decreases to - from
  claim total(levels, from, to) == count_between(log, from, to, log.size())

  if from < to {
    levels_add_up(levels, log, from, to - 1)
    counts_add_up(log, from, to - 1, to, log.size())
  }
}

// The totals of two runs of levels, `a..b` and `c..d`, with nothing sampled between them.
proof fn totals_add_up(levels: [Level], a: Int, b: Int, c: Int, d: Int) {
  require 0 <= a <= b <= c <= d <= levels.size
  require every rank in b..c { levels[rank] is :unsampled }
  decreases d - b
  claim total(levels, a, d) == total(levels, a, b) + total(levels, c, d)

  if b < d { totals_add_up(levels, a, b, min(c, d - 1), d - 1) }
}

proof fn counts_add_up(log: CounterLog, from: Int, middle: Int, to: Int, done: Int) {
  require from <= middle <= to
  claim count_between(log, from, to, done)
    == count_between(log, from, middle, done) + count_between(log, middle, to, done)
}

// A sampled temperature is a number in range, so its rank compares with others as the number does.
proof fn sampled_is_finite(log: CounterLog, curve: Curve, rank: Rank) {
  require is_sampled(log, rank)
  claim floats.is_finite(floats.of_rank(rank).bits())
  claim if log.range is some(range) { range.low <= degrees(rank) <= range.high }
}

proof fn sound_in_degrees(span: Span, log: CounterLog, curve: Curve, limits: Limits) {
  require is_sound(span, log, curve, limits.threshold)
  claim covers_only_excess(span, log, curve, limits.threshold)
  claim is_narrow(span, limits.max_width) == (span.width() <= limits.max_width)

  sampled_is_finite(log, curve, span.coldest)
  sampled_is_finite(log, curve, span.hottest)
  prove every i in 0..log.size() {
    if log.kept(i) is some(sample)
        and degrees(span.coldest)
          <= floats.named_number(sample.temperature.bits())
          <= degrees(span.hottest) {
      fitting.named_residual(curve, sample).abs() > limits.threshold
    }
  } by {
    if log.kept(i) is some(sample) {
      floats.ranks_are_in_order(floats.of_rank(span.coldest), sample.temperature)
      floats.ranks_are_in_order(sample.temperature, floats.of_rank(span.hottest))
      record_at(log, curve, i)
    }
  }
}
