// Why the spans are right. `measure` sums up the records as a level for each temperature, `join`
// makes spans from the levels, and these lemmas put the two together.
part of dips

// Whether a level sums up the kept samples at one temperature, among the first `done` records.
spec fn shows(
  level: Level,
  log: CounterLog,
  curve: Cubic,
  threshold: F64,
  rank: Int,
  done: Int,
) -> Bool {
  match level {
    :unsampled => every i in 0..done { rank_at(log, i) != rank }
    :within => any i in 0..done {
      rank_at(log, i) == rank and not is_past(residual_at(log, curve, i), curve, threshold)
    }
    :over(outliers) => outliers.peak_index < done
      and rank_at(log, outliers.peak_index) == rank
      and every i in 0..done {
        if rank_at(log, i) == rank { is_past(residual_at(log, curve, i), curve, threshold) }
      }
  }
}

spec fn is_measured(levels: [Level], log: CounterLog, curve: Cubic, threshold: F64) -> Bool {
  levels.size == floats.rank_count
    and every rank, level in levels { shows(level, log, curve, threshold, rank, log.size()) }
}

// Whether a span runs from one level that's over to another, with none between that's within.
spec fn is_joined(span: Span, levels: [Level]) -> Bool {
  span.coldest <= span.hottest < levels.size
    and levels[span.coldest] is :over(_)
    and levels[span.hottest] is :over(_)
    and every rank in span.coldest..span.hottest + 1 { levels[rank] is not :within }
}

proof fn record_at(log: CounterLog, curve: Cubic, i: Int) {
  require 0 <= i < log.size()
  claim if log.kept(i) is some(sample) {
    rank_at(log, i) == floats.rank(sample.temperature)
      and identical(residual_at(log, curve, i), fitting.named_residual(curve, sample))
  } else {
    rank_at(log, i) == -1
  }
}

proof fn joined_is_sound(
  span: Span,
  levels: [Level],
  log: CounterLog,
  curve: Cubic,
  threshold: F64,
) {
  require is_measured(levels, log, curve, threshold), is_joined(span, levels)
  claim is_sound(span, log, curve, threshold)

  prove every i in 0..log.size() {
    if is_inside(span, rank_at(log, i)) { is_past(residual_at(log, curve, i), curve, threshold) }
  } by {
    prove shows(levels[rank_at(log, i)], log, curve, threshold, rank_at(log, i), log.size())
  }
}

// A sampled temperature is a number, so its rank compares with others as the number does.
proof fn sampled_is_finite(log: CounterLog, curve: Cubic, rank: Rank) {
  require is_sampled(log, rank)
  claim floats.is_finite(floats.of_rank(rank).bits())

  prove every i in 0..log.size() {
    if rank_at(log, i) == rank { floats.is_finite(floats.of_rank(rank).bits()) }
  } by {
    record_at(log, curve, i)
    if log.kept(i) is some(sample) { floats.rank_keeps_the_number(sample.temperature) }
  }
}

proof fn sound_in_degrees(span: Span, log: CounterLog, curve: Cubic, limits: Limits) {
  require is_sound(span, log, curve, limits.threshold)
  claim covers_only_excess(span, log, curve, limits.threshold)
  claim is_narrow(span, limits.max_width) == (span.width() <= limits.max_width)

  sampled_is_finite(log, curve, span.coldest)
  sampled_is_finite(log, curve, span.hottest)
  prove every i in 0..log.size() {
    if log.kept(i) is some(sample)
        and degrees(span.coldest)
          <= floats.named_number(sample.temperature.bits())
          <= degrees(span.hottest) {
      fitting.named_residual(curve, sample).abs() > limits.threshold
    }
  } by {
    record_at(log, curve, i)
    if log.kept(i) is some(sample) {
      floats.ranks_are_in_order(floats.of_rank(span.coldest), sample.temperature)
      floats.ranks_are_in_order(sample.temperature, floats.of_rank(span.hottest))
      prove is_inside(span, rank_at(log, i))
      prove is_past(residual_at(log, curve, i), curve, limits.threshold)
      prove exceeds(curve, residual_at(log, curve, i), limits.threshold)
    }
  }
}
