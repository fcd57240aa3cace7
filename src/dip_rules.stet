// The terms that the claims about dips use. They go by the log's records, and share no code with
// the search except `in_range`, `distance`, `floats.rank` and `floats.of_rank`, which have their
// own claims, and the curve.
part of dips

// Whether a span has a sample in range at both ends, covers only samples that are past the
// threshold, and has their count and the one that's farthest from the curve as its peak.
spec fn matches_its_samples(span: Span, log: CounterLog, curve: Curve, threshold: F64) -> Bool {
  is_sound(span, log, curve, threshold)
    and has_its_count(span, log)
    and has_its_peak(span, log, curve)
}

// Whether each temperature whose samples in range are all past the threshold is in a span, and each
// sample that's past it is counted, in a span or not.
spec fn misses_nothing(found: Findings, log: CounterLog, curve: Curve, threshold: F64) -> Bool {
  found.over_count == count_past(log, curve, threshold, log.size()) and every i in 0..log.size() {
    if rank_at(log, i) >= 0 and is_all_past(log, curve, threshold, rank_at(log, i)) {
      is_covered(found.dips, rank_at(log, i)) or is_covered(found.too_wide, rank_at(log, i))
    }
  }
}

// Whether a span is a dip exactly when it's narrow, and no part of a wide one is flagged as well.
spec fn is_divided_by_width(found: Findings, max_width: F64) -> Bool {
  (every dip in found.dips { is_narrow(dip, max_width) })
    and (every span in found.too_wide { not is_narrow(span, max_width) })
    and every dip in found.dips {
      every span in found.too_wide { dip.hottest < span.coldest or span.hottest < dip.coldest }
    }
}

// Whether each span stays on one side of the curve, and none stops short. So a wide one can't be
// cut up into dips.
spec fn are_whole(spans: [Span], log: CounterLog, curve: Curve, threshold: F64) -> Bool {
  (every span in spans { is_one_sided(span, log, curve) })
    and are_apart(spans, log, curve, threshold)
}

spec fn all_spans(found: Findings) -> [Span] { found.dips + found.too_wide }

// With a gap to join within, a dip may have pieces on both sides of the curve.
spec fn unjoined_spans(found: Findings, limits: Limits) -> [Span] {
  if limits.max_gap is none { all_spans(found) } else { found.too_wide }
}

// The rank of record i's temperature, or -1 if there's no such sample in range.
spec fn rank_at(log: CounterLog, i: Int) -> Int {
  opaque

  if 0 <= i < log.size() and log.in_range(i) is some(sample) {
    floats.rank(sample.temperature)
  } else {
    -1
  }
}

// Record i's residual, or 0 if there's no such sample in range.
spec fn residual_at(log: CounterLog, curve: Curve, i: Int) -> F64 {
  opaque

  if 0 <= i < log.size() and log.in_range(i) is some(sample) {
    fitting.named_residual(curve, sample)
  } else {
    0.0
  }
}

// Whether each sample in range at one temperature is past the threshold.
spec fn is_all_past(log: CounterLog, curve: Curve, threshold: F64, rank: Int) -> Bool {
  every i in 0..log.size() {
    if rank_at(log, i) == rank { is_past(residual_at(log, curve, i), threshold) }
  }
}

spec fn is_sampled(log: CounterLog, rank: Int) -> Bool {
  any i in 0..log.size() { rank_at(log, i) == rank }
}

pub spec fn is_inside(span: Span, rank: Int) -> Bool { span.coldest <= rank <= span.hottest }

spec fn is_covered(spans: [Span], rank: Int) -> Bool {
  any span in spans { is_inside(span, rank) }
}

spec fn is_part_of(piece: Span, dip: Span) -> Bool {
  dip.coldest <= piece.coldest and piece.hottest <= dip.hottest
}

// Whether a dip starts where a piece does, and ends where one does.
spec fn has_ends_of(dip: Span, pieces: [Span]) -> Bool {
  (any piece in pieces { piece.coldest == dip.coldest })
    and any piece in pieces { piece.hottest == dip.hottest }
}

// Whether each of a dip's pieces is at most `max_gap` above the one before.
spec fn has_small_gaps(dip: Span, pieces: [Span], max_gap: F64) -> Bool {
  every k in 1..pieces.size {
    if is_part_of(pieces[k - 1], dip) and is_part_of(pieces[k], dip) {
      distance(pieces[k - 1].hottest, pieces[k].coldest) <= max_gap
    }
  }
}

// Whether every piece is in a dip, and each dip is a row of pieces that are near each other.
spec fn are_joined_from(dips: [Span], pieces: [Span], max_gap: F64) -> Bool {
  (every piece in pieces {
    any dip in dips { is_part_of(piece, dip) }
  })
    and every dip in dips {
      has_ends_of(dip, pieces) and has_small_gaps(dip, pieces, max_gap)
    }
}

// Whether a piece is at most `max_gap` above a dip, and the two together are narrow enough.
spec fn is_near(dip: Span, piece: Span, max_gap: F64, max_width: F64) -> Bool {
  dip.hottest < piece.coldest
    and distance(dip.hottest, piece.coldest) <= max_gap
    and distance(dip.coldest, piece.hottest) <= max_width
}

// Whether only a sample between them ever keeps a near piece out of a dip.
spec fn are_fully_joined(
  dips: [Span],
  pieces: [Span],
  log: CounterLog,
  max_gap: F64,
  max_width: F64,
) -> Bool {
  every dip in dips {
    every piece in pieces {
      if is_near(dip, piece, max_gap, max_width) {
        any i in 0..log.size() { dip.hottest < rank_at(log, i) < piece.coldest }
      }
    }
  }
}

// Whether the spans go from cold to hot, and no two overlap.
spec fn is_in_order(spans: [Span]) -> Bool {
  every j, span in spans {
    span.coldest <= span.hottest and every i in 0..j { spans[i].hottest < span.coldest }
  }
}

spec fn is_sound(span: Span, log: CounterLog, curve: Curve, threshold: F64) -> Bool {
  span.coldest <= span.hottest
    and is_sampled(log, span.coldest)
    and is_sampled(log, span.hottest)
    and every i in 0..log.size() {
      if is_inside(span, rank_at(log, i)) { is_past(residual_at(log, curve, i), threshold) }
    }
}

spec fn is_on_side(span: Span, residual: F64) -> Bool {
  (residual > 0.0) == (span.outliers.peak_residual > 0.0)
}

// Whether no other sample at record i's temperature is farther from the curve.
spec fn is_farthest(log: CounterLog, curve: Curve, i: Int) -> Bool {
  every j in 0..log.size() {
    if rank_at(log, j) == rank_at(log, i) {
      residual_at(log, curve, j).abs() <= residual_at(log, curve, i).abs()
    }
  }
}

// Whether a farthest sample at one temperature is on the same side of the curve as a span's peak.
spec fn takes_side(span: Span, log: CounterLog, curve: Curve, rank: Int) -> Bool {
  any i in 0..log.size() {
    rank_at(log, i) == rank
      and is_farthest(log, curve, i)
      and is_on_side(span, residual_at(log, curve, i))
  }
}

spec fn has_its_peak(span: Span, log: CounterLog, curve: Curve) -> Bool {
  opaque

  peak = span.outliers
  is_inside(span, rank_at(log, peak.peak_index))
    and identical(peak.peak_residual, residual_at(log, curve, peak.peak_index))
    and every i in 0..log.size() {
      if is_inside(span, rank_at(log, i)) {
        residual_at(log, curve, i).abs() <= peak.peak_residual.abs()
      }
    }
}

spec fn is_one_sided(span: Span, log: CounterLog, curve: Curve) -> Bool {
  opaque

  every i in 0..log.size() {
    if is_inside(span, rank_at(log, i)) { takes_side(span, log, curve, rank_at(log, i)) }
  }
}

// Whether a sample between two spans is within the threshold, or turns to the curve's other side.
spec fn is_parted(a: Span, b: Span, log: CounterLog, curve: Curve, threshold: F64) -> Bool {
  opaque

  any i in 0..log.size() {
    residual = residual_at(log, curve, i)
    a.hottest < rank_at(log, i) < b.coldest
      and (not is_past(residual, threshold)
        or (is_farthest(log, curve, i) and not is_on_side(a, residual)))
  }
}

// Whether something parts each span from each hotter one that's on the same side of the curve.
spec fn are_apart(spans: [Span], log: CounterLog, curve: Curve, threshold: F64) -> Bool {
  every a in spans {
    every b in spans {
      if a.hottest < b.coldest and is_on_side(a, b.outliers.peak_residual) {
        is_parted(a, b, log, curve, threshold)
      }
    }
  }
}

// How many of the first `done` records are in range, and have a rank in `from..to`.
spec fn count_between(log: CounterLog, from: Int, to: Int, done: Int) -> Int {
  if done <= 0 { return 0 }
  count_between(log, from, to, done - 1) + Int(from <= rank_at(log, done - 1) < to)
}

// How many of the first `done` records are in range, and are past the threshold.
pub spec fn count_past(log: CounterLog, curve: Curve, threshold: F64, done: Int) -> Int {
  if done <= 0 { return 0 }
  is_in_range = rank_at(log, done - 1) >= 0
  count_past(log, curve, threshold, done - 1)
    + Int(is_in_range and is_past(residual_at(log, curve, done - 1), threshold))
}

spec fn has_its_count(span: Span, log: CounterLog) -> Bool {
  span.outliers.count == count_between(log, span.coldest, span.hottest + 1, log.size())
}

// The temperature that the report prints for a rank.
spec fn degrees(rank: Rank) -> F64 { floats.named_number(floats.of_rank(rank).bits()) }

spec fn is_narrow(span: Span, max_width: F64) -> Bool {
  opaque

  degrees(span.hottest) - degrees(span.coldest) <= max_width
}

spec fn covers_only_excess(span: Span, log: CounterLog, curve: Curve, threshold: F64) -> Bool {
  opaque

  every i in 0..log.size() {
    if log.kept(i) is some(sample)
        and degrees(span.coldest)
          <= floats.named_number(sample.temperature.bits())
          <= degrees(span.hottest) {
      fitting.named_residual(curve, sample).abs() > threshold
    }
  }
}
