// Finds activity dips: narrow spans of temperature in which every kept sample is past a threshold.
//
// The search goes by temperature and not by position in the log, since an oven's readings repeat
// and jitter. A run of neighboring records could span the temperature of a sample that's on the
// curve.
//
// Only the samples in range are looked at. A span lies between two of them, so every kept sample
// that it covers is in range too.
part dip_rules, proofs/dips

import ./fitting { Curve, is_past }
import ./floats { Rank }
import ./logs { CounterLog }
import ./records { Record }

pub data Limits {
  threshold: F64,        // In ppm, on either side of the curve.
  max_width: F64,        // In °C, from a dip's coldest sample to its hottest.
  max_gap: F64? = none,  // In °C, between the pieces of one dip. If it's none, no dips are joined.
}

// The samples in range at some temperatures, all of which are past the threshold.
pub data Outliers {
  count: Size,
  peak_index: Size,  // The record that's farthest from the curve.
  peak_residual: F64,
}

// A longest span of temperatures whose kept samples are all past the threshold, and whose peaks are
// on one side of the curve. There's a sample at each end. A joined dip is several of those in a
// row.
pub data Span { coldest: Rank, hottest: Rank, outliers: Outliers }

pub type Findings {
  pub readonly dips: List<Span>,
  pub readonly too_wide: List<Span>,
  // All those in range that are past the threshold, in a span or not.
  pub readonly over_count: Size,
}
  claim is_in_order(@dips) and is_in_order(@too_wide)

pub fn find(log: CounterLog, curve: Curve, limits: Limits) -> Findings {
  // A dip covers only kept samples whose residual exceeds the threshold. This is SPEC.md's rule,
  // with the temperatures as numbers and not ranks.
  claim every dip in result.dips { covers_only_excess(dip, log, curve, limits.threshold) }

  // The other rules are spelled out at the top of dip_rules.stet.
  claim every span in all_spans(result) { matches_its_samples(span, log, curve, limits.threshold) }
  claim misses_nothing(result, log, curve, limits.threshold)
  claim is_divided_by_width(result, limits.max_width)
  claim are_whole(unjoined_spans(result, limits), log, curve, limits.threshold)

  (levels, over_count) = levels_of(log, curve, limits.threshold)
  spans = spans_of(levels)
  prove every span in spans { is_right(span, log, curve, limits) } by {
    made_is_right(span, levels, log, curve, limits)
  }

  prove every span in spans { is_one_sided(span, log, curve) } by {
    same_side_is_one_sided(span, levels, log, curve, limits.threshold)
  }

  proof split_are_apart(spans, levels, log, curve, limits.threshold)
  var dips = spans.filter(span => span.width() <= limits.max_width)
  too_wide = spans.filter(span => not (span.width() <= limits.max_width))
  prove are_all_found(dips, too_wide, levels)
  if limits.max_gap is some(gap) {
    spec pieces = dips
    dips = join_pieces(dips, levels, gap, limits.max_width)
    proof joining_keeps_all(dips, pieces, too_wide, levels)
  }

  prove every dip in dips { is_right(dip, log, curve, limits) } by {
    made_is_right(dip, levels, log, curve, limits)
  }

  Findings { dips, too_wide, over_count }
}

// How the findings with a gap to join within compare with those without one.
pub proof fn joining_follows_its_rules(log: CounterLog, curve: Curve, limits: Limits, gap: F64) {
  claim if find(log, curve, Limits { ..limits, max_gap: none }) returns apart
      and find(log, curve, Limits { ..limits, max_gap: gap }) returns joined {
    identical(joined.too_wide, apart.too_wide)
      and joined.over_count == apart.over_count
      and are_joined_from(joined.dips, apart.dips, gap)
      and are_fully_joined(joined.dips, apart.dips, log, gap, limits.max_width)
  }
}

pub fn Span.width(self) -> F64 { distance(@coldest, @hottest) }

// In °C.
fn distance(colder: Rank, hotter: Rank) -> F64 {
  claim if floats.is_finite(floats.of_rank(colder).bits())
      and floats.is_finite(floats.of_rank(hotter).bits()) {
    identical(result, degrees(hotter) - degrees(colder))
  }

  floats.value(floats.of_rank(hotter)) - floats.value(floats.of_rank(colder))
}

// Returns the position in `dips` of the one that covers a kept sample.
pub fn Findings.dip_of(self, sample: Record) -> Size? {
  claim result == @dips.find_where(dip => is_inside(dip, floats.rank(sample.temperature)))

  rank = floats.rank(sample.temperature)
  at = @dips.partition_point(dip => dip.hottest < rank)
  if (try @dips.get(at)).coldest <= rank { at } else { none }
}

// What the samples in range at one temperature show. One that's within the threshold decides it.
type Level = unsampled | within | over(Outliers)

// Returns the level at each rank of temperature, and how many samples are past the threshold.
fn levels_of(log: CounterLog, curve: Curve, threshold: F64) -> (List<Level>, Size) {
  claim result.0.size == floats.rank_count
  claim result.1 == count_past(log, curve, threshold, log.size())
  claim every rank, level in result.0 { is_counted(level, log, rank, log.size()) }
  claim every rank, level in result.0 { shows(level, log, curve, threshold, rank, log.size()) }

  var levels = List.filled(floats.rank_count, Level.unsampled), over_count: Size = 0
  for index in 0..log.size() {
    // The count is that of the records that have been read so far.
    invariant over_count == count_past(log, curve, threshold, index)

    // Each level has the count of the records that have been read so far,
    invariant every r, level in levels { is_counted(level, log, r, index) }

    // and says whether they're all past the threshold, and which is farthest.
    invariant every r, level in levels { shows(level, log, curve, threshold, r, index) }

    proof record_at(log, curve, index)
    sample = log.in_range(index) else continue
    residual = fitting.residual(curve, sample)
    rank = floats.rank(sample.temperature)
    if not fitting.exceeds(residual, threshold) {
      levels[rank] = :within
      continue
    }

    over_count += 1
    outlier = Outliers { count: 1, peak_index: index, peak_residual: residual }
    levels[rank] = match levels[rank] {
      :unsampled => :over(outlier)
      :within => :within
      :over(earlier) => :over(earlier.plus(outlier))
    }
  }

  (levels, over_count)
}

// Gathers the temperatures that are over into spans, wherever none that's within lies between them.
// A span also ends where the residual changes sign: a deep dip pulls the curve away from its
// neighbors, and would look too wide if they were in its span.
fn spans_of(levels: [Level]) -> List<Span> {
  require levels.size == floats.rank_count
  proved require every level in levels {
    if level is :over(it) { not it.peak_residual.is_nan() }
  }

  claim is_in_order(result) and are_split(result, levels)
  claim every span in result { is_made_of(span, levels) and keeps_side(span, levels) }
  claim every rank, level in levels {
    if level is :over(_) { is_covered(result, rank) }
  }

  var spans = List<Span>(), is_open = false
  for rank, level in levels {
    invariant is_in_order(spans) and are_split(spans, levels)
    invariant every span in spans {
      span.hottest < rank and is_made_of(span, levels) and keeps_side(span, levels)
    }

    invariant if spans.size > 0 {
      is_latest(spans[spans.size - 1], levels, rank, is_open)
    } else {
      not is_open
    }

    match level {
      :unsampled => {}
      :within => is_open = false
      :over(outliers) => {
        if is_open and spans[spans.size - 1].outliers.is_above() == outliers.is_above() {
          edit span = spans[spans.size - 1]
          span.hottest = rank
          span.outliers = span.outliers.plus(outliers)
        } else {
          spans.push(Span { coldest: rank, hottest: rank, outliers })
          is_open = true
        }
      }
    }
  }

  spans
}

// Joins each dip to the one before it, if it's near enough and the two together are narrow enough.
// A sample between them keeps them apart. It's either in a span that's too wide, or at a
// temperature with one that's within the threshold, which no dip may cover.
fn join_pieces(pieces: [Span], levels: [Level], max_gap: F64, max_width: F64) -> List<Span> {
  proved require levels.size == floats.rank_count and is_in_order(pieces)
  proved require every piece in pieces { is_made_of(piece, levels) and piece.width() <= max_width }
  claim is_in_order(result)
  claim every dip in result { is_made_of(dip, levels) and dip.width() <= max_width }
  claim are_joined_from(result, pieces, max_gap)
  claim every dip in result { adds_no_level(dip, pieces, levels) }
  claim every dip in result { is_complete(dip, pieces, levels, max_gap, max_width) }

  var dips = List<Span>()
  for at, piece in pieces {
    invariant if at > 0 { dips[dips.size - 1].hottest == pieces[at - 1].hottest }
    invariant every dip in dips { is_made_of(dip, levels) and dip.width() <= max_width }

    // No piece so far has been lost.
    invariant every k in 0..at {
      any dip in dips { is_part_of(pieces[k], dip) }
    }

    invariant every dip in dips {
      has_ends_of(dip, pieces) and has_small_gaps(dip, pieces, max_gap)
    }

    invariant every j in 0..dips.size - 1 {
      is_complete(dips[j], pieces, levels, max_gap, max_width)
    }

    if dips.last() is some(last)
        and distance(last.hottest, piece.coldest) <= max_gap
        and distance(last.coldest, piece.hottest) <= max_width
        and levels[last.hottest + 1..piece.coldest].all(level => level is :unsampled) {
      proof totals_add_up(levels, last.coldest, last.hottest + 1, piece.coldest, piece.hottest + 1)
      edit dip = dips[dips.size - 1]
      dip.hottest = piece.hottest
      dip.outliers = dip.outliers.plus(piece.outliers)
    } else {
      dips.push(piece)
    }
  }

  dips
}

fn Outliers.is_above(self) -> Bool { @peak_residual > 0.0 }

fn Outliers.plus(self, other: Outliers) -> Outliers {
  farther = if other.peak_residual.abs() > @peak_residual.abs() { other } else { self }
  Outliers { ..farther, count: @count + other.count }
}
