// The summary of a log: its records, its curve and its dips.
import half { F16 }
import printf
import ./columns
import ./dips { Findings, Limits, Span }
import ./dropouts { Dropout }
import ./floats
import ./fitting { Fit, Residuals }
import ./logs { CounterLog }

// The coefficients are given around this temperature in °C, as on a crystal's data sheet.
const reference_temperature = 25

// All that's worked out for a log that has a fit.
pub data Analysis { fit: Fit, limits: Limits, findings: Findings }

// A log has an analysis, or else one of two reasons that it has no fit.
pub type Outcome = fitted(Analysis) | too_few_temperatures | too_scattered

pub fn write_summary<E>(log: CounterLog, outcome: Outcome, write: fn([u8]) fails E) {
  write_log_lines(log, write)
  match outcome {
    :fitted(found) => {
      write(fit_lines(found.fit))
      write(dip_lines(log, found.limits, found.findings))
    }
    :too_few_temperatures =>
      write("no fit: a cubic needs kept samples at four or more temperatures\n")
    :too_scattered => write("no fit: too few samples lie near one curve\n")
  }
}

// These go out one at a time, since the dropouts' lines could take more memory than the log.
fn write_log_lines<E>(log: CounterLog, write: fn([u8]) fails E) {
  write("crystal {log.serial}, nominal {log.nominal_hz} Hz\n")
  write(count_line(log))
  for index in 0..log.size() {
    if dropouts.starting_at(log, index) is some(dropout) { write(dropout_line(log, dropout)) }
  }

  if log.second_header is some(header) {
    place = "crystal {header.serial} at offset {header.offset}"
    write("second header: {place}, so this report mixes logs\n")
  }

  if log.tail() is some(tail) {
    size = tail.size.with_noun("byte", "bytes")
    write("truncated tail: {size} at offset {tail.offset}, not decoded\n")
  }

  if log.range is some(range) {
    outside = log.outside_count().with_noun("kept sample", "kept samples")
    write("range {range.low} to {range.high} C: {outside} outside\n")
  }
}

fn count_line(log: CounterLog) -> Text {
  rejected = log.rejected.count(is_rejected => is_rejected)
  records = log.size().with_noun("record", "records")
  "{records}: {(log.size() - rejected).with_commas()} kept, {rejected.with_commas()} rejected\n"
}

fn dropout_line(log: CounterLog, dropout: Dropout) -> Text {
  var out = "dropout: {(dropout.end - dropout.first).with_commas()} rejected records "
  out.add("from offset {log.offset(dropout.first)}")
  if dropout.first > 0 {
    out.add(", after {exact(log.record(dropout.first - 1).temperature)} C")
  }

  if dropout.end < log.size() {
    out.add(", before {exact(log.record(dropout.end).temperature)} C")
  }

  out + "\n"
}

fn fit_lines(fit: Fit) -> Text {
  var out = "\nfit from {exact(fit.coldest)} to {exact(fit.hottest)} C: "
  out.add("ppm = a0 + a1 x + a2 x^2 + a3 x^3, with x = T - {reference_temperature}\n")
  for power, coefficient in fit.curve.cubic.around(reference_temperature) {
    out.add("  a{power} = {printf.format_double(coefficient, 'e', 9).pad_start(16)}\n")
  }

  turnovers = fit.curve.cubic.turnovers()
  if turnovers.is_empty() { out.add("no turnover\n") }
  for it in turnovers {
    is_swept = floats.value(fit.coldest) <= it.temperature <= floats.value(fit.hottest)
    out.add(
      "turnover at {rounded(it.temperature, 2)} C: {it.turn.name} of {rounded(it.deviation, 4)} ppm"
    )
    out.add(if is_swept { "\n" } else { ", outside the sweep\n" })
  }

  Residuals { rms, largest } = fit.residuals
  out.add("residuals: rms {residual(rms)} ppm, ")
  out.add("largest {residual(largest.residual)} ppm at offset {largest.offset}\n")
  if fit.refit is some(usage) {
    out.add("refit: {usage.used.with_noun("sample", "samples")} used, ")
    out.add("{usage.left_out.with_commas()} left out\n")
  }

  out
}

fn dip_lines(log: CounterLog, limits: Limits, findings: Findings) -> Text {
  var out = "\n{findings.dips.size.with_noun("activity dip", "activity dips")} "
  out.add("(past {limits.threshold} ppm, at most {limits.max_width} C wide")
  if limits.max_gap is some(gap) { out.add(", joined within {gap} C") }
  out.add(")\n")
  for at, dip in findings.dips { out.add("  dip {at + 1}: {describe(log, dip)}\n") }
  for span in findings.too_wide { out.add("  too wide for a dip: {describe(log, span)}\n") }

  in_dips = findings.dips.sum(dip => dip.outliers.count)
  elsewhere = findings.over_count - in_dips
  out.add("samples past the threshold: {in_dips.with_commas()} in dips, ")
  out.add("{elsewhere.with_commas()} elsewhere\n")
  out
}

fn describe(log: CounterLog, span: Span) -> Text {
  ends = "{exact(floats.of_rank(span.coldest))} to {exact(floats.of_rank(span.hottest))} C"
  peak =
    "{residual(span.outliers.peak_residual)} ppm at offset {log.offset(span.outliers.peak_index)}"
  "{ends}, {span.outliers.count.with_noun("sample", "samples")}, peak {peak}"
}

fn exact(x: F16) -> Text {
  var out = ""
  floats.add_exact(edit out, x, 0)
  out
}

fn residual(ppm: F64) -> Text {
  var out = ""
  columns.add_residual(edit out, ppm, 0)
  out
}

// Rounding first keeps a minus sign off a number that's shown as zero.
fn rounded(x: F64, places: u8) -> Text {
  require places <= 15

  x.round_to(places).to_fixed(places)
}
