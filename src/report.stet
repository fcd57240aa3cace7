// The text that the engineer reads: a summary, and then a line for each record.
import half { F16 }
import printf
import ./columns
import ./dips { Findings, Limits, Span }
import ./floats
import ./fitting { Fit }
import ./logs { CounterLog }
import ./records { Record }

const offset_width = 8
const float_width = 21
const whole_width = 6  // The longest whole part is -65504.
const residual_width = 13
const no_residual = "-".pad_start(1 + residual_width)

// The coefficients are given around this temperature in °C, as on a crystal's data sheet.
const reference_temperature = 25.0

pub const heading =
  "  offset  temperature_C        deviation_ppm        flags residual_ppm  status\n"

// All that's worked out for a log that has a fit.
pub data Analysis { fit: Fit, limits: Limits, findings: Findings }

pub fn summary(log: CounterLog, analysis: Analysis?) -> Text {
  rejected = log.rejected.count(is_rejected => is_rejected)
  var out = "crystal {log.serial}, nominal {log.nominal_hz} Hz\n"
  out.add("{log.size().with_noun("record", "records")}: ")
  out.add("{(log.size() - rejected).with_commas()} kept, {rejected.with_commas()} rejected\n")
  if log.tail() is some(tail) {
    out.add("truncated tail: {tail.size.with_noun("byte", "bytes")} ")
    out.add("at offset {tail.offset}, not decoded\n")
  }

  if analysis is some(found) {
    add_fit(edit out, found.fit)
    add_dips(edit out, log, found.limits, found.findings)
  } else {
    out.add("no fit: a cubic needs kept samples at four or more temperatures\n")
  }

  out
}

fn add_fit(edit out: Text, fit: Fit) {
  out.add("\nfit from {exact(fit.coldest)} to {exact(fit.hottest)} C: ")
  out.add("ppm = a0 + a1 x + a2 x^2 + a3 x^3, with x = T - {reference_temperature}\n")
  for power, coefficient in fit.curve.around(reference_temperature).of {
    out.add("  a{power} = {printf.format_double(coefficient, 'e', 9).pad_start(16)}\n")
  }

  turnovers = fit.curve.turnovers()
  if turnovers.is_empty() { out.add("no turnover\n") }
  for it in turnovers {
    is_swept = floats.value(fit.coldest) <= it.temperature <= floats.value(fit.hottest)
    out.add("turnover at {rounded(it.temperature, 2)} C: {it.turn.name} of {ppm(it.deviation)} ppm")
    out.add(if is_swept { "\n" } else { ", outside the sweep\n" })
  }

  out.add("residuals: rms {ppm(fit.rms)} ppm, ")
  out.add("largest {ppm(fit.largest.residual)} ppm at offset {fit.largest.offset}\n")
}

fn add_dips(edit out: Text, log: CounterLog, limits: Limits, findings: Findings) {
  out.add("\n{findings.dips.size.with_noun("activity dip", "activity dips")} ")
  out.add("(past {limits.threshold} ppm, at most {limits.max_width} C wide)\n")
  for at, dip in findings.dips { out.add("  dip {at + 1}: {describe(log, dip)}\n") }
  for span in findings.too_wide { out.add("  too wide for a dip: {describe(log, span)}\n") }

  in_dips = findings.dips.sum(dip => dip.outliers.count)
  elsewhere = findings.over_count - in_dips
  out.add("samples past the threshold: {in_dips.with_commas()} in dips, ")
  out.add("{elsewhere.with_commas()} elsewhere\n")
}

fn describe(log: CounterLog, span: Span) -> Text {
  ends = "{exact(floats.of_rank(span.coldest))} to {exact(floats.of_rank(span.hottest))} C"
  peak = "{ppm(span.outliers.peak_residual)} ppm at offset {log.offset(span.outliers.peak_index)}"
  "{ends}, {span.outliers.count.with_noun("sample", "samples")}, peak {peak}"
}

fn exact(x: F16) -> Text {
  var out = ""
  floats.add_exact(edit out, x, 0)
  out
}

fn ppm(x: F64) -> Text { rounded(x, 4) }

// Rounding first keeps a minus sign off a number that's shown as zero.
fn rounded(x: F64, places: u8) -> Text {
  require places <= 15

  x.round_to(places).to_fixed(places)
}

pub fn add_row(edit out: Text, log: CounterLog, analysis: Analysis?, index: Size) {
  require index < log.size()

  offset = log.offset(index)
  record = log.record(index)
  columns.add_spaces(edit out, offset_width - columns.digit_count(offset))
  out.add("{offset}  ")
  add_float(edit out, record.temperature)
  add_float(edit out, record.deviation)
  out.add(record.flags.hex(4))
  if log.rejected[index] {
    out.add("{no_residual}  rejected\n")
  } else if analysis is some(found) {
    add_residual_and_status(edit out, found, record)
  } else {
    out.add("{no_residual}  kept\n")
  }
}

fn add_residual_and_status(edit out: Text, analysis: Analysis, sample: Record) {
  residual = fitting.residual(analysis.fit.curve, sample)
  out.add(" {ppm(residual).pad_start(residual_width)}  ")
  if not dips.exceeds(residual, analysis.limits.threshold) {
    out.add("kept\n")
  } else if analysis.findings.dip_of(sample) is some(at) {
    out.add("kept dip {at + 1}\n")
  } else {
    out.add("kept over\n")
  }
}

// A float that can't be used is shown as its flaw and its bits, so that it can't pass for a number.
fn add_float(edit out: Text, x: F16) {
  start = out.size
  if floats.flaw(x) is some(flaw) {
    out.add("{flaw.name}:{x.bits().hex(4)}")
  } else {
    floats.add_exact(edit out, x, whole_width)
  }

  columns.add_spaces(edit out, max(float_width - (out.size - start), 1))
}
