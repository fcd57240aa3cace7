// The table with a line for each record.
import half { F16 }
import ./columns
import ./dips
import ./fitting
import ./floats
import ./logs { CounterLog }
import ./records { Record }
import ./report { Analysis, Outcome }

pub const heading =
  "  offset  temperature_C        deviation_ppm        flags residual_ppm  status\n"

const offset_width = 8
const float_width = 21
const whole_width = 6  // The longest whole part is -65504.
const residual_width = 13
const no_residual = "-".pad_start(residual_width)

// Writing out a float's digits is most of a row's work, and a long log repeats the same floats. So
// this keeps the cell for each bit pattern, which is empty until it's first needed.
pub type Listing { cells: List<Text> } where cells.size == 1 << 16
  claim every bits, text in @cells {
    text.is_empty() or text == cell(F16.from_bits(u16.wrap(bits)))
  }

pub fn Listing.new() -> Listing { Listing { cells: List.filled(1 << 16, "") } }

pub fn Listing.add_row(edit self, edit out: Text, log: CounterLog, outcome: Outcome, index: Size) {
  require index < log.size()

  // The row starts with the record's offset and its two floats, and ends with its status.
  claim out.bytes.starts_with(old out.bytes + row_start(log, index))
  claim out.bytes.ends_with(status(log, outcome, index))

  offset = log.offset(index)
  record = log.record(index)
  columns.add_spaces(edit out, offset_width - columns.digit_count(offset))
  out.add("{offset}  ")
  @add_float(edit out, record.temperature)
  @add_float(edit out, record.deviation)
  for shift in [12, 8, 4, 0] { out.push(hex_digit(record.flags >> shift & 15)) }
  out.push(' ')
  if log.rejected[index] {
    out.add("{no_residual}  rejected\n")
  } else if log.in_range(index) is none {
    out.add("{no_residual}  kept outside\n")
  } else if outcome is :fitted(found) {
    add_residual_and_status(edit out, found, record)
  } else {
    out.add("{no_residual}  kept\n")
  }
}

spec fn row_start(log: CounterLog, index: Size) -> [u8] {
  require index < log.size()

  record = log.record(index)
  repeated_byte(' ', max(0, offset_width - columns.digit_count(log.offset(index))))
    + signed_decimal(12 + 6 * index)
    + "  ".bytes
    + cell(record.temperature).bytes
    + cell(record.deviation).bytes
}

// What a reader sees at the end of a record's row.
spec fn status(log: CounterLog, outcome: Outcome, index: Size) -> [u8] {
  require index < log.size()

  sample = log.kept(index) else return "  rejected\n".bytes
  if log.is_outside(index) { return "  kept outside\n".bytes }

  :fitted(found) = outcome else return "  kept\n".bytes
  fitted_status(found, sample)
}

spec fn fitted_status(analysis: Analysis, sample: Record) -> [u8] {
  residual = fitting.named_residual(analysis.fit.curve, sample)
  if not fitting.is_past(residual, analysis.limits.threshold) { return "  kept\n".bytes }

  rank = floats.rank(sample.temperature)
  at = analysis.findings.dips.find_where(dip => dips.is_inside(dip, rank))
    else return "  kept over\n".bytes
  "  kept dip ".bytes + signed_decimal(at + 1) + "\n".bytes
}

fn hex_digit(n: u16) -> Ascii {
  require n < 16

  if n < 10 { '0' + u8(n) } else { 'a' + u8(n - 10) }
}

fn Listing.add_float(edit self, edit out: Text, x: F16) {
  claim out.bytes == old out.bytes + cell(x).bytes

  if @cells[x.bits()].is_empty() { @cells[x.bits()] = cell(x) }
  out.add(@cells[x.bits()])
}

// A float that can't be used is shown as its flaw and its bits, so that it can't pass for a number.
fn cell(x: F16) -> Text {
  var out = ""
  if floats.flaw(x) is some(flaw) {
    out.add("{flaw.name}:{x.bits().hex(4)}")
  } else {
    floats.add_exact(edit out, x, whole_width)
  }

  out.pad_end(float_width - 1) + " "
}

fn add_residual_and_status(edit out: Text, analysis: Analysis, sample: Record) {
  claim out.bytes.starts_with(old out.bytes)
  claim if records.is_finite(sample) { out.bytes.ends_with(fitted_status(analysis, sample)) }

  residual = fitting.residual(analysis.fit.curve, sample)
  columns.add_residual(edit out, residual, residual_width)
  if not fitting.exceeds(residual, analysis.limits.threshold) {
    out.add("  kept\n")
  } else if analysis.findings.dip_of(sample) is some(at) {
    out.add("  kept dip {at + 1}\n")
  } else {
    out.add("  kept over\n")
  }
}
