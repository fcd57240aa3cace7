// The text that the engineer reads: a summary, and then a line for each record.
import half { F16 }
import ./columns
import ./floats
import ./logs { CounterLog }

const offset_width = 8
const float_width = 21
const whole_width = 6  // The longest whole part is -65504.

pub const heading = "  offset  temperature_C        deviation_ppm        flags  status\n"

pub fn summary(log: CounterLog) -> Text {
  rejected = log.rejected.count(is_rejected => is_rejected)
  var out = "crystal {log.serial}, nominal {log.nominal_hz} Hz\n"
  out.add("{log.size().with_noun("record", "records")}: ")
  out.add("{log.size() - rejected} kept, {rejected} rejected\n")
  if log.tail() is some(tail) {
    out.add("truncated tail: {tail.size.with_noun("byte", "bytes")} ")
    out.add("at offset {tail.offset}, not decoded\n")
  }

  out
}

pub fn add_row(edit out: Text, log: CounterLog, index: Size) {
  require index < log.size()

  offset = log.offset(index)
  record = log.record(index)
  columns.add_spaces(edit out, offset_width - columns.digit_count(offset))
  out.add("{offset}  ")
  add_float(edit out, record.temperature)
  add_float(edit out, record.deviation)
  out.add("{record.flags.hex(4)}   ")
  out.add(if log.rejected[index] { "rejected\n" } else { "kept\n" })
}

// A float that can't be used is shown as its flaw and its bits, so that it can't pass for a number.
fn add_float(edit out: Text, x: F16) {
  start = out.size
  if floats.flaw(x) is some(flaw) {
    out.add("{flaw.name}:{x.bits().hex(4)}")
  } else {
    floats.add_exact(edit out, x, whole_width)
  }

  columns.add_spaces(edit out, max(float_width - (out.size - start), 1))
}
