// Lines text up in columns, without building a Text for each cell.

// From here up, scaling a residual by 10,000 would soon round its last digits. A sample that the
// curve was fitted through is nearer: at most 65,504 times the square root of their number.
const huge_residual = 1e10

// Adds nothing if the count is negative, so that a wide cell pushes the rest of its line along.
pub fn add_spaces(edit out: Text, count: Int) {
  claim out.bytes == old out.bytes + repeated_byte(' ', max(count, 0))

  for _ in 0..count { out.push(' ') }
}

// Appends a residual with four decimal places, and spaces before it to make up the width.
pub fn add_residual(edit out: Text, ppm: F64, width: Size) {
  claim out.bytes.starts_with(old out.bytes)

  if ppm.abs() >= huge_residual {
    out.add(ppm.to_fixed(4).pad_start(width))
    return
  }

  units = (ppm.abs() * 10_000.0).round().to_int(0, 1 << 56) else panic("a residual is in range")
  is_negative = ppm < 0.0 and units > 0
  add_spaces(edit out, width - Int(is_negative) - digit_count(units / 10_000) - ".0000".size)
  if is_negative { out.push('-') }
  out.add_int(units / 10_000)
  out.push('.')
  out.add_padded(units % 10_000, 4)
}

pub fn digit_count(n: Size) -> Size {
  var count: Size = 1, rest = n
  while rest >= 10 {
    count += 1
    rest /= 10
  }

  count
}

test digit_count {
  0      => 1
  9      => 1
  10     => 2
  65_504 => 5
}

test "residuals are rounded and lined up, and a zero has no sign" {
  var out = ""
  for ppm in [-0.00004, -0.00006, 9.99996, -123_456.5] { add_residual(edit out, ppm, 8) }
  expect out == "  0.0000 -0.0001 10.0000-123456.5000"
}

test "a huge residual has all its digits" {
  var out = ""
  for ppm in [9_999_999_999.5, -1e10, 4e12 + 0.0625, -(2.0.powi(140))] {
    add_residual(edit out, ppm, 18)
    out.push('|')
  }

  expect out
    == "   9999999999.5000| -10000000000.0000|4000000000000.0625|"
      + "-1393796574908163946345982392040522594123776.0000|"
}
