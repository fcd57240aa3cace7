// The number that a finite pattern names, by the definition in IEEE 754.
fn ieee_number(bits: Int) -> F64 {
  exponent = bits / 1024 % 32
  fraction = F64(bits % 1024) / 1024.0
  size = if exponent == 0 { fraction.ldexp(-14) } else { (1.0 + fraction).ldexp(exponent - 15) }
  if bits >= 32_768 { -size } else { size }
}

test "the patterns at the edges of each class" {
  sign = each(u16(0), u16(0x8000))
  expect flaw(F16.from_bits(sign)) is none
  expect flaw(F16.from_bits(sign | 0x0001)) == :subnormal
  expect flaw(F16.from_bits(sign | 0x03ff)) == :subnormal
  expect flaw(F16.from_bits(sign | 0x0400)) is none
  expect flaw(F16.from_bits(sign | 0x7bff)) is none
  expect flaw(F16.from_bits(sign | 0x7c00)) == :infinite
  expect flaw(F16.from_bits(sign | 0x7c01)) == :nan
  expect flaw(F16.from_bits(sign | 0x7fff)) == :nan
}

test "every usable pattern has exactly the value that its bits name" {
  var usable = 0
  for bits in 0..65_536 {
    x = F16.from_bits(u16(bits))
    if flaw(x) is not none { continue }
    expect value(x).bits() == ieee_number(bits).bits()
    usable += 1
  }

  expect usable == 2 * (30 * 1024 + 1)
}

test "ranks are in the order of the values" {
  lowest = rank(F16.from_f32(-65_504.0))
  highest = rank(F16.from_f32(65_504.0))
  for place in lowest..highest { expect value(of_rank(place)) < value(of_rank(place + 1)) }
  for bits in 0..65_536 {
    x = F16.from_bits(u16(bits))
    if bits / 1024 % 32 != 31 { expect value(of_rank(rank(x))) == value(x) }
  }
}

fn exact(bits: u16) -> Text {
  var out = ""
  add_exact(edit out, F16.from_bits(bits), 0)
  out
}

test exact {
  0x0000 => "0"
  0x8000 => "-0"
  0x2e66 => "0.0999755859375"
  0x0401 => "0.000061094760894775390625"
  0xfbff => "-65504"
}

test "every finite pattern is printed with all of its digits" {
  for bits in 0..65_536 {
    if bits / 1024 % 32 == 31 or bits == 0x8000 { continue }
    expect exact(u16(bits)) == ieee_number(bits).to_fixed(24).trim_end_chars("0").trim_suffix(".")
  }
}
