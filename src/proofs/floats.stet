// Why a float's value is exact, and why ranks are in the order of the values.
part of floats

spec fn converts_exactly(bits: u16) -> Bool {
  if is_finite(bits) {
    identical(F64(F16.from_bits(bits).to_f32()), named_number(bits))
  }
}

// A row is the 1,024 patterns that have one sign and exponent.
spec fn row_converts_exactly(row: Int) -> Bool {
  every bits in 1024 * row..1024 * row + 1024 { converts_exactly(u16.wrap(bits)) }
}

// The prover can't follow the conversion of an unknown pattern, so it works out each one. All 64
// rows are more than it takes in one step.
proof fn conversion_is_exact(bits: u16) {
  claim converts_exactly(bits)

  prove every row in 0..16 { row_converts_exactly(row) }
  prove every row in 16..32 { row_converts_exactly(row) }
  prove every row in 32..48 { row_converts_exactly(row) }
  prove every row in 48..64 { row_converts_exactly(row) }
  prove row_converts_exactly(Int(bits) / 1024)
}

proof fn steps_are_in_order(a: u16, b: u16) {
  claim 0 <= named_steps(a) < 1 << 41
  claim (named_steps(a) == 0) == (a & 0x7fff == 0)
  claim if a & 0x7fff == b & 0x7fff { named_steps(a) == named_steps(b) }
  claim if a & 0x7fff < b & 0x7fff { named_steps(a) < named_steps(b) }
}

proof fn sizes_are_in_order(a: Int, b: Int) {
  require 0 <= a < 1 << 41, 0 <= b < 1 << 41
  claim if a == 0 { F64(a) / 16_777_216.0 == 0.0 } else { F64(a) / 16_777_216.0 > 0.0 }
  claim if a < b { F64(a) / 16_777_216.0 < F64(b) / 16_777_216.0 }
}
