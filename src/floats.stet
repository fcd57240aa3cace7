// The counter's 16-bit floats. They're IEEE 754 binary16: a sign bit, five bits of exponent and ten
// bits of fraction.
import half { F16 }

const exponent_mask: u16 = 0x7c00
const fraction_mask: u16 = 0x03ff

// The reasons that a float can't be used.
pub type Flaw = nan | infinite | subnormal

// The rule for rejection, in the words of SPEC.md.
pub spec fn is_all_ones_or_subnormal(bits: u16) -> Bool {
  exponent = Int(bits) / 1024 % 32
  fraction = Int(bits) % 1024
  exponent == 31 or (exponent == 0 and fraction != 0)
}

// Returns none for a normal number, or a zero of either sign.
pub fn flaw(x: F16) -> Flaw? {
  claim (result is not none) == is_all_ones_or_subnormal(x.bits())

  exponent = x.bits() & exponent_mask
  has_fraction = x.bits() & fraction_mask != 0
  if exponent == exponent_mask {
    return if has_fraction { :nan } else { :infinite }
  }

  if exponent == 0 and has_fraction { :subnormal } else { none }
}

// Returns the same number, with no rounding.
pub fn value(x: F16) -> F64 { F64(x.to_f32()) }
