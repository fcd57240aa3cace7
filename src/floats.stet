// The counter's 16-bit floats. They're IEEE 754 binary16: a sign bit, five bits of exponent and ten
// bits of fraction.
part proofs/floats

import half { F16 }
import ./columns

const exponent_mask: u16 = 0x7c00
const fraction_mask: u16 = 0x03ff

// The reasons that a float can't be used.
pub type Flaw = nan | infinite | subnormal

// The rule for rejection, in the words of SPEC.md.
pub spec fn is_all_ones_or_subnormal(bits: u16) -> Bool {
  exponent = Int(bits) / 1024 % 32
  fraction = Int(bits) % 1024
  exponent == 31 or (exponent == 0 and fraction != 0)
}

// Returns none for a normal number, or a zero of either sign.
pub fn flaw(x: F16) -> Flaw? {
  claim (result is not none) == is_all_ones_or_subnormal(x.bits())

  exponent = x.bits() & exponent_mask
  has_fraction = x.bits() & fraction_mask != 0
  if exponent == exponent_mask {
    return if has_fraction { :nan } else { :infinite }
  }

  if exponent == 0 and has_fraction { :subnormal } else { none }
}

pub spec fn is_finite(bits: u16) -> Bool { Int(bits) / 1024 % 32 != 31 }

// The number that a finite pattern names, by the definition in IEEE 754. Nothing here rounds, since
// an integer of 11 significant bits is divided by a power of two.
pub spec fn named_number(bits: u16) -> F64 {
  size = F64(named_steps(bits)) / 16_777_216.0
  if bits >= 32_768 { -size } else { size }
}

// How far a finite pattern is from zero, in steps of 2^-24.
spec fn named_steps(bits: u16) -> Int {
  exponent = Int(bits) / 1024 % 32
  fraction = Int(bits) % 1024
  if exponent == 0 { fraction } else { (1024 + fraction) << (exponent - 1) }
}

// The number that a finite pattern names, in steps.
pub spec fn signed_steps(bits: u16) -> Int {
  if bits >= 32_768 { -named_steps(bits) } else { named_steps(bits) }
}

// Returns the same number, with no rounding.
pub fn value(x: F16) -> F64 {
  claim if is_finite(x.bits()) { identical(result, named_number(x.bits())) }

  proof conversion_is_exact(x.bits())
  F64(x.to_f32())
}

// Every finite float is a whole number of steps of 2^-24.
pub const steps_per_unit = 1 << 24

// Returns the same number in steps, so that sums and products of floats can be exact.
pub fn steps(x: F16) -> Int {
  claim result == signed_steps(x.bits())

  exponent = Int(x.bits() >> 10 & 31)
  fraction = Int(x.bits() & fraction_mask)
  size = if exponent == 0 { fraction } else { (1024 + fraction) << (exponent - 1) }
  if x.bits() >= 0x8000 { -size } else { size }
}

// In steps, a float is a significand of this many bits, shifted left by less than `shift_count`.
pub const significand_bits = 11
pub const shift_count = 31

// Returns the significand and the shift of a float that's given in steps.
pub fn split(multiple: Int) -> (Int, Size) {
  shift = max(multiple.abs().bit_width() - significand_bits, 0)
  (multiple >> shift, shift)
}

// A float's place among all of them in order of value. The two zeros share the middle one.
pub type Rank = Int where 0 <= it < rank_count
pub const rank_count = 65_535
const zero_rank = 32_767

pub fn rank(x: F16) -> Rank {
  magnitude = Int(x.bits() & 0x7fff)
  if x.bits() >= 0x8000 { zero_rank - magnitude } else { zero_rank + magnitude }
}

// Comparing two ranks is the same as comparing the numbers.
pub proof fn ranks_are_in_order(a: F16, b: F16) {
  require is_finite(a.bits()), is_finite(b.bits())
  claim (rank(a) < rank(b)) == (named_number(a.bits()) < named_number(b.bits()))
  claim (rank(a) <= rank(b)) == (named_number(a.bits()) <= named_number(b.bits()))
  claim (rank(a) == rank(b)) == (named_number(a.bits()) == named_number(b.bits()))

  steps_are_in_order(a.bits(), b.bits())
  steps_are_in_order(b.bits(), a.bits())
  sizes_are_in_order(named_steps(a.bits()), named_steps(b.bits()))
  sizes_are_in_order(named_steps(b.bits()), named_steps(a.bits()))
}

pub fn of_rank(place: Rank) -> F16 {
  claim rank(result) == place

  F16.from_bits(u16(if place < zero_rank { 0x8000 + zero_rank - place } else { place - zero_rank }))
}

// A span's ends are kept as ranks, and turned back into floats for the report.
pub proof fn rank_keeps_the_number(x: F16) {
  require is_finite(x.bits())
  claim is_finite(of_rank(rank(x)).bits())
  claim named_number(of_rank(rank(x)).bits()) == named_number(x.bits())
}

// Appends every digit of a finite number. The shortest digits that identify it would be a slightly
// different number. Spaces before it bring the whole part to `whole_width`.
pub fn add_exact(edit out: Text, x: F16, whole_width: Size) {
  require x.bits() & exponent_mask != exponent_mask

  multiple = steps(x).abs()
  whole = multiple >> 24
  is_negative = x.bits() >= 0x8000
  columns.add_spaces(edit out, whole_width - columns.digit_count(whole) - Int(is_negative))
  if is_negative { out.push('-') }
  out.add_int(whole)

  var rest = multiple & 0xff_ffff
  if rest != 0 { out.push('.') }
  while rest != 0 {
    out.push('0' + u8((rest * 10) >> 24))
    rest = (rest * 10) & 0xff_ffff
  }
}
