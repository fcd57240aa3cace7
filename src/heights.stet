// A cubic's height at a temperature. Big integers always give it. Fixed point is much quicker, and
// gives the same bits wherever it gives an answer.
part of cubic

// A float holds this many bits of a whole number exactly, even after a deviation is subtracted.
const whole_bits = 52
pub type WholeSteps = Int where -(1 << whole_bits) <= it <= 1 << whole_bits

// The curve's deviation at one temperature: the nearest whole number of steps, and what's left.
// Far from the samples that it was fitted through, a curve can outgrow any Int. So `whole` has only
// that number's low `whole_bits`, and any higher ones are in `rest`.
pub type Height { pub readonly whole: WholeSteps, pub readonly rest: F64 }

// A deviation less this height, in ppm. The whole steps are subtracted before anything is rounded,
// so the answer depends only on the exact residual. Equal residuals therefore tie, a smaller one
// never comes out larger, and one that's exactly the threshold comes out as the threshold.
pub fn Height.residual(self, deviation: F16) -> F64 {
  (F64(floats.steps(deviation) - @whole) - @rest) / F64(steps_per_unit)
}

// The temperature is in steps.
pub fn Cubic.at(self, temperature: Int) -> Height {
  @quickly_at(temperature) else @slowly_at(temperature)
}

fn Cubic.slowly_at(self, temperature: Int) -> Height {
  var sum = Integer.from_int(0)
  for numerator in reverse @numerators { sum = sum.mul_int(temperature).add(numerator) }

  var whole = sum.div_rounded(@denominator, :half_even) else panic("a fit's determinant isn't 0")
  if whole.magnitude.bit_length() > whole_bits {
    whole = Integer.from_sign_and_magnitude(whole.negative, whole.magnitude.low_bits(whole_bits))
  }

  Height {
    whole: whole.to_int() else panic("the low bits fit in an Int"),
    rest: quotient(sum.sub(whole.mul(@denominator)), @denominator),
  }
}

// A height is first estimated in fixed point, with this many bits after the point. The estimate is
// rounded down in seven places, so it's off by less than `max_error` of its units.
const point_bits = 72
const max_error = 8

// Four of these times a significand still fit in an i128.
type Coefficient = i128 where -(i128(1) << 113) < it < i128(1) << 113

// A cubic's coefficients in fixed point, for the temperatures that have one shift. Its variable is
// the significand over 2^11, which is under 1 in size, so no rounding is magnified.
type Scaled = [Coefficient; 4]

fn scale_for_each_shift(numerators: [Integer], denominator: Integer) -> List<Scaled?> {
  List.filled_by(shift_count, shift => scale(numerators, denominator, shift))
}

fn scale(numerators: [Integer], denominator: Integer, shift: Size) -> Scaled? {
  var scaled: Scaled = [0; 4]
  for k, numerator in numerators {
    dividend = numerator.shl(point_bits + k * (shift + significand_bits))
    rounded = dividend.div_rounded(denominator, :floor) else panic("a fit's determinant isn't 0")
    scaled[k] = try Coefficient.of(try rounded.to_i128())
  }

  scaled
}

// Returns just what `slowly_at` does, or none if the estimate's error could change a bit of that.
fn Cubic.quickly_at(self, temperature: Int) -> Height? {
  (significand, shift) = floats.split(temperature)
  if shift >= shift_count or significand << shift != temperature { return none }

  [a0, a1, a2, a3] = try @scaled[shift]
  sum = a0 + times(a1 + times(a2 + times(a3, significand), significand), significand)

  half: i128 = i128(1) << (point_bits - 1)
  whole = (sum + half) >> point_bits
  rest = sum - (whole << point_bits)
  if rest.abs() + max_error >= half { return none }

  // Both parts are exact, so each sum is rounded once. That's quicker than converting an i128.
  (high, low) = (F64(Int(rest >> 32)) * F64(1 << 32), Int(rest & 0xffff_ffff))
  rounded = high + F64(low - max_error)
  if rounded != high + F64(low + max_error) { return none }
  Height { whole: Int(whole), rest: rounded / F64(2 * half) }
}

// Multiplies by the significand over 2^11, and rounds down. The product can't wrap, and a guard for
// that would take longer than it does.
inline fn times(x: i128, significand: Int) -> i128 {
  proved require x.abs() <= i128(1) << 115 and significand.abs() <= 1 << significand_bits
  claim result.abs() <= x.abs()

  (x *% i128(significand)) >> significand_bits
}
