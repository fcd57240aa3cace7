// Least-squares cubics of deviation against temperature, worked out exactly.
//
// Every sample is a whole number of steps (see `floats.steps`), so the normal equations are solved
// in big integers. Floats won't do. One stray sample or a long soak costs them most of their
// digits, and any rounding at all can decide a tie, or put a residual past the threshold.
import big { Integer }
import half { F16 }
import ./floats { shift_count, significand_bits, steps_per_unit }

// A turnover's temperature is worked out to within 2^-128 of a step.
const root_bits = 128

// The normal equations have the sums of the temperatures' powers from 0 to 6.
const moment_count = 7

// A height is first estimated in fixed point, with this many bits after the point. The estimate is
// rounded down in seven places, so it's off by less than `max_error` of its units.
const point_bits = 72
const max_error = 8

// Four of these times a significand still fit in an i128.
type Coefficient = i128 where -(i128(1) << 113) < it < i128(1) << 113

// All the samples at one temperature. The total is that of their deviations, in steps.
pub data Point { temperature: F16, count: Size, total: i128 }

// Each numerator over the denominator is the coefficient of one power of the temperature, lowest
// first. The temperature and the deviation are both in steps.
pub type Cubic {
  numerators: List<Integer>,
  denominator: Integer,
  scaled: List<Scaled?>,  // For each shift, unless the coefficients are too large there.
} where numerators.size == 4

// A cubic's coefficients in fixed point, for the temperatures that have one shift. Its variable is
// the significand over 2^11, which is under 1 in size, so no rounding is magnified.
type Scaled = [Coefficient; 4]

// Returns none for fewer than four points, which many cubics fit equally well. The points have to
// be at different temperatures, and each needs a sample.
pub fn fit(points: [Point]) -> Cubic? {
  claim (result is none) == (points.size < 4)

  if points.size < 4 { return none }

  moments = power_sums(points, moment_count, point => point.count)
  right = power_sums(points, 4, point => point.total)

  // Cramer's rule. The matrix is positive definite, so its determinant is above 0.
  columns = List.filled_by(4, k => copy moments[k..k + 4])
  numerators = List.filled_by(4, k => {
    var replaced = copy columns
    replaced[k] = right
    determinant(replaced)
  })

  denominator = determinant(columns)
  scaled = List.filled_by(shift_count, shift => scale(numerators, denominator, shift))
  Cubic { numerators, denominator, scaled }
}

fn scale(numerators: [Integer], denominator: Integer, shift: Size) -> Scaled? {
  var scaled: Scaled = [0; 4]
  for k, numerator in numerators {
    dividend = numerator.shl(point_bits + k * (shift + significand_bits))
    rounded = dividend.div_rounded(denominator, :floor) else panic("a fit's determinant isn't 0")
    scaled[k] = try Coefficient.of(try rounded.to_i128())
  }

  scaled
}

// The kth sum is that of weight * temperature^k. The temperatures that share a shift are added up
// without it, which is exact in 128 bits for any log that fits in memory, and far quicker.
inline fn power_sums(points: [Point], count: Size, weight: fn(Point) -> i128) -> List<Integer> {
  require count <= moment_count

  var by_shift = [[i128(0); moment_count]; shift_count]
  for point in points {
    (significand, shift) = floats.split(floats.steps(point.temperature))
    var term = weight(point)
    for k in 0..count {
      if k > 0 { term *= significand }
      by_shift[shift][k] += term
    }
  }

  List.filled_by(count, k => {
    var total = Integer.from_int(0)
    for shift, sums in by_shift { total = total.add(Integer.from_i128(sums[k]).shl(k * shift)) }
    total
  })
}

// Expands a square matrix along its first row.
fn determinant(columns: [List<Integer>]) -> Integer {
  if columns.is_empty() { return Integer.from_int(1) }

  var sum = Integer.from_int(0)
  for k, column in columns {
    var minor = columns.map(other => copy other[1..])
    _ = minor.remove(k)
    term = column[0].mul(determinant(minor))
    sum = if k % 2 == 0 { sum.add(term) } else { sum.sub(term) }
  }

  sum
}

// A float holds this many bits of a whole number exactly, even after a deviation is subtracted.
const whole_bits = 52
pub type WholeSteps = Int where -(1 << whole_bits) <= it <= 1 << whole_bits

// The curve's deviation at one temperature: the nearest whole number of steps, and what's left.
// Far from the samples that it was fitted through, a curve can outgrow any Int. So `whole` has only
// that number's low `whole_bits`, and any higher ones are in `rest`.
pub type Height { pub readonly whole: WholeSteps, pub readonly rest: F64 }

// The temperature is in steps.
pub fn Cubic.at(self, temperature: Int) -> Height {
  @quickly_at(temperature) else @slowly_at(temperature)
}

// Returns just what `slowly_at` does, or none if the estimate's error could change a bit of that.
fn Cubic.quickly_at(self, temperature: Int) -> Height? {
  (significand, shift) = floats.split(temperature)
  if shift >= shift_count or significand << shift != temperature { return none }

  [a0, a1, a2, a3] = try @scaled[shift]
  sum = a0 + times(a1 + times(a2 + times(a3, significand), significand), significand)

  half: i128 = i128(1) << (point_bits - 1)
  whole = (sum + half) >> point_bits
  rest = sum - (whole << point_bits)
  if rest.abs() + max_error >= half { return none }

  // Both parts are exact, so each sum is rounded once. That's quicker than converting an i128.
  (high, low) = (F64(Int(rest >> 32)) * F64(1 << 32), Int(rest & 0xffff_ffff))
  rounded = high + F64(low - max_error)
  if rounded != high + F64(low + max_error) { return none }
  Height { whole: Int(whole), rest: rounded / F64(2 * half) }
}

// Multiplies by the significand over 2^11, and rounds down. The product can't wrap, and a guard for
// that would take longer than it does.
inline fn times(x: i128, significand: Int) -> i128 {
  proved require x.abs() <= i128(1) << 115 and significand.abs() <= 1 << significand_bits
  claim result.abs() <= x.abs()

  (x *% i128(significand)) >> significand_bits
}

fn Cubic.slowly_at(self, temperature: Int) -> Height {
  var sum = Integer.from_int(0)
  for numerator in reverse @numerators { sum = sum.mul_int(temperature).add(numerator) }

  var whole = sum.div_rounded(@denominator, :half_even) else panic("a fit's determinant isn't 0")
  if whole.magnitude.bit_length() > whole_bits {
    whole = Integer.from_sign_and_magnitude(whole.negative, whole.magnitude.low_bits(whole_bits))
  }

  Height {
    whole: whole.to_int() else panic("the low bits fit in an Int"),
    rest: quotient(sum.sub(whole.mul(@denominator)), @denominator),
  }
}

// A deviation less this height, in ppm. The whole steps are subtracted before anything is rounded,
// so the answer depends only on the exact residual. Equal residuals therefore tie, a smaller one
// never comes out larger, and one that's exactly the threshold comes out as the threshold.
pub fn Height.residual(self, deviation: F16) -> F64 {
  (F64(floats.steps(deviation) - @whole) - @rest) / F64(steps_per_unit)
}

// Returns the coefficients of the powers of (temperature - center), in ppm and °C.
pub fn Cubic.around(self, center: i16) -> List<F64> {
  // Each pass is a synthetic division, which leaves one more coefficient as its remainder.
  var shifted = @numerators
  for done in 0..3 {
    for k in reverse done..3 {
      shifted[k] = shifted[k].add(shifted[k + 1].mul_int(Int(center) * steps_per_unit))
    }
  }

  unit = Integer.from_int(steps_per_unit)
  List.filled_by(4, k => quotient(shifted[k].mul(unit.pow(k)), @denominator.mul(unit)))
}

pub type Turn = maximum | minimum
pub data Turnover { turn: Turn, temperature: F64, deviation: F64 }

// Returns the places where the slope, a1 + 2 a2 x + 3 a3 x^2, changes sign, coldest first.
pub fn Cubic.turnovers(self) -> List<Turnover> {
  (a1, a2, a3) = (@numerators[1], @numerators[2], @numerators[3])
  if a3.is_zero() {
    if a2.is_zero() { return [] }
    return [@turnover(if a2.negative { :maximum } else { :minimum }, a1.neg(), a2.mul_int(2))]
  }

  discriminant = a2.mul(a2).sub(a1.mul(a3).mul_int(3))
  if discriminant.sign() <= 0 { return [] }

  // If a turnover is at a sample, the discriminant is a square, and this root is exact.
  root = discriminant.magnitude.shl(2 * root_bits).sqrt().to_integer()
  (middle, divisor) = (a2.neg().shl(root_bits), a3.mul_int(3).shl(root_bits))
  maximum = @turnover(:maximum, middle.sub(root), divisor)
  minimum = @turnover(:minimum, middle.add(root), divisor)
  if a3.negative { [minimum, maximum] } else { [maximum, minimum] }
}

// The turnover is at x / divisor steps.
fn Cubic.turnover(self, turn: Turn, x: Integer, divisor: Integer) -> Turnover {
  var sum = Integer.from_int(0)
  for k in 0..4 {
    sum = sum.add(@numerators[k].mul(x.pow(k)).mul(divisor.pow(3 - k)))
  }

  Turnover {
    turn,
    temperature: quotient(x, divisor.mul_int(steps_per_unit)),
    deviation: quotient(sum, @denominator.mul(divisor.pow(3)).mul_int(steps_per_unit)),
  }
}

// Returns the nearest float. That's infinite for a turnover that's absurdly far from the sweep.
fn quotient(dividend: Integer, divisor: Integer) -> F64 {
  require not divisor.is_zero()

  dividend.divide_to_float(divisor) else (F64(dividend.sign() * divisor.sign()) * F64.infinity())
}
