// Least-squares cubics of deviation against temperature, worked out exactly.
//
// Every sample is a whole number of steps (see `floats.steps`), so the normal equations are solved
// in big integers. Floats won't do. One stray sample or a long soak costs them most of their
// digits, and any rounding at all can decide a tie, or put a residual past the threshold.
part heights, turnovers

import big { Integer }
import half { F16 }
import ./floats { shift_count, significand_bits, steps_per_unit }

// The normal equations have the sums of the temperatures' powers from 0 to 6.
const moment_count = 7

// All the samples at one temperature. The total is that of their deviations, in steps.
pub data Point { temperature: F16, count: Size, total: i128 }

// Each numerator over the denominator is the coefficient of one power of the temperature, lowest
// first. The temperature and the deviation are both in steps.
pub type Cubic {
  numerators: List<Integer>,
  denominator: Integer,
  scaled: List<Scaled?>,  // For quick heights at each shift, unless it's too large there.
} where numerators.size == 4

// Returns none for fewer than four points, which many cubics fit equally well. The points have to
// be at different temperatures, and each needs a sample.
pub fn fit(points: [Point]) -> Cubic? {
  claim (result is none) == (points.size < 4)

  if points.size < 4 { return none }

  moments = power_sums(points, moment_count, point => point.count)
  right = power_sums(points, 4, point => point.total)

  // Cramer's rule. The matrix is positive definite, so its determinant is above 0.
  columns = List.filled_by(4, k => copy moments[k..k + 4])
  numerators = List.filled_by(4, k => {
    var replaced = copy columns
    replaced[k] = right
    determinant(replaced)
  })

  denominator = determinant(columns)
  scaled = scale_for_each_shift(numerators, denominator)
  Cubic { numerators, denominator, scaled }
}

// The kth sum is that of weight * temperature^k. The temperatures that share a shift are added up
// without it, which is exact in 128 bits for any log that fits in memory, and far quicker.
inline fn power_sums(points: [Point], count: Size, weight: fn(Point) -> i128) -> List<Integer> {
  require count <= moment_count

  var by_shift = [[i128(0); moment_count]; shift_count]
  for point in points {
    (significand, shift) = floats.split(floats.steps(point.temperature))
    var term = weight(point)
    for k in 0..count {
      if k > 0 { term *= significand }
      by_shift[shift][k] += term
    }
  }

  List.filled_by(count, k => {
    var total = Integer.from_int(0)
    for shift, sums in by_shift { total = total.add(Integer.from_i128(sums[k]).shl(k * shift)) }
    total
  })
}

// Expands a square matrix along its first row.
fn determinant(columns: [List<Integer>]) -> Integer {
  if columns.is_empty() { return Integer.from_int(1) }

  var sum = Integer.from_int(0)
  for k, column in columns {
    var minor = columns.map(other => copy other[1..])
    _ = minor.remove(k)
    term = column[0].mul(determinant(minor))
    sum = if k % 2 == 0 { sum.add(term) } else { sum.sub(term) }
  }

  sum
}

// Returns the coefficients of the powers of (temperature - center), in ppm and °C.
pub fn Cubic.around(self, center: i16) -> List<F64> {
  // Each pass is a synthetic division, which leaves one more coefficient as its remainder.
  var shifted = @numerators
  for done in 0..3 {
    for k in reverse done..3 {
      shifted[k] = shifted[k].add(shifted[k + 1].mul_int(Int(center) * steps_per_unit))
    }
  }

  unit = Integer.from_int(steps_per_unit)
  List.filled_by(4, k => quotient(shifted[k].mul(unit.pow(k)), @denominator.mul(unit)))
}

// Returns the nearest float. That's infinite for a turnover that's absurdly far from the sweep.
fn quotient(dividend: Integer, divisor: Integer) -> F64 {
  require not divisor.is_zero()

  dividend.divide_to_float(divisor) else (F64(dividend.sign() * divisor.sign()) * F64.infinity())
}
