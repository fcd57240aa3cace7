// Least-squares cubics of deviation against temperature.
//
// Normal equations in powers of the temperature lose all their digits if one stray sample is far
// from the rest, and such a sample is kept as long as it's a normal float. So the fit is made in
// Newton's form, whose terms are 1, (t - k0), (t - k0)(t - k1) and (t - k0)(t - k1)(t - k2). Each
// knot is the sampled temperature at which the term before it is largest, and each term is scaled
// to be at most 1. That keeps the equations well conditioned for any four temperatures.

// One number for each term of a cubic, lowest first.
pub data Terms { of: [F64; 4] }
Terms is vector

const zero = Terms { of: [0.0; 4] }

// A term that's below this part of the largest deviation is only the fit's rounding error.
const relative_noise = 1e-11

// All the samples at one temperature.
pub data Point { temperature: F64, count: F64, mean_deviation: F64 }

pub type Cubic {
  knots: [F64; 4],  // No term uses the last one.
  weights: Terms,
  noise: F64,  // Deviations that are closer than this can't be told apart.
}
  claim not (@noise < 0.0)

// Returns none for fewer than four points, which many cubics fit equally well. The points have to
// be at different temperatures.
pub fn fit(points: [Point]) -> Cubic? {
  claim (result is none) == (points.size < 4)

  if points.size < 4 { return none }

  var knots = [0.0; 4], scales = zero
  for k in 0..4 {
    farthest = points.max_by(point => newton_terms(knots, point.temperature).of[k].abs()) else never
    knots[k] = farthest.temperature
    scales.of[k] = 1.0 / newton_terms(knots, farthest.temperature).of[k].abs()
  }

  // The second round fits what the first left over, which removes most of its rounding error.
  var scaled_weights = zero
  for _ in 0..2 {
    var equations = NormalEquations {}
    for point in points {
      terms = newton_terms(knots, point.temperature) * scales
      equations.add(terms, point.mean_deviation - terms.dot(scaled_weights), point.count)
    }

    scaled_weights += equations.solve()
  }

  // Without this, rounding would bend a straight line into a cubic.
  var noise = 0.0
  for point in points {
    noise = max(noise, relative_noise * point.mean_deviation.abs())
  }

  for k in reverse 0..4 {
    if scaled_weights.of[k].abs() > noise { break }
    scaled_weights.of[k] = 0.0
  }

  Cubic { knots, weights: scaled_weights * scales, noise }
}

pub fn Cubic.at(self, temperature: F64) -> F64 { newton_terms(@knots, temperature).dot(@weights) }

// How far `at` may be from the exact least-squares curve, at a sampled temperature. Rounding can
// move it by the noise, and so can each of the four terms if `fit` left it out.
pub fn Cubic.max_error(self) -> F64 {
  claim not (result < 0.0)

  5.0 * @noise
}

// Returns the coefficients of the powers of (temperature - center). One whose term is only rounding
// error all through the sweep is returned as 0.
pub fn Cubic.around(self, center: F64) -> Terms {
  var sum = zero, reach = 0.0
  for k in reverse 0..4 {
    [a0, a1, a2, _] = sum.of
    sum = Terms { of: [@weights.of[k], a0, a1, a2] } + sum * (center - @knots[k])
    reach = max(reach, (center - @knots[k]).abs())
  }

  for k in 0..4 {
    if sum.of[k].abs() * reach.powi(k) <= @noise { sum.of[k] = 0.0 }
  }

  sum
}

pub type Turn = maximum | minimum
pub data Turnover { turn: Turn, temperature: F64, deviation: F64 }

// Returns the places where the slope changes sign, coldest first.
pub fn Cubic.turnovers(self) -> List<Turnover> {
  center = @knots[2]  // This one is inside the sweep.
  [_, a1, a2, a3] = @around(center).of
  if a3 == 0.0 {
    if a2 == 0.0 { return [] }
    return [@turnover(if a2 < 0.0 { :maximum } else { :minimum }, center - a1 / (2.0 * a2))]
  }

  // The slope is a1 + 2 a2 x + 3 a3 x^2. This form of its roots never subtracts two near numbers.
  discriminant = a2 * a2 - 3.0 * a1 * a3
  if discriminant <= 0.0 { return [] }
  q = -(a2 + discriminant.sqrt().copysign(a2))
  (one, other) = (center + q / (3.0 * a3), center + a1 / q)
  lower = @turnover(if a3 > 0.0 { :maximum } else { :minimum }, min(one, other))
  upper = @turnover(if a3 > 0.0 { :minimum } else { :maximum }, max(one, other))

  // Rounding can put a tiny wiggle in a curve that only levels off.
  if (lower.deviation - upper.deviation).abs() <= @noise { [] } else { [lower, upper] }
}

fn Cubic.turnover(self, turn: Turn, temperature: F64) -> Turnover {
  Turnover { turn, temperature, deviation: @at(temperature) }
}

fn newton_terms(knots: [F64; 4], temperature: F64) -> Terms {
  first = temperature - knots[0]
  second = first * (temperature - knots[1])
  Terms { of: [1.0, first, second, second * (temperature - knots[2])] }
}

fn Terms.times(self, other: Terms) -> Terms {
  var product = self
  for k in 0..4 { product.of[k] *= other.of[k] }
  product
}

fn Terms.dot(self, other: Terms) -> F64 {
  [a, b, c, d] = (self * other).of
  a + b + c + d
}

type NormalEquations { rows: [Terms; 4] = [zero; 4], right: Terms = zero }

fn NormalEquations.add(edit self, terms: Terms, target: F64, count: F64) {
  for k in 0..4 { @rows[k] += terms * (count * terms.of[k]) }
  @right += terms * (count * target)
}

// Gaussian elimination. The matrix is positive definite, so it needs no pivoting.
fn NormalEquations.solve(self) -> Terms {
  var rows = @rows, right = @right
  for k in 0..4 {
    for below in k + 1..4 {
      factor = rows[below].of[k] / rows[k].of[k]
      rows[below] -= rows[k] * factor
      right.of[below] -= right.of[k] * factor
    }
  }

  var solution = zero
  for k in reverse 0..4 {
    solution.of[k] = (right.of[k] - rows[k].dot(solution)) / rows[k].of[k]
  }

  solution
}
