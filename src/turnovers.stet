// Where a cubic turns over: its maximum and its minimum.
part of cubic

// A turnover's temperature is worked out to within 2^-128 of a step.
const root_bits = 128

pub type Turn = maximum | minimum
pub data Turnover { turn: Turn, temperature: F64, deviation: F64 }

// Returns the places where the slope, a1 + 2 a2 x + 3 a3 x^2, changes sign, coldest first.
pub fn Cubic.turnovers(self) -> List<Turnover> {
  (a1, a2, a3) = (@numerators[1], @numerators[2], @numerators[3])
  if a3.is_zero() {
    if a2.is_zero() { return [] }
    return [@turnover(if a2.negative { :maximum } else { :minimum }, a1.neg(), a2.mul_int(2))]
  }

  discriminant = a2.mul(a2).sub(a1.mul(a3).mul_int(3))
  if discriminant.sign() <= 0 { return [] }

  // If a turnover is at a sample, the discriminant is a square, and this root is exact.
  root = discriminant.magnitude.shl(2 * root_bits).sqrt().to_integer()
  (middle, divisor) = (a2.neg().shl(root_bits), a3.mul_int(3).shl(root_bits))
  maximum = @turnover(:maximum, middle.sub(root), divisor)
  minimum = @turnover(:minimum, middle.add(root), divisor)
  if a3.negative { [minimum, maximum] } else { [maximum, minimum] }
}

// The turnover is at x / divisor steps.
fn Cubic.turnover(self, turn: Turn, x: Integer, divisor: Integer) -> Turnover {
  var sum = Integer.from_int(0)
  for k in 0..4 {
    sum = sum.add(@numerators[k].mul(x.pow(k)).mul(divisor.pow(3 - k)))
  }

  Turnover {
    turn,
    temperature: quotient(x, divisor.mul_int(steps_per_unit)),
    deviation: quotient(sum, @denominator.mul(divisor.pow(3)).mul_int(steps_per_unit)),
  }
}
