test "a residual is right however far the curve has run off" (degrees: i16, deviation: i8) {
  scale = each(1, -1, 1_000_000, -1_000_000)
  curve = try fit(points_on(1, t => scale * t.pow(3)))
  exact = i128(deviation) - i128(scale) * i128(Int(degrees).pow(3))
  expect curve.at(Int(degrees) * steps_per_unit).residual(F16.from_f64(F64(deviation)))
    == Integer.from_i128(exact).to_float()
}

test "the steepest curve has a height at the far end of the floats" {
  // Its third difference is 8 * 65,504 ppm, over temperatures that are one step apart.
  points = List.filled_by(4, i => Point {
    temperature: F16.from_bits(u16(0x0400 + i)),
    count: 1,
    total: [-65_504, 65_504][i % 2] * steps_per_unit,
  })

  residual = (try fit(points)).at(65_504 * steps_per_unit).residual(F16.from_f64(0.0))
  expected = -8.0 * 65_504.0 / 6.0 * F64(65_504 * steps_per_unit - 1025).powi(3)
  expect (residual / expected - 1.0).abs() < 1e-11
}

// Checks the quick height at every `stride`th float, and returns the share of them that have one.
fn share_of_quick_heights(curve: Cubic, stride: Size) -> F64 {
  var tried = 0, quick = 0
  for rank in 0..floats.rank_count by stride {
    temperature = floats.steps(floats.of_rank(rank))
    tried += 1
    height = curve.quickly_at(temperature) else continue
    expect height == curve.slowly_at(temperature)
    quick += 1
  }

  F64(quick) / F64(tried)
}

test "a sweep's heights are quick, and the same to the last bit" {
  curve = try fit(points_on(9973, t => (t - 26).pow(3) - 2700 * t + t * t % 97))

  // The other floats are over 1,000 °C from 0, where the curve is far past any deviation.
  expect share_of_quick_heights(curve, 1) > 0.75
}

test "no curve's quick heights differ from its slow ones" (rows: [(u16, i32, u8); 5], gain: u8) {
  var points = List<Point>()
  for (bits, total, repeats) in rows {
    temperature = F16.from_bits(bits)
    if points.all(point => floats.rank(point.temperature) != floats.rank(temperature)) {
      points.push(Point { temperature, count: Int(repeats) + 1, total: i128(total) << (gain % 16) })
    }
  }

  _ = share_of_quick_heights(fit(points) else return, 257)
}

test "a height that's a hair from where it would round the other way is still right" {
  // The curve is flat, at a hair from half a step, or from midway between two floats near a
  // quarter.
  edge = each(i128(1) << 79, i128(3) << 79, (i128(1) << 78) + (1 << 25), -(i128(1) << 79))
  for hair in -5000..=5000 by 125 {
    numerators = [edge + hair, 0, 0, 0].map(n => Integer.from_i128(n))
    denominator = Integer.from_int(1).shl(80)
    scaled = scale_for_each_shift(numerators, denominator)
    _ = share_of_quick_heights(Cubic { numerators, denominator, scaled }, 9999)
  }
}

test "a temperature that no float has gets its height too" {
  curve = try fit(points_on(7, t => t * t + 1))
  temperature = each(2049, -2049, 1 << 41, 25 * steps_per_unit + 1)
  expect curve.at(temperature) == curve.slowly_at(temperature)
}
