// Points at each degree from -40 to 85 °C, whose mean deviations are curve(t) / per ppm.
fn points_on(per: Size, curve: fn(Int) -> Int) -> List<Point> {
  List.filled_by(126, i => Point {
    temperature: F16.from_f64(F64(i - 40)),
    count: per,
    total: i128(curve(i - 40)) * steps_per_unit,
  })
}

test "a cubic's own coefficients are found again" (a0: i8, a1: i8, a2: i8, a3: i8) {
  curve = try fit(points_on(1_000_000, t => {
    x = t - 25
    1_000_000 * Int(a0) + 10_000 * Int(a1) * x + 100 * Int(a2) * x * x + Int(a3) * x * x * x
  }))

  expect curve.around(25) == [F64(a0), F64(a1) / 1e2, F64(a2) / 1e4, F64(a3) / 1e6]
}

test "a straight line has no bend at all" {
  expect (try fit(points_on(10, t => t + 3))).around(25) == [2.8, 0.1, 0.0, 0.0]
}

test "three temperatures aren't enough" { expect fit(points_on(1, t => t)[..3]) is none }

test "four points are met, however far apart they are" {
  temperatures = each(
    [25.0, 25.015625, 25.03125, 65_504.0],
    [-65_504.0, 0.00006103515625, 0.000061094760894775390625, 65_504.0],
    [0.00006103515625, 0.000061094760894775390625, 0.00006115436553955078125, 65_504.0],
    [65_408.0, 65_440.0, 65_472.0, 65_504.0],
  )

  deviations = [3.0, -7.0, 11.0, 2.0].map(ppm => F16.from_f64(ppm))
  counts: [Size; 4] = [1, 1_000_000_000, 1, 1]
  points = List.filled_by(4, i => Point {
    temperature: F16.from_f64(temperatures[i]),
    count: counts[i],
    total: i128(counts[i]) * floats.steps(deviations[i]),
  })

  curve = try fit(points)
  for i, point in points {
    expect curve.at(floats.steps(point.temperature)).residual(deviations[i]) == 0.0
  }
}

test "the sums hold the hottest readings of a log that's larger than any memory" {
  largest = floats.steps(F16.from_f64(65_504.0))
  points = List.filled_by(4, i => Point {
    temperature: F16.from_bits(u16(0x7bff - i)),
    count: 1 << 46,
    total: i128(largest) * (1 << 46),
  })

  expect (try fit(points)).around(25) == [65_504.0, 0.0, 0.0, 0.0]
}

// That's what makes a fit the least-squares one: no change of a coefficient would improve it.
test "the residuals have no part of any cubic left in them" (rows: List<(u16, Int, u32)>) {
  var points = List<Point>()
  for (bits, total, repeats) in rows {
    temperature = F16.from_bits(bits)
    is_new = points.all(point => floats.rank(point.temperature) != floats.rank(temperature))
    if floats.value(temperature).is_finite() and is_new {
      points.push(Point { temperature, count: Int(repeats) + 1, total })
    }
  }

  curve = fit(points) else return
  expect curve.denominator.sign() == 1
  for power in 0..4 {
    var left = Integer.from_int(0)
    for point in points {
      t = Integer.from_int(floats.steps(point.temperature))
      var residuals = Integer.from_i128(point.total).mul(curve.denominator)
      for k, numerator in curve.numerators {
        residuals = residuals.sub(numerator.mul(t.pow(k)).mul_int(point.count))
      }

      left = left.add(residuals.mul(t.pow(power)))
    }

    expect left.is_zero()
  }
}

fn turnovers_of(per: Size, curve: fn(Int) -> Int) -> List<(Turn, F64, F64)> {
  fitted = fit(points_on(per, curve)) else panic("there are enough points")
  fitted.turnovers().map(it => (it.turn, it.temperature, it.deviation))
}

test "an AT cut turns over on each side of its inflection" {
  expect turnovers_of(10_000, t => (t - 26).pow(3) - 2700 * (t - 26))
    == [(:maximum, -4.0, 5.4), (:minimum, 56.0, -5.4)]
  expect turnovers_of(10_000, t => 30_000 * t - t.pow(3))
    == [(:minimum, -100.0, -200.0), (:maximum, 100.0, 200.0)]
}

test "a parabola turns over once" {
  expect turnovers_of(1000, t => 1000 - 34 * (t - 25).pow(2)) == [(:maximum, 25.0, 1.0)]
  expect turnovers_of(1000, t => 34 * (t - 90).pow(2) - 2000) == [(:minimum, 90.0, -2.0)]
}

test "a curve that never falls has no turnover" (inflection: i8) {
  expect turnovers_of(1, _ => 0).is_empty() and turnovers_of(10, _ => 7).is_empty()
  expect turnovers_of(10, t => 3 * t).is_empty()
  expect turnovers_of(10_000, t => (t - inflection).pow(3)).is_empty()
  expect turnovers_of(10_000, t => (t - inflection).pow(3) + 1000 * t).is_empty()
}

test "a shallow pair of turnovers is found" {
  expect turnovers_of(10_000, t => t.pow(3) - 3 * t)
    == [(:maximum, -1.0, 0.0002), (:minimum, 1.0, -0.0002)]
}

test "a tiny coefficient is kept beside a large one" {
  curve = try fit(points_on(10_000_000_000, t => 10_000_000_000_000 + (t - 25).pow(3)))
  expect curve.around(25) == [1000.0, 0.0, 0.0, 1e-10]
}

test "four points are met, however little their deviations differ" {
  for a in -6..=6 {
    for b in -6..=6 {
      for c in -6..=6 {
        // The means are 1,000 ppm and a few sixteenths of a step.
        sixteenths = [0, a, b, c]
        points = List.filled_by(4, i => Point {
          temperature: F16.from_f64([-40.0, 85.0, 20.0, 60.0][i]),
          count: 16,
          total: 16 * 1000 * steps_per_unit + sixteenths[i],
        })

        curve = try fit(points)
        for i, point in points {
          expect curve.at(floats.steps(point.temperature))
            == Height { whole: 1000 * steps_per_unit, rest: F64(sixteenths[i]) / 16.0 }
        }
      }
    }
  }
}

test "a quotient that's too large for a float is infinite" {
  huge = Integer.from_int(1).shl(1024)
  expect quotient(huge, Integer.from_int(-1)) == -F64.infinity()
  expect quotient(huge, huge.mul_int(4)) == 0.25
}

test "a residual is right however far the curve has run off" (degrees: i16, deviation: i8) {
  scale = each(1, -1, 1_000_000, -1_000_000)
  curve = try fit(points_on(1, t => scale * t.pow(3)))
  exact = i128(deviation) - i128(scale) * i128(Int(degrees).pow(3))
  expect curve.at(Int(degrees) * steps_per_unit).residual(F16.from_f64(F64(deviation)))
    == Integer.from_i128(exact).to_float()
}

test "the steepest curve has a height at the far end of the floats" {
  // Its third difference is 8 * 65,504 ppm, over temperatures that are one step apart.
  points = List.filled_by(4, i => Point {
    temperature: F16.from_bits(u16(0x0400 + i)),
    count: 1,
    total: [-65_504, 65_504][i % 2] * steps_per_unit,
  })

  residual = (try fit(points)).at(65_504 * steps_per_unit).residual(F16.from_f64(0.0))
  expected = -8.0 * 65_504.0 / 6.0 * F64(65_504 * steps_per_unit - 1025).powi(3)
  expect (residual / expected - 1.0).abs() < 1e-11
}

// Checks the quick height at every `stride`th float, and returns the share of them that have one.
fn share_of_quick_heights(curve: Cubic, stride: Size) -> F64 {
  var tried = 0, quick = 0
  for rank in 0..floats.rank_count by stride {
    temperature = floats.steps(floats.of_rank(rank))
    tried += 1
    height = curve.quickly_at(temperature) else continue
    expect height == curve.slowly_at(temperature)
    quick += 1
  }

  F64(quick) / F64(tried)
}

test "a sweep's heights are quick, and the same to the last bit" {
  curve = try fit(points_on(9973, t => (t - 26).pow(3) - 2700 * t + t * t % 97))

  // The other floats are over 1,000 °C from 0, where the curve is far past any deviation.
  expect share_of_quick_heights(curve, 1) > 0.75
}

test "no curve's quick heights differ from its slow ones" (rows: [(u16, i32, u8); 5], gain: u8) {
  var points = List<Point>()
  for (bits, total, repeats) in rows {
    temperature = F16.from_bits(bits)
    if points.all(point => floats.rank(point.temperature) != floats.rank(temperature)) {
      points.push(Point { temperature, count: Int(repeats) + 1, total: i128(total) << (gain % 16) })
    }
  }

  _ = share_of_quick_heights(fit(points) else return, 257)
}

test "a height that's a hair from where it would round the other way is still right" {
  // The curve is flat, at a hair from half a step, or from midway between two floats near a
  // quarter.
  edge = each(i128(1) << 79, i128(3) << 79, (i128(1) << 78) + (1 << 25), -(i128(1) << 79))
  for hair in -5000..=5000 by 125 {
    numerators = [edge + hair, 0, 0, 0].map(n => Integer.from_i128(n))
    denominator = Integer.from_int(1).shl(80)
    scaled = List.filled_by(shift_count, shift => scale(numerators, denominator, shift))
    _ = share_of_quick_heights(Cubic { numerators, denominator, scaled }, 9999)
  }
}

test "a temperature that no float has gets its height too" {
  curve = try fit(points_on(7, t => t * t + 1))
  temperature = each(2049, -2049, 1 << 41, 25 * steps_per_unit + 1)
  expect curve.at(temperature) == curve.slowly_at(temperature)
}
