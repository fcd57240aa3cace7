// Points at each degree from -40 to 85 °C, whose mean deviations are curve(t) / per ppm.
fn points_on(per: Size, curve: fn(Int) -> Int) -> List<Point> {
  List.filled_by(126, i => Point {
    temperature: F16.from_f64(F64(i - 40)),
    count: per,
    total: i128(curve(i - 40)) * steps_per_unit,
  })
}

test "a cubic's own coefficients are found again" (a0: i8, a1: i8, a2: i8, a3: i8) {
  curve = try fit(points_on(1_000_000, t => {
    x = t - 25
    1_000_000 * Int(a0) + 10_000 * Int(a1) * x + 100 * Int(a2) * x * x + Int(a3) * x * x * x
  }))

  expect curve.around(25) == [F64(a0), F64(a1) / 1e2, F64(a2) / 1e4, F64(a3) / 1e6]
}

test "a straight line has no bend at all" {
  expect (try fit(points_on(10, t => t + 3))).around(25) == [2.8, 0.1, 0.0, 0.0]
}

test "three temperatures aren't enough" { expect fit(points_on(1, t => t)[..3]) is none }

test "four points are met, however far apart they are" {
  temperatures = each(
    [25.0, 25.015625, 25.03125, 65_504.0],
    [-65_504.0, 0.00006103515625, 0.000061094760894775390625, 65_504.0],
    [0.00006103515625, 0.000061094760894775390625, 0.00006115436553955078125, 65_504.0],
    [65_408.0, 65_440.0, 65_472.0, 65_504.0],
  )

  deviations = [3.0, -7.0, 11.0, 2.0].map(ppm => F16.from_f64(ppm))
  counts: [Size; 4] = [1, 1_000_000_000, 1, 1]
  points = List.filled_by(4, i => Point {
    temperature: F16.from_f64(temperatures[i]),
    count: counts[i],
    total: i128(counts[i]) * floats.steps(deviations[i]),
  })

  curve = try fit(points)
  for i, point in points {
    expect curve.at(floats.steps(point.temperature)).residual(deviations[i]) == 0.0
  }
}

test "the sums hold the hottest readings of a log that's larger than any memory" {
  largest = floats.steps(F16.from_f64(65_504.0))
  points = List.filled_by(4, i => Point {
    temperature: F16.from_bits(u16(0x7bff - i)),
    count: 1 << 46,
    total: i128(largest) * (1 << 46),
  })

  expect (try fit(points)).around(25) == [65_504.0, 0.0, 0.0, 0.0]
}

// That's what makes a fit the least-squares one: no change of a coefficient would improve it.
test "the residuals have no part of any cubic left in them" (rows: List<(u16, Int, u32)>) {
  var points = List<Point>()
  for (bits, total, repeats) in rows {
    temperature = F16.from_bits(bits)
    is_new = points.all(point => floats.rank(point.temperature) != floats.rank(temperature))
    if floats.value(temperature).is_finite() and is_new {
      points.push(Point { temperature, count: Int(repeats) + 1, total })
    }
  }

  curve = fit(points) else return
  expect curve.denominator.sign() == 1
  for power in 0..4 {
    var left = Integer.from_int(0)
    for point in points {
      t = Integer.from_int(floats.steps(point.temperature))
      var residuals = Integer.from_i128(point.total).mul(curve.denominator)
      for k, numerator in curve.numerators {
        residuals = residuals.sub(numerator.mul(t.pow(k)).mul_int(point.count))
      }

      left = left.add(residuals.mul(t.pow(power)))
    }

    expect left.is_zero()
  }
}

test "a tiny coefficient is kept beside a large one" {
  curve = try fit(points_on(10_000_000_000, t => 10_000_000_000_000 + (t - 25).pow(3)))
  expect curve.around(25) == [1000.0, 0.0, 0.0, 1e-10]
}

test "four points are met, however little their deviations differ" {
  for a in -6..=6 {
    for b in -6..=6 {
      for c in -6..=6 {
        // The means are 1,000 ppm and a few sixteenths of a step.
        sixteenths = [0, a, b, c]
        points = List.filled_by(4, i => Point {
          temperature: F16.from_f64([-40.0, 85.0, 20.0, 60.0][i]),
          count: 16,
          total: 16 * 1000 * steps_per_unit + sixteenths[i],
        })

        curve = try fit(points)
        for i, point in points {
          expect curve.at(floats.steps(point.temperature))
            == Height { whole: 1000 * steps_per_unit, rest: F64(sixteenths[i]) / 16.0 }
        }
      }
    }
  }
}

test "a quotient that's too large for a float is infinite" {
  huge = Integer.from_int(1).shl(1024)
  expect quotient(huge, Integer.from_int(-1)) == -F64.infinity()
  expect quotient(huge, huge.mul_int(4)) == 0.25
}
