import half { F16 }

fn points_on(curve: fn(F64) -> F64) -> List<Point> {
  List.filled_by(126, i => Point {
    temperature: F64(i - 40),
    count: 1.0,
    mean_deviation: curve(F64(i - 40)),
  })
}

test "a cubic's own coefficients are found again" (a0: i8, a1: i8, a2: i8, a3: i8) {
  expected = [F64(a0), F64(a1) * 1e-2, F64(a2) * 1e-4, F64(a3) * 1e-6]
  curve = try fit(points_on(t => {
    x = t - 25.0
    expected[0] + expected[1] * x + expected[2] * x * x + expected[3] * x * x * x
  }))

  for k in 0..4 {
    expect (curve.around(25.0).of[k] - expected[k]).abs() < 1e-12 * 0.01.powi(k)
  }
}

test "a straight line has no bend at all" {
  curve = try fit(points_on(t => 0.1 * t + 0.3))
  expect curve.around(25.0).of[2..] == [0.0, 0.0]
}

test "three temperatures aren't enough" { expect fit(points_on(t => t)[..3]) is none }

test "four points are met, however far apart they are" {
  temperatures = each(
    [25.0, 25.015625, 25.03125, 65_504.0],
    [-65_504.0, 0.00006103515625, 0.000061094760894775390625, 65_504.0],
    [0.00006103515625, 0.000061094760894775390625, 0.00006115436553955078125, 65_504.0],
    [65_408.0, 65_440.0, 65_472.0, 65_504.0],
  )

  deviations = [3.0, -7.0, 11.0, 2.0]
  counts = [1.0, 1e9, 1.0, 1.0]
  points = List.filled_by(4, i => Point {
    temperature: temperatures[i],
    count: counts[i],
    mean_deviation: deviations[i],
  })

  curve = try fit(points)
  for i in 0..4 {
    expect (curve.at(temperatures[i]) - deviations[i]).abs() < 1e-9
  }
}

// That's what makes a fit the least-squares one: no change of a coefficient would improve it.
test "the residuals have no part of any cubic left in them" (rows: List<(u16, i16, u8)>) {
  var points = List<Point>()
  for (bits, deviation, repeats) in rows {
    temperature = F64(F16.from_bits(bits).to_f32())
    if temperature.is_finite() and points.all(point => point.temperature != temperature) {
      points.push(Point { temperature, count: F64(repeats) + 1.0, mean_deviation: F64(deviation) })
    }
  }

  curve = fit(points) else return
  for power in 0..4 {
    var left = 0.0, size = 0.0
    for point in points {
      weight = point.count * point.temperature.powi(power)
      left += weight * (point.mean_deviation - curve.at(point.temperature))
      size += weight.abs() * 32_768.0
    }

    expect left.abs() <= 1e-10 * size
  }
}

fn turnovers_of(curve: fn(F64) -> F64) -> List<(Turn, F64, F64)> {
  fitted = fit(points_on(curve)) else panic("there are enough points")
  fitted.turnovers().map(it => (it.turn, it.temperature.round_to(6), it.deviation.round_to(6)))
}

test "an AT cut turns over on each side of its inflection" {
  expect turnovers_of(t => 1e-4 * (t - 26.0).powi(3) - 0.27 * (t - 26.0))
    == [(:maximum, -4.0, 5.4), (:minimum, 56.0, -5.4)]
  expect turnovers_of(t => -1e-4 * t.powi(3) + 3.0 * t)
    == [(:minimum, -100.0, -200.0), (:maximum, 100.0, 200.0)]
}

test "a parabola turns over once" {
  expect turnovers_of(t => 1.0 - 0.034 * (t - 25.0).powi(2)) == [(:maximum, 25.0, 1.0)]
  expect turnovers_of(t => 0.034 * (t - 90.0).powi(2) - 2.0) == [(:minimum, 90.0, -2.0)]
}

test "a curve that never falls has no turnover" (inflection: i8) {
  expect turnovers_of(_ => 0.0).is_empty() and turnovers_of(_ => 0.7).is_empty()
  expect turnovers_of(t => 0.3 * t).is_empty()
  expect turnovers_of(t => 1e-4 * (t - F64(inflection)).powi(3)).is_empty()
  expect turnovers_of(t => 1e-4 * (t - F64(inflection)).powi(3) + 0.1 * t).is_empty()
}

test "a shallow pair of turnovers isn't taken for rounding error" {
  expect turnovers_of(t => 1e-4 * t.powi(3) - 3e-4 * t)
    == [(:maximum, -1.0, 0.0002), (:minimum, 1.0, -0.0002)]
}

test "a tiny coefficient is shown if its term is more than rounding error" {
  curve = try fit(points_on(t => 1000.0 + 1e-10 * (t - 25.0).powi(3)))
  expect (curve.around(25.0).of[3] - 1e-10).abs() < 1e-15
}

// The dips rely on this bound. The deviations differ by so little that terms are often left out.
test "four points are met to within the curve's greatest error" {
  for a in -6..=6 {
    for b in -6..=6 {
      for c in -6..=6 {
        points = List.filled_by(4, i => Point {
          temperature: [-40.0, 85.0, 20.0, 60.0][i],
          count: 1.0,
          mean_deviation: 1000.0 + 5e-9 * F64([0, a, b, c][i]),
        })

        curve = try fit(points)
        expect curve.max_error() < 1e-7
        for point in points {
          expect (curve.at(point.temperature) - point.mean_deviation).abs() <= curve.max_error()
        }
      }
    }
  }
}
