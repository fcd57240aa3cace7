fn turnovers_of(per: Size, curve: fn(Int) -> Int) -> List<(Turn, F64, F64)> {
  fitted = fit(points_on(per, curve)) else panic("there are enough points")
  fitted.turnovers().map(it => (it.turn, it.temperature, it.deviation))
}

test "an AT cut turns over on each side of its inflection" {
  expect turnovers_of(10_000, t => (t - 26).pow(3) - 2700 * (t - 26))
    == [(:maximum, -4.0, 5.4), (:minimum, 56.0, -5.4)]
  expect turnovers_of(10_000, t => 30_000 * t - t.pow(3))
    == [(:minimum, -100.0, -200.0), (:maximum, 100.0, 200.0)]
}

test "a parabola turns over once" {
  expect turnovers_of(1000, t => 1000 - 34 * (t - 25).pow(2)) == [(:maximum, 25.0, 1.0)]
  expect turnovers_of(1000, t => 34 * (t - 90).pow(2) - 2000) == [(:minimum, 90.0, -2.0)]
}

test "a curve that never falls has no turnover" (inflection: i8) {
  expect turnovers_of(1, _ => 0).is_empty() and turnovers_of(10, _ => 7).is_empty()
  expect turnovers_of(10, t => 3 * t).is_empty()
  expect turnovers_of(10_000, t => (t - inflection).pow(3)).is_empty()
  expect turnovers_of(10_000, t => (t - inflection).pow(3) + 1000 * t).is_empty()
}

test "a shallow pair of turnovers is found" {
  expect turnovers_of(10_000, t => t.pow(3) - 3 * t)
    == [(:maximum, -1.0, 0.0002), (:minimum, 1.0, -0.0002)]
}
