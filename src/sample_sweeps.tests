// Sweeps for the tests. Each row is a temperature in °C and a deviation in ppm.

// A typical AT cut's deviation. It turns over at -5 and 55 °C.
pub fn at_cut(t: F64) -> F64 { 1e-4 * (t - 25.0).powi(3) - 0.27 * (t - 25.0) }

// A sweep from -40 to 85 °C in steps of 0.5, which is `error` ppm off that curve.
pub fn half_degree_sweep(error: fn(F64) -> F64) -> List<(F64, F64)> {
  List.filled_by(251, i => F64(i) / 2.0 - 40.0).map(t => (t, at_cut(t) + error(t)))
}

// An AT cut, sampled at every degree. It drops by 4 ppm from 50 to 52 °C, where the counter also
// misses a reading, and jumps by 3 ppm at -10 °C.
pub fn sweep_with_dips() -> List<(F64, F64)> {
  var rows = List<(F64, F64)>()
  for t in -40..=85 {
    jump = if t is 50..=52 { -4.0 } else if t == -10 { 3.0 } else { 0.0 }
    rows.push((F64(t), at_cut(F64(t)) + jump))
    if t == 50 { rows.push((50.5, F64.nan())) }
  }

  rows
}

// Each temperature has one sample that's this far from 2 T, and two that are half as far the other
// way. The curve is then 2 T.
pub fn around_line(distances: [(F64, F64)]) -> List<(F64, F64)> {
  distances.flat_map(((t, ppm)) => [
    (t, 2.0 * t + ppm),
    (t, 2.0 * t - ppm / 2.0),
    (t, 2.0 * t - ppm / 2.0),
  ])
}

// The reading at each whole degree that a test uses, for a good crystal that's about 5 ppm fast at
// room temperature. It turns over near 20 and 60 °C.
const low_readings = Map.of_pairs([
  (0, 2.5),
  (4, 3.654296875),
  (8, 4.49609375),
  (12, 5.1640625),
  (16, 5.49609375),
  (20, 5.49609375),
  (24, 5.49609375),
  (28, 5.265625),
  (32, 5.0),
  (35, 4.49609375),
  (40, 4.0),
  (43, 3.642578125),
  (48, 3.091796875),
  (50, 3.0),
  (51, 2.748046875),
  (56, 2.5),
  (59, 2.5),
  (64, 2.501953125),
  (68, 2.748046875),
  (71, 3.248046875),
  (80, 5.49609375),
  (84, 7.23828125),
])

// The same, for one that's about 10 ppm fast.
const high_readings = Map.of_pairs([
  (0, 7.3984375),
  (2, 8.0703125),
  (4, 8.65625),
  (6, 8.9921875),
  (8, 10.0),
  (10, 10.0),
  (12, 10.1640625),
  (14, 10.359375),
  (16, 10.5),
  (20, 10.6015625),
  (21, 10.59375),
  (24, 10.5078125),
  (25, 10.4609375),
  (28, 10.265625),
  (32, 10.0),
  (33, 10.0),
  (35, 10.0),
  (40, 8.9921875),
  (43, 8.640625),
  (48, 8.09375),
  (49, 8.0),
  (50, 8.0),
  (51, 8.0),
  (56, 7.48828125),
  (58, 7.421875),
  (59, 7.40625),
  (64, 7.49609375),
  (67, 7.49609375),
  (68, 8.0),
  (71, 8.2578125),
  (80, 10.6015625),
  (83, 12.0),
  (84, 12.2421875),
  (85, 12.7109375),
  (87, 14.0),
])

// The first crystal's readings at these temperatures, from cold to hot. The changes are the rows
// that a test is about. They're added in order, and replace any reading at their temperatures.
pub fn low_sweep(temperatures: [Int], changes: [(F64, F64)] = []) -> List<(F64, F64)> {
  sweep(low_readings, temperatures, changes)
}

// The same, for the second crystal.
pub fn high_sweep(temperatures: [Int], changes: [(F64, F64)] = []) -> List<(F64, F64)> {
  sweep(high_readings, temperatures, changes)
}

fn sweep(readings: Map<Int, F64>, temperatures: [Int], changes: [(F64, F64)]) -> List<(F64, F64)> {
  good = temperatures
    .filter(t => changes.all(change => change.0 != F64(t)))
    .map(t => (F64(t), readings.get(t) else panic("the crystal has a reading there")))
  (good + changes).sorted_by(((t, _)) => t)
}

// Temperatures that several tests use, about 8 °C apart and about 4.
pub const coarse_grid = [0, 8, 16, 24, 32, 40, 48, 56, 64, 71, 80]
pub const fine_grid = [0, 4, 8, 12, 16, 20, 24, 28, 32, 35, 40, 43, 48, 56, 59, 64, 68, 71, 80, 84]

// These are 1 °C apart from 48 to 51 °C.
pub const grid_near_50 = [0, 4, 8, 12, 16, 20, 24, 28, 32, 40, 48, 49, 50, 51, 56, 64, 68, 80, 84]

// The same deviation at each temperature.
pub fn flat(temperatures: [Int], ppm: F64) -> List<(F64, F64)> {
  temperatures.map(t => (F64(t), ppm))
}

// The counter logs NaN at each of these temperatures.
pub fn lost(temperatures: [Int]) -> List<(F64, F64)> { flat(temperatures, F64.nan()) }
