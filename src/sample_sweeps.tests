// Sweeps for the tests. Each row is a temperature in °C and a deviation in ppm.

// A typical AT cut's deviation. It turns over at -5 and 55 °C.
pub fn at_cut(t: F64) -> F64 { 1e-4 * (t - 25.0).powi(3) - 0.27 * (t - 25.0) }

// A sweep from -40 to 85 °C in steps of 0.5, which is `error` ppm off that curve.
pub fn half_degree_sweep(error: fn(F64) -> F64) -> List<(F64, F64)> {
  List.filled_by(251, i => F64(i) / 2.0 - 40.0).map(t => (t, at_cut(t) + error(t)))
}

// An AT cut, sampled at every degree. It drops by 4 ppm from 50 to 52 °C, where the counter also
// misses a reading, and jumps by 3 ppm at -10 °C.
pub fn sweep_with_dips() -> List<(F64, F64)> {
  var rows = List<(F64, F64)>()
  for t in -40..=85 {
    jump = if t is 50..=52 { -4.0 } else if t == -10 { 3.0 } else { 0.0 }
    rows.push((F64(t), at_cut(F64(t)) + jump))
    if t == 50 { rows.push((50.5, F64.nan())) }
  }

  rows
}
