import ./sample_logs

fn fit_of(rows: [(F64, F64)]) -> Fit? { fit(logs.decode(sample_logs.of_numbers(rows))) }

test "the two zeros are one temperature, and a rejected sample adds none" {
  rows = [(0.0, 1.0), (-0.0, 2.0), (1.0, 1.0), (2.0, 1.0), (2.0, 3.0), (3.0, F64.nan())]
  expect fit_of(rows) is none
  expect fit_of(rows + [(3.0, 1.0)]) is not none
}

test "rejected samples and the order of the records don't move the curve" (more: List<(i8, i8)>) {
  rows = [(-40.0, 1.0), (0.0, 5.0), (50.0, -5.0), (85.0, 2.0)]
    + more.map(((t, ppm)) => (F64(t), F64(ppm) / 8.0))
  mixed = rows.reversed().flat_map(((t, ppm)) => {
    [(t, F64.nan()), (t, ppm), (F64.infinity(), ppm), (t + 0.5, 1e-6), (1e-6, ppm)]
  })

  (clean, dirty) = (try fit_of(rows), try fit_of(mixed))
  expect dirty.curve.cubic.around(25) == clean.curve.cubic.around(25)
  expect dirty.coldest == clean.coldest and dirty.hottest == clean.hottest
  expect (dirty.residuals.rms - clean.residuals.rms).abs() < 1e-12
}

test "the largest residual is the first of those that tie" {
  rows = [
    (0.0, 1.0),
    (1.0, F64.nan()),
    (0.0, -1.0),
    (1.0, -2.0),
    (1.0, 2.0),
    (2.0, 0.0),
    (3.0, 0.0),
  ]
  expect (try fit_of(rows)).residuals.largest == Outlier { offset: 30, residual: -2.0 }
}
