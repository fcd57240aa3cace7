import ./dips { Limits }
import ./fitting { Usage }
import ./sample_logs

fn refit_of(rows: [(F64, F64)], threshold: F64 = 1.0) -> Fit? {
  bytes = sample_logs.of_numbers(rows)
  log = logs.decode(bytes)
  refit(log, fitting.fit(log) else panic("there are enough temperatures"), threshold)
}

// Each of these temperatures has one sample at 0 ppm.
fn flat(temperatures: Size) -> List<(F64, F64)> { List.filled_by(temperatures, t => (F64(t), 0.0)) }

// Two samples that are far from 0 ppm, and don't pull the curve off it.
fn pair_at(t: F64) -> List<(F64, F64)> { [(t, 9.0), (t, -9.0)] }

test "half of the samples are enough, and fewer aren't" {
  expect (try refit_of(flat(4) + pair_at(1.0) + pair_at(2.0))).refit
    == Usage { used: 4, left_out: 4 }
  expect refit_of(flat(5) + pair_at(1.0) + pair_at(2.0) + pair_at(3.0)) is none
}

test "most of the samples aren't enough if they're at three temperatures" {
  expect refit_of(flat(3) + flat(3) + flat(3) + pair_at(7.0)) is none
}

test "a log with nothing past the threshold keeps its plain fit" {
  rows = flat(9) + [(4.0, 0.5)]
  plain = try fitting.fit(logs.decode(sample_logs.of_numbers(rows)))
  expect refit_of(rows, each(0.5, 1e308)) == Fit { ..plain, refit: Usage { used: 10, left_out: 0 } }
}

test "the cut comes all the way down to the least threshold" {
  expect (try refit_of(flat(20) + [(9.0, 65_504.0)], 5e-324)).refit
    == Usage { used: 20, left_out: 1 }
}

type Degrees = Int where 0 <= it <= 30

test "the curve is the plain fit of just the samples that aren't past the threshold from it" (
  more: List<(Degrees, i8)>,
) {
  rows = flat(31) + more.map(((t, ppm)) => (F64(t), F64(ppm) / 16.0))
  found = refit_of(rows) else return
  bytes = sample_logs.of_numbers(rows)
  log = logs.decode(bytes)
  near = List
    .filled_by(rows.size, i => i)
    .filter(i => fitting.residual(found.curve, log.record(i)).abs() <= 1.0)
    .map(i => rows[i])
  again = try fitting.fit(logs.decode(sample_logs.of_numbers(near)))
  expect found.curve.cubic.around(25) == again.curve.cubic.around(25)
  expect (found.coldest, found.hottest) == (again.coldest, again.hottest)
  expect found.residuals.rms == again.residuals.rms

  past = dips.find(log, found.curve, Limits { threshold: 1.0, max_width: 5.0 }).over_count
  expect found.refit == Usage { used: near.size, left_out: past }
}
