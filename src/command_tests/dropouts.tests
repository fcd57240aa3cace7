// Dropouts, which are runs of rejected records.
import server/scenarios { CommandResult, run_command }
import ../main { Degrees, OptionSet, option_sets, with_log }
import ../sample_logs { crystal }
import ../sample_sweeps { grid_near_50, half_degree_sweep, high_sweep, lost }

// What the counter logs for a deviation. All but the first are rejected.
type Reading = good | nan | infinite | subnormal

// The lines that a log's dropouts should get, by the rule in README.md. None is a lost temperature.
fn dropout_lines(rows: [(Degrees?, Reading)]) -> List<Text> {
  var lines = List<Text>(), first = 0
  for run in rows.chunks_by(((t, reading)) => t is not none and reading == :good) {
    end = first + run.size
    if run.size >= 2 and (run[0].0 is none or run[0].1 != :good) {
      var line = "dropout: {run.size} rejected records from offset {12 + 6 * first}"
      if rows.get(first - 1) is some((some(t), _)) { line.add(", after {t} C") }
      if rows.get(end) is some((some(t), _)) { line.add(", before {t} C") }
      lines.push(line)
    }

    first = end
  }

  lines
}

test "a crystal that stops has a dropout, which isn't a dip" with scenarios {
  rows = half_degree_sweep(t => if 50.0 <= t <= 53.0 { F64.nan() } else { 0.0 })
  with_log(crystal(7, rows), () => {
    result = run_command("log -s")
    expect result.exit_code == 0 and result.stdout.contains("\n0 activity dips ")
    expect result.stdout.lines()[1..4] == [
      "251 records: 244 kept, 7 rejected",
      "dropout: 7 rejected records from offset 1092, after 49.5 C, before 53.5 C",
      "",
    ]
  })
}

test "a lone rejected record is no dropout" with scenarios {
  rows = high_sweep(grid_near_50, lost([12, 49, 50, 51]))
  with_log(crystal(7, rows), () => {
    expect run_command("log -s") == CommandResult {
      stdout: """
        crystal 7, nominal 4194304 Hz
        19 records: 15 kept, 4 rejected
        dropout: 3 rejected records from offset 78, after 48 C, before 56 C

        fit from 0 to 84 C: ppm = a0 + a1 x + a2 x^2 + a3 x^3, with x = T - 25
          a0 =  1.050454377e+01
          a1 = -5.403365959e-02
          a2 = -4.461316486e-03
          a3 =  9.971395195e-05
        turnover at 19.84 C: maximum of 10.6509 ppm
        turnover at 59.99 C: minimum of 7.4235 ppm
        residuals: rms 0.1108 ppm, largest 0.3561 ppm at offset 24

        0 activity dips (past 1 ppm, at most 5 C wide)
        samples past the threshold: 0 in dips, 0 elsewhere

        """,
    }
  })
}

test "a dropout at an end of the log has only one temperature" with scenarios {
  rows = [(F64.nan(), 7.3984375), (4.0, 6e-8)]
    + high_sweep([8, 16, 24, 32, 48, 64])
    + [(68.0, F64.infinity()), (80.0, F64.nan()), (6e-8, 12.2421875)]
  with_log(crystal(7, rows), () => {
    expect run_command("log") == CommandResult {
      stdout: """
        crystal 7, nominal 4194304 Hz
        11 records: 6 kept, 5 rejected
        dropout: 2 rejected records from offset 12, before 8 C
        dropout: 3 rejected records from offset 60, after 64 C

        fit from 8 to 64 C: ppm = a0 + a1 x + a2 x^2 + a3 x^3, with x = T - 25
          a0 =  1.045178045e+01
          a1 = -5.814567531e-02
          a2 = -3.733464527e-03
          a3 =  8.386591234e-05
        turnover at 18.60 C: maximum of 10.6490 ppm
        turnover at 61.08 C: minimum of 7.4328 ppm
        residuals: rms 0.0726 ppm, largest -0.1115 ppm at offset 30

        0 activity dips (past 1 ppm, at most 5 C wide)
        samples past the threshold: 0 in dips, 0 elsewhere

          offset  temperature_C        deviation_ppm        flags residual_ppm  status
              12  nan:7e00                  7.3984375       0000             -  rejected
              18       4               subnormal:0001       0000             -  rejected
              24       8                   10               0000        0.0507  kept
              30      16                   10.5             0000       -0.1115  kept
              36      24                   10.5078125       0000        0.0017  kept
              42      32                   10               0000        0.1094  kept
              48      48                    8.09375         0000       -0.0661  kept
              54      64                    7.49609375      0000        0.0158  kept
              60      68               infinite:7c00        0000             -  rejected
              66      80               nan:7e00             0000             -  rejected
              72  subnormal:0001           12.2421875       0000             -  rejected

        """,
    }
  })
}

test "a dropout of the whole log has no temperatures, and precedes the tail" with scenarios {
  rows = [(0.0, F64.nan()), (4.0, F64.nan())]

  with_log(crystal(7, rows) + [0x00, 0x7e, 0x00], () => {
    expect run_command("log -s") == CommandResult {
      exit_code: 1,
      stdout: """
        crystal 7, nominal 4194304 Hz
        2 records: 0 kept, 2 rejected
        dropout: 2 rejected records from offset 12
        truncated tail: 3 bytes at offset 24, not decoded
        no fit: a cubic needs kept samples at four or more temperatures

        """,
      stderr: "fclog: the log has a truncated tail\n",
    }
  })
}

test "dropouts are in the log's order, whatever the range" with scenarios {
  rows = high_sweep(grid_near_50, lost([4, 8, 50, 51]) + [(49.0, 3.0)]).reversed()
  with_log(crystal(7, rows), () => {
    expect run_command("log -s --range 16:84 --refit") == CommandResult {
      stdout: """
        crystal 7, nominal 4194304 Hz
        19 records: 15 kept, 4 rejected
        dropout: 2 rejected records from offset 42, after 56 C, before 49 C
        dropout: 2 rejected records from offset 108, after 12 C, before 0 C
        range 16 to 84 C: 2 kept samples outside

        fit from 16 to 84 C: ppm = a0 + a1 x + a2 x^2 + a3 x^3, with x = T - 25
          a0 =  1.046754203e+01
          a1 = -5.249847157e-02
          a2 = -4.425091339e-03
          a3 =  9.875183546e-05
        turnover at 19.93 C: maximum of 10.6071 ppm
        turnover at 59.94 C: minimum of 7.4433 ppm
        residuals: rms 0.0482 ppm, largest 0.1204 ppm at offset 24
        refit: 12 samples used, 1 left out

        1 activity dip (past 1 ppm, at most 5 C wide)
          dip 1: 49 to 49 C, 1 sample, peak -5.0239 ppm at offset 54
        samples past the threshold: 1 in dips, 0 elsewhere

        """,
    }
  })
}

test "a long dropout has its count in groups, and every digit of its temperatures" with scenarios {
  rows = [(0.1, 1.0)] + List.filled(1000, (20.0, F64.nan())) + [(-33.3, 1.0)]
  with_log(crystal(7, rows), () => {
    expect run_command("log -s").stdout.lines()[2]
      == "dropout: 1,000 rejected records from offset 18, after 0.0999755859375 C, before -33.3125 C"
  })
}

test "each whole run of rejected records gets one line, whatever the options" (
  rows: List<(Degrees?, Reading)>,
  options: OptionSet,
) with scenarios {
  bytes = sample_logs.of_numbers(rows.map(((t, reading)) => {
    degrees = t.map(it => F64(it)) else F64.nan()
    match reading {
      :good => (degrees, 1.5)
      :nan => (degrees, F64.nan())
      :infinite => (degrees, -F64.infinity())
      :subnormal => (degrees, 1e-6)
    }
  }))

  with_log(bytes, () => {
    report = run_command("log {option_sets[options]}").stdout
    expected = dropout_lines(rows)
    expect report.lines()[2..].first_items(expected.size).map(line => "{line}") == expected
    expect report.count("dropout") == expected.size
  })
}
