// What the tests in command_tests/ share. They run the real main on a simulated machine.
import server/scenarios { CommandResult, run_command, write_file }
import ./sample_logs { crystal }
import ./sample_sweeps {
  around_line, at_cut, coarse_grid, flat, grid_near_50, half_degree_sweep, high_sweep, lost,
}

const readme_sample: [u8] = embed "../samples/crystal-1042.fcl"

// Runs a test's commands on a machine where the file "log" has these bytes.
pub fn with_log(bytes: [u8], scene: fn()) {
  scenarios.run(main, autostart: false, () => {
    write_file("log", bytes)
    scene()
  })
}

// The offset and the status of each record that isn't simply kept.
pub fn marked(report: Str) -> List<Text> {
  rows = (report.cut_text("status\n").1 else panic("the report lists its records")).lines()
  rows.filter(row => not row.ends_with("kept")).map(row => "{row[..8].trim()} {row[72..]}")
}

test "the sample in README.md" with scenarios {
  with_log(readme_sample, () => {
    expect run_command("log --summary") == CommandResult {
      stdout: """
        crystal 1042, nominal 10000000 Hz
        251 records: 249 kept, 2 rejected

        fit from -40 to 85 C: ppm = a0 + a1 x + a2 x^2 + a3 x^3, with x = T - 25
          a0 =  2.035581498e-01
          a1 = -2.730211574e-01
          a2 = -2.773128020e-04
          a3 =  1.011487186e-04
        turnover at -4.10 C: maximum of 5.4211 ppm
        turnover at 55.92 C: minimum of -5.5133 ppm
        residuals: rms 0.2961 ppm, largest -3.0665 ppm at offset 1098

        1 activity dip (past 1 ppm, at most 5 C wide)
          dip 1: 50 to 52 C, 4 samples, peak -3.0665 ppm at offset 1098
        samples past the threshold: 4 in dips, 0 elsewhere

        """,
    }
  })
}

test "the sample in README.md, with both options" with scenarios {
  with_log(readme_sample, () => {
    expect run_command("log --summary --range -20:70 --refit") == CommandResult {
      stdout: """
        crystal 1042, nominal 10000000 Hz
        251 records: 249 kept, 2 rejected
        range -20 to 70 C: 69 kept samples outside

        fit from -20 to 70 C: ppm = a0 + a1 x + a2 x^2 + a3 x^3, with x = T - 25
          a0 =  2.673749959e-01
          a1 = -2.697351474e-01
          a2 = -3.018395847e-04
          a3 =  1.000751159e-04
        turnover at -3.99 C: maximum of 5.3951 ppm
        turnover at 56.00 C: minimum of -5.4031 ppm
        residuals: rms 0.0302 ppm, largest -0.1056 ppm at offset 504
        refit: 176 samples used, 4 left out

        1 activity dip (past 1 ppm, at most 5 C wide)
          dip 1: 50 to 52 C, 4 samples, peak -3.1804 ppm at offset 1098
        samples past the threshold: 4 in dips, 0 elsewhere

        """,
    }
  })
}

// A dip that's above the curve at 49 and 49.5 °C, and below it at 50.5 and 51 °C.
fn s_shaped_dip() -> List<u8> {
  above = [(49.0, 10.4921875), (49.5, 12.0)]
  below = [(50.5, 2.748046875), (51.0, 6.0)]
  crystal(7, high_sweep(coarse_grid[..] + [87], above + lost([50]) + below))
}

test "an S-shaped dip is joined if its pieces are near enough" with scenarios {
  with_log(s_shaped_dip(), () => {
    expect run_command("log --refit --join 1") == CommandResult {
      stdout: """
        crystal 7, nominal 4194304 Hz
        17 records: 16 kept, 1 rejected

        fit from 0 to 87 C: ppm = a0 + a1 x + a2 x^2 + a3 x^3, with x = T - 25
          a0 =  1.055863751e+01
          a1 = -5.734243649e-02
          a2 = -4.580072919e-03
          a3 =  1.030290685e-04
        turnover at 19.69 C: maximum of 10.7186 ppm
        turnover at 59.95 C: minimum of 7.3584 ppm
        residuals: rms 0.1098 ppm, largest 0.2964 ppm at offset 18
        refit: 12 samples used, 4 left out

        1 activity dip (past 1 ppm, at most 5 C wide, joined within 1 C)
          dip 1: 49 to 51 C, 4 samples, peak -5.0785 ppm at offset 72
        samples past the threshold: 4 in dips, 0 elsewhere

          offset  temperature_C        deviation_ppm        flags residual_ppm  status
              12       0                    7.3984375       0000       -0.1214  kept
              18       8                   10               0000        0.2964  kept
              24      16                   10.5             0000       -0.1286  kept
              30      24                   10.5078125       0000       -0.1035  kept
              36      32                   10               0000        0.0318  kept
              42      40                    8.9921875       0000       -0.0235  kept
              48      48                    8.09375         0000        0.0233  kept
              54      49                   10.4921875       0000        2.5236  kept dip 1
              60      49.5                 12               0000        4.0803  kept dip 1
              66      50               nan:7e00             0000             -  rejected
              72      50.5                  2.748046875     0000       -5.0785  kept dip 1
              78      51                    6               0000       -1.7824  kept dip 1
              84      56                    7.48828125      0000        0.0394  kept
              90      64                    7.49609375      0000        0.0285  kept
              96      71                    8.2578125       0000       -0.0001  kept
             102      80                   10.6015625       0000       -0.0900  kept
             108      87                   14               0000        0.0477  kept

        """,
    }

    expect run_command("log -s --refit --join 0.75") == CommandResult {
      stdout: """
        crystal 7, nominal 4194304 Hz
        17 records: 16 kept, 1 rejected

        fit from 0 to 87 C: ppm = a0 + a1 x + a2 x^2 + a3 x^3, with x = T - 25
          a0 =  1.055863751e+01
          a1 = -5.734243649e-02
          a2 = -4.580072919e-03
          a3 =  1.030290685e-04
        turnover at 19.69 C: maximum of 10.7186 ppm
        turnover at 59.95 C: minimum of 7.3584 ppm
        residuals: rms 0.1098 ppm, largest 0.2964 ppm at offset 18
        refit: 12 samples used, 4 left out

        2 activity dips (past 1 ppm, at most 5 C wide, joined within 0.75 C)
          dip 1: 49 to 49.5 C, 2 samples, peak 4.0803 ppm at offset 60
          dip 2: 50.5 to 51 C, 2 samples, peak -5.0785 ppm at offset 72
        samples past the threshold: 4 in dips, 0 elsewhere

        """,
    }
  })
}

// These leave room for a dip from 65 to 71 °C.
const grid_to_87 = [0, 4, 8, 12, 16, 20, 24, 28, 32, 35, 40, 43, 48, 51, 56, 59, 64, 71, 80, 83, 87]

test "a ragged dip is joined as far as the width limit allows" with scenarios {
  above = [(65.0, 10.0), (66.0, 10.640625)]
  below = [(67.0, 3.728515625), (68.0, 6.0)]
  above_again = [(69.0, 12.9609375), (70.0, 10.9921875), (71.0, 10.2578125)]
  rows = high_sweep(grid_to_87, above[..] + below + above_again)
  with_log(crystal(7, rows), () => {
    expect run_command("log -s --refit --join 2") == CommandResult {
      stdout: """
        crystal 7, nominal 4194304 Hz
        27 records: 27 kept, 0 rejected

        fit from 0 to 87 C: ppm = a0 + a1 x + a2 x^2 + a3 x^3, with x = T - 25
          a0 =  1.055885643e+01
          a1 = -5.415233646e-02
          a2 = -4.595414216e-03
          a3 =  1.024388976e-04
        turnover at 19.96 C: maximum of 10.7019 ppm
        turnover at 59.95 C: minimum of 7.4262 ppm
        residuals: rms 0.1320 ppm, largest 0.3519 ppm at offset 24
        refit: 20 samples used, 7 left out

        2 activity dips (past 1 ppm, at most 5 C wide, joined within 2 C)
          dip 1: 65 to 68 C, 4 samples, peak -4.0391 ppm at offset 126
          dip 2: 69 to 71 C, 3 samples, peak 4.9554 ppm at offset 138
        samples past the threshold: 7 in dips, 0 elsewhere

        """,
    }

    expect run_command("log -w 6 -s --refit --join 1") == CommandResult {
      stdout: """
        crystal 7, nominal 4194304 Hz
        27 records: 27 kept, 0 rejected

        fit from 0 to 87 C: ppm = a0 + a1 x + a2 x^2 + a3 x^3, with x = T - 25
          a0 =  1.055885643e+01
          a1 = -5.415233646e-02
          a2 = -4.595414216e-03
          a3 =  1.024388976e-04
        turnover at 19.96 C: maximum of 10.7019 ppm
        turnover at 59.95 C: minimum of 7.4262 ppm
        residuals: rms 0.1320 ppm, largest 0.3519 ppm at offset 24
        refit: 20 samples used, 7 left out

        1 activity dip (past 1 ppm, at most 6 C wide, joined within 1 C)
          dip 1: 65 to 71 C, 7 samples, peak 4.9554 ppm at offset 138
        samples past the threshold: 7 in dips, 0 elsewhere

        """,
    }
  })
}

test "a joined dip takes the colder of two peaks that tie" with scenarios {
  rows = flat([80, 64, 56, 48], 8.0)
    + [(43.0, 10.0), (42.0, 12.0), (41.0, 4.0)]
    + flat([40, 32, 24, 16, 8, 0], 8.0)
  with_log(crystal(7, rows), () => {
    expect run_command("log -s --refit --join 1") == CommandResult {
      stdout: """
        crystal 7, nominal 4194304 Hz
        13 records: 13 kept, 0 rejected

        fit from 0 to 80 C: ppm = a0 + a1 x + a2 x^2 + a3 x^3, with x = T - 25
          a0 =  8.000000000e+00
          a1 =  0.000000000e+00
          a2 =  0.000000000e+00
          a3 =  0.000000000e+00
        no turnover
        residuals: rms 0.0000 ppm, largest 0.0000 ppm at offset 12
        refit: 10 samples used, 3 left out

        1 activity dip (past 1 ppm, at most 5 C wide, joined within 1 C)
          dip 1: 41 to 43 C, 3 samples, peak -4.0000 ppm at offset 48
        samples past the threshold: 3 in dips, 0 elsewhere

        """,
    }
  })
}

test "a span that's too wide is never joined" with scenarios {
  too_wide = [(65.0, 10.5625), (66.0, 12.0), (67.0, 10.7265625), (68.0, 10.8359375)]
  pieces = [(69.0, 3.0), (70.0, 10.6015625)]
  rows = high_sweep(grid_to_87, too_wide[..] + pieces + [(1024.0, 8.9921875)])
  with_log(crystal(7, rows), () => {
    expect run_command("log -w 2 -s --range 0:90 --refit --join 3") == CommandResult {
      stdout: """
        crystal 7, nominal 4194304 Hz
        28 records: 28 kept, 0 rejected
        range 0 to 90 C: 1 kept sample outside

        fit from 0 to 87 C: ppm = a0 + a1 x + a2 x^2 + a3 x^3, with x = T - 25
          a0 =  1.056180256e+01
          a1 = -5.430873265e-02
          a2 = -4.608156293e-03
          a3 =  1.026578572e-04
        turnover at 19.96 C: maximum of 10.7053 ppm
        turnover at 59.97 C: minimum of 7.4175 ppm
        residuals: rms 0.1293 ppm, largest 0.3511 ppm at offset 24
        refit: 21 samples used, 6 left out

        1 activity dip (past 1 ppm, at most 2 C wide, joined within 3 C)
          dip 1: 69 to 70 C, 2 samples, peak -4.9956 ppm at offset 138
          too wide for a dip: 65 to 68 C, 4 samples, peak 4.3359 ppm at offset 120
        samples past the threshold: 2 in dips, 4 elsewhere

        """,
    }
  })
}

test "dips are numbered after joining" with scenarios {
  grid = grid_to_87[..] + [2, 6, 10, 14, 21, 25, 33, 49, 58, 67, 85]
  rows = high_sweep(grid, [(17.0, 8.046875), (41.0, 12.0), (42.0, 5.26171875)])
  with_log(crystal(7, rows), () => {
    expect run_command("log --join 2.5") == CommandResult {
      stdout: """
        crystal 7, nominal 4194304 Hz
        35 records: 35 kept, 0 rejected

        fit from 0 to 87 C: ppm = a0 + a1 x + a2 x^2 + a3 x^3, with x = T - 25
          a0 =  1.035510482e+01
          a1 = -5.108986024e-02
          a2 = -4.374204299e-03
          a3 =  9.839211768e-05
        turnover at 20.00 C: maximum of 10.4889 ppm
        turnover at 59.64 C: minimum of 7.4263 ppm
        residuals: rms 0.9046 ppm, largest -3.4441 ppm at offset 132

        2 activity dips (past 1 ppm, at most 5 C wide, joined within 2.5 C)
          dip 1: 17 to 17 C, 1 sample, peak -2.3866 ppm at offset 66
          dip 2: 41 to 42 C, 2 samples, peak -3.4441 ppm at offset 132
        samples past the threshold: 3 in dips, 0 elsewhere

          offset  temperature_C        deviation_ppm        flags residual_ppm  status
              12       0                    7.3984375       0000        0.0373  kept
              18       2                    8.0703125       0000        0.0512  kept
              24       4                    8.65625         0000        0.0685  kept
              30       6                    8.9921875       0000       -0.0797  kept
              36       8                   10               0000        0.5239  kept
              42      10                   10               0000        0.1948  kept
              48      12                   10.1640625       0000        0.1002  kept
              54      14                   10.359375        0000        0.1025  kept
              60      16                   10.5             0000        0.1111  kept
              66      17                    8.046875        0000       -2.3866  kept dip 1
              72      20                   10.6015625       0000        0.1127  kept
              78      21                   10.59375         0000        0.1106  kept
              84      24                   10.5078125       0000        0.1061  kept
              90      25                   10.4609375       0000        0.1058  kept
              96      28                   10.265625        0000        0.1005  kept
             102      32                   10               0000        0.1831  kept
             108      33                   10               0000        0.2832  kept
             114      35                   10               0000        0.4948  kept
             120      40                    8.9921875       0000        0.0556  kept
             126      41                   12               0000        3.1791  kept dip 2
             132      42                    5.26171875      0000       -3.4441  kept dip 2
             138      43                    8.640625        0000        0.0486  kept
             144      48                    8.09375         0000        0.0305  kept
             150      49                    8               0000        0.0304  kept
             156      51                    8               0000        0.2009  kept
             162      56                    7.48828125      0000       -0.0106  kept
             168      58                    7.421875        0000       -0.0197  kept
             174      59                    7.40625         0000       -0.0224  kept
             180      64                    7.49609375      0000       -0.0499  kept
             186      67                    7.49609375      0000       -0.2868  kept
             192      71                    8.2578125       0000       -0.0684  kept
             198      80                   10.6015625       0000       -0.0816  kept
             204      83                   12               0000        0.1254  kept
             210      85                   12.7109375       0000       -0.0843  kept
             216      87                   14               0000        0.1773  kept

        """,
    }
  })
}

test "a sample within the threshold keeps two dips apart, however near they are" with scenarios {
  // At 2 °C, either all three samples are on the curve, or just one is past the threshold.
  (middle, elsewhere) = each((0.0, 0), (1.5, 1))
  rows = around_line([(1.0, 4.0), (2.0, middle), (3.0, -6.0), (4.0, 3.0)])
  with_log(sample_logs.of_numbers(rows), () => {
    expect run_command("log -s --join 5").stdout.ends_with("""
      2 activity dips (past 1 ppm, at most 5 C wide, joined within 5 C)
        dip 1: 1 to 1 C, 3 samples, peak 4.0000 ppm at offset 12
        dip 2: 3 to 4 C, 6 samples, peak -6.0000 ppm at offset 48
      samples past the threshold: 9 in dips, {elsewhere} elsewhere

      """)
  })
}

test "the gap to join within is read and shown as the width limit is" with scenarios {
  with_log(s_shaped_dip(), () => {
    for gap in ["-1", "nan", "inf", "1e999", "wide"] {
      refused = run_command("log --join {gap}")
      expect refused.exit_code == 2 and refused.stdout == "" and refused.stderr.contains("--join")
    }

    for (gap, shown) in [("0", "0"), ("-0", "0"), ("+2.50", "2.5"), ("1e30", "1e+30")] {
      expect run_command("log -s -w {gap} --join {gap}").stdout
        .contains(" (past 1 ppm, at most {shown} C wide, joined within {shown} C)\n")
    }
  })
}

test "joining changes nothing in a report with no fit" with scenarios {
  with_log(s_shaped_dip(), () => {
    for options in ["--range 0:16", "--refit -t 1e-9"] {
      plain = run_command("log {options}")
      expect plain.stdout.contains("\nno fit: ") and run_command("log {options} --join 2") == plain
    }
  })
}

test "a crystal that stops has a dropout, which isn't a dip" with scenarios {
  rows = half_degree_sweep(t => if 50.0 <= t <= 53.0 { F64.nan() } else { 0.0 })
  with_log(crystal(7, rows), () => {
    result = run_command("log -s")
    expect result.exit_code == 0 and result.stdout.contains("\n0 activity dips ")
    expect result.stdout.lines()[1..4] == [
      "251 records: 244 kept, 7 rejected",
      "dropout: 7 rejected records from offset 1092, after 49.5 C, before 53.5 C",
      "",
    ]
  })
}

test "a lone rejected record is no dropout" with scenarios {
  rows = high_sweep(grid_near_50, lost([12, 49, 50, 51]))
  with_log(crystal(7, rows), () => {
    expect run_command("log -s") == CommandResult {
      stdout: """
        crystal 7, nominal 4194304 Hz
        19 records: 15 kept, 4 rejected
        dropout: 3 rejected records from offset 78, after 48 C, before 56 C

        fit from 0 to 84 C: ppm = a0 + a1 x + a2 x^2 + a3 x^3, with x = T - 25
          a0 =  1.050454377e+01
          a1 = -5.403365959e-02
          a2 = -4.461316486e-03
          a3 =  9.971395195e-05
        turnover at 19.84 C: maximum of 10.6509 ppm
        turnover at 59.99 C: minimum of 7.4235 ppm
        residuals: rms 0.1108 ppm, largest 0.3561 ppm at offset 24

        0 activity dips (past 1 ppm, at most 5 C wide)
        samples past the threshold: 0 in dips, 0 elsewhere

        """,
    }
  })
}

test "a dropout at an end of the log has only one temperature" with scenarios {
  rows = [(F64.nan(), 7.3984375), (4.0, 6e-8)]
    + high_sweep([8, 16, 24, 32, 48, 64])
    + [(68.0, F64.infinity()), (80.0, F64.nan()), (6e-8, 12.2421875)]
  with_log(crystal(7, rows), () => {
    expect run_command("log") == CommandResult {
      stdout: """
        crystal 7, nominal 4194304 Hz
        11 records: 6 kept, 5 rejected
        dropout: 2 rejected records from offset 12, before 8 C
        dropout: 3 rejected records from offset 60, after 64 C

        fit from 8 to 64 C: ppm = a0 + a1 x + a2 x^2 + a3 x^3, with x = T - 25
          a0 =  1.045178045e+01
          a1 = -5.814567531e-02
          a2 = -3.733464527e-03
          a3 =  8.386591234e-05
        turnover at 18.60 C: maximum of 10.6490 ppm
        turnover at 61.08 C: minimum of 7.4328 ppm
        residuals: rms 0.0726 ppm, largest -0.1115 ppm at offset 30

        0 activity dips (past 1 ppm, at most 5 C wide)
        samples past the threshold: 0 in dips, 0 elsewhere

          offset  temperature_C        deviation_ppm        flags residual_ppm  status
              12  nan:7e00                  7.3984375       0000             -  rejected
              18       4               subnormal:0001       0000             -  rejected
              24       8                   10               0000        0.0507  kept
              30      16                   10.5             0000       -0.1115  kept
              36      24                   10.5078125       0000        0.0017  kept
              42      32                   10               0000        0.1094  kept
              48      48                    8.09375         0000       -0.0661  kept
              54      64                    7.49609375      0000        0.0158  kept
              60      68               infinite:7c00        0000             -  rejected
              66      80               nan:7e00             0000             -  rejected
              72  subnormal:0001           12.2421875       0000             -  rejected

        """,
    }
  })
}

test "a dropout of the whole log has no temperatures, and precedes the tail" with scenarios {
  rows = [(0.0, F64.nan()), (4.0, F64.nan())]

  with_log(crystal(7, rows) + [0x00, 0x7e, 0x00], () => {
    expect run_command("log -s") == CommandResult {
      exit_code: 1,
      stdout: """
        crystal 7, nominal 4194304 Hz
        2 records: 0 kept, 2 rejected
        dropout: 2 rejected records from offset 12
        truncated tail: 3 bytes at offset 24, not decoded
        no fit: a cubic needs kept samples at four or more temperatures

        """,
      stderr: "fclog: the log has a truncated tail\n",
    }
  })
}

test "dropouts are in the log's order, whatever the range" with scenarios {
  rows = high_sweep(grid_near_50, lost([4, 8, 50, 51]) + [(49.0, 3.0)]).reversed()
  with_log(crystal(7, rows), () => {
    expect run_command("log -s --range 16:84 --refit") == CommandResult {
      stdout: """
        crystal 7, nominal 4194304 Hz
        19 records: 15 kept, 4 rejected
        dropout: 2 rejected records from offset 42, after 56 C, before 49 C
        dropout: 2 rejected records from offset 108, after 12 C, before 0 C
        range 16 to 84 C: 2 kept samples outside

        fit from 16 to 84 C: ppm = a0 + a1 x + a2 x^2 + a3 x^3, with x = T - 25
          a0 =  1.046754203e+01
          a1 = -5.249847157e-02
          a2 = -4.425091339e-03
          a3 =  9.875183546e-05
        turnover at 19.93 C: maximum of 10.6071 ppm
        turnover at 59.94 C: minimum of 7.4433 ppm
        residuals: rms 0.0482 ppm, largest 0.1204 ppm at offset 24
        refit: 12 samples used, 1 left out

        1 activity dip (past 1 ppm, at most 5 C wide)
          dip 1: 49 to 49 C, 1 sample, peak -5.0239 ppm at offset 54
        samples past the threshold: 1 in dips, 0 elsewhere

        """,
    }
  })
}

test "a long dropout has its count in groups, and every digit of its temperatures" with scenarios {
  rows = [(0.1, 1.0)] + List.filled(1000, (20.0, F64.nan())) + [(-33.3, 1.0)]
  with_log(crystal(7, rows), () => {
    expect run_command("log -s").stdout.lines()[2]
      == "dropout: 1,000 rejected records from offset 18, after 0.0999755859375 C, before -33.3125 C"
  })
}

// What the counter logs for a deviation. All but the first are rejected.
type Reading = good | nan | infinite | subnormal

// Few temperatures, so that many logs have no fit.
type Degrees = Int where -3 <= it <= 3

// The lines that a log's dropouts should get, by the rule in README.md. None is a lost temperature.
fn dropout_lines(rows: [(Degrees?, Reading)]) -> List<Text> {
  var lines = List<Text>(), first = 0
  for run in rows.chunks_by(((t, reading)) => t is not none and reading == :good) {
    end = first + run.size
    if run.size >= 2 and (run[0].0 is none or run[0].1 != :good) {
      var line = "dropout: {run.size} rejected records from offset {12 + 6 * first}"
      if rows.get(first - 1) is some((some(t), _)) { line.add(", after {t} C") }
      if rows.get(end) is some((some(t), _)) { line.add(", before {t} C") }
      lines.push(line)
    }

    first = end
  }

  lines
}

const option_sets = ["", "-s", "--refit -t 0.01", "--range 0:1", "--join 1 -w 0"]
type OptionSet = Int where 0 <= it < option_sets.size

test "each whole run of rejected records gets one line, whatever the options" (
  rows: List<(Degrees?, Reading)>,
  options: OptionSet,
) with scenarios {
  bytes = sample_logs.of_numbers(rows.map(((t, reading)) => {
    degrees = t.map(it => F64(it)) else F64.nan()
    match reading {
      :good => (degrees, 1.5)
      :nan => (degrees, F64.nan())
      :infinite => (degrees, -F64.infinity())
      :subnormal => (degrees, 1e-6)
    }
  }))

  with_log(bytes, () => {
    report = run_command("log {option_sets[options]}").stdout
    expected = dropout_lines(rows)
    expect report.lines()[2..].first_items(expected.size).map(line => "{line}") == expected
    expect report.count("dropout") == expected.size
  })
}

const mixes_logs = "fclog: the log has a second header, so the report mixes logs\n"

test "one crystal's clean log doesn't hide another's" with scenarios {
  dipped = half_degree_sweep(t => if 50.0 <= t <= 52.0 { -5.0 } else { 0.0 })
  with_log(crystal(7, half_degree_sweep(_ => 0.0)) + crystal(8, dipped), () => {
    result = run_command("log -s")
    expect result.exit_code == 1 and result.stderr == mixes_logs
    expect result.stdout.lines()[2]
      == "second header: crystal 8 at offset 1518, so this report mixes logs"
  })
}

test "a second header is still decoded as records" with scenarios {
  clean = high_sweep(grid_near_50)
  dipped = high_sweep(grid_near_50, [(49.0, 3.0), (50.0, 3.0)])
  with_log(crystal(7, clean) + crystal(8, dipped), () => {
    expect run_command("log -s") == CommandResult {
      exit_code: 1,
      stdout: """
        crystal 7, nominal 4194304 Hz
        40 records: 40 kept, 0 rejected
        second header: crystal 8 at offset 126, so this report mixes logs

        fit from 0 to 84 C: ppm = a0 + a1 x + a2 x^2 + a3 x^3, with x = T - 25
          a0 =  1.064756903e+01
          a1 = -5.107210428e-02
          a2 = -6.773273791e-03
          a3 =  1.399994582e-04
        turnover at 21.59 C: maximum of 10.7374 ppm
        turnover at 60.66 C: minimum of 6.5617 ppm
        residuals: rms 1.5272 ppm, largest -5.5036 ppm at offset 132

        2 activity dips (past 1 ppm, at most 5 C wide)
          dip 1: 0 to 0.16552734375 C, 4 samples, peak -5.5036 ppm at offset 132
          dip 2: 4 to 8 C, 4 samples, peak 1.2197 ppm at offset 18
        samples past the threshold: 8 in dips, 2 elsewhere

        """,
      stderr: mixes_logs,
    }
  })
}

test "only the first second header is named, between the dropouts and the tail" with scenarios {
  grid = [0, 8, 16, 24, 32, 48, 64, 80]
  clean = high_sweep(grid)
  stopped = high_sweep(grid, lost([24, 32]))
  with_log(crystal(7, clean) + crystal(9, stopped) + crystal(11, []) + [0], () => {
    expect run_command("log -s --range 4:84") == CommandResult {
      exit_code: 1,
      stdout: """
        crystal 7, nominal 4194304 Hz
        20 records: 18 kept, 2 rejected
        dropout: 2 rejected records from offset 90, after 16 C, before 48 C
        second header: crystal 9 at offset 60, so this report mixes logs
        truncated tail: 1 byte at offset 132, not decoded
        range 4 to 84 C: 6 kept samples outside

        fit from 8 to 80 C: ppm = a0 + a1 x + a2 x^2 + a3 x^3, with x = T - 25
          a0 =  1.045110606e+01
          a1 = -6.266482293e-02
          a2 = -3.910851963e-03
          a3 =  9.260953453e-05
        turnover at 18.49 C: maximum of 10.6678 ppm
        turnover at 59.66 C: minimum of 7.4370 ppm
        residuals: rms 0.0784 ppm, largest 0.1474 ppm at offset 36

        0 activity dips (past 1 ppm, at most 5 C wide)
        samples past the threshold: 0 in dips, 0 elsewhere

        """,
      stderr: mixes_logs + "fclog: the log has a truncated tail\n",
    }
  })
}

test "a record that only spells FCL1 is no header" with scenarios {
  spells_fcl1 = (0.16552734375, 3.63671875)
  rows = [spells_fcl1] + high_sweep(grid_near_50[1..])
  with_log(crystal(7, rows), () => {
    expect run_command("log -s --refit") == CommandResult {
      stdout: """
        crystal 7, nominal 4194304 Hz
        19 records: 19 kept, 0 rejected

        fit from 4 to 84 C: ppm = a0 + a1 x + a2 x^2 + a3 x^3, with x = T - 25
          a0 =  1.048284725e+01
          a1 = -5.418243197e-02
          a2 = -4.308574438e-03
          a3 =  9.711634032e-05
        turnover at 19.67 C: maximum of 10.6345 ppm
        turnover at 59.90 C: minimum of 7.4723 ppm
        residuals: rms 0.1029 ppm, largest 0.3184 ppm at offset 24
        refit: 18 samples used, 1 left out

        1 activity dip (past 1 ppm, at most 5 C wide)
          dip 1: 0.16552734375 to 0.16552734375 C, 1 sample, peak -4.0469 ppm at offset 12
        samples past the threshold: 1 in dips, 0 elsewhere

        """,
    }
  })
}

// What a file can hold after its header. A stray byte puts all that follows out of step.
type Piece = sample(Degrees) | lost | header(u32) | foreign_header | half_header | stray_byte

fn Piece.bytes(self) -> List<u8> {
  match self {
    :sample(t) => sample_logs.record(F64(t), 1.5)
    :lost => sample_logs.record(0.0, F64.nan())
    :header(serial) => crystal(serial, [])
    :foreign_header => sample_logs.header()
    :half_header => copy crystal(7, [])[..6]
    :stray_byte => [0]
  }
}

test "a file with a second header anywhere says so, and never exits with 0" (
  pieces: List<Piece>,
  has_fit: Bool,
  options: OptionSet,
) with scenarios {
  sweep = List.filled_by(if has_fit { 9 } else { 0 }, t => (F64(t) / 8.0, 1.5))
  bytes = crystal(7, sweep) + pieces.flat_map(piece => piece.bytes())
  var expected = List<Text>()
  for at in 12..bytes.size - 11 by 6 {
    both = bytes[at..at + 12]
    if both.starts_with("FCL1") and both.ends_with(bytes[8..12]) {
      serial = both.load_le32(4)
      expected.push("second header: crystal {serial} at offset {at}, so this report mixes logs")
    }
  }

  with_log(bytes, () => {
    result = run_command("log {option_sets[options]}")
    lines = result.stdout.lines().map(line => "{line}")
    expect lines.filter(line => line.contains("header")) == expected.first_items(1)
    expect result.stderr.starts_with(mixes_logs) == (expected.size > 0)
    if expected.size > 0 {
      expect result.exit_code == 1 and lines[2 + result.stdout.count("dropout")] == expected[0]
    }
  })
}

test "a refit bends to a dip at the end of a short sweep, as README.md warns" with scenarios {
  rows = List.filled_by(71, t => (F64(t), at_cut(F64(t)) - if t >= 65 { 5.0 } else { 0.0 }))
  with_log(crystal(7, rows), () => {
    expect run_command("log -s --refit").stdout.contains("\nturnover at 76.27 C: minimum of ")
  })
}
