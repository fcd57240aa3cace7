// The option --join.
import server/scenarios { CommandResult, run_command }
import ../main { with_log }
import ../sample_logs { crystal }
import ../sample_sweeps { around_line, coarse_grid, fine_grid, flat, high_sweep, lost }

// These leave room for a dip from 65 to 71 °C.
const grid_to_87 = [0, 4, 8, 12, 16, 20, 24, 28, 32, 35, 40, 43, 48, 51, 56, 59, 64, 71, 80, 83, 87]

// A dip that's above the curve at 49 and 49.5 °C, and below it at 50.5 and 51 °C.
fn s_shaped_dip() -> List<u8> {
  above = [(49.0, 10.4921875), (49.5, 12.0)]
  below = [(50.5, 2.748046875), (51.0, 6.0)]
  crystal(7, high_sweep(coarse_grid[..] + [87], above + lost([50]) + below))
}

test "the gap to join within is read and shown as the width limit is" with scenarios {
  with_log(s_shaped_dip(), () => {
    for gap in ["-1", "nan", "inf", "1e999", "wide"] {
      refused = run_command("log --join {gap}")
      expect refused.exit_code == 2 and refused.stdout == "" and refused.stderr.contains("--join")
    }

    for (gap, shown) in [("0", "0"), ("-0", "0"), ("+2.50", "2.5"), ("1e30", "1e+30")] {
      expect run_command("log -s -w {gap} --join {gap}").stdout
        .contains(" (past 1 ppm, at most {shown} C wide, joined within {shown} C)\n")
    }
  })
}

test "an S-shaped dip is joined if its pieces are near enough" with scenarios {
  with_log(s_shaped_dip(), () => {
    expect run_command("log --refit --join 1") == CommandResult {
      stdout: """
        crystal 7, nominal 4194304 Hz
        17 records: 16 kept, 1 rejected

        fit from 0 to 87 C: ppm = a0 + a1 x + a2 x^2 + a3 x^3, with x = T - 25
          a0 =  1.055863751e+01
          a1 = -5.734243649e-02
          a2 = -4.580072919e-03
          a3 =  1.030290685e-04
        turnover at 19.69 C: maximum of 10.7186 ppm
        turnover at 59.95 C: minimum of 7.3584 ppm
        residuals: rms 0.1098 ppm, largest 0.2964 ppm at offset 18
        refit: 12 samples used, 4 left out

        1 activity dip (past 1 ppm, at most 5 C wide, joined within 1 C)
          dip 1: 49 to 51 C, 4 samples, peak -5.0785 ppm at offset 72
        samples past the threshold: 4 in dips, 0 elsewhere

          offset  temperature_C        deviation_ppm        flags residual_ppm  status
              12       0                    7.3984375       0000       -0.1214  kept
              18       8                   10               0000        0.2964  kept
              24      16                   10.5             0000       -0.1286  kept
              30      24                   10.5078125       0000       -0.1035  kept
              36      32                   10               0000        0.0318  kept
              42      40                    8.9921875       0000       -0.0235  kept
              48      48                    8.09375         0000        0.0233  kept
              54      49                   10.4921875       0000        2.5236  kept dip 1
              60      49.5                 12               0000        4.0803  kept dip 1
              66      50               nan:7e00             0000             -  rejected
              72      50.5                  2.748046875     0000       -5.0785  kept dip 1
              78      51                    6               0000       -1.7824  kept dip 1
              84      56                    7.48828125      0000        0.0394  kept
              90      64                    7.49609375      0000        0.0285  kept
              96      71                    8.2578125       0000       -0.0001  kept
             102      80                   10.6015625       0000       -0.0900  kept
             108      87                   14               0000        0.0477  kept

        """,
    }

    expect run_command("log -s --refit --join 0.75") == CommandResult {
      stdout: """
        crystal 7, nominal 4194304 Hz
        17 records: 16 kept, 1 rejected

        fit from 0 to 87 C: ppm = a0 + a1 x + a2 x^2 + a3 x^3, with x = T - 25
          a0 =  1.055863751e+01
          a1 = -5.734243649e-02
          a2 = -4.580072919e-03
          a3 =  1.030290685e-04
        turnover at 19.69 C: maximum of 10.7186 ppm
        turnover at 59.95 C: minimum of 7.3584 ppm
        residuals: rms 0.1098 ppm, largest 0.2964 ppm at offset 18
        refit: 12 samples used, 4 left out

        2 activity dips (past 1 ppm, at most 5 C wide, joined within 0.75 C)
          dip 1: 49 to 49.5 C, 2 samples, peak 4.0803 ppm at offset 60
          dip 2: 50.5 to 51 C, 2 samples, peak -5.0785 ppm at offset 72
        samples past the threshold: 4 in dips, 0 elsewhere

        """,
    }
  })
}

test "a ragged dip is joined as far as the width limit allows" with scenarios {
  above = [(65.0, 10.0), (66.0, 10.640625)]
  below = [(67.0, 3.728515625), (68.0, 6.0)]
  above_again = [(69.0, 12.9609375), (70.0, 10.9921875), (71.0, 10.2578125)]
  rows = high_sweep(grid_to_87, above[..] + below + above_again)
  with_log(crystal(7, rows), () => {
    expect run_command("log -s --refit --join 2") == CommandResult {
      stdout: """
        crystal 7, nominal 4194304 Hz
        27 records: 27 kept, 0 rejected

        fit from 0 to 87 C: ppm = a0 + a1 x + a2 x^2 + a3 x^3, with x = T - 25
          a0 =  1.055885643e+01
          a1 = -5.415233646e-02
          a2 = -4.595414216e-03
          a3 =  1.024388976e-04
        turnover at 19.96 C: maximum of 10.7019 ppm
        turnover at 59.95 C: minimum of 7.4262 ppm
        residuals: rms 0.1320 ppm, largest 0.3519 ppm at offset 24
        refit: 20 samples used, 7 left out

        2 activity dips (past 1 ppm, at most 5 C wide, joined within 2 C)
          dip 1: 65 to 68 C, 4 samples, peak -4.0391 ppm at offset 126
          dip 2: 69 to 71 C, 3 samples, peak 4.9554 ppm at offset 138
        samples past the threshold: 7 in dips, 0 elsewhere

        """,
    }

    expect run_command("log -w 6 -s --refit --join 1") == CommandResult {
      stdout: """
        crystal 7, nominal 4194304 Hz
        27 records: 27 kept, 0 rejected

        fit from 0 to 87 C: ppm = a0 + a1 x + a2 x^2 + a3 x^3, with x = T - 25
          a0 =  1.055885643e+01
          a1 = -5.415233646e-02
          a2 = -4.595414216e-03
          a3 =  1.024388976e-04
        turnover at 19.96 C: maximum of 10.7019 ppm
        turnover at 59.95 C: minimum of 7.4262 ppm
        residuals: rms 0.1320 ppm, largest 0.3519 ppm at offset 24
        refit: 20 samples used, 7 left out

        1 activity dip (past 1 ppm, at most 6 C wide, joined within 1 C)
          dip 1: 65 to 71 C, 7 samples, peak 4.9554 ppm at offset 138
        samples past the threshold: 7 in dips, 0 elsewhere

        """,
    }
  })
}

test "a joined dip takes the colder of two peaks that tie" with scenarios {
  rows = flat([80, 64, 56, 48], 8.0)
    + [(43.0, 10.0), (42.0, 12.0), (41.0, 4.0)]
    + flat([40, 32, 24, 16, 8, 0], 8.0)
  with_log(crystal(7, rows), () => {
    expect run_command("log -s --refit --join 1") == CommandResult {
      stdout: """
        crystal 7, nominal 4194304 Hz
        13 records: 13 kept, 0 rejected

        fit from 0 to 80 C: ppm = a0 + a1 x + a2 x^2 + a3 x^3, with x = T - 25
          a0 =  8.000000000e+00
          a1 =  0.000000000e+00
          a2 =  0.000000000e+00
          a3 =  0.000000000e+00
        no turnover
        residuals: rms 0.0000 ppm, largest 0.0000 ppm at offset 12
        refit: 10 samples used, 3 left out

        1 activity dip (past 1 ppm, at most 5 C wide, joined within 1 C)
          dip 1: 41 to 43 C, 3 samples, peak -4.0000 ppm at offset 48
        samples past the threshold: 3 in dips, 0 elsewhere

        """,
    }
  })
}

test "a span that's too wide is never joined" with scenarios {
  too_wide = [(65.0, 10.5625), (66.0, 12.0), (67.0, 10.7265625), (68.0, 10.8359375)]
  pieces = [(69.0, 3.0), (70.0, 10.6015625)]
  rows = high_sweep(grid_to_87, too_wide[..] + pieces + [(1024.0, 8.9921875)])
  with_log(crystal(7, rows), () => {
    expect run_command("log -w 2 -s --range 0:90 --refit --join 3") == CommandResult {
      stdout: """
        crystal 7, nominal 4194304 Hz
        28 records: 28 kept, 0 rejected
        range 0 to 90 C: 1 kept sample outside

        fit from 0 to 87 C: ppm = a0 + a1 x + a2 x^2 + a3 x^3, with x = T - 25
          a0 =  1.056180256e+01
          a1 = -5.430873265e-02
          a2 = -4.608156293e-03
          a3 =  1.026578572e-04
        turnover at 19.96 C: maximum of 10.7053 ppm
        turnover at 59.97 C: minimum of 7.4175 ppm
        residuals: rms 0.1293 ppm, largest 0.3511 ppm at offset 24
        refit: 21 samples used, 6 left out

        1 activity dip (past 1 ppm, at most 2 C wide, joined within 3 C)
          dip 1: 69 to 70 C, 2 samples, peak -4.9956 ppm at offset 138
          too wide for a dip: 65 to 68 C, 4 samples, peak 4.3359 ppm at offset 120
        samples past the threshold: 2 in dips, 4 elsewhere

        """,
    }
  })
}

test "a sample within the threshold keeps two dips apart, however near they are" with scenarios {
  // At 2 °C, either all three samples are on the curve, or just one is past the threshold.
  (middle, elsewhere) = each((0.0, 0), (1.5, 1))
  rows = around_line([(1.0, 4.0), (2.0, middle), (3.0, -6.0), (4.0, 3.0)])
  with_log(sample_logs.of_numbers(rows), () => {
    expect run_command("log -s --join 5").stdout.ends_with("""
      2 activity dips (past 1 ppm, at most 5 C wide, joined within 5 C)
        dip 1: 1 to 1 C, 3 samples, peak 4.0000 ppm at offset 12
        dip 2: 3 to 4 C, 6 samples, peak -6.0000 ppm at offset 48
      samples past the threshold: 9 in dips, {elsewhere} elsewhere

      """)
  })
}

test "an S-shaped dip that's sampled where it crosses the curve stays in two" with scenarios {
  rows = high_sweep(fine_grid[..] + [50], [(49.0, 12.0), (51.0, 3.748046875)])
  with_log(crystal(7, rows), () => {
    expect run_command("log -s --refit --join 3") == CommandResult {
      stdout: """
        crystal 7, nominal 4194304 Hz
        23 records: 23 kept, 0 rejected

        fit from 0 to 84 C: ppm = a0 + a1 x + a2 x^2 + a3 x^3, with x = T - 25
          a0 =  1.054245082e+01
          a1 = -5.305280992e-02
          a2 = -4.531556797e-03
          a3 =  1.003601381e-04
        turnover at 19.98 C: maximum of 10.6819 ppm
        turnover at 60.12 C: minimum of 7.4373 ppm
        residuals: rms 0.1248 ppm, largest 0.3583 ppm at offset 24
        refit: 21 samples used, 2 left out

        2 activity dips (past 1 ppm, at most 5 C wide, joined within 3 C)
          dip 1: 49 to 49 C, 1 sample, peak 3.9536 ppm at offset 90
          dip 2: 51 to 51 C, 1 sample, peak -4.1156 ppm at offset 102
        samples past the threshold: 2 in dips, 0 elsewhere

        """,
    }
  })
}

test "dips are numbered after joining" with scenarios {
  grid = grid_to_87[..] + [2, 6, 10, 14, 21, 25, 33, 49, 58, 67, 85]
  rows = high_sweep(grid, [(17.0, 8.046875), (41.0, 12.0), (42.0, 5.26171875)])
  with_log(crystal(7, rows), () => {
    expect run_command("log --join 2.5") == CommandResult {
      stdout: """
        crystal 7, nominal 4194304 Hz
        35 records: 35 kept, 0 rejected

        fit from 0 to 87 C: ppm = a0 + a1 x + a2 x^2 + a3 x^3, with x = T - 25
          a0 =  1.035510482e+01
          a1 = -5.108986024e-02
          a2 = -4.374204299e-03
          a3 =  9.839211768e-05
        turnover at 20.00 C: maximum of 10.4889 ppm
        turnover at 59.64 C: minimum of 7.4263 ppm
        residuals: rms 0.9046 ppm, largest -3.4441 ppm at offset 132

        2 activity dips (past 1 ppm, at most 5 C wide, joined within 2.5 C)
          dip 1: 17 to 17 C, 1 sample, peak -2.3866 ppm at offset 66
          dip 2: 41 to 42 C, 2 samples, peak -3.4441 ppm at offset 132
        samples past the threshold: 3 in dips, 0 elsewhere

          offset  temperature_C        deviation_ppm        flags residual_ppm  status
              12       0                    7.3984375       0000        0.0373  kept
              18       2                    8.0703125       0000        0.0512  kept
              24       4                    8.65625         0000        0.0685  kept
              30       6                    8.9921875       0000       -0.0797  kept
              36       8                   10               0000        0.5239  kept
              42      10                   10               0000        0.1948  kept
              48      12                   10.1640625       0000        0.1002  kept
              54      14                   10.359375        0000        0.1025  kept
              60      16                   10.5             0000        0.1111  kept
              66      17                    8.046875        0000       -2.3866  kept dip 1
              72      20                   10.6015625       0000        0.1127  kept
              78      21                   10.59375         0000        0.1106  kept
              84      24                   10.5078125       0000        0.1061  kept
              90      25                   10.4609375       0000        0.1058  kept
              96      28                   10.265625        0000        0.1005  kept
             102      32                   10               0000        0.1831  kept
             108      33                   10               0000        0.2832  kept
             114      35                   10               0000        0.4948  kept
             120      40                    8.9921875       0000        0.0556  kept
             126      41                   12               0000        3.1791  kept dip 2
             132      42                    5.26171875      0000       -3.4441  kept dip 2
             138      43                    8.640625        0000        0.0486  kept
             144      48                    8.09375         0000        0.0305  kept
             150      49                    8               0000        0.0304  kept
             156      51                    8               0000        0.2009  kept
             162      56                    7.48828125      0000       -0.0106  kept
             168      58                    7.421875        0000       -0.0197  kept
             174      59                    7.40625         0000       -0.0224  kept
             180      64                    7.49609375      0000       -0.0499  kept
             186      67                    7.49609375      0000       -0.2868  kept
             192      71                    8.2578125       0000       -0.0684  kept
             198      80                   10.6015625       0000       -0.0816  kept
             204      83                   12               0000        0.1254  kept
             210      85                   12.7109375       0000       -0.0843  kept
             216      87                   14               0000        0.1773  kept

        """,
    }
  })
}

test "joining changes nothing in a report with no fit" with scenarios {
  with_log(s_shaped_dip(), () => {
    for options in ["--range 0:16", "--refit -t 1e-9"] {
      plain = run_command("log {options}")
      expect plain.stdout.contains("\nno fit: ") and run_command("log {options} --join 2") == plain
    }
  })
}
