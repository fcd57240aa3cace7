// The option --range.
import server/scenarios { CommandResult, run_command }
import ../main { with_log }
import ../sample_logs { crystal }
import ../sample_sweeps { around_line, low_sweep, sweep_with_dips }

test "a range is two finite numbers in order" with scenarios {
  with_log(sample_logs.of_numbers(sweep_with_dips()), () => {
    for range in [
      "85:-40", "5", "5:", ":5", "1:2:3", "a:b", "nan:5", "0:inf", "-inf:0", "0:1e999",
    ] {
      refused = run_command("log --range {range}")
      expect refused.exit_code == 2 and refused.stdout == "" and refused.stderr.contains("--range")
    }

    for (range, line) in [
      ("-40:85", "range -40 to 85 C: 0 kept samples outside"),
      ("-39.999:84.999", "range -39.999 to 84.999 C: 2 kept samples outside"),
      ("-2e1:-.5", "range -20 to -0.5 C: 106 kept samples outside"),
      ("+0:-0", "range 0 to 0 C: 125 kept samples outside"),
      ("1e21:1e300", "range 1e+21 to 1e+300 C: 126 kept samples outside"),
    ] {
      expect run_command("log -s --range {range}").stdout.contains(" 1 rejected\n{line}\n")
    }
  })
}

test "a stray temperature outside the range is kept, and isn't fitted" with scenarios {
  rows = low_sweep([0, 8, 16, 24, 32])
    + [(800.0, 4.49609375)]
    + low_sweep([40, 48, 56, 64, 71, 80, 84])
    + [(1024.0, F64.nan())]
  with_log(crystal(7, rows), () => {
    expect run_command("log --range -40:84") == CommandResult {
      stdout: """
        crystal 7, nominal 4194304 Hz
        14 records: 13 kept, 1 rejected
        range -40 to 84 C: 1 kept sample outside

        fit from 0 to 84 C: ppm = a0 + a1 x + a2 x^2 + a3 x^3, with x = T - 25
          a0 =  5.465321755e+00
          a1 = -5.256890339e-02
          a2 = -4.461088573e-03
          a3 =  9.906512170e-05
        turnover at 19.96 C: maximum of 5.6043 ppm
        turnover at 60.07 C: minimum of 2.4080 ppm
        residuals: rms 0.0470 ppm, largest 0.0873 ppm at offset 36

        0 activity dips (past 1 ppm, at most 5 C wide)
        samples past the threshold: 0 in dips, 0 elsewhere

          offset  temperature_C        deviation_ppm        flags residual_ppm  status
              12       0                    2.5             0000        0.0565  kept
              18       8                    4.49609375      0000       -0.0869  kept
              24      16                    5.49609375      0000       -0.0088  kept
              30      24                    5.49609375      0000       -0.0172  kept
              36      32                    5               0000        0.0873  kept
              42     800                    4.49609375      0000             -  kept outside
              48      40                    4               0000       -0.0074  kept
              54      48                    3.091796875     0000       -0.0098  kept
              60      56                    2.5             0000        0.0002  kept
              66      64                    2.501953125     0000       -0.0043  kept
              72      71                    3.248046875     0000       -0.0020  kept
              78      80                    5.49609375      0000       -0.0651  kept
              84      84                    7.23828125      0000        0.0577  kept
              90    1024               nan:7e00             0000             -  rejected

        """,
    }
  })
}

test "the range's line follows the tail's, and its rows are marked with no fit" with scenarios {
  rows = [(-0.0, 1.0), (0.1, 2.0), (-1.0, 3.0), (9.0, F64.nan())]
  with_log(sample_logs.of_numbers(rows) + [0], () => {
    expect run_command("log --range 0:0.0999").stdout == """
      crystal 1042, nominal 10000000 Hz
      4 records: 3 kept, 1 rejected
      truncated tail: 1 byte at offset 36, not decoded
      range 0 to 0.0999 C: 2 kept samples outside
      no fit: a cubic needs kept samples at four or more temperatures

        offset  temperature_C        deviation_ppm        flags residual_ppm  status
            12      -0                    1               0000             -  kept
            18       0.0999755859375      2               0000             -  kept outside
            24      -1                    3               0000             -  kept outside
            30       9               nan:7e00             0000             -  rejected

      """
  })
}

test "a span that the range cuts is judged by the part inside" with scenarios {
  rows = around_line([(0.0, 0.0), (1.0, 0.0), (2.0, 0.0), (3.0, 3.0), (8.0, 4.0), (9.0, 5.0)])
  with_log(sample_logs.of_numbers(rows), () => {
    expect run_command("log -s").stdout.contains("  too wide for a dip: 3 to 9 C, 9 samples")
    expect run_command("log -s --range 0:8").stdout.ends_with("""
      1 activity dip (past 1 ppm, at most 5 C wide)
        dip 1: 3 to 8 C, 6 samples, peak 4.0000 ppm at offset 84
      samples past the threshold: 6 in dips, 0 elsewhere

      """)
  })
}
