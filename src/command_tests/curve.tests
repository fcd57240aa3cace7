// The plain fit, and its turnovers.
import server/scenarios { CommandResult, run_command }
import ../main { with_log }
import ../sample_logs { crystal }
import ../sample_sweeps { fine_grid, high_sweep }

test "a fit, worked by hand" with scenarios {
  // The curve is 1 - 12 x + x^3. The two samples at 25 °C are on either side of it.
  bytes =
    sample_logs.of_numbers([(22.0, 10.0), (23.0, 17.0), (25.0, 1.75), (25.0, 0.25), (26.0, -10.0)])
  with_log(bytes, () => {
    expect run_command("log") == CommandResult {
      stdout: """
        crystal 1042, nominal 10000000 Hz
        5 records: 5 kept, 0 rejected

        fit from 22 to 26 C: ppm = a0 + a1 x + a2 x^2 + a3 x^3, with x = T - 25
          a0 =  1.000000000e+00
          a1 = -1.200000000e+01
          a2 =  0.000000000e+00
          a3 =  1.000000000e+00
        turnover at 23.00 C: maximum of 17.0000 ppm
        turnover at 27.00 C: minimum of -15.0000 ppm, outside the sweep
        residuals: rms 0.4743 ppm, largest 0.7500 ppm at offset 24

        0 activity dips (past 1 ppm, at most 5 C wide)
        samples past the threshold: 0 in dips, 0 elsewhere

          offset  temperature_C        deviation_ppm        flags residual_ppm  status
              12      22                   10               0000        0.0000  kept
              18      23                   17               0000        0.0000  kept
              24      25                    1.75            0000        0.7500  kept
              30      25                    0.25            0000       -0.7500  kept
              36      26                  -10               0000        0.0000  kept

        """,
    }
  })
}

test "a turnover below the sweep is marked, and one that rounds to 0 has no sign" with scenarios {
  // The curve is 256 T^2 + T, whose minimum is -1/1024 ppm at -1/512 °C. These samples of it
  // are exact in 16 bits.
  rows = [0.25, 0.5, 1.0, 2.0].map(t => (t, 256.0 * t * t + t))
  with_log(sample_logs.of_numbers(rows), () => {
    expect run_command("log").stdout
      .contains("\nturnover at 0.00 C: minimum of -0.0010 ppm, outside the sweep\n")
  })
}

test "a turnover above the sweep is marked" with scenarios {
  with_log(crystal(7, high_sweep(fine_grid.filter(t => t <= 43))), () => {
    expect run_command("log -s") == CommandResult {
      stdout: """
        crystal 7, nominal 4194304 Hz
        12 records: 12 kept, 0 rejected

        fit from 0 to 43 C: ppm = a0 + a1 x + a2 x^2 + a3 x^3, with x = T - 25
          a0 =  1.055013818e+01
          a1 = -5.157923766e-02
          a2 = -4.572971641e-03
          a3 =  9.623322898e-05
        turnover at 20.11 C: maximum of 10.6818 ppm
        turnover at 61.57 C: minimum of 7.2547 ppm, outside the sweep
        residuals: rms 0.1571 ppm, largest 0.3674 ppm at offset 24

        0 activity dips (past 1 ppm, at most 5 C wide)
        samples past the threshold: 0 in dips, 0 elsewhere

        """,
    }
  })
}

test "a turnover at the very end of the sweep is inside it" with scenarios {
  // The curve is 2 + (T + 3)^2 / 200.
  rows = [(-23.0, 4.0), (-18.0, 3.125), (-13.0, 2.5), (-8.0, 2.125), (-3.0, 2.0)]
  with_log(sample_logs.of_numbers(rows), () => {
    expect run_command("log").stdout.contains("\nturnover at -3.00 C: minimum of 2.0000 ppm\n")
  })
}

test "a stray sample beside crowded ones doesn't cost the curve its cubic term" with scenarios {
  // The two hottest are 1.2e-7 °C apart. The answers were worked out in exact fractions.
  rows = [(-65_408.0, -65_280.0), (-25.0, 0.0), (-6.12e-5, 6.104e-5), (-6.11e-5, 6.115e-5)]
  with_log(sample_logs.of_numbers(rows), () => {
    expect run_command("log").stdout.contains("""
      with x = T - 25
        a0 =  5.001936282e+01
        a1 =  3.001916713e+00
        a2 =  4.006117811e-02
        a3 =  6.117793643e-07
      turnover at -43592.87 C: maximum of 25318467.1715 ppm
      turnover at -12.50 C: minimum of -6.2487 ppm

      """)
  })
}
