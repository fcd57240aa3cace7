// The option --refit.
import server/scenarios { CommandResult, run_command }
import ../listing
import ../main { with_log }
import ../sample_logs { crystal }
import ../sample_sweeps { coarse_grid, fine_grid, flat, low_sweep }

test "a refit leaves a deep dip out of the curve" with scenarios {
  rows = low_sweep(fine_grid, [(49.0, 17.0), (50.0, 40.90625), (51.0, 12.0)])
  with_log(crystal(7, rows), () => {
    expect run_command("log -s --refit") == CommandResult {
      stdout: """
        crystal 7, nominal 4194304 Hz
        23 records: 23 kept, 0 rejected

        fit from 0 to 84 C: ppm = a0 + a1 x + a2 x^2 + a3 x^3, with x = T - 25
          a0 =  5.438180905e+00
          a1 = -5.222126344e-02
          a2 = -4.425096972e-03
          a3 =  9.841999299e-05
        turnover at 19.95 C: maximum of 5.5764 ppm
        turnover at 60.02 C: minimum of 2.4094 ppm
        residuals: rms 0.0536 ppm, largest 0.1104 ppm at offset 60
        refit: 20 samples used, 3 left out

        1 activity dip (past 1 ppm, at most 5 C wide)
          dip 1: 49 to 51 C, 3 samples, peak 38.0015 ppm at offset 96
        samples past the threshold: 3 in dips, 0 elsewhere

        """,
    }
  })
}

test "a refit judges each sample by itself, and the sweep ends at the last one used"
    with scenarios {
  good_and_glitch = [(24.0, 5.49609375), (24.0, 800.0)]
  dip = [(49.0, 7.0), (50.0, F64.nan()), (51.0, 8.8125)]
  rows = low_sweep(coarse_grid, good_and_glitch[..] + dip + [(84.0, 17.234375)])
  with_log(crystal(7, rows), () => {
    expect run_command("log --refit") == CommandResult {
      stdout: """
        crystal 7, nominal 4194304 Hz
        16 records: 15 kept, 1 rejected

        fit from 0 to 80 C: ppm = a0 + a1 x + a2 x^2 + a3 x^3, with x = T - 25
          a0 =  5.457304045e+00
          a1 = -5.170493756e-02
          a2 = -4.426450194e-03
          a3 =  9.780579806e-05
        turnover at 19.99 C: maximum of 5.5929 ppm
        turnover at 60.18 C: minimum of 2.4185 ppm
        residuals: rms 0.0401 ppm, largest 0.0880 ppm at offset 42
        refit: 11 samples used, 4 left out

        2 activity dips (past 1 ppm, at most 5 C wide)
          dip 1: 49 to 51 C, 2 samples, peak 5.9728 ppm at offset 72
          dip 2: 84 to 84 C, 1 sample, peak 10.1489 ppm at offset 102
        samples past the threshold: 3 in dips, 1 elsewhere

          offset  temperature_C        deviation_ppm        flags residual_ppm  status
              12       0                    2.5             0000        0.0448  kept
              18       8                    4.49609375      0000       -0.0804  kept
              24      16                    5.49609375      0000        0.0033  kept
              30      24                    5.49609375      0000       -0.0084  kept
              36      24                  800               0000      794.4955  kept over
              42      32                    5               0000        0.0880  kept
              48      40                    4               0000       -0.0159  kept
              54      48                    3.091796875     0000       -0.0247  kept
              60      49                    7               0000        3.9812  kept dip 1
              66      50               nan:7e00             0000             -  rejected
              72      51                    8.8125          0000        5.9728  kept dip 1
              78      56                    2.5             0000       -0.0144  kept
              84      64                    2.501953125     0000       -0.0080  kept
              90      71                    3.248046875     0000        0.0155  kept
              96      80                    5.49609375      0000        0.0001  kept
             102      84                   17.234375        0000       10.1489  kept dip 2

        """,
    }
  })
}

test "a refit goes by the samples in range" with scenarios {
  too_wide = [(28.0, 14.9921875), (32.0, 24.90625), (35.0, 16.59375)]
  rows = low_sweep(fine_grid[..] + [50, 51], too_wide[..] + [(49.0, 6.0), (6400.0, 4.0)])
  with_log(crystal(7, rows), () => {
    expect run_command("log -s --range 4:71.5 --refit") == CommandResult {
      stdout: """
        crystal 7, nominal 4194304 Hz
        24 records: 24 kept, 0 rejected
        range 4 to 71.5 C: 4 kept samples outside

        fit from 4 to 71 C: ppm = a0 + a1 x + a2 x^2 + a3 x^3, with x = T - 25
          a0 =  5.426437478e+00
          a1 = -5.068864767e-02
          a2 = -4.408105549e-03
          a3 =  9.707247046e-05
        turnover at 20.06 C: maximum of 5.5576 ppm
        turnover at 60.22 C: minimum of 2.4141 ppm
        residuals: rms 0.0467 ppm, largest -0.0868 ppm at offset 102
        refit: 16 samples used, 4 left out

        1 activity dip (past 1 ppm, at most 5 C wide)
          dip 1: 49 to 49 C, 1 sample, peak 2.9872 ppm at offset 90
          too wide for a dip: 28 to 35 C, 3 samples, peak 20.0173 ppm at offset 60
        samples past the threshold: 1 in dips, 3 elsewhere

        """,
    }
  })
}

test "a refit uses a sample that's just the threshold from the curve" with scenarios {
  rows = flat([0, 8, 16, 24], 4.0)
    + [(32.0, 5.0), (32.0, 3.0), (40.0, 4.0), (48.0, 12.0)]
    + flat([56, 64, 71, 80], 4.0)
  with_log(crystal(7, rows), () => {
    expect run_command("log --refit") == CommandResult {
      stdout: """
        crystal 7, nominal 4194304 Hz
        12 records: 12 kept, 0 rejected

        fit from 0 to 80 C: ppm = a0 + a1 x + a2 x^2 + a3 x^3, with x = T - 25
          a0 =  4.000000000e+00
          a1 =  0.000000000e+00
          a2 =  0.000000000e+00
          a3 =  0.000000000e+00
        no turnover
        residuals: rms 0.4264 ppm, largest 1.0000 ppm at offset 36
        refit: 11 samples used, 1 left out

        1 activity dip (past 1 ppm, at most 5 C wide)
          dip 1: 48 to 48 C, 1 sample, peak 8.0000 ppm at offset 54
        samples past the threshold: 1 in dips, 0 elsewhere

          offset  temperature_C        deviation_ppm        flags residual_ppm  status
              12       0                    4               0000        0.0000  kept
              18       8                    4               0000        0.0000  kept
              24      16                    4               0000        0.0000  kept
              30      24                    4               0000        0.0000  kept
              36      32                    5               0000        1.0000  kept
              42      32                    3               0000       -1.0000  kept
              48      40                    4               0000        0.0000  kept
              54      48                   12               0000        8.0000  kept dip 1
              60      56                    4               0000        0.0000  kept
              66      64                    4               0000        0.0000  kept
              72      71                    4               0000        0.0000  kept
              78      80                    4               0000        0.0000  kept

        """,
    }
  })
}

test "a sample that's left out gets its residual, however large" with scenarios {
  // The curve is 2^30 T^3 for the samples near 0 °C, and so 2^75 at the two strays.
  near = List.filled_by(9, i => (F64(i - 4) / 1024.0, F64((i - 4).pow(3))))
  with_log(sample_logs.of_numbers(near + [(32_768.0, 900.0), (32_768.0, -900.0)]), () => {
    result = run_command("log --refit -t 30")
    expect result.exit_code == 0 and result.stdout.contains("\nrefit: 9 samples used, 2 left out\n")
    expect result.stdout.contains(
      "  dip 1: 32768 to 32768 C, 2 samples, peak -37778931862957161709568.0000 ppm at offset 66\n"
    )
    expect result.stdout.ends_with(" 0000 -37778931862957161709568.0000  kept dip 1\n")
  })
}

test "a refit gives up on scattered samples" with scenarios {
  rows = [
    (0.0, 2.0),
    (8.0, 40.0),
    (16.0, 16.0),
    (24.0, 64.0),
    (32.0, 8.0),
    (40.0, 50.0),
    (48.0, 24.0),
    (56.0, 3.0),
    (64.0, 56.0),
    (80.0, 12.0),
  ]

  with_log(crystal(7, rows), () => {
    expect run_command("log -s --refit") == CommandResult {
      exit_code: 1,
      stdout: """
        crystal 7, nominal 4194304 Hz
        10 records: 10 kept, 0 rejected
        no fit: too few samples lie near one curve

        """,
      stderr: "fclog: too few samples lie near one curve\n",
    }
  })
}

test "a refit that gives up lists its rows as any log without a fit does" with scenarios {
  rows = [0.0, 1.0, 2.0, 3.0].flat_map(t => [(t, 9.0), (t, -9.0)]) + [(4.0, 0.0)]
  with_log(sample_logs.of_numbers(rows), () => {
    report = run_command("log --refit --range 0:3").stdout
    expect report.contains(
      "outside\nno fit: too few samples lie near one curve\n\n{listing.heading}"
    )
    expect report.count(" -  kept\n") == 8 and report.ends_with(" -  kept outside\n")
  })
}

test "with no plain fit, a refit changes nothing" with scenarios {
  rows = low_sweep([0, 8, 16, 24, 32])
  with_log(crystal(7, rows), () => {
    expect run_command("log --range 8:24 --refit") == CommandResult {
      exit_code: 1,
      stdout: """
        crystal 7, nominal 4194304 Hz
        5 records: 5 kept, 0 rejected
        range 8 to 24 C: 2 kept samples outside
        no fit: a cubic needs kept samples at four or more temperatures

          offset  temperature_C        deviation_ppm        flags residual_ppm  status
              12       0                    2.5             0000             -  kept outside
              18       8                    4.49609375      0000             -  kept
              24      16                    5.49609375      0000             -  kept
              30      24                    5.49609375      0000             -  kept
              36      32                    5               0000             -  kept outside

        """,
      stderr: "fclog: there are too few kept samples to fit a curve\n",
    }
  })
}
