// Finding dips, and the options for their threshold and width.
import server/scenarios { CommandResult, run_command }
import ../main { marked, with_log }
import ../sample_logs { crystal }
import ../sample_sweeps { around_line, coarse_grid, fine_grid, high_sweep, sweep_with_dips }

test "dips are flagged, and their samples are marked" with scenarios {
  with_log(sample_logs.of_numbers(sweep_with_dips()), () => {
    result = run_command("log")
    expect result.exit_code == 0
    expect result.stdout.contains("\n2 activity dips (past 1 ppm, at most 5 C wide)\n")
    expect result.stdout.contains("  dip 1: -10 to -10 C, 1 sample, peak 2.")
    expect result.stdout.contains("  dip 2: 50 to 52 C, 3 samples, peak -3.")
    expect result.stdout.contains("samples past the threshold: 4 in dips, 0 elsewhere\n")
    expect marked(result.stdout)
      == ["192 kept dip 1", "552 kept dip 2", "558 rejected", "564 kept dip 2", "570 kept dip 2"]
  })
}

test "each kind of span and of marked sample, worked by hand" with scenarios {
  // From cold to hot: a wide span, a dip on the other side, a temperature with only one sample past
  // the threshold, a dip of just the greatest width, and another wide span.
  rows = around_line([
    (0.0, 3.0),
    (6.0, 4.0),
    (7.0, -5.0),
    (8.0, 1.5),
    (9.0, -3.0),
    (14.0, -6.0),
    (15.0, 7.0),
    (30.0, 3.0),
  ])

  with_log(sample_logs.of_numbers(rows), () => {
    report = run_command("log").stdout
    expect report.contains("""
      no turnover
      residuals: rms 3.1150 ppm, largest 7.0000 ppm at offset 120

      2 activity dips (past 1 ppm, at most 5 C wide)
        dip 1: 7 to 7 C, 3 samples, peak -5.0000 ppm at offset 48
        dip 2: 9 to 14 C, 6 samples, peak -6.0000 ppm at offset 102
        too wide for a dip: 0 to 6 C, 6 samples, peak 4.0000 ppm at offset 30
        too wide for a dip: 15 to 30 C, 6 samples, peak 7.0000 ppm at offset 120
      samples past the threshold: 9 in dips, 13 elsewhere

      """)

    expect marked(report).map(row => "{row.cut(' ').1 else ""}")
      == List<Text>.filled(6, "kept over")
        + List<Text>.filled(3, "kept dip 1")
        + ["kept over"]
        + List<Text>.filled(6, "kept dip 2")
        + List<Text>.filled(6, "kept over")

    expect run_command("log --summary --max-width 0").stdout
      .contains("\n1 activity dip (past 1 ppm, at most 0 C wide)\n  dip 1: 7 to 7 C,")
  })
}

test "a dip that's deep enough to pull the curve off its neighbors is still flagged"
    with scenarios {
  depth = each(20.0, 100.0, -5000.0)
  rows = List.filled_by(126, i => (F64(i - 40), if i - 40 is 50..=52 { -depth } else { 0.0 }))
  with_log(sample_logs.of_numbers(rows), () => {
    lines = run_command("log --summary").stdout.lines().map(line => "{line}")
    expect lines.any(
      line => line.starts_with("  dip ") and line.contains(": 50 to 52 C, 3 samples")
    )
  })
}

test "a sample that's just the threshold from a bent curve isn't marked" with scenarios {
  // The exact residuals are 0.25, -1, 1.5, -1 and 0.25 ppm.
  rows = [(-34.0, 19.25), (-33.0, 9.0), (-32.0, 4.5), (-31.0, 3.0), (-30.0, 19.25)]
  with_log(sample_logs.of_numbers(rows), () => {
    report = run_command("log").stdout
    expect report.contains("  dip 1: -32 to -32 C, 1 sample, peak 1.5000 ppm at offset 24\n")
    expect report.contains("samples past the threshold: 1 in dips, 0 elsewhere\n")
    expect marked(report) == ["24 kept dip 1"]
  })
}

test "a tie between the two sides goes to the first sample, whatever the curve" with scenarios {
  // The curve goes through the middle of each pair, so the residuals are 2, -2, 2, -2 and so on.
  middles = [(20.0, 1.75), (22.0, 9.25), (24.0, 5.0), (26.0, 10.0)]
  rows = middles.flat_map(((t, ppm)) => [(t, ppm + 2.0), (t, ppm - 2.0)])
  with_log(sample_logs.of_numbers(rows), () => {
    expect run_command("log --summary").stdout.ends_with("""
      residuals: rms 2.0000 ppm, largest 2.0000 ppm at offset 12

      0 activity dips (past 1 ppm, at most 5 C wide)
        too wide for a dip: 20 to 26 C, 8 samples, peak 2.0000 ppm at offset 12
      samples past the threshold: 0 in dips, 8 elsewhere

      """)
  })
}

test "a residual of just a decimal threshold isn't past it" with scenarios {
  // At each temperature, nine samples are 0.3 ppm under the curve and one is 2.7 ppm over it. No
  // float is either of those numbers.
  rows = [(-40.0, -11.0), (3.0, 5.0), (50.0, -5.0), (85.0, 4.0)].flat_map(
    ((t, ppm)) => List.filled(9, (t, ppm)) + [(t, ppm + 3.0)]
  )
  with_log(sample_logs.of_numbers(rows), () => {
    expect run_command("log -s -t 2.7").stdout.ends_with(": 0 in dips, 0 elsewhere\n")
    expect run_command("log -s -t 0.3").stdout.ends_with(": 0 in dips, 4 elsewhere\n")
    expect run_command("log -s -t 0.299999999999999").stdout
      .ends_with(": 0 in dips, 40 elsewhere\n")
  })
}

test "the options set how large and how narrow a dip is" with scenarios {
  with_log(sample_logs.of_numbers(sweep_with_dips()), () => {
    report = run_command("log --threshold 3.2 --max-width 1.5").stdout
    expect report.contains("\n0 activity dips (past 3.2 ppm, at most 1.5 C wide)\n")
    expect report.contains("  too wide for a dip: 50 to 52 C, 3 samples, peak -3.")
    expect report.contains("samples past the threshold: 0 in dips, 3 elsewhere\n")
    expect marked(report) == ["552 kept over", "558 rejected", "564 kept over", "570 kept over"]

    for option in ["-t 0", "-t -1", "-t nan", "-t inf", "-w -1", "-w nan"] {
      refused = run_command("log {option}")
      expect refused.exit_code == 2 and refused.stdout == ""
    }
  })
}

test "a small dip is flagged with a low threshold, in a log on standard input" with scenarios {
  rows = high_sweep(coarse_grid, [(50.0, 8.796875)])
  flags: [u16; 12] = [
    0, 0x101, 0x202, 0x303, 0x404, 0x505, 0x606, 0x707, 0x808, 0x909, 0x7f7f, 0xb0b,
  ]
  var bytes = crystal(7, [])
  for at, (t, ppm) in rows { bytes.append(sample_logs.record(t, ppm, flags[at])) }
  with_log([], () => {
    expect run_command("-t 0.5 -", input: bytes) == CommandResult {
      stdout: """
        crystal 7, nominal 4194304 Hz
        12 records: 12 kept, 0 rejected

        fit from 0 to 80 C: ppm = a0 + a1 x + a2 x^2 + a3 x^3, with x = T - 25
          a0 =  1.058188975e+01
          a1 = -4.992058040e-02
          a2 = -4.443211301e-03
          a3 =  9.702467383e-05
        turnover at 20.15 C: maximum of 10.7084 ppm
        turnover at 60.38 C: minimum of 7.5508 ppm
        residuals: rms 0.2568 ppm, largest 0.7240 ppm at offset 54

        1 activity dip (past 0.5 ppm, at most 5 C wide)
          dip 1: 50 to 50 C, 1 sample, peak 0.7240 ppm at offset 54
        samples past the threshold: 1 in dips, 0 elsewhere

          offset  temperature_C        deviation_ppm        flags residual_ppm  status
              12       0                    7.3984375       0000       -0.1384  kept
              18       8                   10               0101        0.3302  kept
              24      16                   10.5             0202       -0.1005  kept
              30      24                   10.5078125       0303       -0.1195  kept
              36      32                   10               0404       -0.0480  kept
              42      40                    8.9921875       0505       -0.1686  kept
              48      48                    8.09375         0606       -0.1700  kept
              54      50                    8.796875        0707        0.7240  kept dip 1
              60      56                    7.48828125      0808       -0.1666  kept
              66      64                    7.49609375      0909       -0.1362  kept
              72      71                    8.2578125       7f7f       -0.0699  kept
              78      80                   10.6015625       0b0b        0.0635  kept

        """,
    }
  })
}

test "a dip on only one pass of an up-and-down sweep isn't flagged" with scenarios {
  grid = fine_grid[..] + [49, 50, 51]
  up = high_sweep(grid, [(49.0, 4.0), (50.0, 4.0)])
  with_log(crystal(7, up + high_sweep(grid).reversed()), () => {
    expect run_command("log -s") == CommandResult {
      stdout: """
        crystal 7, nominal 4194304 Hz
        46 records: 46 kept, 0 rejected

        fit from 0 to 84 C: ppm = a0 + a1 x + a2 x^2 + a3 x^3, with x = T - 25
          a0 =  1.044800649e+01
          a1 = -6.560469579e-02
          a2 = -4.660662409e-03
          a3 =  1.077876688e-04
        turnover at 19.15 C: maximum of 10.6507 ppm
        turnover at 59.68 C: minimum of 7.0632 ppm
        residuals: rms 0.8048 ppm, largest -3.6790 ppm at offset 90

        0 activity dips (past 1 ppm, at most 5 C wide)
        samples past the threshold: 0 in dips, 2 elsewhere

        """,
    }
  })
}
