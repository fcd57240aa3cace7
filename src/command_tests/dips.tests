// Finding dips, and the options for their threshold and width.
import server/scenarios { run_command }
import ../main { marked, with_log }
import ../sample_logs
import ../sample_sweeps { around_line, sweep_with_dips }

test "dips are flagged, and their samples are marked" with scenarios {
  with_log(sample_logs.of_numbers(sweep_with_dips()), () => {
    result = run_command("log")
    expect result.exit_code == 0
    expect result.stdout.contains("\n2 activity dips (past 1 ppm, at most 5 C wide)\n")
    expect result.stdout.contains("  dip 1: -10 to -10 C, 1 sample, peak 2.")
    expect result.stdout.contains("  dip 2: 50 to 52 C, 3 samples, peak -3.")
    expect result.stdout.contains("samples past the threshold: 4 in dips, 0 elsewhere\n")
    expect marked(result.stdout)
      == ["192 kept dip 1", "552 kept dip 2", "558 rejected", "564 kept dip 2", "570 kept dip 2"]
  })
}

test "each kind of span and of marked sample, worked by hand" with scenarios {
  // From cold to hot: a wide span, a dip on the other side, a temperature with only one sample past
  // the threshold, a dip of just the greatest width, and another wide span.
  rows = around_line([
    (0.0, 3.0),
    (6.0, 4.0),
    (7.0, -5.0),
    (8.0, 1.5),
    (9.0, -3.0),
    (14.0, -6.0),
    (15.0, 7.0),
    (30.0, 3.0),
  ])

  with_log(sample_logs.of_numbers(rows), () => {
    report = run_command("log").stdout
    expect report.contains("""
      no turnover
      residuals: rms 3.1150 ppm, largest 7.0000 ppm at offset 120

      2 activity dips (past 1 ppm, at most 5 C wide)
        dip 1: 7 to 7 C, 3 samples, peak -5.0000 ppm at offset 48
        dip 2: 9 to 14 C, 6 samples, peak -6.0000 ppm at offset 102
        too wide for a dip: 0 to 6 C, 6 samples, peak 4.0000 ppm at offset 30
        too wide for a dip: 15 to 30 C, 6 samples, peak 7.0000 ppm at offset 120
      samples past the threshold: 9 in dips, 13 elsewhere

      """)

    expect marked(report).map(row => "{row.cut(' ').1 else ""}")
      == List<Text>.filled(6, "kept over")
        + List<Text>.filled(3, "kept dip 1")
        + ["kept over"]
        + List<Text>.filled(6, "kept dip 2")
        + List<Text>.filled(6, "kept over")

    expect run_command("log --summary --max-width 0").stdout
      .contains("\n1 activity dip (past 1 ppm, at most 0 C wide)\n  dip 1: 7 to 7 C,")
  })
}

test "a dip that's deep enough to pull the curve off its neighbors is still flagged"
    with scenarios {
  depth = each(20.0, 100.0, -5000.0)
  rows = List.filled_by(126, i => (F64(i - 40), if i - 40 is 50..=52 { -depth } else { 0.0 }))
  with_log(sample_logs.of_numbers(rows), () => {
    lines = run_command("log --summary").stdout.lines().map(line => "{line}")
    expect lines.any(
      line => line.starts_with("  dip ") and line.contains(": 50 to 52 C, 3 samples")
    )
  })
}

test "a sample that's just the threshold from a bent curve isn't marked" with scenarios {
  // The exact residuals are 0.25, -1, 1.5, -1 and 0.25 ppm.
  rows = [(-34.0, 19.25), (-33.0, 9.0), (-32.0, 4.5), (-31.0, 3.0), (-30.0, 19.25)]
  with_log(sample_logs.of_numbers(rows), () => {
    report = run_command("log").stdout
    expect report.contains("  dip 1: -32 to -32 C, 1 sample, peak 1.5000 ppm at offset 24\n")
    expect report.contains("samples past the threshold: 1 in dips, 0 elsewhere\n")
    expect marked(report) == ["24 kept dip 1"]
  })
}

test "a tie between the two sides goes to the first sample, whatever the curve" with scenarios {
  // The curve goes through the middle of each pair, so the residuals are 2, -2, 2, -2 and so on.
  middles = [(20.0, 1.75), (22.0, 9.25), (24.0, 5.0), (26.0, 10.0)]
  rows = middles.flat_map(((t, ppm)) => [(t, ppm + 2.0), (t, ppm - 2.0)])
  with_log(sample_logs.of_numbers(rows), () => {
    expect run_command("log --summary").stdout.ends_with("""
      residuals: rms 2.0000 ppm, largest 2.0000 ppm at offset 12

      0 activity dips (past 1 ppm, at most 5 C wide)
        too wide for a dip: 20 to 26 C, 8 samples, peak 2.0000 ppm at offset 12
      samples past the threshold: 0 in dips, 8 elsewhere

      """)
  })
}

test "a residual of just a decimal threshold isn't past it" with scenarios {
  // At each temperature, nine samples are 0.3 ppm under the curve and one is 2.7 ppm over it. No
  // float is either of those numbers.
  rows = [(-40.0, -11.0), (3.0, 5.0), (50.0, -5.0), (85.0, 4.0)].flat_map(
    ((t, ppm)) => List.filled(9, (t, ppm)) + [(t, ppm + 3.0)]
  )
  with_log(sample_logs.of_numbers(rows), () => {
    expect run_command("log -s -t 2.7").stdout.ends_with(": 0 in dips, 0 elsewhere\n")
    expect run_command("log -s -t 0.3").stdout.ends_with(": 0 in dips, 4 elsewhere\n")
    expect run_command("log -s -t 0.299999999999999").stdout
      .ends_with(": 0 in dips, 40 elsewhere\n")
  })
}

test "the options set how large and how narrow a dip is" with scenarios {
  with_log(sample_logs.of_numbers(sweep_with_dips()), () => {
    report = run_command("log --threshold 3.2 --max-width 1.5").stdout
    expect report.contains("\n0 activity dips (past 3.2 ppm, at most 1.5 C wide)\n")
    expect report.contains("  too wide for a dip: 50 to 52 C, 3 samples, peak -3.")
    expect report.contains("samples past the threshold: 0 in dips, 3 elsewhere\n")
    expect marked(report) == ["552 kept over", "558 rejected", "564 kept over", "570 kept over"]

    for option in ["-t 0", "-t -1", "-t nan", "-t inf", "-w -1", "-w nan"] {
      refused = run_command("log {option}")
      expect refused.exit_code == 2 and refused.stdout == ""
    }
  })
}
