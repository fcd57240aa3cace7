// A second header, which shows that a file has more than one log.
import server/scenarios { CommandResult, run_command }
import ../main { Degrees, OptionSet, option_sets, with_log }
import ../sample_logs { crystal }
import ../sample_sweeps { fine_grid, grid_near_50, half_degree_sweep, high_sweep, lost }

const mixes_logs = "fclog: the log has a second header, so the report mixes logs\n"

// What a file can hold after its header. A stray byte puts all that follows out of step.
type Piece = sample(Degrees) | lost | header(u32) | foreign_header | half_header | stray_byte

fn Piece.bytes(self) -> List<u8> {
  match self {
    :sample(t) => sample_logs.record(F64(t), 1.5)
    :lost => sample_logs.record(0.0, F64.nan())
    :header(serial) => crystal(serial, [])
    :foreign_header => sample_logs.header()
    :half_header => copy crystal(7, [])[..6]
    :stray_byte => [0]
  }
}

test "one crystal's clean log doesn't hide another's" with scenarios {
  dipped = half_degree_sweep(t => if 50.0 <= t <= 52.0 { -5.0 } else { 0.0 })
  with_log(crystal(7, half_degree_sweep(_ => 0.0)) + crystal(8, dipped), () => {
    result = run_command("log -s")
    expect result.exit_code == 1 and result.stderr == mixes_logs
    expect result.stdout.lines()[2]
      == "second header: crystal 8 at offset 1518, so this report mixes logs"
  })
}

test "a second header is still decoded as records" with scenarios {
  clean = high_sweep(grid_near_50)
  dipped = high_sweep(grid_near_50, [(49.0, 3.0), (50.0, 3.0)])
  with_log(crystal(7, clean) + crystal(8, dipped), () => {
    expect run_command("log -s") == CommandResult {
      exit_code: 1,
      stdout: """
        crystal 7, nominal 4194304 Hz
        40 records: 40 kept, 0 rejected
        second header: crystal 8 at offset 126, so this report mixes logs

        fit from 0 to 84 C: ppm = a0 + a1 x + a2 x^2 + a3 x^3, with x = T - 25
          a0 =  1.064756903e+01
          a1 = -5.107210428e-02
          a2 = -6.773273791e-03
          a3 =  1.399994582e-04
        turnover at 21.59 C: maximum of 10.7374 ppm
        turnover at 60.66 C: minimum of 6.5617 ppm
        residuals: rms 1.5272 ppm, largest -5.5036 ppm at offset 132

        2 activity dips (past 1 ppm, at most 5 C wide)
          dip 1: 0 to 0.16552734375 C, 4 samples, peak -5.5036 ppm at offset 132
          dip 2: 4 to 8 C, 4 samples, peak 1.2197 ppm at offset 18
        samples past the threshold: 8 in dips, 2 elsewhere

        """,
      stderr: mixes_logs,
    }
  })
}

test "only the first second header is named, between the dropouts and the tail" with scenarios {
  grid = [0, 8, 16, 24, 32, 48, 64, 80]
  clean = high_sweep(grid)
  stopped = high_sweep(grid, lost([24, 32]))
  with_log(crystal(7, clean) + crystal(9, stopped) + crystal(11, []) + [0], () => {
    expect run_command("log -s --range 4:84") == CommandResult {
      exit_code: 1,
      stdout: """
        crystal 7, nominal 4194304 Hz
        20 records: 18 kept, 2 rejected
        dropout: 2 rejected records from offset 90, after 16 C, before 48 C
        second header: crystal 9 at offset 60, so this report mixes logs
        truncated tail: 1 byte at offset 132, not decoded
        range 4 to 84 C: 6 kept samples outside

        fit from 8 to 80 C: ppm = a0 + a1 x + a2 x^2 + a3 x^3, with x = T - 25
          a0 =  1.045110606e+01
          a1 = -6.266482293e-02
          a2 = -3.910851963e-03
          a3 =  9.260953453e-05
        turnover at 18.49 C: maximum of 10.6678 ppm
        turnover at 59.66 C: minimum of 7.4370 ppm
        residuals: rms 0.0784 ppm, largest 0.1474 ppm at offset 36

        0 activity dips (past 1 ppm, at most 5 C wide)
        samples past the threshold: 0 in dips, 0 elsewhere

        """,
      stderr: mixes_logs + "fclog: the log has a truncated tail\n",
    }
  })
}

test "a second header and a missing fit each give their reason" with scenarios {
  with_log(crystal(7, []) + crystal(8, []), () => {
    expect run_command("log") == CommandResult {
      exit_code: 1,
      stdout: """
        crystal 7, nominal 4194304 Hz
        2 records: 2 kept, 0 rejected
        second header: crystal 8 at offset 12, so this report mixes logs
        no fit: a cubic needs kept samples at four or more temperatures

          offset  temperature_C        deviation_ppm        flags residual_ppm  status
              12       0.16552734375        3.63671875      0008             -  kept
              18       0                    0               0040             -  kept

        """,
      stderr: mixes_logs + "fclog: there are too few kept samples to fit a curve\n",
    }
  })
}

test "a second log of another frequency isn't noticed" with scenarios {
  rows = high_sweep(fine_grid[..] + [49, 50, 51])
  other = sample_logs.header(8, 1_006_649_344) + sample_logs.records(rows)
  with_log(crystal(7, rows) + other, () => {
    expect run_command("log -s --range 4:84") == CommandResult {
      stdout: """
        crystal 7, nominal 4194304 Hz
        48 records: 48 kept, 0 rejected
        range 4 to 84 C: 4 kept samples outside

        fit from 4 to 84 C: ppm = a0 + a1 x + a2 x^2 + a3 x^3, with x = T - 25
          a0 =  1.053361179e+01
          a1 = -5.366015110e-02
          a2 = -4.446574811e-03
          a3 =  9.904893675e-05
        turnover at 19.85 C: maximum of 10.6785 ppm
        turnover at 60.08 C: minimum of 7.4551 ppm
        residuals: rms 0.1237 ppm, largest 0.3486 ppm at offset 66

        0 activity dips (past 1 ppm, at most 5 C wide)
        samples past the threshold: 0 in dips, 0 elsewhere

        """,
    }
  })
}

test "a record that only spells FCL1 is no header" with scenarios {
  spells_fcl1 = (0.16552734375, 3.63671875)
  rows = [spells_fcl1] + high_sweep(grid_near_50[1..])
  with_log(crystal(7, rows), () => {
    expect run_command("log -s --refit") == CommandResult {
      stdout: """
        crystal 7, nominal 4194304 Hz
        19 records: 19 kept, 0 rejected

        fit from 4 to 84 C: ppm = a0 + a1 x + a2 x^2 + a3 x^3, with x = T - 25
          a0 =  1.048284725e+01
          a1 = -5.418243197e-02
          a2 = -4.308574438e-03
          a3 =  9.711634032e-05
        turnover at 19.67 C: maximum of 10.6345 ppm
        turnover at 59.90 C: minimum of 7.4723 ppm
        residuals: rms 0.1029 ppm, largest 0.3184 ppm at offset 24
        refit: 18 samples used, 1 left out

        1 activity dip (past 1 ppm, at most 5 C wide)
          dip 1: 0.16552734375 to 0.16552734375 C, 1 sample, peak -4.0469 ppm at offset 12
        samples past the threshold: 1 in dips, 0 elsewhere

        """,
    }
  })
}

test "a file with a second header anywhere says so, and never exits with 0" (
  pieces: List<Piece>,
  has_fit: Bool,
  options: OptionSet,
) with scenarios {
  sweep = List.filled_by(if has_fit { 9 } else { 0 }, t => (F64(t) / 8.0, 1.5))
  bytes = crystal(7, sweep) + pieces.flat_map(piece => piece.bytes())
  var expected = List<Text>()
  for at in 12..bytes.size - 11 by 6 {
    both = bytes[at..at + 12]
    if both.starts_with("FCL1") and both.ends_with(bytes[8..12]) {
      serial = both.load_le32(4)
      expected.push("second header: crystal {serial} at offset {at}, so this report mixes logs")
    }
  }

  with_log(bytes, () => {
    result = run_command("log {option_sets[options]}")
    lines = result.stdout.lines().map(line => "{line}")
    expect lines.filter(line => line.contains("header")) == expected.first_items(1)
    expect result.stderr.starts_with(mixes_logs) == (expected.size > 0)
    if expected.size > 0 {
      expect result.exit_code == 1 and lines[2 + result.stdout.count("dropout")] == expected[0]
    }
  })
}
