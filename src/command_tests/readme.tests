// The examples in README.md.
import server/scenarios { CommandResult, run_command }
import ../main { with_log }
import ../sample_logs { crystal }
import ../sample_sweeps { at_cut }

const readme_sample: [u8] = embed "../../samples/crystal-1042.fcl"
const s_shaped_sample: [u8] = embed "../../samples/crystal-7.fcl"

test "the sample in README.md" with scenarios {
  with_log(readme_sample, () => {
    expect run_command("log --summary") == CommandResult {
      stdout: """
        crystal 1042, nominal 10000000 Hz
        251 records: 249 kept, 2 rejected

        fit from -40 to 85 C: ppm = a0 + a1 x + a2 x^2 + a3 x^3, with x = T - 25
          a0 =  2.035581498e-01
          a1 = -2.730211574e-01
          a2 = -2.773128020e-04
          a3 =  1.011487186e-04
        turnover at -4.10 C: maximum of 5.4211 ppm
        turnover at 55.92 C: minimum of -5.5133 ppm
        residuals: rms 0.2961 ppm, largest -3.0665 ppm at offset 1098

        1 activity dip (past 1 ppm, at most 5 C wide)
          dip 1: 50 to 52 C, 4 samples, peak -3.0665 ppm at offset 1098
        samples past the threshold: 4 in dips, 0 elsewhere

        """,
    }
  })
}

test "the rows in README.md" with scenarios {
  with_log(readme_sample, () => {
    expect run_command("log").stdout.contains("""
          1086      49.5                 -5.0234375       00b3        0.1410  kept
          1092      50                   -6.625           00b4       -1.4102  kept dip 1
          1098      50.5                 -8.328125        00b5       -3.0665  kept dip 1
          1104      51               nan:7e00             00b6             -  rejected
          1110      51.5                 -8.1328125       00b7       -2.7889  kept dip 1
          1116      52                   -6.58984375      00b8       -1.2106  kept dip 1
          1122      52.5                 -5.29296875      00b9        0.1177  kept

      """)
  })
}

test "the sample in README.md, with both options" with scenarios {
  with_log(readme_sample, () => {
    expect run_command("log --summary --range -20:70 --refit") == CommandResult {
      stdout: """
        crystal 1042, nominal 10000000 Hz
        251 records: 249 kept, 2 rejected
        range -20 to 70 C: 69 kept samples outside

        fit from -20 to 70 C: ppm = a0 + a1 x + a2 x^2 + a3 x^3, with x = T - 25
          a0 =  2.673749959e-01
          a1 = -2.697351474e-01
          a2 = -3.018395847e-04
          a3 =  1.000751159e-04
        turnover at -3.99 C: maximum of 5.3951 ppm
        turnover at 56.00 C: minimum of -5.4031 ppm
        residuals: rms 0.0302 ppm, largest -0.1056 ppm at offset 504
        refit: 176 samples used, 4 left out

        1 activity dip (past 1 ppm, at most 5 C wide)
          dip 1: 50 to 52 C, 4 samples, peak -3.1804 ppm at offset 1098
        samples past the threshold: 4 in dips, 0 elsewhere

        """,
    }
  })
}

test "the S-shaped dip in README.md" with scenarios {
  with_log(s_shaped_sample, () => {
    expect run_command("log --summary --refit").stdout.ends_with("""
      2 activity dips (past 1 ppm, at most 5 C wide)
        dip 1: 49 to 49.5 C, 2 samples, peak 4.0803 ppm at offset 60
        dip 2: 50.5 to 51 C, 2 samples, peak -5.0785 ppm at offset 72
      samples past the threshold: 4 in dips, 0 elsewhere

      """)

    expect run_command("log --summary --refit --join 1").stdout.ends_with("""
      1 activity dip (past 1 ppm, at most 5 C wide, joined within 1 C)
        dip 1: 49 to 51 C, 4 samples, peak -5.0785 ppm at offset 72
      samples past the threshold: 4 in dips, 0 elsewhere

      """)
  })
}

test "a refit bends to a dip at the end of a short sweep, as README.md warns" with scenarios {
  rows = List.filled_by(71, t => (F64(t), at_cut(F64(t)) - if t >= 65 { 5.0 } else { 0.0 }))
  with_log(crystal(7, rows), () => {
    expect run_command("log -s --refit").stdout.contains("\nturnover at 76.27 C: minimum of ")
  })
}
