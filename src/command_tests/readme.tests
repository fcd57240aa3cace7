// The examples in README.md.
import server/scenarios { CommandResult, run_command }
import ../main { with_log }
import ../sample_logs { crystal }
import ../sample_sweeps { at_cut }

const readme_sample: [u8] = embed "../../samples/crystal-1042.fcl"

test "the sample in README.md" with scenarios {
  with_log(readme_sample, () => {
    expect run_command("log --summary") == CommandResult {
      stdout: """
        crystal 1042, nominal 10000000 Hz
        251 records: 249 kept, 2 rejected

        fit from -40 to 85 C: ppm = a0 + a1 x + a2 x^2 + a3 x^3, with x = T - 25
          a0 =  2.035581498e-01
          a1 = -2.730211574e-01
          a2 = -2.773128020e-04
          a3 =  1.011487186e-04
        turnover at -4.10 C: maximum of 5.4211 ppm
        turnover at 55.92 C: minimum of -5.5133 ppm
        residuals: rms 0.2961 ppm, largest -3.0665 ppm at offset 1098

        1 activity dip (past 1 ppm, at most 5 C wide)
          dip 1: 50 to 52 C, 4 samples, peak -3.0665 ppm at offset 1098
        samples past the threshold: 4 in dips, 0 elsewhere

        """,
    }
  })
}

test "the sample in README.md, with both options" with scenarios {
  with_log(readme_sample, () => {
    expect run_command("log --summary --range -20:70 --refit") == CommandResult {
      stdout: """
        crystal 1042, nominal 10000000 Hz
        251 records: 249 kept, 2 rejected
        range -20 to 70 C: 69 kept samples outside

        fit from -20 to 70 C: ppm = a0 + a1 x + a2 x^2 + a3 x^3, with x = T - 25
          a0 =  2.673749959e-01
          a1 = -2.697351474e-01
          a2 = -3.018395847e-04
          a3 =  1.000751159e-04
        turnover at -3.99 C: maximum of 5.3951 ppm
        turnover at 56.00 C: minimum of -5.4031 ppm
        residuals: rms 0.0302 ppm, largest -0.1056 ppm at offset 504
        refit: 176 samples used, 4 left out

        1 activity dip (past 1 ppm, at most 5 C wide)
          dip 1: 50 to 52 C, 4 samples, peak -3.1804 ppm at offset 1098
        samples past the threshold: 4 in dips, 0 elsewhere

        """,
    }
  })
}

test "a refit bends to a dip at the end of a short sweep, as README.md warns" with scenarios {
  rows = List.filled_by(71, t => (F64(t), at_cut(F64(t)) - if t >= 65 { 5.0 } else { 0.0 }))
  with_log(crystal(7, rows), () => {
    expect run_command("log -s --refit").stdout.contains("\nturnover at 76.27 C: minimum of ")
  })
}
