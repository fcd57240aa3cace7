// What the tests in command_tests/ share. They run the real main on a simulated machine.
import server/scenarios { write_file }

// Runs a test's commands on a machine where the file "log" has these bytes.
pub fn with_log(bytes: [u8], scene: fn()) {
  scenarios.run(main, autostart: false, () => {
    write_file("log", bytes)
    scene()
  })
}

// The offset and the status of each record that isn't simply kept.
pub fn marked(report: Str) -> List<Text> {
  rows = (report.cut_text("status\n").1 else panic("the report lists its records")).lines()
  rows.filter(row => not row.ends_with("kept")).map(row => "{row[..8].trim()} {row[72..]}")
}

// Few temperatures, so that many logs have no fit.
pub type Degrees = Int where -3 <= it <= 3

// Options that change nothing about the signs of a bad log.
pub const option_sets = ["", "-s", "--refit -t 0.01", "--range 0:1", "--join 1 -w 0"]
pub type OptionSet = Int where 0 <= it < option_sets.size
