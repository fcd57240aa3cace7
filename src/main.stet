// The command: reads a frequency counter's log, and prints the report on it.
import cli
import io
import ./fitting { Fit }
import ./logs { CounterLog }
import ./report

// Decodes a frequency counter's log of one crystal's temperature sweep.
data Options {
  log: cli.FileOrDash,  // the log, or - for standard input
  summary: Bool,        // leave out the line for each record
}

Options is cli.Cli { log as "LOG", summary as "-s --summary" }

fn print_report(log: CounterLog, fit: Fit?, lists_records: Bool) {
  io.with_stdout(add => {
    add(report.summary(log, fit))
    if not lists_records { return }

    add("\n{report.heading}")
    var row = ""
    for index in 0..log.size() {
      row.clear()
      report.add_row(edit row, log, fit, index)
      add(row)
    }
  })
}

fn main() -> u8 {
  options = cli.read<Options>("fclog") catch e { return cli.report(e) }
  bytes = io.reader_or_stdin(options.log.path()).read_all() catch e {
    return io.report(2, "fclog: {e}")
  }

  log = logs.decode(bytes) catch e { return io.report(2, "fclog: {e}") }
  fit = fitting.fit(log)
  print_report(log, fit, not options.summary) catch e {
    return io.report(3, "fclog: the report is incomplete: {e}")
  }

  if log.tail() is not none { return io.report(1, "fclog: the log has a truncated tail") }
  if fit is none {
    return io.report(1, "fclog: there are too few kept samples to fit a curve")
  }

  0
}
