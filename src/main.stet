// The command: reads a frequency counter's log, and prints the report on it.
import cli
import io
import ./dips { Limits }
import ./fitting
import ./listing { Listing }
import ./logs { CounterLog }
import ./ranges { Range }
import ./report { Analysis }

const rows_per_write = 1024

type Threshold = F64 where it > 0.0 and it.is_finite(), "has to be a number above 0"
type Width = F64 where it >= 0.0 and it.is_finite(), "has to be a number that isn't negative"

// Decodes a frequency counter's log of one crystal's temperature sweep.
data Options {
  log: cli.FileOrDash,         // the log, or - for standard input
  threshold: Threshold = 1.0,  // how far from the curve a dip's samples have to be
  max_width: Width = 5.0,      // the widest span of temperature that counts as a dip
  range: Range?,               // use only the samples from LOW to HIGH degrees
  summary: Bool,               // leave out the line for each record
}

Options is cli.Cli {
  log as "LOG",
  threshold as "-t --threshold PPM",
  max_width as "-w --max-width DEGREES",
  range as "--range LOW:HIGH",
  summary as "-s --summary"
}

fn analyze(log: CounterLog, limits: Limits) -> Analysis? {
  fit = try fitting.fit(log)
  Analysis { fit, limits, findings: dips.find(log, fit.curve, limits) }
}

fn print_report(log: CounterLog, analysis: Analysis?, lists_records: Bool) {
  io.with_stdout(add => {
    add(report.summary(log, analysis))
    if not lists_records { return }

    add("\n{listing.heading}")
    var rows = Listing(), text = ""
    for first in 0..log.size() by rows_per_write {
      text.clear()
      for index in first..min(first + rows_per_write, log.size()) {
        rows.add_row(edit text, log, analysis, index)
      }

      add(text)
    }
  })
}

fn main() -> u8 {
  options = cli.read<Options>("fclog") catch e { return cli.report(e) }
  bytes = io.reader_or_stdin(options.log.path()).read_all() catch e {
    return io.report(2, "fclog: {e}")
  }

  log = logs.decode(bytes, options.range) catch e { return io.report(2, "fclog: {e}") }
  analysis = analyze(log, Limits { threshold: options.threshold, max_width: options.max_width })
  print_report(log, analysis, not options.summary) catch e {
    return io.report(3, "fclog: the report is incomplete: {e}")
  }

  if log.tail() is not none { return io.report(1, "fclog: the log has a truncated tail") }
  if analysis is none {
    return io.report(1, "fclog: there are too few kept samples to fit a curve")
  }

  0
}
