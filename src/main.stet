// The command: reads a frequency counter's log, and prints the report on it.
import cli
import io
import ./dips { Limits }
import ./fitting
import ./listing { Listing }
import ./logs { CounterLog }
import ./ranges { Range }
import ./refitting
import ./report { Analysis, Outcome }

const rows_per_write = 1024

type Threshold = F64 where it > 0.0 and it.is_finite(), "has to be a number above 0"
type Width = F64 where it >= 0.0 and it.is_finite(), "has to be a number that isn't negative"

// Decodes a frequency counter's log of one crystal's temperature sweep.
data Options {
  log: cli.FileOrDash,         // the log, or - for standard input
  threshold: Threshold = 1.0,  // how far from the curve a dip's samples have to be
  max_width: Width = 5.0,      // the widest span of temperature that counts as a dip
  join: Width?,                // report dips that are at most this far apart as one
  range: Range?,               // use only the samples from LOW to HIGH degrees
  refit: Bool,                 // leave the samples past the threshold out of the fit
  summary: Bool,               // leave out the line for each record
}

Options is cli.Cli {
  log as "LOG",
  threshold as "-t --threshold PPM",
  max_width as "-w --max-width DEGREES",
  join as "--join DEGREES",
  range as "--range LOW:HIGH",
  summary as "-s --summary"
}

// The wrong file may be huge, endless or stalled, so it's refused at its first wrong byte.
fn read_log(path: Path?) -> List<u8> {
  var input = io.reader_or_stdin(path)
  for size in 1..=logs.magic.size {
    _ = input.fill(size)
    logs.check_start(input.buffered())
  }

  input.read_all()
}

fn analyze(log: CounterLog, limits: Limits, refits: Bool) -> Outcome {
  var fit = fitting.fit(log) else return :too_few_temperatures
  if refits {
    fit = refitting.refit(log, fit, limits.threshold) else return :too_scattered
  }

  :fitted(Analysis { fit, limits, findings: dips.find(log, fit.curve, limits) })
}

fn print_report(log: CounterLog, outcome: Outcome, lists_records: Bool) {
  io.with_stdout(add => {
    report.write_summary(log, outcome, add)
    if not lists_records { return }

    add("\n{listing.heading}")
    var rows = Listing(), text = ""
    for first in 0..log.size() by rows_per_write {
      text.clear()
      for index in first..min(first + rows_per_write, log.size()) {
        rows.add_row(edit text, log, outcome, index)
      }

      add(text)
    }
  })
}

// The reasons to exit with 1 after a report.
table Problem          | message: LogLine {
  second_header        | "the log has a second header, so the report mixes logs"
  truncated_tail       | "the log has a truncated tail"
  too_few_temperatures | "there are too few kept samples to fit a curve"
  too_scattered        | "too few samples lie near one curve"
}

// A second header is always given, and comes first. After it comes a truncated tail, or else the
// reason that there's no fit.
fn problems_of(log: CounterLog, outcome: Outcome) -> List<Problem> {
  var problems = List<Problem>()
  if log.second_header is not none { problems.push(:second_header) }
  if log.tail() is not none {
    problems.push(:truncated_tail)
  } else {
    match outcome {
      :fitted(_) => {}
      :too_few_temperatures => problems.push(:too_few_temperatures)
      :too_scattered => problems.push(:too_scattered)
    }
  }

  problems
}

fn main() -> u8 {
  // A log with a second header never exits with 0.
  claim every io.Reader.read_all(_, _) returned bytes {
    every i in 0..bytes.size {
      if logs.is_header_at(bytes, i) { result != 0 }
    }
  }

  options = cli.read<Options>("fclog") catch e { return cli.report(e) }
  bytes = read_log(options.log.path()) catch e { return io.report(2, "fclog: {e}") }
  log = logs.decode(bytes, options.range) catch e { return io.report(2, "fclog: {e}") }
  limits = Limits {
    threshold: options.threshold,
    max_width: options.max_width,
    max_gap: options.join,
  }

  outcome = analyze(log, limits, options.refit)
  print_report(log, outcome, not options.summary) catch e {
    return io.report(3, "fclog: the report is incomplete: {e}")
  }

  problems = problems_of(log, outcome)
  for problem in problems { _ = io.report(1, "fclog: {problem.message}") }
  if problems.is_empty() { 0 } else { 1 }
}
