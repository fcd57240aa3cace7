// Finds dropouts: runs of rejected records, as a counter logs when its crystal stops.
import ./logs { CounterLog }

// A whole run of two or more rejected records. `end` is the index after its last one.
pub data Dropout { first: Size, end: Size }

// Returns the dropout whose first record is this one. A log can have one for every three records,
// so they aren't gathered in a list.
pub inline fn starting_at(log: CounterLog, first: Size) -> Dropout? {
  require first < log.size()
  claim never panics
  claim terminates
  claim (result is not none)
    == (not is_rejected(log, first - 1) and is_rejected(log, first) and is_rejected(log, first + 1))
  claim if result is some(dropout) {
    dropout.first == first
      and first + 2 <= dropout.end <= log.size()
      and (every i in first..dropout.end { is_rejected(log, i) })
      and not is_rejected(log, dropout.end)
  }

  if not log.rejected[first] or (first > 0 and log.rejected[first - 1]) { return none }

  var end = first
  while end < log.size() and log.rejected[end] { end += 1 }
  if end - first >= 2 { Dropout { first, end } } else { none }
}

// Every rejected record that's next to another is in exactly one dropout, and no other is in any.
pub proof fn cover_just_the_runs(log: CounterLog, i: Int) {
  claim (any first in 0..log.size() { covers(log, first, i) })
    == (is_rejected(log, i) and (is_rejected(log, i - 1) or is_rejected(log, i + 1)))
  claim every a in 0..log.size() {
    every b in 0..log.size() {
      if covers(log, a, i) and covers(log, b, i) { a == b }
    }
  }

  spec first = run_start(log, i)
  prove if is_rejected(log, i) and (is_rejected(log, i - 1) or is_rejected(log, i + 1)) {
    covers(log, first, i)
  }
}

spec fn is_rejected(log: CounterLog, i: Int) -> Bool { 0 <= i < log.size() and log.rejected[i] }

// Whether record i is in a dropout that starts at record `first`.
spec fn covers(log: CounterLog, first: Int, i: Int) -> Bool {
  0 <= first < log.size() and starting_at(log, first) is some(it) and it.first <= i < it.end
}

// The first of the rejected records that come just before record i, or i if there are none.
spec fn run_start(log: CounterLog, i: Int) -> Int {
  decreases i
  claim result <= i and not is_rejected(log, result - 1)
  claim every k in result..i { is_rejected(log, k) }

  if is_rejected(log, i - 1) { run_start(log, i - 1) } else { i }
}
