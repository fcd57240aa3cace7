// A log's samples in range, sorted by temperature and then by deviation, for a refit's rounds.
//
// At one temperature, the samples in a band are a stretch of that order. A round only has to move
// each stretch's ends, which passes just the samples that come into the band or leave it.
import half { F16 }
import ./cubic { Height, Point }
import ./fitting { Band }
import ./floats
import ./logs { CounterLog }

pub type SortedSamples { groups: List<Group> } where groups.size == floats.rank_count

// The samples at one temperature.
type Group {
  deviations: List<F16> = [],     // Lowest first.
  below: Lowest = Lowest {},      // Those that were below the last band.
  not_above: Lowest = Lowest {},  // Those that were below it or in it.
}

// Some number of a group's lowest deviations, and their total in steps.
type Lowest { count: Size = 0, total: i128 = 0 }

pub fn SortedSamples.new(log: CounterLog) -> SortedSamples {
  var groups = List.filled(floats.rank_count, Group {})
  for index in 0..log.size() {
    sample = log.in_range(index) else continue
    groups[floats.rank(sample.temperature)].deviations.push(sample.deviation)
  }

  for edit group in groups { group.deviations.sort_by_int(floats.steps) }
  SortedSamples { groups }
}

// Returns what `fitting.points_of` does, without reading the log.
pub fn SortedSamples.points_in(edit self, band: Band) -> List<Point> {
  var points = List<Point>()
  for rank, edit group in @groups {
    if group.deviations.is_empty() { continue }

    temperature = floats.of_rank(rank)
    height = band.curve.height(temperature)
    group.below.move(group.deviations, it => height.residual(it) < -band.cut)
    group.not_above.move(group.deviations, it => not (height.residual(it) > band.cut))
    count = group.not_above.count - group.below.count
    if count > 0 {
      points.push(Point { temperature, count, total: group.not_above.total - group.below.total })
    }
  }

  points
}

// Changes to just the deviations that pass the test, which have to be the lowest ones.
fn Lowest.move(edit self, deviations: [F16], passes: fn(F16) -> Bool) {
  while @count < deviations.size and passes(deviations[@count]) {
    @total += floats.steps(deviations[@count])
    @count += 1
  }

  while @count > 0 and not passes(deviations[@count - 1]) {
    @count -= 1
    @total -= floats.steps(deviations[@count])
  }
}
