// A log's samples in range, sorted by temperature and then by deviation, for a refit's rounds.
//
// At one temperature, the samples in a band are a stretch of that order. A round only has to move
// each stretch's ends, which passes just the samples that come into the band or leave it.
part proofs/sorted_samples

import half { F16 }
import ./cubic { Height, Point }
import ./fitting { Band }
import ./floats
import ./logs { CounterLog }

// A round would otherwise wait for memory at both ends of every stretch.
const prefetch_distance = 8

pub type SortedSamples { pub readonly log: read CounterLog, groups: List<Group> }
  where groups.size == floats.rank_count
  claim every rank, group in @groups {
    is_permutation(group.deviations, deviations_at(@log, rank, @log.size()))
  }

// The samples at one temperature.
type Group {
  deviations: List<F16>,
  below: Lowest = Lowest {},      // Those that were below the last band.
  not_above: Lowest = Lowest {},  // Those that were below it or in it.
}
  claim is_rising(@deviations) and adds_up(@below, @deviations) and adds_up(@not_above, @deviations)

// Some number of a group's lowest deviations, and their total in steps.
type Lowest { count: Size = 0, total: i128 = 0 }

pub fn SortedSamples.new(log: CounterLog) -> SortedSamples {
  claim identical(result.log, log)

  var unsorted = List.filled(floats.rank_count, List<F16>())
  for index in 0..log.size() {
    invariant every rank, deviations in unsorted { deviations == deviations_at(log, rank, index) }

    sample = log.in_range(index) else continue
    unsorted[floats.rank(sample.temperature)].push(sample.deviation)
  }

  var groups = List<Group>()
  for deviations in take unsorted { groups.push(Group(deviations)) }
  SortedSamples { log, groups }
}

// Returns a point for each temperature that has samples in the band, without reading the log.
pub fn SortedSamples.points_in(edit self, band: Band) -> List<Point> {
  require band.cut >= 0.0
  claim result == fitting.points_taken(@log, :within(band), floats.rank_count)
  claim identical(@log, old @log)

  var points = List<Point>()
  for rank in 0..floats.rank_count {
    // The points so far are those of the colder temperatures.
    invariant points == fitting.points_taken(@log, :within(band), rank)

    if @groups.get(rank + prefetch_distance) is some(later) {
      later.deviations.prefetch(later.below.count)
      later.deviations.prefetch(later.not_above.count)
    }

    edit group = @groups[rank]
    if group.deviations.is_empty() {
      proof none_are_taken(@log, band, rank, @log.size())
      continue
    }

    temperature = floats.of_rank(rank)
    height = band.curve.height(temperature)
    proof group_is_taken(group.deviations, height, @log, band, rank)
    (count, total) = group.sum_within(height, band.cut)
    if count > 0 { points.push(Point { temperature, count, total }) }
  }

  points
}

fn Group.new(take unsorted: List<F16>) -> Group {
  claim is_permutation(result.deviations, unsorted)

  var deviations = unsorted
  deviations.sort_by_int(floats.steps)
  Group { deviations }
}

// Returns the count and the total of the deviations that are within the cut of a height.
fn Group.sum_within(edit self, height: Height, cut: F64) -> (Size, i128) {
  proved require cut >= 0.0
  claim result.0 == count_within(@deviations, height, cut)
  claim result.1 == total_within(@deviations, height, cut)
  claim @deviations == old @deviations

  @below.move(@deviations, it => height.residual(it) < -cut)
  @not_above.move(@deviations, it => not (height.residual(it) > cut))
  proof stretch_is_within(@deviations, height, cut, @below.count, @not_above.count)
  (@not_above.count - @below.count, @not_above.total - @below.total)
}

// Moves to where the deviations stop passing the test.
fn Lowest.move(edit self, deviations: [F16], passes: fn(F16) -> Bool) {
  proved require adds_up(self, deviations)
  claim adds_up(self, deviations)
  claim @count == 0 or passes(deviations[@count - 1])
  claim @count == deviations.size or not passes(deviations[@count])

  while @count < deviations.size and passes(deviations[@count]) {
    @total += floats.steps(deviations[@count])
    @count += 1
  }

  while @count > 0 and not passes(deviations[@count - 1]) {
    @count -= 1
    @total -= floats.steps(deviations[@count])
  }
}
