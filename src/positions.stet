// Sets of log positions, such as all those that storage holds.
import ./timeline { Position }

// The positions from `start` up to, but not including, `end`.
pub data Range { start: Position, end: Position }

// The runs are in order, and there's a hole between each and the next.
pub type PositionSet { runs: List<Range> }

pub fn PositionSet.of(take ranges: List<Range>) -> PositionSet {
  ranges.sort_by(range => range.start)
  var runs = List<Range>()
  for range in ranges {
    if range.end <= range.start { continue }

    if runs.last() is some(last) and range.start <= last.end {
      runs[runs.size - 1] = Range { start: last.start, end: max(last.end, range.end) }
    } else {
      runs.push(range)
    }
  }

  PositionSet { runs }
}

// Returns the first position from `start` on that isn't in the set.
pub fn PositionSet.first_hole(self, start: Position) -> Position {
  index = @runs.partition_point(run => run.end <= start)
  if @runs.get(index) is some(run) and run.start <= start { run.end } else { start }
}

// Returns the parts of `range` that aren't in the set, in order.
pub fn PositionSet.holes(self, range: Range) -> List<Range> {
  var holes = List<Range>(), start = range.start
  for run in @runs[@runs.partition_point(each => each.end <= range.start)..] {
    if run.start >= range.end { break }
    if start < run.start { holes.push(Range { start, end: run.start }) }
    start = run.end
  }

  if start < range.end { holes.push(Range { start, end: range.end }) }
  holes
}
