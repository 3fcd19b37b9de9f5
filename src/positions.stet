// Sets of log positions, such as all those that storage holds.
import ./timeline { Position }

// The positions from `start` up to, but not including, `end`.
pub data Range { start: Position, end: Position }

pub type PositionSet { runs: List<Range> }
  claim are_apart(@runs)

// The runs are in order, and there's a hole between each and the next.
spec fn are_apart(runs: [Range]) -> Bool {
  every later, run in runs {
    run.start < run.end and every earlier in 0..later { runs[earlier].end < run.start }
  }
}

pub spec fn is_in(ranges: [Range], position: Int) -> Bool {
  any range in ranges { range.start <= position < range.end }
}

pub spec fn PositionSet.has(self, position: Int) -> Bool { is_in(@runs, position) }

pub fn PositionSet.of(take ranges: List<Range>) -> PositionSet {
  claim every position: Int { result.has(position) == is_in(old ranges, position) }

  ranges.sort_by(range => range.start)
  var runs = List<Range>()
  for done, range in ranges {
    invariant every run in runs {
      every later in done..ranges.size { run.start <= ranges[later].start }
    }

    invariant every position: Int { is_in(runs, position) == is_in(ranges[..done], position) }

    if range.end <= range.start { continue }

    if runs.last() is some(last) and range.start <= last.end {
      runs[runs.size - 1] = Range { start: last.start, end: max(last.end, range.end) }
    } else {
      runs.push(range)
    }
  }

  PositionSet { runs }
}

// Returns the first position from `start` on that isn't in the set.
pub fn PositionSet.first_hole(self, start: Position) -> Position {
  claim result >= start and not @has(result)
  claim every position in start..result { @has(position) }

  index = @runs.partition_point(run => run.end <= start)
  if @runs.get(index) is some(run) and run.start <= start { run.end } else { start }
}

// Returns the parts of `range` that aren't in the set, in order.
pub fn PositionSet.holes(self, range: Range) -> List<Range> {
  claim every hole in result { hole.start < hole.end }
  claim every position: Int {
    is_in(result, position) == (range.start <= position < range.end and not @has(position))
  }

  var holes = List<Range>(), start = range.start
  first = @runs.partition_point(each => each.end <= range.start)
  for done, run in @runs[first..] {
    invariant start == if done == 0 { range.start } else { @runs[first + done - 1].end }
    invariant every position: Int {
      is_in(holes, position)
        == (range.start <= position < min(start, range.end) and not @has(position))
    }

    if run.start >= range.end { break }
    if start < run.start { holes.push(Range { start, end: run.start }) }
    start = run.end
  }

  if start < range.end { holes.push(Range { start, end: range.end }) }
  holes
}
