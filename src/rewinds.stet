// The times when a database returned to an earlier moment, which cut its life into eras.
part proofs/rewinds

import json { Json }
import ./history { era_of, goes_forward, may_use }
import ./timeline { Mark, Position }

// The old log stopped at `time`. The database returned to `to`, and its log went on from
// `position`.
pub data Rewind is Json { time: Moment, to: Moment, position: Position }

// Where the era that it begins starts from.
pub fn Rewind.start(self) -> Mark { Mark { time: @time, position: @position } }

// Where it returns to, in an earlier era.
pub fn Rewind.target(self) -> Mark { Mark { time: @to, position: @position } }

pub type Flaw = goes_ahead(Rewind) | same_time(Moment)

// Two marks that say that the log went backward.
pub data Reversal { earlier: Mark, later: Mark }

// The rewind at each index ends the era with that number.
pub type Rewinds { pub readonly all: List<Rewind> }
  claim every later, rewind in @all {
    rewind.to <= rewind.time and every earlier in 0..later { @all[earlier].time < rewind.time }
  }

pub fn Rewinds.of(listed: [Rewind]) -> Rewinds {
  claim if succeeds { is_permutation(result.all, listed) }
  claim succeeds
    == (listed.all_distinct(rewind => rewind.time)
      and every rewind in listed { rewind.to <= rewind.time })

  all = listed.sorted_by(rewind => rewind.time)
  for index, rewind in all {
    if rewind.to > rewind.time { fail Flaw.goes_ahead(rewind) }
    if index > 0 and all[index - 1].time == rewind.time { fail Flaw.same_time(rewind.time) }
  }

  Rewinds { all }
}

// Returns the number of the era that has this moment.
pub fn Rewinds.era_at(self, moment: Moment) -> Size {
  claim result == era_of(@all, moment) and result <= @all.size

  proof count_splits(@all, moment)
  @all.partition_point(rewind => rewind.time < moment)
}

// Returns how far into each era's log the era `number` may go, or none if it gets nothing from it.
pub fn Rewinds.limits(self, number: Size) -> List<Position?> {
  proved require number <= @all.size
  claim result.size == @all.size + 1
  claim every origin, limit in result {
    every position: Int {
      may_use(@all, number, origin, position) == (limit is some(furthest) and position <= furthest)
    }
  }

  var limits: List<Position?> = List.filled(@all.size + 1, none)
  var era: Size = number, limit: Position = Int.max_value()
  loop {
    invariant every origin in 0..era { limits[origin] is none }
    invariant every origin, found in limits {
      every position: Int {
        may_use(@all, number, origin, position)
          == if origin <= era {
            position <= limit and may_use(@all, era, origin, position)
          } else {
            found is some(furthest) and position <= furthest
          }
      }
    }

    limits[era] = limit
    rewind = @all.get(era - 1) else return limits
    era = @era_at(rewind.to)
    limit = min(limit, rewind.position)
  }
}

// Fails if, by the files' marks and the rewinds' positions, the log goes backward within an era.
pub fn Rewinds.check_log(self, take marks: List<Mark>) {
  claim succeeds == goes_forward(old marks, @all)

  marks += @all.map(rewind => rewind.target())
  marks.sort_by(mark => (mark.time, mark.position))
  proof eras_are_in_order(self)

  for index, later in marks {
    invariant every done in 0..index { is_forward(marks, done, @all) }

    era = @era_at(later.time)
    earlier = if index > 0 and @era_at(marks[index - 1].time) == era {
      marks[index - 1]
    } else {
      @all.get(era - 1)?.start() else continue
    }

    if later.position < earlier.position { fail Reversal { earlier, later } }
  }
}
