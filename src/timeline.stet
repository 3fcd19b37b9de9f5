// Relates the moments of one database's life to positions in its change log.
import time
import ./rules { is_far_enough }

pub type Position = Int where it >= 0

// Says that the log had reached `position` at `time`. Every backup and log segment leaves one.
pub data Mark { time: Moment, position: Position }

// The moments from `first` to `last`, including both. Moments are a microsecond apart.
pub data Period { first: Moment, last: Moment }

pub type Timeline { pub readonly marks: List<Mark> }
  claim is_in_order(@marks)

pub spec fn is_in_order(marks: [Mark]) -> Bool {
  every later in 0..marks.size {
    every earlier in 0..later {
      marks[earlier].time <= marks[later].time and marks[earlier].position <= marks[later].position
    }
  }
}

pub fn Timeline.of(take marks: List<Mark>) -> Timeline {
  proved require every earlier in marks {
    every later in marks {
      if earlier.time < later.time { earlier.position <= later.position }
    }
  }

  claim is_permutation(result.marks, old marks)

  marks.sort_by(mark => (mark.time, mark.position))
  Timeline { marks }
}

// Returns how far the log has to be replayed to be sure of every change up to `moment`, or none if
// the catalog ends before then. Between two marks, any change might be anywhere up to the later
// one. Where several marks share a moment, that moment takes the furthest of them.
pub fn Timeline.position_needed(self, moment: Moment) -> Position? {
  claim if result is some(needed) { is_far_enough(@marks, needed, moment) }
  claim every position: Int {
    is_far_enough(@marks, position, moment) == (result is some(needed) and needed <= position)
  }

  next = @marks.partition_point(mark => mark.time <= moment)
  if next > 0 and @marks[next - 1].time == moment { return @marks[next - 1].position }
  @marks.get(next)?.position
}

// Returns the end of the stretch from `moment` to `limit` in which no mark is reached or left
// behind. Either all of that stretch can be restored, or none of it.
pub fn Timeline.steady_until(self, moment: Moment, limit: Moment) -> Moment {
  claim if moment <= limit { moment <= result <= limit }
  claim result == moment or every mark in @marks { mark.time < moment or mark.time > result }

  next = @marks.get(@marks.partition_point(mark => mark.time < moment)) else return limit
  if next.time == moment { moment } else { min(next.time - 1us, limit) }
}

// Returns the period from the oldest mark to the newest. Nothing after it can be restored.
pub fn Timeline.span(self) -> Period? {
  claim every mark in @marks {
    result is some(span) and span.first <= mark.time <= span.last
  }

  Period { first: (try @marks.first()).time, last: (try @marks.last()).time }
}

// Writes RFC 3339 in UTC, with a fraction of a second only if there is one.
pub fn format(moment: Moment) -> Text { "{time.Timestamp.of(moment)}" }
