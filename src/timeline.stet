// Relates the moments of one database's life to positions in its change log.
import time

pub type Position = Int where it >= 0

// Says that the log had reached `position` at `time`. Every backup and log segment leaves one.
pub data Mark { time: Moment, position: Position }

// Two marks that say that the log went backward.
pub data Rewind { earlier: Mark, later: Mark }

pub type Timeline { pub readonly marks: List<Mark> }

pub fn Timeline.of(take marks: List<Mark>) -> Timeline {
  marks.sort_by(mark => (mark.time, mark.position))
  for i in 1..marks.size {
    if marks[i].position < marks[i - 1].position {
      fail Rewind { earlier: marks[i - 1], later: marks[i] }
    }
  }

  Timeline { marks }
}

// Writes RFC 3339 in UTC, with a fraction of a second only if there is one.
pub fn format(moment: Moment) -> Text { "{time.Timestamp.of(moment)}" }
