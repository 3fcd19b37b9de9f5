// A stretch of a database's life in which the log only goes forward, with the files that it may
// use. Periods, gaps and plans are all worked out for one era at a time.
import ./database { Backup, Database, Segment, are_in_order }
import ./timeline { Timeline }

pub type Era {
  pub readonly backups: List<Backup>,  // oldest first
  pub readonly segments: List<Segment>,
  pub readonly timeline: Timeline,
}
  claim are_in_order(@backups)
  claim every backup in @backups { @timeline.marks.has(backup.mark) }

pub fn Era.new(of: Database) -> Era {
  Era { backups: of.backups, segments: of.segments, timeline: of.timeline }
}
