// What the catalog says about one database, once it's known not to contradict itself.
import ./history { goes_forward }
import ./positions { Range }
import ./rewinds { Rewinds }
import ./timeline { Mark, Position }

pub type ByteCount = Int where it >= 0

// An idle file is a segment whose start is its end, so it has nothing to hold.
pub data File { name: Text, size: ByteCount, is_idle: Bool = false }

// A failed job may leave such a row. Its file counts as missing, whatever storage has.
pub fn File.is_wrongly_empty(self) -> Bool { @size == 0 and not @is_idle }

// What a backup is applied to.
pub type Parent =
  | nothing         // It's a full backup.
  | backup(Size)    // An earlier backup, by its index.
  | unlisted(Text)  // A file that the catalog doesn't have among this database's backups.
  | undone(Text)    // A backup that the catalog has, but that this era may not use.

pub data Backup { file: File, mark: Mark, parent: Parent } where not file.is_idle

// Holds the log from `start` up to, but not including, the position of its mark. If an era only
// inherits the first part of it, it's cut: its mark is at the cut, and the file goes on past that.
pub data Segment { file: File, start: Position, mark: Mark, is_cut: Bool = false }
  where not file.is_idle or start == mark.position

pub fn Segment.end(self) -> Position { @mark.position }

pub fn Segment.range(self) -> Range { Range { start: @start, end: @end() } }

pub type Database {
  pub readonly created: Moment?,
  pub readonly backups: List<Backup>,  // oldest first
  pub readonly segments: List<Segment>,
  pub readonly rewinds: Rewinds,
}
  claim are_sorted(@backups)
  claim goes_forward(marks_of(@backups, @segments), @rewinds.all)

// Each backup comes after its parent, and after any that's older or at an earlier position.
pub spec fn are_in_order(backups: [Backup]) -> Bool {
  every index, backup in backups {
    (if backup.parent is :backup(parent) { parent < index }) and every earlier in 0..index {
      backups[earlier].mark.time <= backup.mark.time
        and backups[earlier].mark.position <= backup.mark.position
    }
  }
}

// As above, but positions only have to be in order where times tie.
pub spec fn are_sorted(backups: [Backup]) -> Bool {
  every index, backup in backups {
    (if backup.parent is :backup(parent) { parent < index }) and every earlier in 0..index {
      backups[earlier].mark.time < backup.mark.time
        or (backups[earlier].mark.time == backup.mark.time
          and backups[earlier].mark.position <= backup.mark.position)
    }
  }
}

pub spec fn files_of(backups: [Backup], segments: [Segment]) -> [File] {
  backups.map(backup => backup.file) + segments.map(segment => segment.file)
}

pub spec fn marks_of(backups: [Backup], segments: [Segment]) -> [Mark] {
  backups.map(backup => backup.mark) + segments.map(segment => segment.mark)
}

pub spec fn Database.has_distinct_names(self) -> Bool {
  files_of(@backups, @segments).all_distinct(file => file.name)
}

pub fn Database.new(
  created: Moment?,
  take backups: List<Backup>,
  take segments: List<Segment>,
  take rewinds: Rewinds,
) -> Database {
  proved require are_sorted(backups)
  claim if succeeds {
    result.created == created
      and result.backups == old backups
      and result.segments == old segments
      and result.rewinds == old rewinds
  }

  claim succeeds == old goes_forward(marks_of(backups, segments), rewinds.all)

  rewinds.check_log(backups.map(backup => backup.mark) + segments.map(segment => segment.mark))
  Database { created, backups, segments, rewinds }
}

pub fn Database.marks(self) -> List<Mark> {
  claim result == marks_of(@backups, @segments)

  @backups.map(backup => backup.mark) + @segments.map(segment => segment.mark)
}

pub fn Database.files(self) -> List<File> {
  claim result == files_of(@backups, @segments)

  @backups.map(backup => backup.file) + @segments.map(segment => segment.file)
}
