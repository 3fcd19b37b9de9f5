// What the catalog says about one database, once it's known not to contradict itself.
import ./positions { Range }
import ./timeline { Mark, Position, Timeline }

pub type ByteCount = Int where it >= 0

pub data File { name: Text, size: ByteCount }

// What a backup is applied to.
pub type Parent =
  | nothing         // It's a full backup.
  | backup(Size)    // An earlier backup, by its index.
  | unlisted(Text)  // A file that the catalog doesn't have among this database's backups.

pub data Backup { file: File, mark: Mark, parent: Parent }

// Holds the log from `start` up to, but not including, the position of its mark.
pub data Segment { file: File, start: Position, mark: Mark }

pub fn Segment.end(self) -> Position { @mark.position }

pub fn Segment.range(self) -> Range { Range { start: @start, end: @end() } }

pub type Database {
  pub readonly created: Moment?,
  pub readonly backups: List<Backup>,  // oldest first
  pub readonly segments: List<Segment>,
  pub readonly timeline: Timeline,
}
  claim are_in_order(@backups)

  // The timeline has every file's mark, and no other.
  claim every backup in @backups { @timeline.marks.has(backup.mark) }
  claim every segment in @segments { @timeline.marks.has(segment.mark) }
  claim every mark in @timeline.marks {
    (any backup in @backups { backup.mark == mark })
      or any segment in @segments { segment.mark == mark }
  }

// Each backup comes after its parent, and after any that's older or at an earlier position.
pub spec fn are_in_order(backups: [Backup]) -> Bool {
  every index, backup in backups {
    (if backup.parent is :backup(parent) { parent < index }) and every earlier in 0..index {
      backups[earlier].mark.time <= backup.mark.time
        and backups[earlier].mark.position <= backup.mark.position
    }
  }
}

// As above, but positions only have to be in order where times tie.
pub spec fn are_sorted(backups: [Backup]) -> Bool {
  every index, backup in backups {
    (if backup.parent is :backup(parent) { parent < index }) and every earlier in 0..index {
      backups[earlier].mark.time < backup.mark.time
        or (backups[earlier].mark.time == backup.mark.time
          and backups[earlier].mark.position <= backup.mark.position)
    }
  }
}

pub spec fn files_of(backups: [Backup], segments: [Segment]) -> [File] {
  backups.map(backup => backup.file) + segments.map(segment => segment.file)
}

pub spec fn marks_of(backups: [Backup], segments: [Segment]) -> [Mark] {
  backups.map(backup => backup.mark) + segments.map(segment => segment.mark)
}

pub fn Database.new(
  created: Moment?,
  take backups: List<Backup>,
  take segments: List<Segment>,
) -> Database {
  proved require are_sorted(backups)
  claim if succeeds {
    result.created == created and result.backups == old backups and result.segments == old segments
  }

  claim if succeeds {
    is_permutation(result.timeline.marks, old marks_of(backups, segments))
  }

  claim fails == any earlier in old marks_of(backups, segments) {
    any later in old marks_of(backups, segments) {
      earlier.time < later.time and earlier.position > later.position
    }
  }

  marks = backups.map(backup => backup.mark) + segments.map(segment => segment.mark)
  Database { created, backups, segments, timeline: Timeline.of(marks) }
}

pub fn Database.files(self) -> List<File> {
  claim result == files_of(@backups, @segments)

  @backups.map(backup => backup.file) + @segments.map(segment => segment.file)
}
