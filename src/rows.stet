// What a catalog's rows mean. The claims on reading a catalog are stated in these terms, which are
// never run.
import ./catalog { Entry }
import ./database { Backup, Database, File, Segment }
import ./history
import ./rewinds { Rewind }
import ./timeline { Mark }

// The backups as they're written, with each parent still given by its name.
pub spec fn backups(of: Entry) -> [Backup] {
  of.full.map(row => Backup {
    file: File { name: row.file, size: row.size },
    mark: Mark { time: row.time, position: row.position },
    parent: :nothing,
  })
    + of.incremental.map(row => Backup {
      file: File { name: row.file, size: row.size },
      mark: Mark { time: row.time, position: row.position },
      parent: :unlisted(row.parent),
    })
}

pub spec fn segments(of: Entry) -> [Segment] {
  of.log.map(row => Segment {
    file: File { name: row.file, size: row.size, is_idle: row.start == row.end },
    start: row.start,
    mark: Mark { time: row.time, position: row.end },
  })
}

// The backup is what its row says, and is linked to its parent if that's one of `all`.
pub spec fn is_linked(row: Backup, backup: Backup, all: [Backup]) -> Bool {
  backup.file == row.file and backup.mark == row.mark and match backup.parent {
    :nothing => row.parent is :nothing
    :backup(index) => index < all.size and row.parent == :unlisted(all[index].file.name)
    :unlisted(name) => row.parent == :unlisted(name)
      and every other in all { other.file.name != name }
    :undone(_) => false
  }
}

pub spec fn are_linked(rows: [Backup], all: [Backup]) -> Bool {
  all.size == rows.size
    and (every row in rows {
      any backup in all { is_linked(row, backup, all) }
    })
    and every backup in all {
      any row in rows { is_linked(row, backup, all) }
    }
}

// The database has a backup, a segment or a rewind for each of the entry's rows, and no other.
pub spec fn are_read_as(entry: Entry, of: Database) -> Bool {
  of.created == entry.created
    and are_linked(backups(entry), of.backups)
    and of.segments == segments(entry)
    and is_permutation(of.rewinds.all, entry.rewinds)
}

pub spec fn files(of: Entry) -> [File] { database.files_of(backups(of), segments(of)) }

pub spec fn marks(of: Entry) -> [Mark] { database.marks_of(backups(of), segments(of)) }

pub spec fn follow_parents(rows: [Backup]) -> Bool {
  every child in rows {
    every parent in rows {
      if child.parent == :unlisted(parent.file.name) { parent.mark.time < child.mark.time }
    }
  }
}

pub spec fn are_sound_rewinds(rows: [Rewind], now: Moment) -> Bool {
  rows.all_distinct(row => row.time) and every row in rows { row.to <= row.time <= now + 1m }
}

// The entry has none of the flaws that README.md lists.
pub spec fn are_sound(of: Entry, now: Moment) -> Bool {
  files(of).all_distinct(file => file.name)
    and files(of).sum(file => file.size) < 1 << 63
    and follow_parents(backups(of))
    and are_sound_rewinds(of.rewinds, now)
    and history.goes_forward(marks(of), of.rewinds)
    and (every mark in marks(of) { mark.time <= now + 1m })
    and if of.created is some(created) { created <= now + 1m }
}
