// A stretch of a database's life between rewinds, with the files that it may use. Its log only goes
// forward, so periods, gaps and plans are all worked out for one era at a time.
import ./database { Backup, Database, Parent, Segment, are_in_order, marks_of }
import ./timeline { Timeline }

pub type Era {
  pub readonly backups: List<Backup>,  // oldest first
  pub readonly segments: List<Segment>,
  pub readonly timeline: Timeline,  // the marks of its own files
}
  claim are_in_order(@backups)
  claim every backup in @backups { @timeline.marks.has(backup.mark) }

pub fn Era.new(of: Database, number: Size) -> Era {
  proved require number <= of.rewinds.all.size

  var sources = List<Size>()
  for index, backup in of.backups {
    if of.rewinds.era_at(backup.mark.time) == number { sources.push(index) }
  }

  Era {
    backups: sources.map(index => relinked(of.backups[index], of.backups, sources)),
    segments: of.segments.filter(segment => of.rewinds.era_at(segment.mark.time) == number),
    timeline: Timeline.of(of.marks().filter(mark => of.rewinds.era_at(mark.time) == number)),
  }
}

pub fn Era.at(of: Database, moment: Moment) -> Era { Era(of, of.rewinds.era_at(moment)) }

// Links a backup to its parent's place in an era, which has those of `all` that `sources` gives.
fn relinked(backup: Backup, all: [Backup], sources: [Size]) -> Backup {
  :backup(index) = backup.parent else return backup
  place = sources.partition_point(source => source < index)
  parent: Parent = if sources.get(place) == index {
    :backup(place)
  } else {
    :unlisted(all[index].file.name)
  }

  Backup { ..backup, parent }
}
