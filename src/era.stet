// A stretch of a database's life between rewinds, with the files that it may use. Its log only goes
// forward, so periods, gaps and plans are all worked out for one era at a time.
import ./database { Backup, Database, Parent, Segment, are_in_order }
import ./history { era_of, is_era }
import ./timeline { Mark, Period, Position, Timeline }

pub type Era {
  pub readonly start: Mark?,  // the time and position of the rewind that begins it
  pub readonly until: Moment?,  // the time of the rewind that ends it
  pub readonly backups: List<Backup>,  // oldest first
  pub readonly sources: ProofOnly<List<Size>>,  // each backup's index in the database
  pub readonly segments: List<Segment>,
  pub readonly timeline: Timeline,  // the marks of its own files, and not of those that it inherits
}
  claim are_in_order(@backups)
  claim every backup in @backups {
    @timeline.marks.has(backup.mark) or (@start is some(start) and backup.mark.time <= start.time)
  }

pub fn Era.new(of: Database, number: Size) -> Era {
  proved require number <= of.rewinds.all.size
  claim is_era(result, of, number)

  limits = of.rewinds.limits(number)
  var sources = List<Size>()
  for index, backup in of.backups {
    limit = limits[of.rewinds.era_at(backup.mark.time)] else continue
    if backup.mark.position <= limit { sources.push(index) }
  }

  Era {
    start: of.rewinds.all.get(number - 1)?.start(),
    until: of.rewinds.all.get(number)?.time,
    backups: sources.map(index => relinked(of.backups[index], of.backups, sources)),
    sources: proof_only(sources),
    segments: of.segments.filter_map(
      segment => cut(segment, try limits[of.rewinds.era_at(segment.mark.time)])
    ),
    timeline: Timeline.of(of.marks().filter(mark => of.rewinds.era_at(mark.time) == number)),
  }
}

pub fn Era.at(of: Database, moment: Moment) -> Era {
  claim is_era(result, of, era_of(of.rewinds.all, moment))

  Era(of, of.rewinds.era_at(moment))
}

pub spec fn Era.has(self, moment: Moment) -> Bool {
  (if @start is some(start) { start.time < moment })
    and if @until is some(until) { moment <= until }
}

// Returns the moments of `window` that are in this era, which may be none.
pub fn Era.part_of(self, window: Period) -> Period {
  claim every moment: Moment {
    (result.first <= moment <= result.last)
      == (window.first <= moment <= window.last and @has(moment))
  }

  first = if @start is some(start) { max(window.first, start.time + 1us) } else { window.first }
  Period { first, last: min(window.last, @until else window.last) }
}

// Returns where the catalog ends for this era. If it has no files, that's where it starts.
pub fn Era.newest_mark(self) -> Mark? { @timeline.marks.last() else @start }

// Links a backup to its parent's place in an era, which has those of `all` that `sources` gives.
fn relinked(backup: Backup, all: [Backup], sources: [Size]) -> Backup {
  :backup(index) = backup.parent else return backup
  place = sources.partition_point(source => source < index)
  parent: Parent = if sources.get(place) == index {
    :backup(place)
  } else {
    :undone(all[index].file.name)
  }

  Backup { ..backup, parent }
}

// Returns the part of a segment that's before `limit`, if it has any.
fn cut(segment: Segment, limit: Position) -> Segment? {
  if segment.end() <= limit { return segment }
  if segment.start >= limit { return none }
  Segment { ..segment, mark: Mark { time: segment.mark.time, position: limit }, is_cut: true }
}
