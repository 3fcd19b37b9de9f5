// A stretch of a database's life between rewinds, with the files that it may use. Its log only goes
// forward, so periods, gaps and plans are all worked out for one era at a time.
part proofs/era

import ./database { Backup, Database, Parent, Segment, are_in_order, marks_of }
import ./history { era_of, is_era, may_use, stands }
import ./inventory { Inventory }
import ./rewinds { Rewind }
import ./rules
import ./timeline { Mark, Period, Position, Timeline }

pub type Era {
  pub readonly start: Mark?,  // the time and position of the rewind that begins it
  pub readonly until: Moment?,  // the time of the rewind that ends it
  pub readonly backups: List<Backup>,  // oldest first
  pub readonly sources: ProofOnly<List<Size>>,  // each backup's index in the database
  pub readonly segments: List<Segment>,
  pub readonly timeline: Timeline,  // the marks of its own files, and not of those that it inherits
}
  claim are_in_order(@backups)
  claim every backup in @backups {
    @timeline.marks.has(backup.mark) or (@start is some(start) and backup.mark.time <= start.time)
  }

pub fn Era.new(of: Database, number: Size) -> Era {
  proved require number <= of.rewinds.all.size
  claim is_era(result, of, number)

  limits = of.rewinds.limits(number)
  sources = backups_within(of, limits, proof_only(number))
  backups = sources.map(index => relinked(of.backups[index], of, sources))
  proof backups_are_in_order(backups, sources, of, number)
  proof rewinds.eras_are_in_order(of.rewinds)
  Era {
    start: of.rewinds.all.get(number - 1)?.start(),
    until: of.rewinds.all.get(number)?.time,
    backups,
    sources: proof_only(sources),
    segments: segments_within(of, limits, proof_only(number)),
    timeline: own_timeline(of, number),
  }
}

pub fn Era.at(of: Database, moment: Moment) -> Era {
  claim is_era(result, of, era_of(of.rewinds.all, moment)) and result.has(moment)

  Era(of, of.rewinds.era_at(moment))
}

pub spec fn Era.has(self, moment: Moment) -> Bool {
  (if @start is some(start) { start.time < moment })
    and if @until is some(until) { moment <= until }
}

// Returns the moments of `window` that are in this era, or none if it's over before the era begins.
pub fn Era.part_of(self, window: Period) -> Period? {
  claim every moment: Moment {
    (result is some(within) and within.first <= moment <= within.last)
      == (window.first <= moment <= window.last and @has(moment))
  }

  last = min(window.last, @until else window.last)
  start = @start else return Period { first: window.first, last }
  if start.time >= last { return none }
  Period { first: max(window.first, start.time + 1us), last }
}

// Returns where the catalog ends for this era. If it has no files, that's where it starts.
pub fn Era.newest_mark(self) -> Mark? { @timeline.marks.last() else @start }

// Returns the indexes of the backups that are within an era's limits.
fn backups_within(of: Database, limits: [Position?], number: ProofOnly<Size>) -> List<Size> {
  proved require are_limits(limits, of, number)
  claim are_sources(result, of, number)

  var sources = List<Size>()
  for index, backup in of.backups {
    limit = limits[of.rewinds.era_at(backup.mark.time)] else continue
    if backup.mark.position <= limit { sources.push(index) }
  }

  sources
}

// Links a backup to its parent's place in an era, which has the backups that `sources` gives.
fn relinked(backup: Backup, of: Database, sources: [Size]) -> Backup {
  proved require are_rising(sources)
  claim history.is_copy(result, backup, sources, of)

  :backup(index) = backup.parent else return backup
  place = sources.partition_point(source => source < index)
  if sources.get(place) == index { return Backup { ..backup, parent: :backup(place) } }
  Backup { ..backup, parent: :undone(of.backups[index].file.name) }
}

fn segments_within(of: Database, limits: [Position?], number: ProofOnly<Size>) -> List<Segment> {
  proved require are_limits(limits, of, number)
  claim history.are_segments(result, of, number)

  var segments = List<Segment>()
  for whole in of.segments {
    limit = limits[of.rewinds.era_at(whole.mark.time)] else continue
    segment = cut(whole, limit) else continue
    segments.push(segment)
  }

  segments
}

// Returns the part of a segment that's before `limit`, if it has any.
fn cut(segment: Segment, limit: Position) -> Segment? {
  if segment.end() <= limit { return segment }
  if segment.start >= limit { return none }
  Segment { ..segment, mark: Mark { time: segment.mark.time, position: limit }, is_cut: true }
}

fn own_timeline(of: Database, number: Size) -> Timeline {
  claim is_permutation(result.marks, history.own_marks(of, number))
  claim every backup in of.backups {
    if era_of(of.rewinds.all, backup.mark.time) == number { result.marks.has(backup.mark) }
  }

  Timeline.of(of.marks().filter(mark => of.rewinds.era_at(mark.time) == number))
}
