// Finds what's missing behind each gap.
part proofs/gaps

import ./blame {
  account_for, are_behind, has_mended_chain, is_hole, is_stranded, names_position, would_restore,
}
import ./database { Backup, Database, File, Segment }
import ./era { Era }
import ./inventory { Inventory }
import ./positions { PositionSet, Range }
import ./rules { has_chain, is_far_enough, is_logged, is_restorable, is_stored }
import ./survey { Survey }
import ./timeline { Mark, Period, Position }

pub type Cause =
  | no_backup  // The catalog has none that's old enough for the gap's first moment.
  | missing_backup(File)
  | unlisted_parent(name: Text, child: Text)
  | undone_parent(name: Text, child: Text)
  | missing_segment(Segment)
  | unlisted_log(Range)  // No segment in the catalog has these positions.
  // The catalog says nothing of the time from this mark until the next rewind, if there is one.
  | catalog_ends(newest: Mark, until: Moment?)

pub type Gap { pub readonly period: Period, pub readonly causes: List<Cause> }
  claim not @causes.is_empty()

pub spec fn is_during(gaps: [Gap], moment: Moment) -> Bool {
  any gap in gaps { gap.period.first <= moment <= gap.period.last }
}

pub spec fn are_separate(gaps: [Gap]) -> Bool { survey.are_separate(gaps.map(gap => gap.period)) }

// Returns the era's gaps in `window`, oldest first.
pub fn explain(found: Survey, window: Period) -> List<Gap> {
  claim are_separate(result)
  claim every moment: Moment {
    is_during(result, moment)
      == (window.first <= moment <= window.last
        and found.era.has(moment)
        and not is_restorable(found.era, found.inventory, moment))
  }

  claim every gap in result {
    blame.are_causes_of(gap.causes, gap.period, found.era, found.inventory)
  }

  periods = found.gaps_within(window)
  if periods.is_empty() { return [] }

  log = LogFaults(found)
  var gaps = List<Gap>()
  for done, period in periods {
    invariant gaps.size == done and every at, gap in gaps { gap.period == periods[at] }

    causes = causes_of(period, found, log)
    proof has_a_cause(causes, found.era, found.inventory, period.first)
    gaps.push(Gap { period, causes })
  }

  gaps
}

// Returns the causes of one moment that can't be restored, as a gap of just that moment.
pub fn explain_moment(found: Survey, moment: Moment) -> Gap {
  proved require found.era.has(moment) and not is_restorable(found.era, found.inventory, moment)
  claim result.period == Period { first: moment, last: moment }
  claim blame.are_causes_of(result.causes, result.period, found.era, found.inventory)

  [gap] = explain(found, Period { first: moment, last: moment })
    else panic("a moment that has no plan is in a gap")
  gap
}

// Adds a later gap, and joins it to the one before if they touch, as they may across a rewind.
pub fn append(edit gaps: List<Gap>, take gap: Gap) {
  proved require are_separate(gaps) and gap.period.first <= gap.period.last
  proved require every each in gaps { each.period.last < gap.period.first }
  claim are_separate(gaps) and every each in gaps { each.period.last <= old gap.period.last }
  claim every moment: Moment {
    is_during(gaps, moment)
      == (is_during(old gaps, moment) or old gap.period.first <= moment <= old gap.period.last)
  }

  claim every of: Database {
    every stored: Inventory {
      if blame.are_explained(old gaps, of, stored) and blame.is_explained(old gap, of, stored) {
        blame.are_explained(gaps, of, stored)
      }
    }
  }

  if gaps.last() is some(previous) and previous.period.last + 1us == gap.period.first {
    gaps[gaps.size - 1] = joined(previous, gap)
  } else {
    gaps.push(gap)
  }
}

fn joined(earlier: Gap, later: Gap) -> Gap {
  proved require touch(earlier.period, later.period)
  claim result.period == Period { first: earlier.period.first, last: later.period.last }
  claim result.causes
    == earlier.causes + later.causes.filter(cause => not earlier.causes.has(cause))
  claim every of: Database {
    every stored: Inventory {
      if blame.is_explained(earlier, of, stored) and blame.is_explained(later, of, stored) {
        blame.is_explained(result, of, stored)
      }
    }
  } by {
    parts_are_kept(earlier, later, result, of, stored)
  }

  named = Set.of(earlier.causes)
  Gap {
    period: Period { first: earlier.period.first, last: later.period.last },
    causes: earlier.causes + later.causes.filter(cause => not named.has(cause)),
  }
}

fn causes_of(gap: Period, found: Survey, log: LogFaults) -> List<Cause> {
  proved require log.is_of(found.era, found.inventory) and gap.first <= gap.last
  proved require found.era.has(gap.first) and found.era.has(gap.last)
  claim blame.are_causes_of(result, gap, found.era, found.inventory)

  backups = found.era.backups[..]
  taken_before = backups.partition_point(backup => backup.mark.time <= gap.first)
  taken_by_end = backups.partition_point(backup => backup.mark.time <= gap.last)

  var causes = List<Cause>()
  if taken_before == 0 { causes.push(:no_backup) }

  if found.base(gap.first) is some(base) {
    // A broken backup is only to blame if it would have got past the log's first hole.
    hole = found.stored_log.first_hole(base.position)
    before_hole = backups[..taken_by_end].partition_point(backup => backup.mark.position <= hole)
    tips = irreplaceable_backups(found, before_hole, taken_by_end)
    causes += chain_faults(found, tips, proof_only(gap))
    causes += log.faults(found, base.position, gap)
  } else if taken_by_end > 0 {
    // No backup is usable, so blame the one that a restore would have begun with.
    latest = newest_mendable(found.era, taken_before) else max(taken_before - 1, 0)
    wanted = newest_irreplaceable(found, latest)
    tips = irreplaceable_backups(found, latest + 1, taken_by_end)
    causes += chain_faults(found, [wanted] + tips, proof_only(gap))
    causes += log.faults(found, backups[wanted].mark.position, gap)
  }

  if found.era.newest_mark() is some(newest) and newest.time < gap.last {
    causes.push(:catalog_ends(newest, found.era.until))
  }

  prove every index, backup in backups {
    if found.is_usable[index] and found.base(gap.first) == backup.mark {
      is_start(causes, found.era, found.inventory, index, gap)
    }
  } by {
    needs_no_mending(causes, found.era, found.inventory, index)
  }

  prove if found.base(gap.first) is none and taken_by_end > 0 {
    latest = newest_mendable(found.era, taken_before) else max(taken_before - 1, 0)
    wanted = newest_irreplaceable(found, latest)
    is_start(causes, found.era, found.inventory, wanted, gap)
  }

  proof gap_is_closed(causes, found.era, found.inventory, gap)
  causes
}

// Returns the newest of the first `count` backups that files could make usable.
fn newest_mendable(of: Era, count: Int) -> Int? {
  proved require 0 <= count <= of.backups.size
  claim if result is some(index) {
    0 <= index < count and not is_stranded(of, index)
  } else {
    every index in 0..count { is_stranded(of, index) }
  }

  var is_mendable = List<Bool>()
  for done, backup in of.backups[..count] {
    invariant is_mendable.size == done
      and every at, each in is_mendable { each != is_stranded(of, at) }

    is_mendable.push(match backup.parent {
      :nothing | :unlisted(_) => true
      :backup(parent) => is_mendable[parent]
      :undone(_) => false
    })
  }

  is_mendable.find_last_where(each => each)
}

// If the backup at `index` is an increment, and the stored log leads to it from its parent, returns
// the parent. That restores all that the increment does.
fn replacement(found: Survey, index: Int) -> Size? {
  proved require 0 <= index < found.era.backups.size
  claim never panics

  backups = found.era.backups[..]
  :backup(parent) = backups[index].parent else return none
  hole = found.stored_log.first_hole(backups[parent].mark.position)
  if hole >= backups[index].mark.position { parent } else { none }
}

// Returns the indexes from `start` up to `end` of the backups that have no replacement.
fn irreplaceable_backups(found: Survey, start: Int, end: Int) -> List<Int> {
  proved require 0 <= start and end <= found.era.backups.size
  claim every index in result { start <= index < end and replacement(found, index) is none }
  claim every index in start..end {
    found.era.backups[index].parent is :backup(_) or result.has(index)
  }

  var indexes = List<Int>()
  for index in start..end {
    if replacement(found, index) is none { indexes.push(index) }
  }

  indexes
}

// Returns the newest backup in the chain of `tip` that has no replacement.
fn newest_irreplaceable(found: Survey, tip: Int) -> Int {
  proved require 0 <= tip < found.era.backups.size
  claim 0 <= result <= tip and replacement(found, result) is none
  claim is_stranded(found.era, result) == is_stranded(found.era, tip)

  var index = tip
  while replacement(found, index) is some(parent) { index = parent }
  index
}

// Returns what's missing from the chains of the backups at these indexes.
fn chain_faults(found: Survey, tips: [Int], gap: ProofOnly<Period>) -> List<Cause> {
  proved require every tip in tips { may_blame(tip, gap, found) }
  claim are_behind(result, gap, found.era, found.inventory)

  // Any list of causes that has these mends the chains.
  claim every all: List<Cause> {
    every tip in tips {
      if result.all(cause => all.has(cause)) {
        has_mended_chain(all, found.era, found.inventory, tip)
      }
    }
  }

  backups = found.era.backups[..]
  broken = broken_backups(found, tips, gap)
  var causes = List<Cause>()
  for done, index in broken {
    invariant every at in 0..done {
      names_faults_of(causes, backups[broken[at]], found.inventory)
    }

    backup = backups[index]
    if backup.parent is :unlisted(name) { causes.push(:unlisted_parent(name, backup.file.name)) }
    if backup.parent is :undone(name) { causes.push(:undone_parent(name, backup.file.name)) }
    if not found.inventory.holds(backup.file) { causes.push(:missing_backup(backup.file)) }
  }

  prove every all: List<Cause> {
    every tip in tips {
      if causes.all(cause => all.has(cause)) {
        has_mended_chain(all, found.era, found.inventory, tip)
      }
    }
  } by {
    chain_is_mended(all, broken, found, tip)
  }

  causes
}

// Returns the indexes of the unusable backups in those chains, in order.
fn broken_backups(found: Survey, tips: [Int], gap: ProofOnly<Period>) -> List<Int> {
  proved require every tip in tips { may_blame(tip, gap, found) }
  claim every index in result { may_blame(index, gap, found) }
  claim are_closed(result, found) and every tip in tips { is_followed(tip, result, found) }

  backups = found.era.backups[..]
  var broken = Set<Int>()
  for done, tip in tips {
    invariant every each in broken { may_blame(each, gap, found) }
    invariant every each in tips[..done] { found.is_usable[each] or broken.has(each) }
    invariant every each in broken {
      if backups[each].parent is :backup(parent) { found.is_usable[parent] or broken.has(parent) }
    }

    var index = tip
    while not found.is_usable[index] and broken.add(index) {
      invariant may_blame(index, gap, found)
      invariant every each in broken { may_blame(each, gap, found) }
      invariant every each in tips[..done + 1] {
        each == index or found.is_usable[each] or broken.has(each)
      }

      invariant every each in broken {
        if backups[each].parent is :backup(parent) {
          parent == index or found.is_usable[parent] or broken.has(parent)
        }
      }

      :backup(parent) = backups[index].parent else break
      index = parent
    }
  }

  broken.keys().sorted()
}

// Finds the faults in a stretch of the log without reading all of it for each gap.
type LogFaults {
  listed: PositionSet,     // what the catalog has, whether it's stored or not
  missing: List<Segment>,  // in order of their starts
  furthest: List<Int>,     // for each of those, the greatest end among it and the ones before it
}

fn LogFaults.new(found: Survey) -> LogFaults {
  claim result.is_of(found.era, found.inventory)

  segments = found.era.segments[..]
  var missing = segments.filter(segment => not found.inventory.holds(segment.file))
  missing.sort_by(segment => segment.start)

  var furthest = List<Int>(), end = 0
  for done, segment in missing {
    invariant furthest.size == done and every later in 0..done {
      furthest[later] <= end and every earlier in 0..=later {
        missing[earlier].mark.position <= furthest[later] and furthest[earlier] <= furthest[later]
      }
    }

    end = max(end, segment.end())
    furthest.push(end)
  }

  LogFaults { listed: PositionSet.of(segments.map(segment => segment.range())), missing, furthest }
}

// Returns what's missing from the log that leads from position `start` to the end of the gap.
fn LogFaults.faults(self, found: Survey, start: Position, gap: Period) -> List<Cause> {
  proved require @is_of(found.era, found.inventory)
  proved require every index, backup in found.era.backups {
    if found.is_usable[index] and backup.mark.time <= gap.first { backup.mark.position <= start }
  }

  claim are_behind(result, gap, found.era, found.inventory)
  claim names_log(result, found.era, found.inventory, start, gap.last)

  newest = found.era.newest_mark() else panic("an era's backup is its own, or comes by a rewind")
  end = found.era.timeline.position_needed(gap.last) else newest.position

  var causes = List<Cause>()
  first = @furthest.partition_point(each => each <= start)
  for done, segment in @missing[first..] {
    invariant every at in 0..first + done {
      every position in max(@missing[at].start, start)..min(@missing[at].mark.position, end) {
        found.stored_log.has(position) or causes.has(:missing_segment(@missing[at]))
      }
    }

    invariant are_behind(causes, gap, found.era, found.inventory)

    if segment.start >= end { break }

    // It isn't to blame if other segments hold the part of it that's needed.
    hole = found.stored_log.first_hole(max(segment.start, start))
    if hole < min(segment.end(), end) { causes.push(:missing_segment(segment)) }
  }

  unlisted = @listed.holes(Range { start, end })
  prove every range in unlisted {
    every position in range.start..range.end { positions.is_in(unlisted, position) }
  }

  causes + unlisted.map(range => Cause.unlisted_log(range))
}

// Returns the missing files that none of these gaps names.
pub fn other_missing_files(of: Database, stored: Inventory, gaps: [Gap]) -> List<File> {
  claim result == of.files()
    .filter(file => not is_stored(stored, file) and not blame.any_gap_names(gaps, file.name))

  var named = Set<Text>()
  for done, gap in gaps {
    invariant every name: Text { named.has(name) == blame.any_gap_names(gaps[..done], name) }

    for seen, cause in gap.causes {
      invariant every name: Text {
        named.has(name)
          == (blame.any_gap_names(gaps[..done], name) or blame.names_file(gap.causes[..seen], name))
      }

      match cause {
        :missing_backup(file) => named.add(file.name)
        :missing_segment(segment) => named.add(segment.file.name)
        :no_backup
          | :unlisted_parent(_, _)
          | :undone_parent(_, _)
          | :unlisted_log(_)
          | :catalog_ends(_, _) => {}
      }
    }
  }

  of.files().filter(file => not stored.holds(file) and not named.has(file.name))
}
