// What rewinds mean. Like the rules in rules.stet, these are never run, and call none of the code
// that they judge.
part proofs/history

import ./database { Backup, Database, Segment, marks_of }
import ./era { Era }
import ./inventory { Inventory }
import ./rewinds { Rewind }
import ./rules { is_far_enough, is_stored }
import ./timeline { Mark }

// Eras are numbered from 0. A rewind's own time falls in the era that it ends.
pub spec fn era_of(rewinds: [Rewind], moment: Moment) -> Int {
  opaque

  claim 0 <= result <= rewinds.size

  rewinds.count(rewind => rewind.time < moment)
}

pub spec fn with_targets(marks: [Mark], rewinds: [Rewind]) -> [Mark] {
  marks + rewinds.map(rewind => Mark { time: rewind.to, position: rewind.position })
}

// The log never goes backward within an era. A rewind's position counts both at its `to` and at the
// start of the era that it begins.
pub spec fn goes_forward(files: [Mark], rewinds: [Rewind]) -> Bool {
  opaque

  marks = with_targets(files, rewinds)
  every later in marks {
    (every earlier in marks {
      if earlier.time < later.time
          and era_of(rewinds, earlier.time) == era_of(rewinds, later.time) {
        earlier.position <= later.position
      }
    })
      and every rewind in rewinds {
        if era_of(rewinds, rewind.time) + 1 == era_of(rewinds, later.time) {
          rewind.position <= later.position
        }
      }
  }
}

// An era may use what the era `origin` wrote, as far as `position`. That's all of its own, and of
// all that the era which has its rewind's `to` may use, what goes no further than the rewind.
pub spec fn may_use(rewinds: [Rewind], era: Int, origin: Int, position: Int) -> Bool {
  claim if result { origin <= era }
  decreases era

  if origin == era { return true }
  if not 1 <= era <= rewinds.size { return false }

  rewind = rewinds[era - 1]
  earlier = era_of(rewinds, rewind.to)
  0 <= earlier < era and position <= rewind.position and may_use(rewinds, earlier, origin, position)
}

// The era may use the backup with this mark, or the segment's log up to it.
pub spec fn stands(of: Database, era: Int, mark: Mark) -> Bool {
  may_use(of.rewinds.all, era, era_of(of.rewinds.all, mark.time), mark.position)
}

pub spec fn own_marks(of: Database, era: Int) -> [Mark] {
  marks_of(of.backups, of.segments).filter(mark => era_of(of.rewinds.all, mark.time) == era)
}

// Storage holds this backup and all that it's built on, and the era may use them all.
pub spec fn has_chain(of: Database, era: Int, stored: Inventory, index: Int) -> Bool {
  decreases index

  if not 0 <= index < of.backups.size { return false }

  backup = of.backups[index]
  is_stored(stored, backup.file) and stands(of, era, backup.mark) and match backup.parent {
    :nothing => true
    :backup(parent) => parent < index and has_chain(of, era, stored, parent)
    :unlisted(_) | :undone(_) => false
  }
}

pub spec fn is_logged(of: Database, era: Int, stored: Inventory, position: Int) -> Bool {
  any segment in of.segments {
    is_stored(stored, segment.file)
      and segment.start <= position < segment.mark.position
      and may_use(of.rewinds.all, era, era_of(of.rewinds.all, segment.mark.time), position + 1)
  }
}

// This is `rules.restores`, in terms of all of a database's files.
pub spec fn restores(
  of: Database,
  stored: Inventory,
  index: Int,
  end: Int,
  moment: Moment,
) -> Bool {
  era = era_of(of.rewinds.all, moment)
  0 <= index < of.backups.size
    and has_chain(of, era, stored, index)
    and of.backups[index].mark.time <= moment
    and (every position in of.backups[index].mark.position..end {
      is_logged(of, era, stored, position)
    })
    and is_far_enough(own_marks(of, era), end, moment)
}

pub spec fn is_restorable(of: Database, stored: Inventory, moment: Moment) -> Bool {
  opaque

  any index in 0..of.backups.size {
    any end: Int { restores(of, stored, index, end, moment) }
  }
}

// No moment is restored from an empty backup, or gets a change from an empty segment.
pub proof fn empty_files_give_nothing(of: Database, era: Int, stored: Inventory) {
  claim every index, backup in of.backups {
    if has_chain(of, era, stored, index) { backup.file.size > 0 }
  }

  claim every position: Int {
    if is_logged(of, era, stored, position) {
      any segment in of.segments {
        segment.file.size > 0
          and stored.sizes.get(segment.file.name) == segment.file.size
          and segment.start <= position < segment.mark.position
      }
    }
  }
}

// `later` has all that `earlier` does, and then a rewind at `time`, and any files and rewinds after
// it.
pub spec fn goes_on_from(later: Database, earlier: Database, time: Moment) -> Bool {
  earlier.rewinds.all.is_prefix_of(later.rewinds.all)
    and later.rewinds.all.get(earlier.rewinds.all.size)?.time == time
    and earlier.backups.is_prefix_of(later.backups)
    and (every index, backup in later.backups {
      (backup.mark.time <= time) == (index < earlier.backups.size)
    })
    and (every segment in earlier.segments {
      segment.mark.time <= time and later.segments.has(segment)
    })
    and every segment in later.segments {
      segment.mark.time > time or earlier.segments.has(segment)
    }
}

// A rewind and the files after it don't change which earlier moments can be restored.
pub proof fn past_is_unchanged(
  earlier: Database,
  later: Database,
  time: Moment,
  stored: Inventory,
  moment: Moment,
) {
  require goes_on_from(later, earlier, time), moment <= time
  claim is_restorable(later, stored, moment) == is_restorable(earlier, stored, moment)

  prove every index in 0..later.backups.size {
    every end: Int {
      restores(later, stored, index, end, moment) == restores(earlier, stored, index, end, moment)
    }
  } by {
    same_restores(earlier, later, time, stored, index, end, moment)
  }
}

// The era has the moments of the one with this number, all that it may use, and nothing else.
pub spec fn is_era(era: Era, of: Database, number: Int) -> Bool {
  opaque

  (every moment: Moment {
    era.has(moment) == (era_of(of.rewinds.all, moment) == number)
  })
    and era.start == of.rewinds.all.get(number - 1)
      .map(rewind => Mark { time: rewind.time, position: rewind.position })
    and era.until == of.rewinds.all.get(number)?.time
    and is_permutation(era.timeline.marks, own_marks(of, number))
    and are_backups(era.backups, era.sources, of, number)
    and are_segments(era.segments, of, number)
}

// `sources` gives each backup's index in the database.
pub spec fn are_backups(backups: [Backup], sources: [Size], of: Database, era: Int) -> Bool {
  sources.size == backups.size
    and (every index, backup in of.backups { sources.has(index) == stands(of, era, backup.mark) })
    and every index, source in sources {
      source < of.backups.size and is_copy(backups[index], of.backups[source], sources, of)
    }
}

pub spec fn is_copy(backup: Backup, original: Backup, sources: [Size], of: Database) -> Bool {
  backup.file == original.file
    and backup.mark == original.mark
    and match (original.parent, backup.parent) {
      (:backup(parent), :backup(index)) => sources.get(index) == parent
      (:backup(parent), :undone(name)) => not sources.has(parent)
        and parent < of.backups.size
        and name == of.backups[parent].file.name
      (:backup(_), _) => false
      else => backup.parent == original.parent
    }
}

pub spec fn are_segments(segments: [Segment], of: Database, era: Int) -> Bool {
  (every segment in segments {
    any whole in of.segments { is_usable_part(segment, whole, of, era) }
  }) and every whole in of.segments { has_usable_part(segments, whole, of, era) }
}

pub spec fn has_usable_part(segments: [Segment], whole: Segment, of: Database, era: Int) -> Bool {
  if whole.start < whole.mark.position
      and may_use(of.rewinds.all, era, era_of(of.rewinds.all, whole.mark.time), whole.start + 1) {
    any segment in segments { is_usable_part(segment, whole, of, era) }
  }
}

// The segment is `whole`, or is cut from it at the furthest position that the era may use.
pub spec fn is_usable_part(segment: Segment, whole: Segment, of: Database, era: Int) -> Bool {
  stands(of, era, segment.mark)
    and (segment == whole
      or (segment.is_cut
        and segment.file == whole.file
        and segment.start == whole.start
        and segment.mark.time == whole.mark.time
        and segment.mark.position < whole.mark.position
        and not may_use(
          of.rewinds.all,
          era,
          era_of(of.rewinds.all, whole.mark.time),
          segment.mark.position + 1,
        )))
}
