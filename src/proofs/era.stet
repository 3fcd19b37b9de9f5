// Why an era's files are in order, and restore just what history.stet says that they do.
part of era

spec fn are_limits(limits: [Position?], of: Database, number: Int) -> Bool {
  limits.size == of.rewinds.all.size + 1 and every origin, limit in limits {
    every position: Int {
      may_use(of.rewinds.all, number, origin, position)
        == (limit is some(furthest) and position <= furthest)
    }
  }
}

// These are the indexes of the backups that the era may use, in order.
spec fn are_sources(sources: [Size], of: Database, number: Int) -> Bool {
  (every index, backup in of.backups { sources.has(index) == stands(of, number, backup.mark) })
    and are_rising(sources)
    and every source in sources { source < of.backups.size }
}

spec fn are_rising(indexes: [Size]) -> Bool {
  every later in 0..indexes.size {
    every earlier in 0..later { indexes[earlier] < indexes[later] }
  }
}

// If an era inherits from two others, it gets the older one's files by way of the newer.
proof fn passes_through(
  rewinds: [Rewind],
  era: Int,
  older: Int,
  position: Int,
  newer: Int,
  other: Int,
) {
  require may_use(rewinds, era, older, position), may_use(rewinds, era, newer, other), older < newer
  claim 1 <= newer <= rewinds.size and position <= rewinds[newer - 1].position
  decreases era

  if newer != era {
    passes_through(rewinds, era_of(rewinds, rewinds[era - 1].to), older, position, newer, other)
  }
}

proof fn what_stands_goes_forward(of: Database, number: Int, earlier: Mark, later: Mark) {
  require marks_of(of.backups, of.segments).has(earlier),
    marks_of(of.backups, of.segments).has(later)
  require stands(of, number, earlier), stands(of, number, later), earlier.time < later.time
  claim earlier.position <= later.position

  all = of.rewinds.all
  rewinds.eras_are_in_order(of.rewinds)
  (older, newer) = (era_of(all, earlier.time), era_of(all, later.time))
  if older < newer {
    passes_through(all, number, older, earlier.position, newer, later.position)
  }
}

proof fn backups_are_in_order(backups: [Backup], sources: [Size], of: Database, number: Int) {
  require are_sources(sources, of, number), history.are_backups(backups, sources, of, number)
  claim are_in_order(backups)

  prove every later in backups {
    every earlier in backups {
      if earlier.mark.time < later.mark.time { earlier.mark.position <= later.mark.position }
    }
  } by {
    what_stands_goes_forward(of, number, earlier.mark, later.mark)
  }
}

proof fn may_use_less(rewinds: [Rewind], era: Int, origin: Int, position: Int, less: Int) {
  claim if may_use(rewinds, era, origin, position) and less <= position {
    may_use(rewinds, era, origin, less)
  }

  decreases era

  if 1 <= era <= rewinds.size and era_of(rewinds, rewinds[era - 1].to) < era {
    may_use_less(rewinds, era_of(rewinds, rewinds[era - 1].to), origin, position, less)
  }
}

proof fn same_chain(era: Era, of: Database, number: Int, stored: Inventory, index: Int) {
  require history.are_backups(era.backups, era.sources, of, number), 0 <= index < era.backups.size
  claim rules.has_chain(era, stored, index)
    == history.has_chain(of, number, stored, era.sources[index])
  decreases index

  if era.backups[index].parent is :backup(parent) { same_chain(era, of, number, stored, parent) }
}

proof fn same_log(era: Era, of: Database, number: Int, stored: Inventory, position: Int) {
  require history.are_segments(era.segments, of, number)
  claim rules.is_logged(era, stored, position) == history.is_logged(of, number, stored, position)

  all = of.rewinds.all
  prove every segment in era.segments {
    every whole in of.segments {
      if history.is_usable_part(segment, whole, of, number) {
        (position < segment.mark.position)
          == (position < whole.mark.position
            and may_use(all, number, era_of(all, whole.mark.time), position + 1))
      }
    }
  } by {
    may_use_less(all, number, era_of(all, whole.mark.time), segment.mark.position, position + 1)
  }
}

// A moment can be judged by its era alone.
pub proof fn speaks_for(era: Era, of: Database, stored: Inventory, moment: Moment) {
  require is_era(era, of, era_of(of.rewinds.all, moment))
  claim rules.is_restorable(era, stored, moment) == history.is_restorable(of, stored, moment)

  number = era_of(of.rewinds.all, moment)
  prove every position: Int {
    rules.is_logged(era, stored, position) == history.is_logged(of, number, stored, position)
  } by {
    same_log(era, of, number, stored, position)
  }

  prove every index in 0..era.backups.size {
    every end: Int {
      rules.restores(era, stored, index, end, moment)
        == history.restores(of, stored, era.sources[index], end, moment)
    }
  } by {
    same_chain(era, of, number, stored, index)
  }

  prove every source in 0..of.backups.size {
    if history.has_chain(of, number, stored, source) { era.sources.has(source) }
  }
}
