// Why the lookups that follow can't change an answer: they only ever find more files gone.
part of offers

// `now` holds no file of the database that `was` didn't.
spec fn has_no_more(now: Inventory, was: Inventory, of: Database) -> Bool {
  (every backup in of.backups {
    if is_stored(now, backup.file) { is_stored(was, backup.file) }
  })
    and every segment in of.segments {
      if is_stored(now, segment.file) { is_stored(was, segment.file) }
    }
}

proof fn no_chain_is_gained(of: Database, number: Int, was: Inventory, now: Inventory, index: Int) {
  require has_no_more(now, was, of)
  claim if history.has_chain(of, number, now, index) { history.has_chain(of, number, was, index) }
  decreases index

  if 0 <= index < of.backups.size and of.backups[index].parent is :backup(parent) {
    no_chain_is_gained(of, number, was, now, parent)
  }
}

proof fn no_file_is_gained(
  of: Database,
  current: Era,
  number: Int,
  was: Inventory,
  now: Inventory,
) {
  require of.has_distinct_names(), is_era(current, of, number)
  require only_stored_changed(current, was, now)
  claim has_no_more(now, was, of)

  all = files_of(of.backups, of.segments)
  prove every file in files_of(current.backups, current.segments) { all.has(file) }
}

proof fn no_moment_is_gained(of: Database, was: Inventory, now: Inventory) {
  require has_no_more(now, was, of)
  claim every moment: Moment {
    if is_restorable(of, now, moment) { is_restorable(of, was, moment) }
  }

  prove every moment: Moment {
    every index in 0..of.backups.size {
      every end: Int {
        if history.restores(of, now, index, end, moment) {
          history.restores(of, was, index, end, moment)
        }
      }
    }
  } by {
    no_chain_is_gained(of, era_of(of.rewinds.all, moment), was, now, index)
  }
}

proof fn era_speaks_for_all(current: Era, of: Database, number: Int) {
  require is_era(current, of, number)
  claim every moment: Moment {
    current.has(moment) == (era_of(of.rewinds.all, moment) == number)
  }

  claim every stored: Inventory {
    every moment: Moment {
      if current.has(moment) {
        rules.is_restorable(current, stored, moment) == is_restorable(of, stored, moment)
      }
    }
  } by {
    era.speaks_for(current, of, stored, moment)
  }
}
