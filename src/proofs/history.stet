// Why nothing that's added to a database reaches back into an earlier era.
part of history

proof fn same_eras(earlier: Database, later: Database, time: Moment, moment: Moment) {
  require goes_on_from(later, earlier, time)
  claim if moment <= time {
    era_of(later.rewinds.all, moment) == era_of(earlier.rewinds.all, moment)
  }

  claim if moment > time { era_of(later.rewinds.all, moment) > earlier.rewinds.all.size }

  rewinds.eras_are_in_order(earlier.rewinds)
}

proof fn same_use(
  earlier: Database,
  later: Database,
  time: Moment,
  era: Int,
  origin: Int,
  position: Int,
) {
  require goes_on_from(later, earlier, time), era <= earlier.rewinds.all.size
  claim may_use(later.rewinds.all, era, origin, position)
    == may_use(earlier.rewinds.all, era, origin, position)
  decreases era

  if era >= 1 {
    to = earlier.rewinds.all[era - 1].to
    prove later.rewinds.all[era - 1].to == to and to <= time
    if era_of(earlier.rewinds.all, to) < era {
      same_use(earlier, later, time, era_of(earlier.rewinds.all, to), origin, position)
    }
  }
}

proof fn same_files(earlier: Database, later: Database, time: Moment, era: Int) {
  require goes_on_from(later, earlier, time), era <= earlier.rewinds.all.size
  claim every written: Moment {
    every position: Int {
      may_use(later.rewinds.all, era, era_of(later.rewinds.all, written), position)
        == (written <= time
          and may_use(earlier.rewinds.all, era, era_of(earlier.rewinds.all, written), position))
    }
  } by {
    same_use(earlier, later, time, era, era_of(earlier.rewinds.all, written), position)
  }
}

proof fn same_chains(
  earlier: Database,
  later: Database,
  time: Moment,
  era: Int,
  stored: Inventory,
  index: Int,
) {
  require goes_on_from(later, earlier, time), era <= earlier.rewinds.all.size
  claim has_chain(later, era, stored, index) == has_chain(earlier, era, stored, index)
  decreases index

  same_files(earlier, later, time, era)
  if 0 <= index < earlier.backups.size and earlier.backups[index].parent is :backup(parent) {
    same_chains(earlier, later, time, era, stored, parent)
  }
}

proof fn same_marks(earlier: Database, later: Database, time: Moment, era: Int, mark: Mark) {
  require goes_on_from(later, earlier, time), era <= earlier.rewinds.all.size
  claim own_marks(later, era).has(mark) == own_marks(earlier, era).has(mark)

  same_eras(earlier, later, time, mark.time)
  prove marks_of(earlier.backups, earlier.segments).has(mark)
    == (mark.time <= time and marks_of(later.backups, later.segments).has(mark))
}

proof fn same_log(earlier: Database, later: Database, time: Moment, era: Int, stored: Inventory) {
  require goes_on_from(later, earlier, time), era <= earlier.rewinds.all.size
  claim every position: Int {
    is_logged(later, era, stored, position) == is_logged(earlier, era, stored, position)
  }

  same_files(earlier, later, time, era)
}

proof fn same_restores(
  earlier: Database,
  later: Database,
  time: Moment,
  stored: Inventory,
  index: Int,
  end: Int,
  moment: Moment,
) {
  require goes_on_from(later, earlier, time), moment <= time
  claim restores(later, stored, index, end, moment) == restores(earlier, stored, index, end, moment)

  era = era_of(earlier.rewinds.all, moment)
  same_eras(earlier, later, time, moment)
  same_chains(earlier, later, time, era, stored, index)
  same_log(earlier, later, time, era, stored)
  prove every mark: Mark {
    own_marks(later, era).has(mark) == own_marks(earlier, era).has(mark)
  } by {
    same_marks(earlier, later, time, era, mark)
  }

  prove is_far_enough(own_marks(later, era), end, moment)
    == is_far_enough(own_marks(earlier, era), end, moment)
}
