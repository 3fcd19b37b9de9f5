// How eras are numbered once the rewinds are in order, and why one pass checks the log.
part of rewinds

pub proof fn eras_are_in_order(of: Rewinds) {
  claim every moment: Moment {
    every index, rewind in of.all { (rewind.time < moment) == (index < era_of(of.all, moment)) }
  }

  claim every earlier: Moment {
    every later: Moment {
      if earlier <= later { era_of(of.all, earlier) <= era_of(of.all, later) }
    }
  }

  claim every index, rewind in of.all {
    era_of(of.all, rewind.to) <= index and era_of(of.all, rewind.time) == index
  }

  prove every moment: Moment {
    every index, rewind in of.all { (rewind.time < moment) == (index < era_of(of.all, moment)) }
  } by {
    count_splits(of.all, moment)
  }
}

proof fn count_splits(all: [Rewind], moment: Moment) {
  require every later in 0..all.size {
    every earlier in 0..later { all[earlier].time < all[later].time }
  }

  claim every index, rewind in all { (rewind.time < moment) == (index < era_of(all, moment)) }
  decreases all.size

  if all.size > 0 { count_splits(all[..all.size - 1], moment) }
}

// The mark at `index` is as far as its era's start, and as the era's marks before it.
spec fn is_forward(marks: [Mark], index: Int, all: [Rewind]) -> Bool {
  if not 0 <= index < marks.size { return false }

  era = era_of(all, marks[index].time)
  (era == 0 or all[era - 1].position <= marks[index].position) and every earlier in 0..index {
    if era_of(all, marks[earlier].time) == era { marks[earlier].position <= marks[index].position }
  }
}

pub proof fn order_is_ignored(marks: [Mark], all: [Rewind], same_marks: [Mark], same: [Rewind]) {
  require is_permutation(marks, same_marks), is_permutation(all, same)
  claim goes_forward(marks, all) == goes_forward(same_marks, same)

  prove every moment: Moment { era_of(all, moment) == era_of(same, moment) }
  prove every mark: Mark {
    history.with_targets(marks, all).has(mark) == history.with_targets(same_marks, same).has(mark)
  }
}
