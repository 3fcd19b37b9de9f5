// Works out which moments of an era can be restored from what storage holds.
import ./era { Era }
import ./inventory { Inventory }
import ./positions { PositionSet }
import ./rules { has_chain, is_logged, is_restorable }
import ./timeline { Mark, Period }

pub type Survey {
  pub readonly era: read Era,
  pub readonly inventory: read Inventory,
  pub readonly is_usable: List<Bool>,  // for each backup, whether its whole chain is stored
  pub readonly stored_log: PositionSet,
  bases: List<Mark>,  // the marks of the usable backups, oldest first
}
  claim @is_usable.size == @era.backups.size
  claim every index, is_usable in @is_usable { is_usable == has_chain(@era, @inventory, index) }
  claim every position: Int {
    @stored_log.has(position) == is_logged(@era, @inventory, position)
  }
  claim are_bases(@bases, @era, @is_usable)

spec fn are_bases(marks: [Mark], of: Era, is_usable: [Bool]) -> Bool {
  is_usable.size <= of.backups.size
    and timeline.is_in_order(marks)
    and (every index in 0..is_usable.size {
      if is_usable[index] { marks.has(of.backups[index].mark) }
    })
    and every mark in marks {
      any index in 0..is_usable.size { is_usable[index] and of.backups[index].mark == mark }
    }
}

pub fn Survey.new(era: Era, inventory: Inventory) -> Survey {
  claim identical(result.era, era) and identical(result.inventory, inventory)

  is_usable = usable_backups(era, inventory)
  bases = marks_of_usable(era, is_usable)
  Survey { era, inventory, is_usable, stored_log: stored_log(era, inventory), bases }
}

fn usable_backups(era: Era, inventory: Inventory) -> List<Bool> {
  claim result.size == era.backups.size
  claim every index, is_usable in result { is_usable == has_chain(era, inventory, index) }

  var is_usable = List<Bool>()
  for backup in era.backups {
    has_parent = match backup.parent {
      :nothing => true
      :backup(parent) => is_usable[parent]
      :unlisted(_) | :undone(_) => false
    }

    is_usable.push(has_parent and inventory.holds(backup.file))
  }

  is_usable
}

fn marks_of_usable(era: Era, is_usable: [Bool]) -> List<Mark> {
  proved require is_usable.size == era.backups.size
  claim are_bases(result, era, is_usable)

  var marks = List<Mark>()
  for index, backup in era.backups {
    if is_usable[index] { marks.push(backup.mark) }
  }

  marks
}

fn stored_log(era: Era, inventory: Inventory) -> PositionSet {
  claim every position: Int { result.has(position) == is_logged(era, inventory, position) }

  stored = era.segments.filter(segment => inventory.holds(segment.file))
  PositionSet.of(stored.map(segment => segment.range()))
}

// Returns the mark of the newest usable backup at or before `moment`. It needs the least of the
// log, so if it can't reach the moment, no backup can.
pub fn Survey.base(self, moment: Moment) -> Mark? {
  claim if result is some(base) {
    base.time <= moment
      and any index, backup in @era.backups { @is_usable[index] and backup.mark == base }
  }

  claim every index, backup in @era.backups {
    if @is_usable[index] and backup.mark.time <= moment {
      result is some(base) and backup.mark.position <= base.position
    }
  }

  @bases.get(@bases.partition_point(mark => mark.time <= moment) - 1)
}

pub fn Survey.can_restore(self, moment: Moment) -> Bool {
  claim result == is_restorable(@era, @inventory, moment)

  base = @base(moment) else return false
  needed = @era.timeline.position_needed(moment) else return false
  @stored_log.first_hole(base.position) >= needed
}

pub spec fn is_during(periods: [Period], moment: Moment) -> Bool {
  any period in periods { period.first <= moment <= period.last }
}

// None is empty, they're oldest first, and there's at least one moment between each and the next.
// So there's only one way to write a set of moments as such periods.
pub spec fn are_separate(periods: [Period]) -> Bool {
  every later, period in periods {
    period.first <= period.last
      and every earlier in 0..later { periods[earlier].last + 1us < period.first }
  }
}

// Returns every period that can be restored, oldest first.
pub fn Survey.restorable_periods(self) -> List<Period> {
  claim are_separate(result)
  claim every moment: Moment {
    is_during(result, moment) == (@era.has(moment) and is_restorable(@era, @inventory, moment))
  }

  span = @era.timeline.span() else return []

  // What an era inherits may restore the time before its first file.
  @periods_within(
    Period { first: @era.start?.time else span.first, last: span.last },
    restorable: true,
  )
}

// Returns the parts of `window` that can't be restored, oldest first.
pub fn Survey.gaps_within(self, window: Period) -> List<Period> {
  claim are_separate(result)
  claim every moment: Moment {
    is_during(result, moment)
      == (window.first <= moment <= window.last
        and @era.has(moment)
        and not is_restorable(@era, @inventory, moment))
  }

  @periods_within(window, restorable: false)
}

fn Survey.periods_within(self, window: Period, restorable: Bool) -> List<Period> {
  claim are_separate(result)
  claim every moment: Moment {
    is_during(result, moment)
      == (window.first <= moment <= window.last
        and @era.has(moment)
        and is_restorable(@era, @inventory, moment) == restorable)
  }

  within_era = @era.part_of(window) else return []
  var periods = List<Period>(), first = within_era.first
  while first <= within_era.last {
    invariant within_era.first <= first

    last = @era.timeline.steady_until(first, within_era.last)

    // The stretch's first moment speaks for all of it.
    prove every moment: Moment {
      if first <= moment <= last {
        is_restorable(@era, @inventory, moment) == is_restorable(@era, @inventory, first)
      }
    } by {
      // No mark falls between the two.
      same_between_marks(@era, @inventory, first, moment)
    }

    if @can_restore(first) == restorable { append(edit periods, Period { first, last }) }
    if last == within_era.last { break }
    first = last + 1us
  }

  periods
}

// Adds a later period, and joins it to the one before if they touch.
pub fn append(edit periods: List<Period>, period: Period) {
  proved require are_separate(periods) and period.first <= period.last
  proved require every each in periods { each.first <= each.last < period.first }
  claim are_separate(periods)
  claim every each in periods { each.first <= each.last <= period.last }
  claim every moment: Moment {
    is_during(periods, moment)
      == (is_during(old periods, moment) or period.first <= moment <= period.last)
  }

  if periods.last() is some(previous) and previous.last + 1us == period.first {
    periods[periods.size - 1].last = period.last
  } else {
    periods.push(period)
  }
}

// What restores one moment restores another, if no mark is at either or between them.
proof fn same_between_marks(of: Era, stored: Inventory, one: Moment, other: Moment) {
  require of.has(other)
  require one == other or every mark in of.timeline.marks {
    mark.time < min(one, other) or mark.time > max(one, other)
  }

  claim if is_restorable(of, stored, one) { is_restorable(of, stored, other) }
}
