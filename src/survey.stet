// Works out which moments of a database can be restored from what storage holds.
import ./database { Database }
import ./inventory { Inventory }
import ./positions { PositionSet }
import ./rules { has_chain, is_logged, is_restorable }
import ./timeline { Mark, Period }

pub type Survey {
  pub readonly database: read Database,
  pub readonly inventory: read Inventory,
  pub readonly is_usable: List<Bool>,  // for each backup, whether its whole chain is stored
  pub readonly stored_log: PositionSet,
  bases: List<Mark>,  // the marks of the usable backups, oldest first
}
  claim @is_usable.size == @database.backups.size
  claim every index, is_usable in @is_usable {
    is_usable == has_chain(@database, @inventory, index)
  }
  claim every position: Int {
    @stored_log.has(position) == is_logged(@database, @inventory, position)
  }
  claim are_bases(@bases, @database, @is_usable)

spec fn are_bases(marks: [Mark], of: Database, is_usable: [Bool]) -> Bool {
  is_usable.size <= of.backups.size
    and timeline.is_in_order(marks)
    and (every index in 0..is_usable.size {
      if is_usable[index] { marks.has(of.backups[index].mark) }
    })
    and every mark in marks {
      any index in 0..is_usable.size { is_usable[index] and of.backups[index].mark == mark }
    }
}

pub fn Survey.new(database: Database, inventory: Inventory) -> Survey {
  claim identical(result.database, database) and identical(result.inventory, inventory)

  is_usable = usable_backups(database, inventory)
  bases = marks_of_usable(database, is_usable)
  Survey { database, inventory, is_usable, stored_log: stored_log(database, inventory), bases }
}

fn usable_backups(database: Database, inventory: Inventory) -> List<Bool> {
  claim result.size == database.backups.size
  claim every index, is_usable in result { is_usable == has_chain(database, inventory, index) }

  var is_usable = List<Bool>()
  for backup in database.backups {
    has_parent = match backup.parent {
      :nothing => true
      :backup(parent) => is_usable[parent]
      :unlisted(_) => false
    }

    is_usable.push(has_parent and inventory.holds(backup.file))
  }

  is_usable
}

fn marks_of_usable(database: Database, is_usable: [Bool]) -> List<Mark> {
  proved require is_usable.size == database.backups.size
  claim are_bases(result, database, is_usable)

  var marks = List<Mark>()
  for index, backup in database.backups {
    if is_usable[index] { marks.push(backup.mark) }
  }

  marks
}

fn stored_log(database: Database, inventory: Inventory) -> PositionSet {
  claim every position: Int {
    result.has(position) == is_logged(database, inventory, position)
  }

  stored = database.segments.filter(segment => inventory.holds(segment.file))
  PositionSet.of(stored.map(segment => segment.range()))
}

// Returns the mark of the newest usable backup at or before `moment`. It needs the least of the
// log, so if it can't reach the moment, no backup can.
pub fn Survey.base(self, moment: Moment) -> Mark? {
  claim if result is some(base) {
    base.time <= moment
      and any index, backup in @database.backups { @is_usable[index] and backup.mark == base }
  }

  claim every index, backup in @database.backups {
    if @is_usable[index] and backup.mark.time <= moment {
      result is some(base) and backup.mark.position <= base.position
    }
  }

  @bases.get(@bases.partition_point(mark => mark.time <= moment) - 1)
}

pub fn Survey.can_restore(self, moment: Moment) -> Bool {
  claim result == is_restorable(@database, @inventory, moment)

  base = @base(moment) else return false
  needed = @database.timeline.position_needed(moment) else return false
  @stored_log.first_hole(base.position) >= needed
}

pub spec fn is_during(periods: [Period], moment: Moment) -> Bool {
  any period in periods { period.first <= moment <= period.last }
}

// None is empty, they're oldest first, and there's at least one moment between each and the next.
// So there's only one way to write a set of moments as such periods.
pub spec fn are_separate(periods: [Period]) -> Bool {
  every later, period in periods {
    period.first <= period.last
      and every earlier in 0..later { periods[earlier].last + 1us < period.first }
  }
}

// Returns every period that can be restored, oldest first.
pub fn Survey.restorable_periods(self) -> List<Period> {
  claim are_separate(result)
  claim every moment: Moment {
    is_during(result, moment) == is_restorable(@database, @inventory, moment)
  }

  span = @database.timeline.span() else return []
  @periods_within(span, restorable: true)
}

// Returns the parts of `window` that can't be restored, oldest first.
pub fn Survey.gaps_within(self, window: Period) -> List<Period> {
  claim are_separate(result)
  claim every moment: Moment {
    is_during(result, moment)
      == (window.first <= moment <= window.last
        and not is_restorable(@database, @inventory, moment))
  }

  @periods_within(window, restorable: false)
}

fn Survey.periods_within(self, window: Period, restorable: Bool) -> List<Period> {
  claim are_separate(result)
  claim every moment: Moment {
    is_during(result, moment)
      == (window.first <= moment <= window.last
        and is_restorable(@database, @inventory, moment) == restorable)
  }

  var periods = List<Period>(), first = window.first
  while first <= window.last {
    invariant window.first <= first

    last = @database.timeline.steady_until(first, window.last)

    // The stretch's first moment speaks for all of it.
    prove every moment: Moment {
      if first <= moment <= last {
        is_restorable(@database, @inventory, moment) == is_restorable(@database, @inventory, first)
      }
    } by {
      same_between_marks(@database, @inventory, first, moment)
    }

    if @can_restore(first) == restorable { append(edit periods, Period { first, last }) }
    if last == window.last { break }
    first = last + 1us
  }

  periods
}

// Adds a later period, and joins it to the one before if they touch.
fn append(edit periods: List<Period>, period: Period) {
  proved require are_separate(periods) and period.first <= period.last
  proved require every each in periods { each.first <= each.last < period.first }
  claim are_separate(periods)
  claim every each in periods { each.first <= each.last <= period.last }
  claim every moment: Moment {
    is_during(periods, moment)
      == (is_during(old periods, moment) or period.first <= moment <= period.last)
  }

  if periods.last() is some(previous) and previous.last + 1us == period.first {
    periods[periods.size - 1].last = period.last
  } else {
    periods.push(period)
  }
}

// What restores one moment restores another, if no mark is at either or between them.
proof fn same_between_marks(of: Database, stored: Inventory, one: Moment, other: Moment) {
  require one == other or every mark in of.timeline.marks {
    mark.time < min(one, other) or mark.time > max(one, other)
  }

  claim if is_restorable(of, stored, one) { is_restorable(of, stored, other) }
}
