// Works out which moments of a database can be restored from what storage holds.
import ./database { Database }
import ./inventory { Inventory }
import ./positions { PositionSet }
import ./timeline { Mark, Period }

pub type Survey {
  pub readonly database: read Database,
  pub readonly inventory: read Inventory,
  pub readonly is_usable: List<Bool>,  // for each backup, whether its whole chain is stored
  pub readonly stored_log: PositionSet,
  bases: List<Mark>,  // the marks of the usable backups, oldest first
}

pub fn Survey.new(database: Database, inventory: Inventory) -> Survey {
  is_usable = usable_backups(database, inventory)
  bases = marks_of_usable(database, is_usable)
  Survey { database, inventory, is_usable, stored_log: stored_log(database, inventory), bases }
}

fn usable_backups(database: Database, inventory: Inventory) -> List<Bool> {
  var is_usable = List<Bool>()
  for backup in database.backups {
    has_parent = match backup.parent {
      :nothing => true
      :backup(parent) => is_usable[parent]
      :unlisted(_) => false
    }

    is_usable.push(has_parent and inventory.holds(backup.file))
  }

  is_usable
}

fn marks_of_usable(database: Database, is_usable: [Bool]) -> List<Mark> {
  var marks = List<Mark>()
  for index, backup in database.backups {
    if is_usable[index] { marks.push(backup.mark) }
  }

  marks
}

fn stored_log(database: Database, inventory: Inventory) -> PositionSet {
  stored = database.segments.filter(segment => inventory.holds(segment.file))
  PositionSet.of(stored.map(segment => segment.range()))
}

// Returns the mark of the newest usable backup at or before `moment`. It needs the least of the
// log, so if it can't reach the moment, no backup can.
pub fn Survey.base(self, moment: Moment) -> Mark? {
  @bases.get(@bases.partition_point(mark => mark.time <= moment) - 1)
}

pub fn Survey.can_restore(self, moment: Moment) -> Bool {
  base = @base(moment) else return false
  needed = @database.timeline.position_needed(moment) else return false
  @stored_log.first_hole(base.position) >= needed
}

// Returns every period that can be restored, oldest first.
pub fn Survey.restorable_periods(self) -> List<Period> {
  span = @database.timeline.span() else return []
  @periods_within(span, restorable: true)
}

// Returns the parts of `window` that can't be restored, oldest first.
pub fn Survey.gaps_within(self, window: Period) -> List<Period> {
  @periods_within(window, restorable: false)
}

fn Survey.periods_within(self, window: Period, restorable: Bool) -> List<Period> {
  var periods = List<Period>(), first = window.first
  while first <= window.last {
    last = @database.timeline.steady_until(first, window.last)
    if @can_restore(first) == restorable { append(edit periods, Period { first, last }) }
    if last == window.last { break }
    first = last + 1us
  }

  periods
}

// Adds a later period, and joins it to the one before if they touch.
fn append(edit periods: List<Period>, period: Period) {
  if periods.last() is some(previous) and previous.last + 1us == period.first {
    periods[periods.size - 1].last = period.last
  } else {
    periods.push(period)
  }
}
