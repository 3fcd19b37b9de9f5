import ./catalog { Entry }
import ./fixtures { between, checked, entry, full, hour, hours, segment, six_hours, storage }
import ./model { Event }

fn restorable(of: Entry, lost: [Str] = []) -> List<Period> {
  sound = checked(of)
  stored = storage(sound, lost)
  Survey(Era(sound, 0), stored).restorable_periods()
}

test "the log bridges a lost increment, but nothing replaces the full backup" {
  expect restorable(six_hours()) == [hours(0, 6)]
  expect restorable(six_hours(), lost: ["i2"]) == [hours(0, 6)]
  expect restorable(six_hours(), lost: ["f0"]) == []
}

test "a lost segment leaves a gap until the next usable backup" {
  expect restorable(six_hours(), lost: ["l3"]) == [hours(0, 2), hours(4, 6)]
  expect restorable(six_hours(), lost: ["l3", "i2"]) == [hours(0, 2)]
  expect restorable(six_hours(), lost: ["l1", "l3"]) == [hours(0, 0), hours(2, 2), hours(4, 6)]
}

test "a file of the wrong size counts as missing" {
  sound = checked(six_hours())
  var stored = storage(sound)
  stored.record("l3", each(0, 9, 11))
  expect Survey(Era(sound, 0), stored).gaps_within(hours(0, 6)) == [between(2, 4)]
}

test "a moment that two segments share needs both" {
  tied = entry([full("f", 0, 0)], log: [segment("a", 1, 0, 5), segment("b", 1, 5, 9)])
  expect restorable(tied) == [hours(0, 1)]
  expect restorable(tied, lost: ["b"]) == [Period { first: hour(0), last: hour(1) - 1us }]
}

test "an idle database needs no log" {
  idle = entry([full("f", 0, 7)], log: [segment("idle", 5, 7, 7)])
  expect restorable(idle, lost: ["idle"]) == [hours(0, 5)]
}

test "a database with no files is one gap" {
  sound = checked(entry())
  stored = storage(sound)
  expect Survey(Era(sound, 0), stored).gaps_within(hours(0, 6)) == [hours(0, 6)]
}

test "periods and gaps agree with the model" (events: List<Event>) {
  world = model.world(events)
  sound = checked(world.entry)
  stored = world.inventory()
  era = Era(sound, 0)
  found = Survey(era, stored)
  periods = found.restorable_periods()
  gaps = found.gaps_within(hours(-2, 30))
  for moment in world.moments() {
    expected = world.can_restore(moment)
    expect periods.any(period => period.first <= moment <= period.last) == expected
    expect gaps.any(gap => gap.first <= moment <= gap.last) != expected
  }

  for list in [periods, gaps] {
    for i in 1..list.size { expect list[i - 1].last + 1us < list[i].first }
  }
}
