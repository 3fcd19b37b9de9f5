import ./catalog { Entry }
import ./fixtures { checked, hour, hours, six_hours, storage }

fn broken_periods(created: Moment?, promised: Period) -> List<Period> {
  sound = checked(Entry { ..six_hours(), created })
  stored = storage(sound)
  assess(sound, stored, promised).gaps.map(gap => gap.period)
}

test "the promise runs from a week ago up to the archive delay" {
  expect promised_week(hour(200), 0s) == hours(32, 200)
  expect promised_week(hour(200), 2h) == hours(32, 198)
}

test "a database is owed every moment since it was created, and none before" {
  expect broken_periods(none, hours(-9, 6)) == [Period { first: hour(-9), last: hour(0) - 1us }]
  expect broken_periods(hour(-20), hours(-9, 6)) == broken_periods(none, hours(-9, 6))
  expect broken_periods(hour(-1), hours(-9, 6)) == [Period { first: hour(-1), last: hour(0) - 1us }]
  expect broken_periods(hour(0), hours(-9, 6)) == []
  expect broken_periods(hour(9), hours(-9, 8)) == []
}
