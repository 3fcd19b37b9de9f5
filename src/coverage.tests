import ./fixtures { checked, hours }
import ./model { Event, Return }
import ./wording

test "across rewinds, periods and gaps agree with the model" (
  events: List<Event>,
  returns: List<Return>,
) {
  world = model.world(events, returns)
  found = Coverage(checked(world.entry), world.inventory(), hours(-2, 30))
  gap_periods = found.gaps.map(gap => gap.period)
  for moment in world.moments() {
    expected = world.can_restore(moment)
    expect found.periods.any(period => period.first <= moment <= period.last) == expected
    expect gap_periods.any(gap => gap.first <= moment <= gap.last) != expected
  }

  for list in [found.periods, gap_periods] {
    for i in 1..list.size { expect list[i - 1].last + 1us < list[i].first }
  }
}

test "putting back what a gap names does as much as putting back everything" (
  events: List<Event>,
  returns: List<Return>,
) {
  world = model.world(events, returns)
  stored = world.inventory()
  var whole = copy world
  for (name, size) in world.files() { whole.put_back(name, size) }
  whole.has_unlisted_parents = true
  whole.unlisted_positions = List.filled_by(20, position => position)

  for gap in Coverage(checked(world.entry), stored, hours(each(-1, 3, 6, 9), 30)).gaps {
    lines = wording.causes(gap, stored, indent: "")
    expect Set.of(lines.lines()).size == gap.causes.size

    repaired = gaps.with_causes_put_back(world, gap)
    for moment in world.moments() {
      if gap.period.first <= moment <= gap.period.last {
        expect repaired.can_restore(moment) == whole.can_restore(moment)
      }
    }
  }
}
