import ./catalog { Entry }
import ./fixtures { checked, entry, full, hour, segment, six_hours, storage }
import ./model { Event }

fn download(of: Entry, moment: Moment, lost: [Str] = []) -> Text {
  sound = checked(of)
  stored = storage(sound, lost)
  era = Era(sound, 0)
  chosen = smallest(Survey(era, stored), moment) else return "impossible"
  chosen.files(era).map(file => file.name).join(" ")
}

test "increments are used only where they save bytes, or get past a hole" {
  expect download(six_hours(), hour(0)) == "f0"
  expect download(six_hours(), hour(4) + 1m) == "f0 l1 l2 l3 l4 l5"
  expect download(six_hours(), hour(4) + 1m, lost: ["l1"]) == "f0 i2 l3 l4 l5"
  expect download(six_hours(), hour(4) + 1m, lost: ["l3"]) == "f0 i2 i4 l5"
  expect download(six_hours(), hour(3), lost: ["l3"]) == "impossible"
  expect download(six_hours(), hour(6) + 1us) == "impossible"
}

test "a newer backup wins if it's smaller, unless it's past the moment" {
  var two_fulls = six_hours()
  two_fulls.full.push(full("f5", 5, 50, size: 1))
  expect download(two_fulls, hour(5)) == "f5"
  expect download(two_fulls, hour(5) - 1us) == "f0 l1 l2 l3 l4 l5"
}

test "a merged segment is used only if it's smaller than the parts that are needed" {
  var merged = six_hours()
  merged.log.push(segment("l1-3", 3, 0, 30, size: 25))
  expect download(merged, hour(2)) == "f0 l1 l2"
  expect download(merged, hour(4)) == "f0 l1-3 l4"
}

test "an idle segment is left out, even if it's free" {
  log = [segment("a", 1, 0, 5), segment("idle", 2, 5, 5, size: 0), segment("b", 3, 5, 9)]
  expect download(entry([full("f", 0, 0)], log: log), hour(3)) == "f a b"
}

test "the plan works, and the model finds none smaller" (events: List<Event>) {
  world = model.world(events)
  sound = checked(world.entry)
  stored = world.inventory()
  era = Era(sound, 0)
  found = Survey(era, stored)
  for moment in world.moments() {
    files = smallest(found, moment).map(chosen => chosen.files(era))
    expect files.map(list => list.sum(file => file.size)) == world.fewest_bytes(moment)
    expect (files is not none) == found.can_restore(moment)
    if files is some(list) {
      expect list.all(file => world.has(file.name, file.size))
      expect world.restores(list.map(file => file.name), moment)
    }
  }
}
