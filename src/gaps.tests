import ./catalog { Entry }
import ./fixtures { checked, entry, full, hour, hours, increment, segment, six_hours, storage }
import ./model { Event, World }

fn label(cause: Cause) -> Text {
  match cause {
    :no_backup => "no backup"
    :missing_backup(file) => file.name
    :unlisted_parent(name, child) => "{name} of {child}"
    :undone_parent(name, child) => "undone {name} of {child}"
    :missing_segment(lost) => lost.file.name
    :unlisted_log(range) => "{range.start}..{range.end}"
    :catalog_ends(mark, _) => "{mark.position}.."
  }
}

// Lists each gap's causes, and then the other missing files.
fn blamed(of: Entry, lost: [Str] = [], window: Period = hours(0, 6)) -> Text {
  sound = checked(of)
  stored = storage(sound, lost)
  era = Era(sound, 0)
  found = Survey(era, stored)
  gaps = explain(found, window)
  causes = gaps.map(gap => gap.causes.map(cause => label(cause)).join(", "))
  "{causes.join("; ")} | {other_missing_files(sound, stored, gaps).map(file => file.name).join(", ")}"
}

fn is_named(file: Str, gap: Gap) -> Bool { gap.causes.any(cause => label(cause) == file) }

// Puts back all that a gap names, and expects that each such file really was missing.
pub fn with_causes_put_back(world: World, gap: Gap) -> World {
  var repaired = copy world
  for cause in gap.causes {
    match cause {
      :missing_backup(file) | :missing_segment(Segment { file, .. }) => {
        expect not world.has(file.name, file.size)
        repaired.put_back(file.name, file.size)
      }
      :unlisted_parent(_, _) => repaired.has_unlisted_parents = true
      :unlisted_log(range) => for position in range.start..range.end {
        repaired.unlisted_positions.push(position)
      }
      :no_backup | :undone_parent(_, _) | :catalog_ends(_, _) => {}
    }
  }

  repaired
}

test "each gap names its own files" {
  expect blamed(six_hours()) == " | "
  expect blamed(six_hours(), lost: ["l1", "l3", "l4"]) == "l1; l3, l4 | "
  expect blamed(six_hours(), lost: ["f0", "l5"]) == "f0, l5 | "
}

test "a lost increment is blamed only where it would have helped" {
  expect blamed(six_hours(), lost: ["i2"]) == " | i2"
  expect blamed(six_hours(), lost: ["i2", "l3"]) == "i2, l3 | "
  expect blamed(six_hours(), lost: ["i2", "l5"]) == "l5 | i2"
}

test "a lost increment isn't blamed if the stored log can take its place" {
  expect blamed(six_hours(), lost: ["f0", "i4"]) == "f0 | i4"
  expect blamed(six_hours(), lost: ["f0", "i4"], window: hours(5, 5)) == "f0 | i4"
  expect blamed(six_hours(), lost: ["l1", "i2", "i4"]) == "i2, l1 | i4"

  // Here i4 would get past a hole, and it's built on i2.
  expect blamed(six_hours(), lost: ["f0", "i2", "i4", "l4"]) == "f0, i2, i4, l4 | "
}

test "if no backup is usable, the newest before the gap is blamed, from its full backup on" {
  var two_fulls = six_hours()
  two_fulls.full.push(full("f3", 3, 30))
  expect blamed(two_fulls, lost: ["f0", "f3", "l1"], window: hours(3, 3)) == "f3 | f0, l1"
  expect blamed(six_hours(), lost: ["f0", "i2", "i4", "l1"], window: hours(4, 6))
    == "f0, i2 | i4, l1"
  expect blamed(six_hours(), lost: ["f0", "i2", "i4", "l1", "l3"], window: hours(4, 6))
    == "f0, i2, i4 | l1, l3"
}

test "a lost segment isn't blamed if another holds its positions" {
  var doubled = six_hours()
  doubled.log.push(segment("copy", 3, 20, 30))
  expect blamed(doubled, lost: ["l3", "l4"]) == "l4 | l3"
}

test "what the catalog itself lacks is named" {
  holed = entry([full("f", 0, 0)], log: [segment("a", 1, 0, 10), segment("b", 6, 25, 30)])
  expect blamed(holed) == "10..25 | "
  expect blamed(entry([], [increment("i", "gone", 0, 0)]), window: hours(0, 0)) == "gone of i | "
  expect blamed(six_hours(), window: hours(-1, 7)) == "no backup; 60.. | "
  expect blamed(entry()) == "no backup | "
}

test "what a gap names is missing, and putting it back closes the gap" (events: List<Event>) {
  world = model.world(events)
  sound = checked(world.entry)
  stored = world.inventory()
  era = Era(sound, 0)
  found = Survey(era, stored)
  window = hours(each(-1, 2), each(3, 30))
  for gap in explain(found, window) {
    // With no rewinds, what a gap says that the catalog lacks is in none of its rows.
    for cause in gap.causes {
      expect cause is not :undone_parent(_, _)
      if cause is :unlisted_parent(name, _) { expect name == "unlisted" }
    }

    repaired = with_causes_put_back(world, gap)
    for position in repaired.unlisted_positions {
      expect not world.entry.log.any(row => row.start <= position < row.end)
    }

    // No file can bring back a moment before the first backup, or after the catalog's end.
    expect gap.causes.has(:no_backup) == not world.has_backup_by(gap.period.first)
    expect gap.causes.any(cause => cause is :catalog_ends(_, _))
      == (not events.is_empty() and gap.period.last > hour(world.last_hour))
    for moment in world.moments() {
      if gap.period.first <= moment <= min(gap.period.last, hour(world.last_hour)) {
        expect repaired.can_restore(moment) == world.has_backup_by(moment)
      }
    }
  }
}

test "while storage has the whole log, no gap blames an increment" (events: List<Event>) {
  var world = model.world(events)
  world.entry.log.push(segment("whole log", world.last_hour, 0, 99))
  world.sizes["whole log"] = 10
  sound = checked(world.entry)
  stored = world.inventory()
  for gap in explain(Survey(Era(sound, 0), stored), hours(each(-1, 2, 5), 30)) {
    for row in world.entry.incremental {
      expect row.parent == "unlisted" or not is_named(row.file, gap)
    }
  }
}

test "a file that would restore some of a gap by itself is named" (events: List<Event>) {
  world = model.world(events)
  sound = checked(world.entry)
  stored = world.inventory()
  era = Era(sound, 0)
  found = Survey(era, stored)
  for gap in explain(found, hours(each(-1, 2, 5), 30)) {
    moments = world.moments().filter(moment => gap.period.first <= moment <= gap.period.last)
    for (name, size) in world.files() {
      // If no backup is usable, the gap only blames one chain from before it (NOTES.md).
      is_older = sound.backups.any(backup => {
        backup.file.name == name and backup.mark.time <= gap.period.first
      })

      if is_older and found.base(gap.period.first) is none { continue }

      var repaired = copy world
      repaired.put_back(name, size)
      if moments.any(moment => repaired.can_restore(moment)) { expect is_named(name, gap) }
    }
  }
}
