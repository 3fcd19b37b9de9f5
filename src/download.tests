import ./catalog { Entry }
import ./fixtures { checked }
import ./model { Change, Event, Return, World }
import ./wording

// Does what a plan's lines say with what's really in the files, and returns the changes it gets.
fn carry_out(lines: [Str], world: World) -> List<Change> {
  var changes = List<Change>()
  for text in lines {
    match text.words().list() {
      ["stop", "at", "position", number] => {
        position = number.to_int() else panic("{number} isn't a position")
        expect position < changes.size
        changes.truncate(position)
      }
      [_, _, name] => {
        if world.entry.log.first_where(each => each.file == name) is some(row) {
          expect row.start <= changes.size
        }

        changes.extend(world.contents[name][changes.size..])
      }
      else => panic("{text} isn't a step")
    }
  }

  changes
}

test "a plan is the smallest, and has just the changes that the database held at its moment" (
  events: List<Event>,
  returns: List<Return>,
) {
  var world = model.world(events, returns)

  // Few drawn databases can replay much of their log, so each is also tried in good health.
  if each(false, true) {
    first = Event { hours: 0, positions: 0, kind: :full, size: 1, fate: :stored }
    log = events.map(event => Event { ..event, positions: 2, kind: :next_segment })
    world = model.world([first] + each(copy events, log), returns)
    for (name, size) in world.files() { world.put_back(name, size) }
  }

  sound = checked(world.entry)
  stored = world.inventory()
  for moment in world.moments() {
    era = Era.at(sound, moment)
    smallest = plan.smallest(Survey(era, stored), moment)
    expect smallest?.files(era).sum(file => file.size) == world.fewest_bytes(moment)

    chosen = smallest else continue
    expect chosen.files(era).all(file => world.has(file.name, file.size))

    // A restore stops at its moment, though the last segment may go on.
    changes = carry_out(wording.plan("it", era, moment, chosen).lines()[1..], world)
    expect changes.filter(change => change.time <= moment) == world.held_at(moment)
  }
}

fn download_size(of: Entry, stored: Inventory, moment: Moment) -> Int? {
  era = Era.at(checked(of), moment)
  plan.smallest(Survey(era, stored), moment)?.files(era).sum(file => file.size)
}

test "a rewind and the files after it change no earlier moment's download" (
  events: List<Event>,
  returns: List<Return>,
) {
  world = model.world(events, returns)
  stored = world.inventory()
  for rewind in world.entry.rewinds {
    var earlier = copy world.entry
    earlier.full.retain(row => row.time <= rewind.time)
    earlier.incremental.retain(row => row.time <= rewind.time)
    earlier.log.retain(row => row.time <= rewind.time)
    earlier.rewinds.retain(row => row.time < rewind.time)
    for moment in world.moments().filter(each => each <= rewind.time) {
      expect download_size(world.entry, stored, moment) == download_size(earlier, stored, moment)
    }
  }
}
