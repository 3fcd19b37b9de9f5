// What's printed for generated databases, mostly compared with the slow model.
import time
import server/scenarios { Peers, run_command, write_file }
import /src/catalog { Entry }
import /src/fixtures { entry, full, hour }
import /src/main { catalog_of, with_catalog }
import /src/model { Event, Return, World }
import /src/timeline { Period }
import ./commands { expect_section, report_at_six }
import ./fake_storage { FakeStorage, leave_unlisted, lose, show_in_listing, store, update_listing }

with scenarios
with Peers = FakeStorage()

// What the listing shows of a file. Only `as_cataloged` can make a missing file look stored.
type Listing = truly | not_at_all | too_small | as_cataloged

// Runs a scene in which storage has the world's files, and lists them as `listings` says.
fn with_world(world: World, listings: [Listing], scene: fn()) {
  with_catalog([world.entry], () => {
    for index, (name, size) in world.files() {
      lose(name)
      if world.sizes.get(name) is some(real) { store(name, real) }
      match listings.get(index) else :truly {
        :truly => {}
        :not_at_all => leave_unlisted(name)
        :too_small => if size > 0 { show_in_listing(name, size - 1) }
        :as_cataloged => show_in_listing(name, size)
      }
    }

    scene()
  })
}

// ## Reports

fn read_moment(word: Str) -> Moment { time.parse(word) else panic("{word} isn't a moment") }

// Reads back the periods on the lines that begin with this word.
fn printed_periods(stdout: Str, word: Str) -> List<Period> {
  stdout.lines().filter_map(line => match line.words().list() {
    [kind, only, "only"] if kind == word => Period {
      first: read_moment(only),
      last: read_moment(only),
    }
    [kind, first, "to", last] if kind == word => Period {
      first: read_moment(first),
      last: read_moment(last),
    }
    else => none
  })
}

fn is_in(periods: [Period], moment: Moment) -> Bool {
  periods.any(period => period.first <= moment <= period.last)
}

fn expect_report_of(take world: World, listings: [Listing]) {
  world.entry.created = hour(0)

  // A report believes a listing that shows a segment as it's cataloged (NOTES.md).
  var believed = copy world
  for index, (name, size) in world.files() {
    is_segment = world.entry.log.any(row => row.file == name)
    if is_segment and listings.get(index) == :as_cataloged { believed.sizes[name] = size }
  }

  with_world(world, listings, () => {
    end = hour(world.last_hour)
    run = run_command("report catalog.json --as-of {end} --archive-delay 0s")
    periods = printed_periods(run.stdout, "restorable")
    gaps = printed_periods(run.stdout, "gap")
    for moment in world.moments() {
      expect is_in(periods, moment) == believed.can_restore(moment)
      expect is_in(gaps, moment) == (hour(0) <= moment <= end and not believed.can_restore(moment))
    }

    expect run.stdout.contains("\n  nothing is restorable\n") == periods.is_empty()
    (exit_code, verdict, counts) = if gaps.is_empty() {
      (0, "promise kept", "1 kept, 0 broken")
    } else {
      (1, "PROMISE BROKEN", "0 kept, 1 broken")
    }

    expect run.exit_code == exit_code and run.stdout.contains("\nacme/orders: {verdict}\n")
    expect run.stdout.ends_with("\n1 database: {counts}, 0 not checked\n")

    for (name, size) in world.files() {
      is_empty = world.is_wrongly_empty(name, size)
      is_absent = not is_empty and not believed.sizes.has(name)
      expect run.stdout.contains(" {name} has 0 bytes in the catalog\n") == is_empty
      expect run.stdout.contains(" {name} isn't in storage\n") == is_absent
      expect run.stdout.contains(" {name} has ") == (not is_absent and not believed.has(name, size))
    }
  })
}

test "the printed report agrees with the model" (events: List<Event>, listings: List<Listing>) {
  expect_report_of(model.world(events), listings)
}

test "the printed report agrees with the model across rewinds" (
  events: List<Event>,
  returns: List<Return>,
  listings: List<Listing>,
) {
  expect_report_of(model.world(events, returns), listings)
}

test "with --confirm-log, any listing gives the report that a true one does" (
  events: List<Event>,
  listings: List<Listing>,
) {
  var world = model.world(events)
  world.entry.created = hour(0)
  with_world(world, listings, () => {
    command = "report catalog.json --as-of {hour(world.last_hour)} --archive-delay 0s"
    confirmed = run_command("{command} --confirm-log")
    update_listing()
    expect confirmed == run_command(command)
  })
}

// A moment at, or just beside, one of a generated database's first hours.
data NearHour { hours: FewHours, nudge: model.Step }

type FewHours = Int where 0 <= it <= 5

fn NearHour.moment(self) -> Moment { hour(@hours) + 1us * (@nudge - 1) }

test "a created date never takes time with files off the week without a warning" (
  events: List<Event>,
  creation: NearHour,
  week_start: NearHour,
) {
  (created, first) = (creation.moment(), week_start.moment())
  var world = model.world(events)
  world.entry.created = created
  times = world.entry.full.map(row => row.time)
    + world.entry.incremental.map(row => row.time)
    + world.entry.log.map(row => row.time)
  with_world(world, [], () => {
    stdout = run_command("report catalog.json --as-of {timeline.format(first + 168h)}").stdout
    if times.min() is some(oldest) and oldest < created and first < created {
      warning = "  warning: promised only from {timeline.format(created)}, when it was created,"
        + " but it has a file from {timeline.format(oldest)}\n"
      expect stdout.count(warning) == 1
      (above, below) = stdout.cut_text(warning)
      expect not above.contains("warning:") and below?.contains("  gap ") == false
    } else {
      expect not stdout.contains("promised only")
    }
  })
}

// ## Several databases

test "what's said of a parent is true, whichever backups another database has instead" (
  events: List<Event>,
  choice: u8,
) {
  var world = model.world(events)
  var other = Entry { ..entry([full("unlisted", 0, 0)]), name: "other" }
  other.full += world.entry.full.split_off(choice % (world.entry.full.size + 1))
  true_causes = world.entry.incremental
    .filter(row => other.full.any(parent => parent.file == row.parent))
    .map(row => {
      "backup {row.parent}, the parent of {row.file}, isn't among this database's backups"
    })

  with_catalog([world.entry, other], () => {
    end = hour(world.last_hour)
    printed = run_command("report catalog.json --as-of {end} --archive-delay 0s").stdout
      + run_command("plan catalog.json acme orders {end}").stdout
    for line in printed.lines() {
      if line.contains("parent") { expect true_causes.has(line.trim()) }
    }
  })
}

// Drawn databases all use the same names, often for another kind or size of file.
test "a report makes no call twice, and says of each database what it would of it alone" (
  events: List<Event>,
  others: [List<Event>; 2],
  listings: List<Listing>,
  confirms_log: Bool,
) {
  world = model.world(events)
  entries: List<Entry> = [world.entry, Entry { ..world.entry, name: "twin" }]
    + List.filled_by(2, i => Entry { ..model.world(others[i]).entry, name: "other{i}" })
  command = "{report_at_six}{if confirms_log { " --confirm-log" } else { "" }}"
  with_world(world, listings, () => {
    write_file("catalog.json", catalog_of(entries))
    expect run_command(command).exit_code == 1 and Peers.tries.values().all(count => count == 1)

    // While the listing lags, one database's lookup may find a loss that another wouldn't alone.
    update_listing()
    together = run_command(command)
    for each in entries {
      write_file("catalog.json", catalog_of([each]))
      expect_section(together, 1, run_command(command).stdout.split_text("\n\n").list()[1])
    }
  })
}

// ## Plans and refusals

fn file_line(world: World, name: Str) -> Text {
  kind = if world.entry.full.any(row => row.file == name) {
    "full"
  } else if world.entry.incremental.any(row => row.file == name) {
    "incremental"
  } else {
    "log"
  }

  expect world.files().has((name, world.sizes[name]))
  "  {kind} {world.sizes[name]} {name}"
}

test "the printed plan agrees with the model, whatever the listing shows" (
  events: List<Event>,
  listings: List<Listing>,
  choice: u8,
) {
  world = model.world(events)
  moments = world.moments()
  possible = moments.filter(moment => world.can_restore(moment))
  with_world(world, listings, () => {
    for moment in [moments[choice % moments.size], possible.last() else hour(0)] {
      run = run_command("plan catalog.json acme orders {moment}")
      lines = run.stdout.lines()
      if world.fewest_bytes(moment) is some(bytes) {
        names = lines[1..].map(line => Text(line.cut_last(' ').1 else ""))
        expect run.exit_code == 0 and world.restores(names, moment)
        for index, name in names { expect lines[index + 1] == file_line(world, name) }
        expect names.sum(name => world.sizes[name]) == bytes
        expect lines[0].ends_with(" from {names.size.with_noun("file")}, {bytes.with_noun("byte")}")
      } else {
        expect run.exit_code == 1 and lines[0].starts_with("acme/orders can't be restored to ")
        expect lines.size > 3
      }
    }
  })
}

test "the offered moments agree with the model, whatever the listing shows" (
  events: List<Event>,
  returns: List<Return>,
  listings: List<Listing>,
  choice: u8,
) {
  // Few drawn databases can restore much, so each is also tried with a full backup to begin with.
  first = Event { hours: 0, positions: 0, kind: :full, size: 1, fate: :stored }
  world = model.world(each(copy events, [first] + events), returns)
  refused = world.moments().filter(moment => not world.can_restore(moment))
  asked = refused[choice % refused.size]
  with_world(world, listings, () => {
    run = run_command("plan catalog.json acme orders {timeline.format(asked)}")
    lines = run.stdout.lines()
    expect run.exit_code == 1
    expect lines[0] == "acme/orders can't be restored to {timeline.format(asked)}"
    expect lines.size > 3 and lines[1..lines.size - 2].all(line => line.starts_with("  "))
    expect lines.last_items(2).join("\n") == world.offer_lines(asked).join("\n")
  })
}
