// These tests run the real main against a fake storage server, on a simulated network and clock.
// Each begins on 2027-03-01 at 09:00 UTC.
import json
import time
import server/scenarios {
  Behavior, CommandResult, Peers, checkpoint, peer_address, run_command, set_peer_behavior,
  start_command, write_file,
}
import ./fixtures {
  december, eight_days, entry, full, hour, increment, long_log, orders, rewound_once, segment,
}
import ./model { Event, Return, World }
import ./scenes/commands {
  expect_plan, expect_refusal, expect_section, no_earlier, no_later, no_offers,
  plan_at_half_past_two, plan_by_log, plan_for, report_at_six, report_on_the_ninth,
}
import ./scenes/fake_storage {
  FakeStorage, call_count, leave_unlisted, lose, lose_but_keep_listed, lose_but_keep_listed_where,
  resize_behind_listing, show_in_listing, store, update_listing,
}
import ./timeline { Period }

with scenarios
with Peers = FakeStorage()

// ## Running the tool

pub fn catalog_of(entries: [Entry]) -> Text {
  json.object().raw_list("databases", entries.map(each => json.encode(each))).finish()
}

// Runs a scene that starts with these entries in catalog.json, and all their files in storage.
pub fn with_catalog(entries: [Entry], scene: fn()) {
  for each in entries {
    for row in each.full { store(row.file, row.size) }
    for row in each.incremental { store(row.file, row.size) }
    for row in each.log { store(row.file, row.size) }
  }

  source = catalog_of(entries)
  variables: [Str] = ["STORAGE_URL={peer_address("storage")}", "STORAGE_TOKEN=placeholder-token"]
  scenarios.run(
    main,
    autostart: false,
    settings: variables,
    files: [("catalog.json", source)],
    scene,
  )
}

// ## The report

test "files are looked up for every database that's checked, and for no other" {
  other = Entry { ..entry([full("o/f", 0, 0)], log: [segment("o/l", 1, 0, 5)]), name: "other" }
  rewound = Entry { ..entry([full("r/f", 1, 5)], log: [segment("r/l", 2, 0, 4)]), name: "back" }
  (option, names) = each(("", "f1 i1 o/f"), (" --confirm-log", "f1 i1 l1 l2 l3 o/f o/l"))
  with_catalog([eight_days(), other, rewound], () => {
    expect run_command("{report_on_the_ninth}{option}").exit_code == 1
    expect Peers.looked_up.sorted().join(" ") == names
  })
}

test "an empty catalog is refused, and storage is asked nothing" {
  with_catalog([], () => {
    expect run_command(each(report_on_the_ninth, plan_at_half_past_two)) == CommandResult {
      exit_code: 2,
      stderr: "restorable: catalog.json: the catalog has no databases\n",
    }

    expect Peers.tries.is_empty()
  })
}

test "a catalog that can't be read ends the run with 2" {
  with_catalog([], () => {
    expect run_command("report x")
      == CommandResult { exit_code: 2, stderr: "restorable: \"x\": no such file or folder\n" }

    write_file("cut.json", `{"databases": [`)
    run = run_command("report cut.json")
    expect run.exit_code == 2 and run.stderr.starts_with("restorable: cut.json: ")
  })
}

test "the storage server has to be named" {
  scenarios.run(main, autostart: false, () => {
    expect run_command("report x")
      == CommandResult { exit_code: 2, stderr: "restorable: STORAGE_URL isn't set\n" }
  })
}

test "the token isn't sent to another machine over plain http" {
  variables: [Str] = ["STORAGE_URL=http://storage.example", "STORAGE_TOKEN=placeholder-token"]
  scenarios.run(main, autostart: false, settings: variables, () => {
    write_file("c.json", `{"databases": [` + json.encode(orders()) + "]}")
    since = checkpoint()
    run = run_command("report c.json")
    expect run.exit_code == 2 and run.stdout == ""
    expect run.stderr.contains("a secret can only be sent to an https address or to this machine")
    expect since.outgoing_calls("GET").is_empty()
  })
}

test "a report that can't be written ends the run with 4" {
  with_catalog([orders()], () => {
    process = start_command(report_at_six)
    process.close_output()
    expect process.wait_for_exit(1m) == 4
  })
}

// ## The plan

test "a plan doesn't wait for hundreds of deleted files, one after another" {
  // Each of these would make a smaller plan than the next, and all beat the log.
  full_backups = List.filled_by(400, i => full("gone{i}", 6, 60, size: i))
  increments = List.filled_by(400, i => increment("gone{i}", "f", 6, 60, size: i))
  segments = List.filled_by(400, i => segment("gone{i}", 6, 0, 60, size: i))
  var rows = each(entry(full_backups), entry(incremental: increments), entry(log: segments))
  rows.full.push(full("f", 0, 0))
  rows.log.push(segment("l", 6, 0, 60, size: 500))
  with_catalog([rows], () => {
    lose_but_keep_listed_where(name => name.starts_with("gone"))
    set_peer_behavior("storage", Behavior { path: "/file?", response: :slow(1s) })
    started = Clock.now()
    run = run_command("plan catalog.json acme orders {hour(6)}")
    expect run.exit_code == 0 and run.stdout.ends_with(" bytes\n  full 1000 f\n  log 500 l\n")

    // Eight at a time, the lookups take 50 seconds.
    expect Clock.now() - started < 75s
  })
}

test "one deleted file doesn't make a plan look up all the others" {
  log = List.filled_by(100, i => segment("l{i}", 6, i, i + 1))
  backups = [full("old", 0, 0), full("gone", 6, 100, size: 1), full("f", 6, 100)]
  with_catalog([entry(backups, log: log)], () => {
    lose_but_keep_listed("gone")
    since = checkpoint()
    expect run_command("plan catalog.json acme orders {hour(6)}").stdout.ends_with(" 1000 f\n")
    expect since.outgoing_calls("GET /file?").size <= 4
  })
}

test "a plan doesn't look up a listed backup that it has no use for" {
  with_catalog([orders()], () => {
    expect run_command(plan_at_half_past_two) == CommandResult { stdout: plan_by_log }
    expect Peers.looked_up.sorted() == ["f0", "l1", "l2", "l3"]
  })
}

test "a plan asks only about its own database" {
  other = Entry { ..entry([full("zed/f", 0, 0)]), customer: "zed" }
  with_catalog([orders(), other], () => {
    since = checkpoint()
    expect run_command("plan catalog.json zed orders 2026-12-01T00:00:00Z").exit_code == 0
    expect since.outgoing_calls("GET").size == 1

    expect run_command("plan catalog.json zed orders 2026-12-01T01:00:00Z").exit_code == 1
    expect since.outgoing_calls("GET /files?prefix=zed%2Ff").size == 1
    expect since.outgoing_calls("GET").size == 3 and Peers.looked_up == ["zed/f", "zed/f"]
  })
}

test "a plan needs a sound database and a moment" {
  with_catalog([entry([full("f", 1, 5), full("g", 2, 4)])], () => {
    expect run_command("plan catalog.json acme x 2026-12-01T00:00:00Z")
      == CommandResult { exit_code: 2, stderr: "restorable: acme/x isn't in the catalog\n" }
    expect run_command("plan catalog.json acme orders yesterday").exit_code == 2

    run = run_command(plan_at_half_past_two)
    expect run.exit_code == 2 and run.stderr.contains("acme/orders: the log goes back")
  })
}

// ## The nearest moments

// Each of these backups restores its own moment, and no other.
fn hourly_backups() -> Entry { entry(List.filled_by(401, i => full("f{i}", i, i))) }

test "a refusal only looks up the files behind its offers" {
  with_catalog([hourly_backups()], () => {
    expect run_command("plan catalog.json acme orders {hour(200) + 30m}").exit_code == 1
    expect Peers.looked_up == ["f200", "f201"]
  })
}

test "a refusal doesn't wait for hundreds of deleted files, one after another" {
  with_catalog([hourly_backups()], () => {
    lose_but_keep_listed_where(name => name != "f0" and name != "f400")
    set_peer_behavior("storage", Behavior { path: "/file?", response: :slow(1s) })
    started = Clock.now()
    offered = """
      nearest earlier moment that can be restored: 2026-12-01T00:00:00Z
      nearest later moment that can be restored: 2026-12-17T16:00:00Z

      """
    expect run_command("plan catalog.json acme orders {hour(200)}").stdout.ends_with(offered)

    // Eight at a time, the lookups take 50 seconds.
    expect Clock.now() - started < 90s
  })
}

// ## A large fleet

// Names each file by a pattern such as "KIND/OWNER/FILE".
fn name_by(pattern: Str, owner: Str, kind: Str, file: Str) -> Text {
  pattern.replace("OWNER", owner).replace("KIND", kind).replace("FILE", file)
}

fn renamed(take rows: Entry, pattern: Str) -> Entry {
  for edit row in rows.full { row.file = name_by(pattern, "acme", "full", row.file) }
  for edit row in rows.log { row.file = name_by(pattern, "acme", "log", row.file) }
  for edit row in rows.incremental {
    row.file = name_by(pattern, "acme", "incremental", row.file)
    row.parent = name_by(pattern, "acme", "full", row.parent)
  }

  rows
}

test "a plan of four files doesn't read the fleet's listing" {
  for i in 0..400 { store("log/c{i / 10}/orders/{i % 10}", 10) }
  pattern = each("KIND/OWNER/orders/FILE", "OWNER-orders-FILE", "FILE")
  with_catalog([renamed(rewound_once(), pattern)], () => {
    expect plan_for(7).stdout.contains(" from 4 files, 930 bytes\n")
    expect call_count() <= 30
  })
}

// A name has the file's own part, and any of the others, in any order.
data Naming { file: u8, owner: u8?, kind: u8?, is_flat: Bool }

// Runs a scene in which acme has `count` hourly segments, and so does each of these neighbors.
fn with_fleet(naming: Naming, count: Int, neighbors: [Text], scene: fn(Str)) {
  parts: [(u8?, Str)] = [(naming.file, "FILE"), (naming.owner, "OWNER"), (naming.kind, "KIND")]
  pattern = parts
    .filter_map(((place, word)) => (try place, word))
    .sorted()
    .map(((_, word)) => word)
    .join(if naming.is_flat { "é" } else { "/" })
  for owner in neighbors {
    for i in 0..count { store(name_by(pattern, owner, "log", "l{i}") + owner, 10) }
  }

  log = List.filled_by(count, i => segment("l{i}", december(1) + i + 1, i, i + 1))
  rows = renamed(entry([full("f1", december(1), 0)], log: log), pattern)
  with_catalog([rows], () => scene(pattern))
}

const plan_at_three = "plan catalog.json acme orders 2026-12-01T03:00:00Z"

// Loses two segments that are far apart, and expects a refusal that names both.
fn expect_both_losses_named(pattern: Str, last: Int) {
  var causes = ""
  for i in [1, last] {
    name = name_by(pattern, "acme", "log", "l{i}")
    lose(name)
    causes += "  log positions [{i}, {i + 1}): {name} isn't in storage\n"
  }

  asked = timeline.format(hour(december(1) + last + 1))
  stdout = "acme/orders can't be restored to {asked}\n{causes}"
    + "nearest earlier moment that can be restored: 2026-12-01T01:00:00Z\n{no_later}"
  expect run_command("plan catalog.json acme orders {asked}")
    == CommandResult { exit_code: 1, stdout }
}

test "however files are named, a plan's calls don't grow with the fleet" (naming: Naming) {
  neighbors = List.filled_by(30, i => if i % 2 == 0 { "a{i}" } else { "z{i}" })
  with_fleet(naming, 20, neighbors, pattern => {
    expect run_command(plan_at_three).stdout.contains(" from 4 files, ") and call_count() == 4

    Peers.tries.clear()
    expect_both_losses_named(pattern, 19)
    expect call_count() <= 30
  })
}

test "however files are named, a refusal uses the listing where that saves calls" (naming: Naming) {
  Peers.page_size = 100
  with_fleet(naming, 300, ["a"], pattern => {
    expect_both_losses_named(pattern, 299)
    expect call_count() <= 30
  })
}

// ## A large plan that loses a file

test "a refusal doesn't look up the log after it finds that the only backup is lost" {
  Peers.page_size = 1000
  with_catalog([long_log(1008, 10m)], () => {
    lose_but_keep_listed("acme/orders/f1")
    expect_refusal(8, ["backup acme/orders/f1 isn't in storage"], no_offers)
    expect call_count() <= 20
  })
}

type Place = Int where 0 <= it <= 60

test "a refusal's lookups depend on where its plan breaks, and not on how long it is" (
  increments: Place,
  broken: Place,
  size: Place?,
) {
  var rows = entry([full("0", 0, 0)])
  for i in 1..=300 {
    if i <= increments {
      rows.incremental.push(increment("{i}", "{i - 1}", i, i))
    } else {
      rows.log.push(segment("{i}", i, i - 1, i, size: 100))
    }
  }

  Peers.page_size = 1000
  with_catalog([rows], () => {
    lose_but_keep_listed("{broken}")
    if size is some(wrong) { resize_behind_listing("{broken}", wrong) }
    earlier: Text = if broken == 0 {
      no_earlier
    } else {
      "nearest earlier moment that can be restored: {timeline.format(hour(broken - 1))}\n"
    }

    expect run_command("plan catalog.json acme orders {hour(each(300, 301))}").stdout
      .ends_with(earlier + no_later)
    expect Peers.looked_up.size <= 2 * broken + 20
  })
}

test "scattered losses that have copies don't make a plan look up the whole log" {
  var rows = long_log(2000, 10m)
  copies = List.filled_by(20, i => rows.log[i * 7])
  rows.log += copies.map(row => catalog.LogRow { ..row, file: "{row.file}-copy", size: 11 })
  Peers.page_size = 1000
  with_catalog([rows], () => {
    for row in copies { lose_but_keep_listed(row.file) }
    expect plan_for(2).stdout.contains(" from 145 files, 2,360 bytes\n")
    expect call_count() <= 2 * 145
  })
}

test "a loss near the moment is found without looking up all the log that leads to it" {
  var rows = long_log(1008, 10m)
  rows.full.push(full("f2", december(8), 1008, size: 99_999))
  for i in 1..=20 {
    parent = if i == 1 { "acme/orders/f1" } else { "i{i - 1}" }
    rows.incremental.push(increment("i{i}", parent, december(1) + 8 * i, 48 * i))
  }

  Peers.page_size = 1000
  with_catalog([rows], () => {
    for name in ["i1", "acme/orders/l1000"] { lose_but_keep_listed(name) }
    expect_plan(8, "1 file, 99,999 bytes", ["full 99999 f2"])
    expect call_count() <= 75
  })
}

// ## Files that databases share

// Drawn databases all use the same names, often for another kind or size of file.
test "a report makes no call twice, and says of each database what it would of it alone" (
  events: List<Event>,
  others: [List<Event>; 2],
  listings: List<Listing>,
  confirms_log: Bool,
) {
  world = model.world(events)
  entries: List<Entry> = [world.entry, Entry { ..world.entry, name: "twin" }]
    + List.filled_by(2, i => Entry { ..model.world(others[i]).entry, name: "other{i}" })
  command = "{report_at_six}{if confirms_log { " --confirm-log" } else { "" }}"
  with_world(world, listings, () => {
    write_file("catalog.json", catalog_of(entries))
    expect run_command(command).exit_code == 1 and Peers.tries.values().all(count => count == 1)

    // While the listing lags, one database's lookup may find a loss that another wouldn't alone.
    update_listing()
    together = run_command(command)
    for each in entries {
      write_file("catalog.json", catalog_of([each]))
      expect_section(together, 1, run_command(command).stdout.split_text("\n\n").list()[1])
    }
  })
}

// ## What's printed, against the model

// What the listing shows of a file. Only `as_cataloged` can make a missing file look stored.
type Listing = truly | not_at_all | too_small | as_cataloged

// Runs a scene in which storage has the world's files, and lists them as `listings` says.
fn with_world(world: World, listings: [Listing], scene: fn()) {
  with_catalog([world.entry], () => {
    for index, (name, size) in world.files() {
      lose(name)
      if world.sizes.get(name) is some(real) { store(name, real) }
      match listings.get(index) else :truly {
        :truly => {}
        :not_at_all => leave_unlisted(name)
        :too_small => if size > 0 { show_in_listing(name, size - 1) }
        :as_cataloged => show_in_listing(name, size)
      }
    }

    scene()
  })
}

fn read_moment(word: Str) -> Moment { time.parse(word) else panic("{word} isn't a moment") }

// Reads back the periods on the lines that begin with this word.
fn printed_periods(stdout: Str, word: Str) -> List<Period> {
  stdout.lines().filter_map(line => match line.words().list() {
    [kind, only, "only"] if kind == word => Period {
      first: read_moment(only),
      last: read_moment(only),
    }
    [kind, first, "to", last] if kind == word => Period {
      first: read_moment(first),
      last: read_moment(last),
    }
    else => none
  })
}

fn is_in(periods: [Period], moment: Moment) -> Bool {
  periods.any(period => period.first <= moment <= period.last)
}

test "the printed report agrees with the model" (events: List<Event>, listings: List<Listing>) {
  expect_report_of(model.world(events), listings)
}

test "the printed report agrees with the model across rewinds" (
  events: List<Event>,
  returns: List<Return>,
  listings: List<Listing>,
) {
  expect_report_of(model.world(events, returns), listings)
}

fn expect_report_of(take world: World, listings: [Listing]) {
  world.entry.created = hour(0)

  // A report believes a listing that shows a segment as it's cataloged (NOTES.md).
  var believed = copy world
  for index, (name, size) in world.files() {
    is_segment = world.entry.log.any(row => row.file == name)
    if is_segment and listings.get(index) == :as_cataloged { believed.sizes[name] = size }
  }

  with_world(world, listings, () => {
    end = hour(world.last_hour)
    run = run_command("report catalog.json --as-of {end} --archive-delay 0s")
    periods = printed_periods(run.stdout, "restorable")
    gaps = printed_periods(run.stdout, "gap")
    for moment in world.moments() {
      expect is_in(periods, moment) == believed.can_restore(moment)
      expect is_in(gaps, moment) == (hour(0) <= moment <= end and not believed.can_restore(moment))
    }

    expect run.stdout.contains("\n  nothing is restorable\n") == periods.is_empty()
    (exit_code, verdict, counts) = if gaps.is_empty() {
      (0, "promise kept", "1 kept, 0 broken")
    } else {
      (1, "PROMISE BROKEN", "0 kept, 1 broken")
    }

    expect run.exit_code == exit_code and run.stdout.contains("\nacme/orders: {verdict}\n")
    expect run.stdout.ends_with("\n1 database: {counts}, 0 not checked\n")

    for (name, size) in world.files() {
      is_empty = world.is_wrongly_empty(name, size)
      is_absent = not is_empty and not believed.sizes.has(name)
      expect run.stdout.contains(" {name} has 0 bytes in the catalog\n") == is_empty
      expect run.stdout.contains(" {name} isn't in storage\n") == is_absent
      expect run.stdout.contains(" {name} has ") == (not is_absent and not believed.has(name, size))
    }
  })
}

test "with --confirm-log, any listing gives the report that a true one does" (
  events: List<Event>,
  listings: List<Listing>,
) {
  var world = model.world(events)
  world.entry.created = hour(0)
  with_world(world, listings, () => {
    command = "report catalog.json --as-of {hour(world.last_hour)} --archive-delay 0s"
    confirmed = run_command("{command} --confirm-log")
    update_listing()
    expect confirmed == run_command(command)
  })
}

// A moment at, or just beside, one of a generated database's first hours.
data NearHour { hours: FewHours, nudge: model.Step }
type FewHours = Int where 0 <= it <= 5

fn NearHour.moment(self) -> Moment { hour(@hours) + 1us * (@nudge - 1) }

test "a created date never takes time with files off the week without a warning" (
  events: List<Event>,
  creation: NearHour,
  week_start: NearHour,
) {
  (created, first) = (creation.moment(), week_start.moment())
  var world = model.world(events)
  world.entry.created = created
  times = world.entry.full.map(row => row.time)
    + world.entry.incremental.map(row => row.time)
    + world.entry.log.map(row => row.time)
  with_world(world, [], () => {
    stdout = run_command("report catalog.json --as-of {timeline.format(first + 168h)}").stdout
    if times.min() is some(oldest) and oldest < created and first < created {
      warning = "  warning: promised only from {timeline.format(created)}, when it was created,"
        + " but it has a file from {timeline.format(oldest)}\n"
      expect stdout.count(warning) == 1
      (above, below) = stdout.cut_text(warning)
      expect not above.contains("warning:") and below?.contains("  gap ") == false
    } else {
      expect not stdout.contains("promised only")
    }
  })
}

test "what's said of a parent is true, whichever backups another database has instead" (
  events: List<Event>,
  choice: u8,
) {
  var world = model.world(events)
  var other = Entry { ..entry([full("unlisted", 0, 0)]), name: "other" }
  other.full += world.entry.full.split_off(choice % (world.entry.full.size + 1))
  true_causes = world.entry.incremental
    .filter(row => other.full.any(parent => parent.file == row.parent))
    .map(row => {
      "backup {row.parent}, the parent of {row.file}, isn't among this database's backups"
    })

  with_catalog([world.entry, other], () => {
    end = hour(world.last_hour)
    printed = run_command("report catalog.json --as-of {end} --archive-delay 0s").stdout
      + run_command("plan catalog.json acme orders {end}").stdout
    for line in printed.lines() {
      if line.contains("parent") { expect true_causes.has(line.trim()) }
    }
  })
}

test "the printed plan agrees with the model, whatever the listing shows" (
  events: List<Event>,
  listings: List<Listing>,
  choice: u8,
) {
  world = model.world(events)
  moments = world.moments()
  possible = moments.filter(moment => world.can_restore(moment))
  with_world(world, listings, () => {
    for moment in [moments[choice % moments.size], possible.last() else hour(0)] {
      run = run_command("plan catalog.json acme orders {moment}")
      lines = run.stdout.lines()
      if world.fewest_bytes(moment) is some(bytes) {
        names = lines[1..].map(line => Text(line.cut_last(' ').1 else ""))
        expect run.exit_code == 0 and world.restores(names, moment)
        for index, name in names { expect lines[index + 1] == file_line(world, name) }
        expect names.sum(name => world.sizes[name]) == bytes
        expect lines[0].ends_with(" from {names.size.with_noun("file")}, {bytes.with_noun("byte")}")
      } else {
        expect run.exit_code == 1 and lines[0].starts_with("acme/orders can't be restored to ")
        expect lines.size > 3
      }
    }
  })
}

fn file_line(world: World, name: Str) -> Text {
  kind = if world.entry.full.any(row => row.file == name) {
    "full"
  } else if world.entry.incremental.any(row => row.file == name) {
    "incremental"
  } else {
    "log"
  }

  expect world.files().has((name, world.sizes[name]))
  "  {kind} {world.sizes[name]} {name}"
}

test "the offered moments agree with the model, whatever the listing shows" (
  events: List<Event>,
  returns: List<Return>,
  listings: List<Listing>,
  choice: u8,
) {
  // Few drawn databases can restore much, so each is also tried with a full backup to begin with.
  first = Event { hours: 0, positions: 0, kind: :full, size: 1, fate: :stored }
  world = model.world(each(copy events, [first] + events), returns)
  refused = world.moments().filter(moment => not world.can_restore(moment))
  asked = refused[choice % refused.size]
  with_world(world, listings, () => {
    run = run_command("plan catalog.json acme orders {timeline.format(asked)}")
    lines = run.stdout.lines()
    expect run.exit_code == 1
    expect lines[0] == "acme/orders can't be restored to {timeline.format(asked)}"
    expect lines.size > 3 and lines[1..lines.size - 2].all(line => line.starts_with("  "))
    expect lines.last_items(2).join("\n") == world.offer_lines(asked).join("\n")
  })
}
