// Which calls a run makes, and how many.
import server/scenarios {
  Behavior, CommandResult, Peers, checkpoint, run_command, set_peer_behavior,
}
import /src/catalog { Entry }
import /src/fixtures {
  december, eight_days, entry, full, hour, increment, long_log, orders, segment,
}
import /src/main { with_catalog }
import /src/timeline
import ./commands {
  expect_plan, expect_refusal, no_earlier, no_later, no_offers, plan_at_half_past_two, plan_by_log,
  plan_for, report_on_the_ninth,
}
import ./fake_storage {
  FakeStorage, call_count, lose_but_keep_listed, lose_but_keep_listed_where, resize_behind_listing,
}

with scenarios
with Peers = FakeStorage()

// Each of these backups restores its own moment, and no other.
fn hourly_backups() -> Entry { entry(List.filled_by(401, i => full("f{i}", i, i))) }

// ## What's asked about

test "files are looked up for every database that's checked, and for no other" {
  other = Entry { ..entry([full("o/f", 0, 0)], log: [segment("o/l", 1, 0, 5)]), name: "other" }
  rewound = Entry { ..entry([full("r/f", 1, 5)], log: [segment("r/l", 2, 0, 4)]), name: "back" }
  (option, names) = each(("", "f1 i1 o/f"), (" --confirm-log", "f1 i1 l1 l2 l3 o/f o/l"))
  with_catalog([eight_days(), other, rewound], () => {
    expect run_command("{report_on_the_ninth}{option}").exit_code == 1
    expect Peers.looked_up.sorted().join(" ") == names
  })
}

test "a plan doesn't look up a listed backup that it has no use for" {
  with_catalog([orders()], () => {
    expect run_command(plan_at_half_past_two) == CommandResult { stdout: plan_by_log }
    expect Peers.looked_up.sorted() == ["f0", "l1", "l2", "l3"]
  })
}

test "a plan of 128 files doesn't read the listing, and one of 129 does" {
  (time, files, bytes, pages) = each(("02:07", 128, "2,170", 0), ("02:08", 129, "2,180", 1))
  Peers.page_size = 1000
  with_catalog([long_log(200, 1m)], () => {
    since = checkpoint()
    run = run_command("plan catalog.json acme orders 2026-12-01T{time}:00Z")
    expect run.exit_code == 0 and run.stdout.contains(" from {files} files, {bytes} bytes\n")
    expect since.outgoing_calls("GET /file?").size == files
    expect since.outgoing_calls("GET /files?").size == pages
  })
}

test "a plan asks only about its own database" {
  other = Entry { ..entry([full("zed/f", 0, 0)]), customer: "zed" }
  with_catalog([orders(), other], () => {
    since = checkpoint()
    expect run_command("plan catalog.json zed orders 2026-12-01T00:00:00Z").exit_code == 0
    expect since.outgoing_calls("GET").size == 1

    expect run_command("plan catalog.json zed orders 2026-12-01T01:00:00Z").exit_code == 1
    expect since.outgoing_calls("GET /files?prefix=zed%2Ff").size == 1
    expect since.outgoing_calls("GET").size == 3 and Peers.looked_up == ["zed/f", "zed/f"]
  })
}

test "a refusal only looks up the files behind its offers" {
  with_catalog([hourly_backups()], () => {
    expect run_command("plan catalog.json acme orders {hour(200) + 30m}").exit_code == 1
    expect Peers.looked_up == ["f200", "f201"]
  })
}

// ## A plan that loses a file

test "one deleted file doesn't make a plan look up all the others" {
  log = List.filled_by(100, i => segment("l{i}", 6, i, i + 1))
  backups = [full("old", 0, 0), full("gone", 6, 100, size: 1), full("f", 6, 100)]
  with_catalog([entry(backups, log: log)], () => {
    lose_but_keep_listed("gone")
    since = checkpoint()
    expect run_command("plan catalog.json acme orders {hour(6)}").stdout.ends_with(" 1000 f\n")
    expect since.outgoing_calls("GET /file?").size <= 4
  })
}

test "a plan doesn't wait for hundreds of deleted files, one after another" {
  // Each of these would make a smaller plan than the next, and all beat the log.
  full_backups = List.filled_by(400, i => full("gone{i}", 6, 60, size: i))
  increments = List.filled_by(400, i => increment("gone{i}", "f", 6, 60, size: i))
  segments = List.filled_by(400, i => segment("gone{i}", 6, 0, 60, size: i))
  var rows = each(entry(full_backups), entry(incremental: increments), entry(log: segments))
  rows.full.push(full("f", 0, 0))
  rows.log.push(segment("l", 6, 0, 60, size: 500))
  with_catalog([rows], () => {
    lose_but_keep_listed_where(name => name.starts_with("gone"))
    set_peer_behavior("storage", Behavior { path: "/file?", response: :slow(1s) })
    started = Clock.now()
    run = run_command("plan catalog.json acme orders {hour(6)}")
    expect run.exit_code == 0 and run.stdout.ends_with(" bytes\n  full 1000 f\n  log 500 l\n")

    // Eight at a time, the lookups take 50 seconds.
    expect Clock.now() - started < 75s
  })
}

test "scattered losses that have copies don't make a plan look up the whole log" {
  var rows = long_log(2000, 10m)
  copies = List.filled_by(20, i => rows.log[i * 7])
  rows.log += copies.map(row => catalog.LogRow { ..row, file: "{row.file}-copy", size: 11 })
  Peers.page_size = 1000
  with_catalog([rows], () => {
    for row in copies { lose_but_keep_listed(row.file) }
    expect plan_for(2).stdout.contains(" from 145 files, 2,360 bytes\n")
    expect call_count() <= 2 * 145
  })
}

test "a loss near the moment is found without looking up all the log that leads to it" {
  var rows = long_log(1008, 10m)
  rows.full.push(full("f2", december(8), 1008, size: 99_999))
  for i in 1..=20 {
    parent = if i == 1 { "acme/orders/f1" } else { "i{i - 1}" }
    rows.incremental.push(increment("i{i}", parent, december(1) + 8 * i, 48 * i))
  }

  Peers.page_size = 1000
  with_catalog([rows], () => {
    for name in ["i1", "acme/orders/l1000"] { lose_but_keep_listed(name) }
    expect_plan(8, "1 file, 99,999 bytes", ["full 99999 f2"])
    expect call_count() <= 75
  })
}

// ## A refusal that finds files gone

test "a refusal doesn't wait for hundreds of deleted files, one after another" {
  with_catalog([hourly_backups()], () => {
    lose_but_keep_listed_where(name => name != "f0" and name != "f400")
    set_peer_behavior("storage", Behavior { path: "/file?", response: :slow(1s) })
    started = Clock.now()
    offered = """
      nearest earlier moment that can be restored: 2026-12-01T00:00:00Z
      nearest later moment that can be restored: 2026-12-17T16:00:00Z

      """
    expect run_command("plan catalog.json acme orders {hour(200)}").stdout.ends_with(offered)

    // Eight at a time, the lookups take 50 seconds.
    expect Clock.now() - started < 90s
  })
}

test "a refusal doesn't look up the log after it finds that the only backup is lost" {
  Peers.page_size = 1000
  with_catalog([long_log(1008, 10m)], () => {
    lose_but_keep_listed("acme/orders/f1")
    expect_refusal(8, ["backup acme/orders/f1 isn't in storage"], no_offers)
    expect call_count() <= 20
  })
}

type Place = Int where 0 <= it <= 60

test "a refusal's lookups depend on where its plan breaks, and not on how long it is" (
  increments: Place,
  broken: Place,
  size: Place?,
) {
  var rows = entry([full("0", 0, 0)])
  for i in 1..=300 {
    if i <= increments {
      rows.incremental.push(increment("{i}", "{i - 1}", i, i))
    } else {
      rows.log.push(segment("{i}", i, i - 1, i, size: 100))
    }
  }

  Peers.page_size = 1000
  with_catalog([rows], () => {
    lose_but_keep_listed("{broken}")
    if size is some(wrong) { resize_behind_listing("{broken}", wrong) }
    earlier: Text = if broken == 0 {
      no_earlier
    } else {
      "nearest earlier moment that can be restored: {timeline.format(hour(broken - 1))}\n"
    }

    expect run_command("plan catalog.json acme orders {hour(each(300, 301))}").stdout
      .ends_with(earlier + no_later)
    expect Peers.looked_up.size <= 2 * broken + 20
  })
}
