// The calls that a plan makes when its database's files are among many others.
import server/scenarios { CommandResult, Peers, run_command }
import /src/catalog { Entry }
import /src/fixtures { december, entry, full, hour, rewound_once, segment }
import /src/main { with_catalog }
import /src/timeline
import ./commands { no_later, plan_for }
import ./fake_storage { FakeStorage, call_count, lose, store }

with scenarios
with Peers = FakeStorage()

// Names each file by a pattern such as "KIND/OWNER/FILE".
fn name_by(pattern: Str, owner: Str, kind: Str, file: Str) -> Text {
  pattern.replace("OWNER", owner).replace("KIND", kind).replace("FILE", file)
}

fn renamed(take rows: Entry, pattern: Str) -> Entry {
  for edit row in rows.full { row.file = name_by(pattern, "acme", "full", row.file) }
  for edit row in rows.log { row.file = name_by(pattern, "acme", "log", row.file) }
  for edit row in rows.incremental {
    row.file = name_by(pattern, "acme", "incremental", row.file)
    row.parent = name_by(pattern, "acme", "full", row.parent)
  }

  rows
}

// A name has the file's own part, and any of the others, in any order.
data Naming { file: u8, owner: u8?, kind: u8?, is_flat: Bool }

// Runs a scene in which acme has `count` hourly segments, and so does each of these neighbors.
fn with_fleet(naming: Naming, count: Int, neighbors: [Text], scene: fn(Str)) {
  parts: [(u8?, Str)] = [(naming.file, "FILE"), (naming.owner, "OWNER"), (naming.kind, "KIND")]
  pattern = parts
    .filter_map(((place, word)) => (try place, word))
    .sorted()
    .map(((_, word)) => word)
    .join(if naming.is_flat { "é" } else { "/" })
  for owner in neighbors {
    for i in 0..count { store(name_by(pattern, owner, "log", "l{i}") + owner, 10) }
  }

  log = List.filled_by(count, i => segment("l{i}", december(1) + i + 1, i, i + 1))
  rows = renamed(entry([full("f1", december(1), 0)], log: log), pattern)
  with_catalog([rows], () => scene(pattern))
}

const plan_at_three = "plan catalog.json acme orders 2026-12-01T03:00:00Z"

// Loses two segments that are far apart, and expects a refusal that names both.
fn expect_both_losses_named(pattern: Str, last: Int) {
  var causes = ""
  for i in [1, last] {
    name = name_by(pattern, "acme", "log", "l{i}")
    lose(name)
    causes += "  log positions [{i}, {i + 1}): {name} isn't in storage\n"
  }

  asked = timeline.format(hour(december(1) + last + 1))
  stdout = "acme/orders can't be restored to {asked}\n{causes}"
    + "nearest earlier moment that can be restored: 2026-12-01T01:00:00Z\n{no_later}"
  expect run_command("plan catalog.json acme orders {asked}")
    == CommandResult { exit_code: 1, stdout }
}

test "a plan of four files doesn't read the fleet's listing" {
  for i in 0..400 { store("log/c{i / 10}/orders/{i % 10}", 10) }
  pattern = each("KIND/OWNER/orders/FILE", "OWNER-orders-FILE", "FILE")
  with_catalog([renamed(rewound_once(), pattern)], () => {
    expect plan_for(7).stdout.contains(" from 4 files, 930 bytes\n")
    expect call_count() <= 30
  })
}

test "however files are named, a plan's calls don't grow with the fleet" (naming: Naming) {
  neighbors = List.filled_by(30, i => if i % 2 == 0 { "a{i}" } else { "z{i}" })
  with_fleet(naming, 20, neighbors, pattern => {
    expect run_command(plan_at_three).stdout.contains(" from 4 files, ") and call_count() == 4

    Peers.tries.clear()
    expect_both_losses_named(pattern, 19)
    expect call_count() <= 30
  })
}

test "however files are named, a refusal uses the listing where that saves calls" (naming: Naming) {
  Peers.page_size = 100
  with_fleet(naming, 300, ["a"], pattern => {
    expect_both_losses_named(pattern, 299)
    expect call_count() <= 30
  })
}
