// Files that have 0 bytes, in the catalog or in storage.
import server/scenarios { Peers, run_command }
import /src/fixtures { december, entry, full, increment, rewound_once, segment }
import /src/main { with_catalog }
import ./commands {
  expect_plan, expect_refusal, expect_section, no_later, no_offers, offer, plan_at_half_past_two,
  report_at_six, report_on_the_ninth, rewound_on_the_sixth,
}
import ./fake_storage { FakeStorage, lose, store }

with scenarios
with Peers = FakeStorage()

test "an empty backup is never preferred to a real one" {
  var rows = rewound_once()
  rows.full.push(full("f2", december(7), 25, size: 0))
  with_catalog([rows], () => {
    expect_plan(8, "5 files, 940 bytes", [
      "full 900 f1",
      "log 10 l1",
      "log 10 l2",
      "stop at position 15",
      "log 10 m1",
      "log 10 m2",
    ])
    expected = """
      acme/orders: promise kept
        {rewound_on_the_sixth}
        restorable 2026-12-01T00:00:00Z to 2026-12-09T00:00:00Z
        warning: f2 has 0 bytes in the catalog
      """
    expect_section(run_command(report_on_the_ninth), 0, expected)
  })
}

test "if the only full backup's row says 0 bytes, nothing is restorable, whatever storage has" {
  var rows = rewound_once()
  rows.full[0].size = 0
  with_catalog([rows], () => {
    if each<Int?>(0, 900, none) is some(size) { store("f1", size) } else { lose("f1") }
    cause = "backup f1 has 0 bytes in the catalog"
    expected = """
      acme/orders: PROMISE BROKEN
        {rewound_on_the_sixth}
        nothing is restorable
        gap 2026-12-02T00:00:00Z to 2026-12-08T23:55:00Z
          {cause}
      """
    expect_section(run_command(report_on_the_ninth), 1, expected)
    expect_section(run_command("{report_on_the_ninth} --confirm-log"), 1, expected)
    expect_refusal(4, [cause], no_offers)
  })
}

test "the log stands in for an empty increment" {
  var rows = rewound_once()
  rows.incremental[0].size = 0
  with_catalog([rows], () => {
    expect_plan(5, "3 files, 920 bytes", ["full 900 f1", "log 10 l1", "log 10 l2"])
  })
}

test "an increment that's built on an empty one is unusable, and the empty one is blamed" {
  var rows = rewound_once()
  rows.incremental[0].size = 0
  rows.incremental.push(increment("i2", "i1", december(6), 30, size: 5))
  with_catalog([rows], () => {
    expect_plan(6, "4 files, 930 bytes", ["full 900 f1", "log 10 l1", "log 10 l2", "log 10 l3"])

    lose("l3")
    expect_refusal(
      6,
      ["backup i1 has 0 bytes in the catalog", "log positions [20, 30): l3 isn't in storage"],
      offer("earlier", 5)
        + "nearest later moment that can be restored: 2026-12-06T00:00:00.000001Z, across a rewind\n",
    )
  })
}

test "an empty segment has no changes to give, whole or cut" {
  var rows = rewound_once()
  rows.log[1].size = 0
  with_catalog([rows], () => {
    whole = "log positions [10, 20): l2 has 0 bytes in the catalog"
    expect_refusal(4, [whole], offer("earlier", 3) + offer("later", 5))

    cut = "log positions [10, 15): l2 has 0 bytes in the catalog"
    expect_refusal(7, [cut], offer("earlier", 6, is_across: true) + no_later)
  })
}

test "an idle segment may be empty, and is then judged by what storage has" {
  var rows = rewound_once()
  rows.log.push(segment("m3", december(10), 40, 40, size: 0))
  with_catalog([rows], () => {
    command = "report catalog.json --as-of 2026-12-10T00:00:00Z"
    kept = """
      acme/orders: promise kept
        {rewound_on_the_sixth}
        restorable 2026-12-01T00:00:00Z to 2026-12-10T00:00:00Z
      """
    expect_section(run_command(command), 0, kept)

    lose("m3")
    expect_section(run_command(command), 0, "{kept}\n  warning: m3 isn't in storage")
  })
}

test "a file that's empty only in storage, or an idle segment that isn't, has the wrong size" {
  (name, size, warning) = each(
    ("i1", 0, "i1 has 0 bytes in storage, and should have 5"),
    ("m3", 3, "m3 has 3 bytes in storage, and should have 0"),
  )
  var rows = rewound_once()
  if name == "m3" { rows.log.push(segment("m3", december(10), 40, 40, size: 0)) }
  with_catalog([rows], () => {
    store(name, size)
    run = run_command(report_on_the_ninth)
    expect run.exit_code == 0
    expect run.stdout.lines().filter_map(line => line.strip_prefix("  warning: ")) == [warning]
  })
}

test "empty segments that the listing shows cost no lookups" {
  log = List.filled_by(100, i => segment("l{i}", 6, i, i + 1, size: 0))
  with_catalog([entry([full("f", 0, 0)], log: log)], () => {
    expect run_command(each(report_at_six, plan_at_half_past_two)).exit_code == 1
    expect Peers.looked_up == ["f"]
  })
}
