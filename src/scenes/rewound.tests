// Databases that have been rewound.
import json
import server/scenarios { Peers, run_command, write_file }
import /src/catalog { Entry }
import /src/fixtures { december, hour, increment, rewind, rewound_once, segment }
import /src/main { with_catalog }
import ./commands {
  expect_plan, expect_refusal, expect_section, l2_is_gone, m1_is_gone, no_later, no_offers, offer,
  plan_for, report_on_the_ninth, rewound_on_the_sixth,
}
import ./fake_storage { FakeStorage, lose, lose_but_keep_listed }

with scenarios
with Peers = FakeStorage()

// On 7 December the customer takes the rewind of the 6th back.
fn rewound_twice() -> Entry {
  var rows = rewound_once()
  rows.rewinds.insert(0, rewind(december(7), december(6), 30))
  rows.log[4] = segment("n1", december(9), 30, 35)
  rows
}

fn rewound_with_increment(parent: Str) -> Entry {
  var rows = rewound_once()
  rows.incremental.push(increment("i2", parent, december(7), 25, size: 5))
  rows
}

const i1_is_undone = "backup i1, the parent of i2, was undone by a rewind"

fn expect_plan_with_cut() {
  lines: [Str] = ["full 900 f1", "log 10 l1", "log 10 l2", "stop at position 15", "log 10 m1"]
  expect_plan(7, "4 files, 930 bytes", lines)
}

// ## Flaws

test "a database with a flawed rewind isn't checked, and has no plans" {
  sound = rewind(december(6), december(4), 15)
  var rows = rewound_once()
  rows.rewinds = each(
    [rewind(december(6), december(4), 25)],
    [rewind(december(6), december(4), 5)],
    [rewind(december(6), december(7), 15)],
    [sound, sound],
  )
  with_catalog([rows], () => {
    run = run_command(report_on_the_ninth)
    lines = run.stdout.lines()
    expect run.exit_code == 1 and lines[2] == "acme/orders: NOT CHECKED"
    expect lines[3].contains("2026-12-06T00:00:00Z") and lines[4] == ""
    for plan in [plan_for(2), plan_for(7)] { expect plan.exit_code == 2 and plan.stdout == "" }
  })
}

test "a rewind that isn't listed makes the log go backward" {
  with_catalog([Entry { ..rewound_once(), rewinds: [] }], () => {
    expected = """
      acme/orders: NOT CHECKED
        in the catalog, the log goes back from position 30 at 2026-12-06T00:00:00Z to position 25 at 2026-12-07T00:00:00Z
      """
    expect_section(run_command(report_on_the_ninth), 1, expected)
  })
}

test "a rewind with no position refuses the whole catalog" {
  rows = json.encode(rewound_once()).replace(`,"position":15`, "")
  with_catalog([], () => {
    write_file("catalog.json", `{"databases": [` + rows + "]}")
    for run in [run_command(report_on_the_ninth), plan_for(2)] {
      expect run.exit_code == 2 and run.stdout == "" and run.stderr.contains("rewinds[0]")
    }
  })
}

// ## Plans and refusals

test "a plan after a rewind stops the old log there, and one for an undone moment doesn't" {
  with_catalog([rewound_once()], () => {
    expect_plan(6, "3 files, 915 bytes", ["full 900 f1", "incremental 5 i1", "log 10 l3"])
    expect_plan_with_cut()
  })
}

test "a moment in another time zone falls on the side of a rewind that it does in UTC" {
  (asked, answer) = each(
    ("2026-12-06T01:00:00+01:00", "2026-12-06T00:00:00Z from 3 files, 915 bytes"),
    ("2026-12-05T23:30:00-01:00", "2026-12-06T00:30:00Z from 4 files, 930 bytes"),
  )
  with_catalog([rewound_once()], () => {
    run = run_command("plan catalog.json acme orders {asked}")
    expect run.exit_code == 0 and run.stdout.lines()[0] == "acme/orders can be restored to {answer}"
  })
}

test "a segment that ends just at the rewind's position isn't cut" {
  var rows = rewound_once()
  rows.log.push(segment("exact", december(4), 10, 15, size: 9))
  with_catalog([rows], () => {
    expect_plan(7, "4 files, 929 bytes", ["full 900 f1", "log 10 l1", "log 9 exact", "log 10 m1"])
  })
}

test "undone log never stands in for the new log in a plan" {
  with_catalog([rewound_once()], () => {
    lose_but_keep_listed("m1")
    if each(true, false) { lose("m1") }
    expect_refusal(7, [m1_is_gone], offer("earlier", 6, is_across: true) + no_later)
  })
}

test "a segment that starts before its rewind holds that log, but not for earlier eras" {
  var rows = rewound_once()
  rows.log[3] = segment("m1", december(7), 10, 25)
  with_catalog([rows], () => {
    lose("l2")
    expect_plan(7, "3 files, 920 bytes", ["full 900 f1", "log 10 l1", "log 10 m1"])
    expect_refusal(4, [l2_is_gone], offer("earlier", 3) + offer("later", 5))
  })
}

test "a plan follows a rewind to a moment that had been undone" {
  with_catalog([rewound_twice()], () => {
    lines: [Str] = ["full 900 f1", "incremental 5 i1", "log 10 l3", "log 10 n1"]
    expect_plan(8, "4 files, 925 bytes", lines)
    expect_plan_with_cut()
  })
}

test "a plan can use an increment whose parent is inherited" {
  with_catalog([rewound_with_increment("f1")], () => {
    lose("m1")
    expect_plan(8, "3 files, 915 bytes", ["full 900 f1", "incremental 5 i2", "log 10 m2"])
  })
}

test "a plan can't use an increment whose parent was undone" {
  with_catalog([rewound_with_increment("i1")], () => {
    expect_plan_with_cut()
    lose("m1")
    expect_refusal(8, [i1_is_undone, m1_is_gone], offer("earlier", 6, is_across: true) + no_later)
  })
}

test "an undone parent doesn't hide the lost backup that would restore a moment" {
  var rows = rewound_with_increment("i1")
  if each(true, false) {
    rows.incremental.push(increment("i3", "i2", december(8), 30))
  }

  with_catalog([rows], () => {
    lose("f1")
    expect_refusal(8, ["backup f1 isn't in storage", i1_is_undone], no_offers)
  })
}

test "if an era's only backup has an undone parent, that's the cause" {
  var rows = rewound_with_increment("i1")
  rows.full.clear()
  with_catalog([rows], () => expect_refusal(8, [i1_is_undone], no_offers))
}

test "in an era with no files, the catalog ends at its rewind" {
  var rows = rewound_once()
  rows.log.truncate(3)
  catalog_ends = "log from position 15 on: the catalog ends at 2026-12-06T00:00:00Z"
  rows.rewinds.push(rewind(december(8), december(3), 10))
  until = "{catalog_ends}, until the rewind at 2026-12-08T00:00:00Z"
  offered = offer("earlier", 6, is_across: true) + no_later
  with_catalog([rows], () => {
    expect_refusal(7, [until], offered)

    lose("l2")
    expect_refusal(7, ["log positions [10, 15): l2 isn't in storage", until], offered)
    expect_refusal(
      9,
      ["log from position 10 on: the catalog ends at 2026-12-08T00:00:00Z"],
      offered,
    )
  })
}

// ## Reports

test "periods are joined across a rewind, and each backup is looked up once" {
  with_catalog([rewound_once()], () => {
    expected = """
      acme/orders: promise kept
        {rewound_on_the_sixth}
        restorable 2026-12-01T00:00:00Z to 2026-12-09T00:00:00Z
      """
    expect_section(run_command(report_on_the_ninth), 0, expected)
    expect Peers.looked_up.sorted() == ["f1", "i1"]
  })
}

test "rewinds are reported oldest first" {
  with_catalog([rewound_twice()], () => {
    expected = """
      acme/orders: promise kept
        {rewound_on_the_sixth}
        rewound at 2026-12-07T00:00:00Z to 2026-12-06T00:00:00Z
        restorable 2026-12-01T00:00:00Z to 2026-12-09T00:00:00Z
      """
    expect_section(run_command(report_on_the_ninth), 0, expected)
  })
}

test "neither undone log nor an undone parent closes a gap after a rewind" {
  (rows, causes): (Entry, Text) = each(
    (rewound_once(), m1_is_gone),
    (rewound_with_increment("i1"), "{i1_is_undone}\n    {m1_is_gone}"),
  )
  with_catalog([rows], () => {
    lose("m1")
    expected = """
      acme/orders: PROMISE BROKEN
        {rewound_on_the_sixth}
        restorable 2026-12-01T00:00:00Z to 2026-12-06T00:00:00Z
        gap 2026-12-06T00:00:00.000001Z to 2026-12-08T23:55:00Z
          {causes}
      """
    expect_section(run_command(report_on_the_ninth), 1, expected)
  })
}

test "an increment on an inherited parent ends a gap" {
  with_catalog([rewound_with_increment("f1")], () => {
    lose("m1")
    expected = """
      acme/orders: PROMISE BROKEN
        {rewound_on_the_sixth}
        restorable 2026-12-01T00:00:00Z to 2026-12-06T00:00:00Z
        restorable 2026-12-07T00:00:00Z to 2026-12-09T00:00:00Z
        gap 2026-12-06T00:00:00.000001Z to 2026-12-06T23:59:59.999999Z
          {m1_is_gone}
      """
    expect_section(run_command(report_on_the_ninth), 1, expected)
  })
}

test "a lost segment is blamed up to its cut by an era that inherits it" {
  with_catalog([rewound_once()], () => {
    lose("l2")
    expected = """
      acme/orders: PROMISE BROKEN
        {rewound_on_the_sixth}
        restorable 2026-12-01T00:00:00Z to 2026-12-03T00:00:00Z
        restorable 2026-12-05T00:00:00Z to 2026-12-06T00:00:00Z
        gap 2026-12-03T00:00:00.000001Z to 2026-12-04T23:59:59.999999Z
          log positions [10, 20): l2 isn't in storage
        gap 2026-12-06T00:00:00.000001Z to 2026-12-08T23:55:00Z
          log positions [10, 15): l2 isn't in storage
      """
    expect_section(run_command(report_on_the_ninth), 1, expected)
  })
}

test "a gap across rewinds has each era's causes in turn, and no line twice" {
  with_catalog([rewound_twice()], () => {
    for name in ["f1", "l2", "m1", "n1"] { lose(name) }
    expected = """
      acme/orders: PROMISE BROKEN
        {rewound_on_the_sixth}
        rewound at 2026-12-07T00:00:00Z to 2026-12-06T00:00:00Z
        nothing is restorable
        gap 2026-12-02T00:00:00Z to 2026-12-08T23:55:00Z
          backup f1 isn't in storage
          log positions [10, 20): l2 isn't in storage
          log positions [10, 15): l2 isn't in storage
          {m1_is_gone}
          log positions [30, 35): n1 isn't in storage
      """
    expect_section(run_command(report_on_the_ninth), 1, expected)
  })
}

test "an era's catalog ends at its newest file, until the rewind" {
  var rows = rewound_once()
  rows.log.retain(row => row.file != "l3")
  catalog_ends = "log from position 20 on: the catalog ends at 2026-12-05T00:00:00Z,"
    + " until the rewind at 2026-12-06T00:00:00Z"
  with_catalog([rows], () => {
    lose("m1")
    expected = """
      acme/orders: PROMISE BROKEN
        {rewound_on_the_sixth}
        restorable 2026-12-01T00:00:00Z to 2026-12-05T00:00:00Z
        gap 2026-12-05T00:00:00.000001Z to 2026-12-08T23:55:00Z
          {catalog_ends}
          {m1_is_gone}
      """
    expect_section(run_command(report_on_the_ninth), 1, expected)
    expect_refusal(6, [catalog_ends], offer("earlier", 5) + no_later)
  })
}

test "warnings are about the files of all eras, once each" {
  with_catalog([Entry { ..rewound_with_increment("f1"), created: hour(december(7)) }], () => {
    for name in ["i1", "l1", "l3", "m1"] { lose(name) }
    warnings = run_command(report_on_the_ninth).stdout
      .lines()
      .filter_map(line => line.strip_prefix("  warning: ")?.cut(' ').0)
    expect warnings == ["promised", "i1", "l1", "l3", "m1"]
  })
}

test "a rewind after the promised week is reported, and a loss after it is only a warning" {
  with_catalog([Entry { ..rewound_once(), created: hour(december(1)) }], () => {
    lose("m1")
    expected = """
      acme/orders: promise kept
        {rewound_on_the_sixth}
        restorable 2026-12-01T00:00:00Z to 2026-12-06T00:00:00Z
        warning: m1 isn't in storage
      """
    expect_section(run_command("report catalog.json --as-of 2026-12-05T00:00:00Z"), 0, expected)
  })
}
