// What a report says.
import server/scenarios { CommandResult, Peers, checkpoint, run_command, write_file }
import /src/catalog { Entry }
import /src/fixtures {
  clock_start, december, eight_days, entry, full, hour, increment, orders, segment,
}
import /src/main { with_catalog }
import ./commands {
  created_on_the_sixth, eight_days_kept, expect_section, kept_report, report_at_six,
  report_on_the_ninth,
}
import ./fake_storage { FakeStorage, lose, store }

with scenarios
with Peers = FakeStorage()

// ## Verdicts and findings

test "a promise is kept when every file is stored, and then only backups are looked up" {
  with_catalog([orders()], () => {
    since = checkpoint()
    expect run_command(report_at_six) == CommandResult { stdout: kept_report }
    expect since.outgoing_calls("GET /files?").size == 3
    expect Peers.looked_up.sorted() == ["f0", "i2", "i4"]
  })
}

test "the report has every kind of finding" {
  holed = entry(
    [full("h/f", 1, 0)],
    [increment("h/i", "h/gone", 3, 20)],
    [segment("h/a", 2, 0, 10), segment("h/b", 5, 25, 30)],
  )
  rewound = entry([full("r/f", 1, 5), full("r/g", 2, 4)])
  entries = [orders(), Entry { ..holed, name: "holed" }, Entry { ..rewound, customer: "zed" }]
  with_catalog(entries, () => {
    lose("l1")
    store("l5", 7)
    lose("i4")
    expected = """
      Promised: 2026-11-24T06:05:00Z to 2026-12-01T06:00:00Z

      acme/holed: PROMISE BROKEN
        restorable 2026-12-01T01:00:00Z to 2026-12-01T02:00:00Z
        gap 2026-11-24T06:05:00Z to 2026-12-01T00:59:59.999999Z
          the catalog has no full backup that's old enough
        gap 2026-12-01T02:00:00.000001Z to 2026-12-01T06:00:00Z
          backup h/gone, the parent of h/i, isn't among this database's backups
          log positions [10, 25): not in the catalog
          log from position 30 on: the catalog ends at 2026-12-01T05:00:00Z

      acme/orders: PROMISE BROKEN
        restorable 2026-12-01T00:00:00Z only
        restorable 2026-12-01T02:00:00Z to 2026-12-01T04:00:00Z
        gap 2026-12-01T00:00:00.000001Z to 2026-12-01T01:59:59.999999Z
          log positions [0, 10): l1 isn't in storage
        gap 2026-12-01T04:00:00.000001Z to 2026-12-01T06:00:00Z
          log positions [40, 50): l5 has 7 bytes in storage, and should have 10
        warning: i4 isn't in storage

      zed/orders: NOT CHECKED
        in the catalog, the log goes back from position 5 at 2026-12-01T01:00:00Z to position 4 at 2026-12-01T02:00:00Z

      3 databases: 0 kept, 2 broken, 1 not checked

      """
    expect run_command(report_at_six) == CommandResult { exit_code: 1, stdout: expected }
  })
}

test "a database that has lost its only full backup has nothing restorable" {
  with_catalog([orders()], () => {
    lose("f0")
    expected = """
      Promised: 2026-11-24T06:05:00Z to 2026-12-01T06:00:00Z

      acme/orders: PROMISE BROKEN
        nothing is restorable
        gap 2026-12-01T00:00:00Z to 2026-12-01T06:00:00Z
          backup f0 isn't in storage

      1 database: 0 kept, 1 broken, 0 not checked

      """
    expect run_command(report_at_six) == CommandResult { exit_code: 1, stdout: expected }
  })
}

test "a file of the wrong size is shown with both sizes" {
  with_catalog([orders()], () => {
    store("f0", 2000)
    expect run_command(report_at_six).stdout
      .contains("\n    backup f0 has 2,000 bytes in storage, and should have 1,000\n")
  })
}

test "a database with no files is still reported" {
  with_catalog([], () => {
    write_file("catalog.json", `{"databases": [{"customer": "a", "name": "b"}]}`)
    run = run_command(report_on_the_ninth)
    expect run.exit_code == 1 and run.stdout.contains("\na/b: PROMISE BROKEN\n")
  })
}

// ## Dates

test "the week ends now, less the archive delay" {
  last_week = entry([full("f", clock_start - 168, 0)], log: [segment("l", clock_start - 1, 0, 10)])
  with_catalog([last_week], () => {
    expect run_command("report catalog.json").exit_code == 1
    expect run_command("report catalog.json --archive-delay 61m").exit_code == 0
    expect run_command("report catalog.json --archive-delay 168h").exit_code == 2
  })
}

test "a date is judged by the real clock, whatever moment is asked about" {
  future = entry([full("f", clock_start + 1, 0)])
  with_catalog([orders(), Entry { ..future, name: "early" }], () => {
    for as_of in [hour(0), hour(clock_start + 318)] {
      stdout = run_command("report catalog.json --as-of {as_of}").stdout
      expect stdout.contains("acme/early: NOT CHECKED") and stdout.ends_with(", 1 not checked\n")
    }

    expect run_command("plan catalog.json acme early {hour(clock_start + 1)}") == CommandResult {
      exit_code: 2,
      stderr: "restorable: acme/early: 2027-03-01T10:00:00Z is in the future\n",
    }
  })
}

test "a created date that may hide a gap is believed, with a warning" {
  with_catalog([Entry { ..eight_days(), created: hour(december(6)) }], () => {
    lose("l2")
    expected = """
      acme/orders: promise kept
        restorable 2026-12-01T00:00:00Z to 2026-12-03T00:00:00Z
        restorable 2026-12-05T00:00:00Z to 2026-12-09T00:00:00Z
        {created_on_the_sixth}
        warning: l2 isn't in storage
      """
    expect_section(run_command(report_on_the_ninth), 0, expected)
  })
}

test "a created date that takes nothing off the week has no warning" {
  with_catalog([Entry { ..eight_days(), created: hour(december(2)) }], () => {
    expect_section(run_command(report_on_the_ninth), 0, eight_days_kept)
  })
}

// ## Names

test "a database that wasn't checked fails the run, and its name can't forge a line" {
  future = entry([full("f", clock_start + 318, 0)])
  with_catalog([Entry { ..future, name: "x: promise kept\nacme/y" }], () => {
    run = run_command(report_at_six)
    expect run.exit_code == 1
    expect run.stdout.contains("\nacme/x: promise kept\u{fffd}acme/y: NOT CHECKED\n")
  })
}

test "no name can start a line or control a terminal, wherever it's printed" {
  evil = "\n\u{1b}"
  odd = Entry {
    ..entry(
      [full("f{evil}", 0, 0), full("spare{evil}", 0, 0)],
      [increment("i{evil}", "parent{evil}", 2, 10)],
      [segment("l{evil}", 2, 0, 10)],
    ),
    name: "odd\u{1b}",
  }

  twice = entry([full("t{evil}", 0, 0), full("t{evil}", 0, 0)])
  (command, names) = each(
    (report_at_six, "parent i l spare t"),
    ("plan catalog.json acme odd\u{1b} 2026-12-01T00:00:00Z", "f"),
    ("plan catalog.json acme odd\u{1b} 2026-12-01T02:00:00Z", "parent i l"),
  )
  with_catalog([odd, twice], () => {
    lose("spare{evil}")
    lose("l{evil}")
    stdout = run_command(command).stdout
    expect not stdout.contains("\u{1b}") and stdout.contains("acme/odd\u{fffd}")
    for name in names.words() { expect stdout.contains(" {name}\u{fffd}\u{fffd}") }
  })
}
