// Databases that share files.
import server/scenarios { CommandResult, Peers, run_command }
import /src/catalog { Entry }
import /src/fixtures { december, eight_days, entry, full, hour, increment, segment }
import /src/main { with_catalog }
import ./commands { created_on_the_sixth, expect_section, no_offers, report_on_the_ninth }
import ./fake_storage { FakeStorage }

with scenarios
with Peers = FakeStorage()

// Its increment is built on the full backup of `eight_days`.
fn clone() -> Entry {
  rows = entry(incremental: [increment("c1", "f1", december(6), 25, size: 5)], log: [
    segment("c2", december(9), 25, 30, size: 5),
  ])
  Entry { ..rows, name: "clone", created: hour(december(6)) }
}

test "a parent that only another database lists isn't among a clone's backups" {
  cause = "backup f1, the parent of c1, isn't among this database's backups"
  with_catalog([eight_days(), clone()], () => {
    expected = """
      acme/clone: PROMISE BROKEN
        nothing is restorable
        gap 2026-12-06T00:00:00Z to 2026-12-08T23:55:00Z
          {cause}
      """
    expect_section(run_command(report_on_the_ninth), 1, expected)
    expect run_command("plan catalog.json acme clone 2026-12-07T00:00:00Z") == CommandResult {
      exit_code: 1,
      stdout: "acme/clone can't be restored to 2026-12-07T00:00:00Z\n  {cause}\n{no_offers}",
    }
  })
}

test "a clone can use a shared backup that's among its own rows" {
  with_catalog([eight_days(), Entry { ..clone(), full: eight_days().full }], () => {
    expected = """
      acme/clone: promise kept
        restorable 2026-12-01T00:00:00Z only
        restorable 2026-12-06T00:00:00Z to 2026-12-09T00:00:00Z
        {created_on_the_sixth}
      """
    expect_section(run_command(report_on_the_ninth), 0, expected)
  })
}

// Each lists b0 and the same week of hourly increments, and has a segment of its own.
fn clones(count: Int) -> List<Entry> {
  chain = List.filled_by(168, i => increment("b{i + 1}", "b{i}", december(1) + i + 1, i + 1))
  List.filled_by(count, i => {
    own = segment("c{i}/l", december(9), 168, 170)
    rows = entry([full("b0", december(1), 0, size: 900)], chain, [own])
    Entry { ..rows, name: "c{i}", created: hour(december(8)) }
  })
}

test "a report looks up the backups that clones share once" {
  with_catalog(clones(3), () => {
    run = run_command("{report_on_the_ninth}{each("", " --confirm-log")}")
    expect run.stdout.ends_with("\n3 databases: 3 kept, 0 broken, 0 not checked\n")
    expect Peers.tries.values().max() == 1
  })
}

test "a shared backup is judged by each clone's own row" {
  var entries = clones(3)
  entries[0].full[0].size = 901
  with_catalog(entries, () => {
    stdout = run_command(report_on_the_ninth).stdout
    expect stdout.contains("\nacme/c0: PROMISE BROKEN\n")
    expect stdout.lines().filter(line => line.starts_with("    "))
      == ["    backup b0 has 900 bytes in storage, and should have 901"]
    expect stdout.ends_with("\n3 databases: 2 kept, 1 broken, 0 not checked\n")
  })
}
