// A scene runs the real main against a fake storage server, on a simulated network and clock. Those
// here are about the catalog file, the settings and the output. scenes/ has the rest, by subject.
import json
import server/scenarios {
  CommandResult, Peers, checkpoint, peer_address, run_command, start_command, write_file,
}
import ./fixtures { entry, full, orders }
import ./scenes/commands { plan_at_half_past_two, report_at_six, report_on_the_ninth }
import ./scenes/fake_storage { FakeStorage, store }

with scenarios
with Peers = FakeStorage()

pub fn catalog_of(entries: [Entry]) -> Text {
  json.object().raw_list("databases", entries.map(each => json.encode(each))).finish()
}

// Runs a scene that starts with these entries in catalog.json, and all their files in storage.
pub fn with_catalog(entries: [Entry], scene: fn()) {
  for each in entries {
    for row in each.full { store(row.file, row.size) }
    for row in each.incremental { store(row.file, row.size) }
    for row in each.log { store(row.file, row.size) }
  }

  source = catalog_of(entries)
  variables: [Str] = ["STORAGE_URL={peer_address("storage")}", "STORAGE_TOKEN=placeholder-token"]
  scenarios.run(
    main,
    autostart: false,
    settings: variables,
    files: [("catalog.json", source)],
    scene,
  )
}

test "an empty catalog is refused, and storage is asked nothing" {
  with_catalog([], () => {
    expect run_command(each(report_on_the_ninth, plan_at_half_past_two)) == CommandResult {
      exit_code: 2,
      stderr: "restorable: catalog.json: the catalog has no databases\n",
    }

    expect Peers.tries.is_empty()
  })
}

test "a catalog that can't be read ends the run with 2" {
  with_catalog([], () => {
    expect run_command("report x")
      == CommandResult { exit_code: 2, stderr: "restorable: \"x\": no such file or folder\n" }

    write_file("cut.json", `{"databases": [`)
    run = run_command("report cut.json")
    expect run.exit_code == 2 and run.stderr.starts_with("restorable: cut.json: ")
  })
}

test "the storage server has to be named" {
  scenarios.run(main, autostart: false, () => {
    expect run_command("report x")
      == CommandResult { exit_code: 2, stderr: "restorable: STORAGE_URL isn't set\n" }
  })
}

test "the token isn't sent to another machine over plain http" {
  variables: [Str] = ["STORAGE_URL=http://storage.example", "STORAGE_TOKEN=placeholder-token"]
  scenarios.run(main, autostart: false, settings: variables, () => {
    write_file("c.json", `{"databases": [` + json.encode(orders()) + "]}")
    since = checkpoint()
    run = run_command("report c.json")
    expect run.exit_code == 2 and run.stdout == ""
    expect run.stderr.contains("a secret can only be sent to an https address or to this machine")
    expect since.outgoing_calls("GET").is_empty()
  })
}

test "a report that can't be written ends the run with 4" {
  with_catalog([orders()], () => {
    process = start_command(report_at_six)
    process.close_output()
    expect process.wait_for_exit(1m) == 4
  })
}

test "a plan needs a sound database and a moment" {
  with_catalog([entry([full("f", 1, 5), full("g", 2, 4)])], () => {
    expect run_command("plan catalog.json acme x 2026-12-01T00:00:00Z")
      == CommandResult { exit_code: 2, stderr: "restorable: acme/x isn't in the catalog\n" }
    expect run_command("plan catalog.json acme orders yesterday").exit_code == 2

    run = run_command(plan_at_half_past_two)
    expect run.exit_code == 2 and run.stderr.contains("acme/orders: the log goes back")
  })
}
