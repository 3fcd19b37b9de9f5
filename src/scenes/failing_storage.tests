// When calls fail, there's a right answer or none.
import server/scenarios {
  Behavior, CommandResult, Peers, checkpoint, run_command, set_peer, set_peer_behavior,
}
import /src/fixtures { eight_days, orders, rewound_once }
import /src/main { with_catalog }
import ./commands {
  broken_report, eight_days_kept, expect_section, kept_report, plan_at_half_past_two,
  plan_by_increment, plan_for, report_at_six, report_on_the_ninth,
}
import ./fake_storage { FakeStorage, leave_unlisted, lose, lose_but_keep_listed }

with scenarios
with Peers = FakeStorage()

// ## A call that's never answered

test "if storage doesn't answer, there's no report" {
  path = each("/files?", "/file?")
  response = each<scenarios.PeerResponse>(:status(500), :status(403), :stall, :drop)
  with_catalog([orders()], () => {
    leave_unlisted("l6")
    set_peer_behavior("storage", Behavior { path, response })
    run = run_command(report_at_six)
    expect run.exit_code == 3 and run.stdout == ""
    expect run.stderr.contains("restorable: can't tell what storage holds: ")
    expect not run.stderr.contains("placeholder-token")
  })
}

test "if a listed backup can't be confirmed, there's no report" {
  with_catalog([eight_days()], () => {
    set_peer_behavior("storage", Behavior { path: "/file?name=i1", response: :status(503) })
    run = run_command(report_on_the_ninth)
    expect run.exit_code == 3 and run.stdout == ""
  })
}

test "--confirm-log needs every lookup to be answered, and doesn't read the listing" {
  with_catalog([eight_days()], () => {
    since = checkpoint()
    expect_section(run_command("{report_on_the_ninth} --confirm-log"), 0, eight_days_kept)
    expect since.outgoing_calls("GET /files?").is_empty()

    set_peer_behavior("storage", Behavior { path: "/file?name=l2", response: :status(503) })
    run = run_command("{report_on_the_ninth} --confirm-log")
    expect run.exit_code == 3 and run.stdout == ""
  })
}

test "if a plan's files can't be confirmed, there's no plan" {
  response = each<scenarios.PeerResponse>(:status(500), :status(403), :stall, :drop)
  with_catalog([orders()], () => {
    set_peer_behavior("storage", Behavior { path: "/file?", response })
    run = run_command(plan_at_half_past_two)
    expect run.exit_code == 3 and run.stdout == ""
  })
}

test "if an offer can't be confirmed, nothing is printed" {
  path = each("/file?name=l1", "/file?name=i1")
  with_catalog([rewound_once()], () => {
    lose("l2")
    set_peer_behavior("storage", Behavior { path, response: :status(503) })
    run = plan_for(4)
    expect run.exit_code == 3 and run.stdout == ""
  })
}

test "if the listing is refused, only a small plan and --confirm-log do without it" {
  with_catalog([rewound_once()], () => {
    set_peer_behavior("storage", Behavior { path: "/files?", response: :status(403) })
    small = plan_for(7)
    expect small.exit_code == 0 and small.stdout.contains(" from 4 files, 930 bytes\n")
    for run in [plan_for(10), run_command(report_on_the_ninth)] {
      expect run.exit_code == 3 and run.stdout == ""
    }

    expect run_command("{report_on_the_ninth} --confirm-log").exit_code == 0
  })
}

// ## Simulated faults

// Runs a command while calls and the machine fail. It gives the right answer or none, and once the
// failures are over it gives the right one.
fn expect_right_or_nothing(command: Str, answer: CommandResult) {
  set_peer("storage", :flaky(30))
  run = simulate(() => run_command(command))
  match run.exit_code {
    0 | 1 => expect run.exit_code == answer.exit_code and run.stdout == answer.stdout
    // A run that's killed or stopped may already have printed its answer.
    137 | 143 => expect run.stdout == answer.stdout or run.stdout == ""
    else => expect run.exit_code is 2 | 3 | 4 and run.stdout == ""
  }

  set_peer("storage", :ok)
  expect run_command(command) == answer
}

test "whatever fails, the report is right or there's none" {
  with_catalog([orders()], () => {
    for name in ["f0", "l3", "l6"] { leave_unlisted(name) }
    expect_right_or_nothing(report_at_six, CommandResult { stdout: kept_report })
  })
}

// One file breaks the promise, so a failed call that passed for a stored file would hide it.
test "whatever fails, a broken promise is never called kept" {
  with_catalog([orders()], () => {
    lose("l6")
    leave_unlisted("l3")
    expect_right_or_nothing(report_at_six, CommandResult { exit_code: 1, stdout: broken_report })
  })
}

test "whatever fails, --confirm-log never falls back on the listing" {
  with_catalog([orders()], () => {
    lose_but_keep_listed("l6")
    answer = CommandResult { exit_code: 1, stdout: broken_report }
    expect_right_or_nothing("{report_at_six} --confirm-log", answer)
  })
}

test "a call or a reply that's lost doesn't change the report" {
  with_catalog([orders()], () => {
    lose("l6")
    leave_unlisted("l3")
    run = simulate(only: [:lost_request, :lost_reply, :cut_short], () => run_command(report_at_six))
    expect run.exit_code == 1 and run.stdout == broken_report
  })
}

test "whatever fails, the plan is right or there's none" {
  with_catalog([orders()], () => {
    lose_but_keep_listed("l1")
    leave_unlisted("i2")
    expect_right_or_nothing(plan_at_half_past_two, CommandResult { stdout: plan_by_increment })
  })
}

test "whatever fails, there's no plan for a moment that can't be restored" {
  with_catalog([orders()], () => {
    lose_but_keep_listed("l3")
    stdout = """
      acme/orders can't be restored to 2026-12-01T02:30:00Z
        log positions [20, 30): l3 isn't in storage
      nearest earlier moment that can be restored: 2026-12-01T02:00:00Z
      nearest later moment that can be restored: 2026-12-01T04:00:00Z

      """
    expect_right_or_nothing(plan_at_half_past_two, CommandResult { exit_code: 1, stdout })
  })
}
