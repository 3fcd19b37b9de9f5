// Waiting for storage, and trying a call again.
import server/scenarios {
  Behavior, CommandResult, FakeResponse, Peers, checkpoint, run_command, set_peer,
  set_peer_behavior, start_command,
}
import /src/catalog { Entry }
import /src/fixtures { december, entry, full, hour, long_log, orders, segment }
import /src/main { with_catalog }
import ./commands {
  kept_report, plan_at_half_past_two, plan_by_increment, plan_for, report_at_six,
  report_on_the_ninth,
}
import ./fake_storage {
  FakeStorage, by_seconds, leave_all_unlisted, leave_unlisted, lose, lose_but_keep_listed, refilled,
}

with scenarios
with Peers = FakeStorage()

// ## Passing failures

fn passing_failure() -> FakeResponse {
  each(
    FakeResponse { status: 408 },
    FakeResponse { status: 429, headers: [("retry-after", "1")] },
    FakeResponse { status: 500 },
    FakeResponse { status: 502 },
    FakeResponse { status: 503 },
    FakeResponse { status: 504 },
    FakeResponse { status: 0 },                      // The connection is dropped.
    FakeResponse { status: 404, delay_ms: 31_000 },  // The answer comes too late to count.
  )
}

test "a slow answer is waited for" {
  with_catalog([orders()], () => {
    set_peer("storage", :slow(29s))
    expect run_command(report_at_six) == CommandResult { stdout: kept_report }
  })
}

test "the report is right if every page and lookup takes five tries" {
  Peers.failures = List.filled(4, passing_failure())
  with_catalog([orders()], () => {
    leave_unlisted("l6")
    run = run_command(report_at_six)
    expect run.exit_code == 0 and run.stdout == kept_report
    expect Peers.tries.values() == [5, 5, 5, 5, 5, 5]  // two pages, three backups and l6
  })
}

test "the plan is right if every page and lookup takes five tries" {
  Peers.failures = List.filled(4, passing_failure())
  with_catalog([orders()], () => {
    lose_but_keep_listed("l1")
    run = run_command(plan_at_half_past_two)
    expect run.exit_code == 0 and run.stdout == plan_by_increment
  })
}

test "calls are still tried again after half a minute of passing failures" {
  Peers.failures = [FakeResponse { status: 503 }]
  log = List.filled_by(600, i => segment("l{i}", 6, i, i + 1))
  with_catalog([Entry { ..entry([full("f", 0, 0)], log: log), created: hour(0) }], () => {
    leave_all_unlisted()
    run = run_command(report_at_six)
    expect run.exit_code == 0 and run.stdout == kept_report
  })
}

test "a call isn't tried a sixth time" {
  Peers.failures = List.filled(5, passing_failure())
  with_catalog([orders()], () => {
    run = run_command(each(report_at_six, "plan catalog.json acme orders 2026-12-01T00:00:00Z"))
    expect run.exit_code == 3 and run.stdout == ""
    expect Peers.tries.values() == [5]
  })
}

test "a server that fails every lookup only gets the tries of the first few" {
  log = List.filled_by(600, i => segment("l{i}", 6, i, i + 1))
  with_catalog([entry(log: log)], () => {
    leave_all_unlisted()
    set_peer_behavior("storage", Behavior { path: "/file?", response: :status(503) })
    since = checkpoint()
    expect run_command(report_at_six).exit_code == 3
    expect since.outgoing_calls("GET /file?").size <= 8 * 5
  })
}

test "a call that's refused isn't tried again" {
  Peers.failures = [FakeResponse { status: each(400, 401, 403, 404, 501) }]
  with_catalog([orders()], () => {
    run = run_command(report_at_six)
    expect run.exit_code == 3 and run.stdout == ""
    expect Peers.tries.values() == [1]
  })
}

test "the tries are far enough apart to outlast a short outage" {
  with_catalog([orders()], () => {
    set_peer("storage", each<scenarios.PeerResponse>(:down, :status(503)))
    process = start_command(report_at_six)
    scenarios.wait(3s)
    set_peer("storage", :ok)
    expect process.wait_for_exit(1m) == 0
  })
}

// ## A busy server

test "a server that allows 100 calls a second only makes a plan slower" {
  Peers.allowance = each(by_seconds(100), refilled(100, burst: 100), refilled(100, burst: 1))
  Peers.page_size = 1000
  Peers.delay_ms = 20
  with_catalog([long_log(2880, 1m)], () => {
    started = Clock.now()
    run = plan_for(3)
    expect run.exit_code == 0 and run.stdout.contains(" from 2,881 files, 29,700 bytes\n")

    // At the server's full rate, the lookups take 29 seconds.
    expect Clock.now() - started < 1m
  })
}

test "a server that gives a call nothing but 429s ends the run within two minutes" {
  path = each("/", "/file?name=acme%2Forders%2Ff1")
  with_catalog([long_log(48, 1h)], () => {
    set_peer_behavior("storage", Behavior { path, response: :status(429), delay: each(20ms, 29s) })
    started = Clock.now()
    run = if each(true, false) { plan_for(3) } else { run_command(report_on_the_ninth) }
    expect run.exit_code == 3 and run.stdout == "" and run.stderr.ends_with(" is busy: 429\n")
    expect Clock.now() - started < 2m
  })
}

test "Retry-After is waited for, unless it asks for very long" {
  (seconds, exit_code) = each(("20", 0), ("3600", 3))
  Peers.failures = [FakeResponse { status: 429, headers: [("retry-after", seconds)] }]
  with_catalog([entry([full("f", december(1), 0)])], () => {
    started = Clock.now()
    expect plan_for(1).exit_code == exit_code
    expect (Clock.now() - started >= 20s) == (exit_code == 0)
  })
}

type CallsPerSecond = Int where 1 <= it <= 20

test "no rate limit changes an answer" (calls: CallsPerSecond, delay_ms: u8) {
  set_time_limit(120s)
  Peers.delay_ms = delay_ms
  with_catalog([long_log(24, 2h)], () => {
    lose("acme/orders/l20")
    command = each(
      "{report_on_the_ninth} --confirm-log",
      "plan catalog.json acme orders {hour(december(2))}",
      "plan catalog.json acme orders {hour(december(3))}",
    )
    answer = run_command(command)
    for allowance in [by_seconds(calls), refilled(calls, burst: calls), refilled(calls, burst: 1)] {
      Peers.allowance = allowance
      expect run_command(command) == answer
    }
  })
}

type RunOf429s = Int where 0 <= it <= 12

test "a call has five tries for its other failures, whatever 429s come among them" (
  runs: [RunOf429s; 5],
  has_fifth_failure: Bool,
) {
  for count in runs {
    Peers.failures += List.filled(count, FakeResponse { status: 429 })
    Peers.failures.push(FakeResponse { status: 503 })
  }

  if not has_fifth_failure { _ = Peers.failures.pop() }
  with_catalog([orders()], () => {
    run = run_command(report_at_six)
    if has_fifth_failure {
      expect run.exit_code == 3 and run.stdout == ""
      expect Peers.tries.values() == [Peers.failures.size]
    } else {
      expect run == CommandResult { stdout: kept_report }
    }
  })
}
