// The commands that scenes run, and the answers that several of them expect.
import server/scenarios { CommandResult, run_command }
import /src/fixtures { december, hour }

// ## Reports

pub const report_at_six = "report catalog.json --as-of 2026-12-01T06:05:00Z"
pub const report_on_the_ninth = "report catalog.json --as-of 2026-12-09T00:00:00Z"

// Expects this exit code, and this as the whole of one database's part of the report.
pub fn expect_section(run: CommandResult, exit_code: Int, section: Str) {
  expect run.stdout.contains("\n\n{section}\n\n")
  expect run.exit_code == exit_code and run.stderr == ""
}

// ## Plans and refusals

pub const plan_at_half_past_two = "plan catalog.json acme orders 2026-12-01T02:30:00Z"

// Asks for the start of this day of December.
pub fn plan_for(day: Int) -> CommandResult {
  run_command("plan catalog.json acme orders {hour(december(day))}")
}

// The plan for this day has this total and these lines.
pub fn expect_plan(day: Int, total: Str, lines: [Str]) {
  heading = "acme/orders can be restored to 2026-12-0{day}T00:00:00Z from {total}\n"
  expect plan_for(day)
    == CommandResult { stdout: heading + lines.map(line => "  {line}\n").join("") }
}

pub fn expect_refusal(day: Int, causes: [Str], offered: Str) {
  heading = "acme/orders can't be restored to 2026-12-{day.zero_pad(2)}T00:00:00Z\n"
  stdout = heading + causes.map(cause => "  {cause}\n").join("") + offered
  expect plan_for(day) == CommandResult { exit_code: 1, stdout }
}

pub const no_earlier = "no earlier moment can be restored\n"
pub const no_later = "no later moment can be restored\n"
pub const no_offers = no_earlier + no_later

// The line that offers the start of this day of December.
pub fn offer(side: Str, day: Int, is_across: Bool = false) -> Text {
  suffix = if is_across { ", across a rewind" } else { "" }
  "nearest {side} moment that can be restored: 2026-12-0{day}T00:00:00Z{suffix}\n"
}

// ## Answers for `orders`

pub const kept_report = """
  Promised: 2026-11-24T06:05:00Z to 2026-12-01T06:00:00Z

  acme/orders: promise kept
    restorable 2026-12-01T00:00:00Z to 2026-12-01T06:00:00Z

  1 database: 1 kept, 0 broken, 0 not checked

  """

// The report when l6 is gone.
pub const broken_report = """
  Promised: 2026-11-24T06:05:00Z to 2026-12-01T06:00:00Z

  acme/orders: PROMISE BROKEN
    restorable 2026-12-01T00:00:00Z to 2026-12-01T05:00:00Z
    gap 2026-12-01T05:00:00.000001Z to 2026-12-01T06:00:00Z
      log positions [50, 60): l6 isn't in storage

  1 database: 0 kept, 1 broken, 0 not checked

  """

pub const plan_by_log = """
  acme/orders can be restored to 2026-12-01T02:30:00Z from 4 files, 1,030 bytes
    full 1000 f0
    log 10 l1
    log 10 l2
    log 10 l3

  """

pub const plan_by_increment = """
  acme/orders can be restored to 2026-12-01T02:30:00Z from 3 files, 1,110 bytes
    full 1000 f0
    incremental 100 i2
    log 10 l3

  """

// ## Answers for `eight_days`

pub const eight_days_kept = """
  acme/orders: promise kept
    restorable 2026-12-01T00:00:00Z to 2026-12-09T00:00:00Z
  """

pub const created_on_the_sixth = "warning: promised only from 2026-12-06T00:00:00Z,"
  + " when it was created, but it has a file from 2026-12-01T00:00:00Z"

// ## Answers for `rewound_once`

pub const rewound_on_the_sixth = "rewound at 2026-12-06T00:00:00Z to 2026-12-04T00:00:00Z"
pub const l2_is_gone = "log positions [10, 20): l2 isn't in storage"
pub const m1_is_gone = "log positions [15, 25): m1 isn't in storage"
