// A listing that still shows a lost file, or doesn't yet show a stored one.
import server/scenarios { CommandResult, Peers, run_command }
import /src/fixtures { eight_days, orders, rewound_once }
import /src/main { with_catalog }
import ./commands {
  eight_days_kept, expect_refusal, expect_section, kept_report, l2_is_gone, no_later, no_offers,
  offer, plan_at_half_past_two, plan_by_increment, plan_by_log, report_at_six, report_on_the_ninth,
}
import ./fake_storage {
  FakeStorage, leave_all_unlisted, leave_unlisted, lose, lose_but_keep_listed,
  lose_but_keep_listed_where, resize_behind_listing, show_in_listing,
}

with scenarios
with Peers = FakeStorage()

// ## Reports

test "a listing that lags makes no gap" {
  with_catalog([orders()], () => {
    leave_unlisted("f0")
    show_in_listing("l6", 3)
    expect run_command(report_at_six) == CommandResult { stdout: kept_report }
    expect Peers.looked_up.sorted() == ["f0", "i2", "i4", "l6"]
  })
}

test "a lost backup is missing, even if the listing still shows it" {
  with_catalog([eight_days()], () => {
    lose_but_keep_listed_where(_ => true)
    expected = """
      acme/orders: PROMISE BROKEN
        nothing is restorable
        gap 2026-12-02T00:00:00Z to 2026-12-08T23:55:00Z
          backup f1 isn't in storage
        warning: i1 isn't in storage
      """
    expect_section(run_command(report_on_the_ninth), 1, expected)
    expect Peers.looked_up.sorted() == ["f1", "i1"]
  })
}

test "a backup has the size that its lookup gives, whatever the listing says" {
  with_catalog([eight_days()], () => {
    resize_behind_listing("f1", 899)
    expected = """
      acme/orders: PROMISE BROKEN
        nothing is restorable
        gap 2026-12-02T00:00:00Z to 2026-12-08T23:55:00Z
          backup f1 has 899 bytes in storage, and should have 900
      """
    expect_section(run_command(report_on_the_ninth), 1, expected)
  })
}

test "a lost segment that's still listed is only found with --confirm-log" {
  with_catalog([eight_days()], () => {
    lose_but_keep_listed("l2")
    expect_section(run_command(report_on_the_ninth), 0, eight_days_kept)

    expected = """
      acme/orders: PROMISE BROKEN
        restorable 2026-12-01T00:00:00Z to 2026-12-03T00:00:00Z
        restorable 2026-12-05T00:00:00Z to 2026-12-09T00:00:00Z
        gap 2026-12-03T00:00:00.000001Z to 2026-12-04T23:59:59.999999Z
          log positions [10, 20): l2 isn't in storage
      """
    expect_section(run_command("{report_on_the_ninth} --confirm-log"), 1, expected)
  })
}

// ## Plans

test "the plan is the smallest, even if the listing doesn't show all of it yet" {
  with_catalog([orders()], () => {
    expect run_command(plan_at_half_past_two) == CommandResult { stdout: plan_by_log }

    leave_unlisted("l1")
    expect run_command(plan_at_half_past_two) == CommandResult { stdout: plan_by_log }
  })
}

test "a plan never has a file that's gone, even if the listing still shows it" {
  with_catalog([orders()], () => {
    lose_but_keep_listed("l1")
    expect run_command(plan_at_half_past_two) == CommandResult { stdout: plan_by_increment }

    resize_behind_listing("i2", 1)
    expected = """
      acme/orders can't be restored to 2026-12-01T02:30:00Z
        backup i2 has 1 byte in storage, and should have 100
        log positions [0, 10): l1 isn't in storage
      nearest earlier moment that can be restored: 2026-12-01T00:00:00Z
      no later moment can be restored

      """
    expect run_command(plan_at_half_past_two) == CommandResult { exit_code: 1, stdout: expected }
  })
}

// ## Refusals

test "nothing is offered if the only full backup is gone, even if it's still listed" {
  with_catalog([rewound_once()], () => {
    lose_but_keep_listed("f1")
    if each(true, false) { lose("f1") }
    expect_refusal(4, ["backup f1 isn't in storage"], no_offers)
  })
}

test "no moment is offered on the word of a listing that lags, and no file is looked up twice" {
  with_catalog([rewound_once()], () => {
    for name in ["i1", "l3"] { lose_but_keep_listed(name) }
    cause = "log positions [20, 30): l3 isn't in storage"
    resize_behind_listing("m1", 9)
    expect_refusal(6, [cause], offer("earlier", 5) + no_later)
    expect Set.of(Peers.looked_up).size == Peers.looked_up.size
  })
}

test "a file that isn't listed yet still brings an offer nearer" {
  with_catalog([rewound_once()], () => {
    lose("l2")
    leave_all_unlisted()
    expect_refusal(4, [l2_is_gone], offer("earlier", 3) + offer("later", 5))
  })
}

test "a refusal names a lost file that was only found by confirming an offer" {
  with_catalog([rewound_once()], () => {
    lose("l2")
    lose_but_keep_listed("l1")
    causes: [Str] = ["log positions [0, 10): l1 isn't in storage", l2_is_gone]
    expect_refusal(4, causes, offer("earlier", 1) + offer("later", 5))
  })
}
