// The nearest moments that a refusal offers.
import server/scenarios { CommandResult, Peers, run_command }
import /src/catalog { Entry }
import /src/fixtures { december, hour, rewound_once }
import /src/main { with_catalog }
import ./commands { expect_refusal, l2_is_gone, no_earlier, no_later, offer, plan_for }
import ./fake_storage { FakeStorage, lose, store }

with scenarios
with Peers = FakeStorage()

test "a refusal offers the nearest moment on each side, and says if it's across a rewind" {
  with_catalog([rewound_once()], () => {
    lose("l2")
    expect_refusal(4, [l2_is_gone], offer("earlier", 3) + offer("later", 5))

    cause = "log positions [10, 15): l2 isn't in storage"
    expect_refusal(7, [cause], offer("earlier", 6, is_across: true) + no_later)
  })
}

test "a moment outside the catalog is offered its nearer end, whenever the database was created" {
  with_catalog([Entry { ..rewound_once(), created: each(none, hour(december(3))) }], () => {
    stdout = """
      acme/orders can't be restored to 2026-11-30T00:00:00Z
        the catalog has no full backup that's old enough
      no earlier moment can be restored
      nearest later moment that can be restored: 2026-12-01T00:00:00Z

      """
    expect plan_for(0) == CommandResult { exit_code: 1, stdout }

    cause = "log from position 40 on: the catalog ends at 2026-12-09T00:00:00Z"
    expect_refusal(10, [cause], offer("earlier", 9) + no_later)

    expect run_command("plan catalog.json acme orders 0001-01-01T00:00:00Z").stdout
      .ends_with(no_earlier + offer("later", 1))
    expect run_command("plan catalog.json acme orders 9999-12-31T23:59:59.999999Z").stdout
      .ends_with(offer("earlier", 9) + no_later)
  })
}

test "an offer is exact to the microsecond" {
  with_catalog([rewound_once()], () => {
    store("l3", 9)
    stdout = """
      acme/orders can't be restored to 2026-12-06T00:00:00Z
        log positions [20, 30): l3 has 9 bytes in storage, and should have 10
      nearest earlier moment that can be restored: 2026-12-05T00:00:00Z
      nearest later moment that can be restored: 2026-12-06T00:00:00.000001Z, across a rewind

      """
    expect plan_for(6) == CommandResult { exit_code: 1, stdout }
  })
}
