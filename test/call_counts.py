#!/usr/bin/env python3
"""Counts the built program's calls to storage, over real HTTP and at a fleet's real size."""
import collections
import time

from harness import DAY, HOUR, moment, row, run, serve, sizes_of, write_catalog

calls = []


def orders(count, seconds, pattern="acme/orders/{file}"):
    """One full backup, and an unbroken run of segments."""
    return {
        "customer": "acme",
        "name": "orders",
        "full": [row(pattern.format(kind="full", file="f1"), 900, 0, position=0)],
        "log": [
            row(pattern.format(kind="log", file=f"l{n}"), 10, (n + 1) * seconds, start=n, end=n + 1)
            for n in range(count)
        ],
    }


def serve_and_count(sizes, allows=lambda: True):
    def note(call):
        calls.append(call)
        return allows()

    serve(sizes, allows=note)


def plan(database, second, exit_code=0):
    write_catalog([database])
    calls.clear()
    return run("plan", "acme", "orders", moment(second), exit_code=exit_code)


def check_rate_limit():
    used = collections.Counter()

    def allows():
        time.sleep(0.02)
        second = int(time.monotonic())
        used[second] += 1
        return used[second] <= 100

    database = orders(480, 60)
    serve_and_count(sizes_of([database]), allows)
    assert plan(database, 8 * HOUR)[0].endswith(" from 481 files, 5,700 bytes")


def check_large_fleet():
    patterns = ("{kind}/acme/orders/{file}", "acme-orders-{file}", "{file}")
    databases = [orders(10080, 60, pattern) for pattern in patterns]
    sizes = sizes_of(databases)
    sizes.update((f"log/c{customer}/orders/{n}", 10) for customer in range(300) for n in range(10080))
    serve_and_count(sizes)
    for database in databases:
        assert plan(database, 180)[0].endswith(" from 4 files, 930 bytes")
        assert len(calls) == 4, len(calls)
        assert plan(database, -1, exit_code=1)[-1].endswith(f" can be restored: {moment(0)}")
        assert len(calls) <= 30, len(calls)


def check_lost_backup():
    database = orders(60480, 10)
    sizes = sizes_of([database])
    serve_and_count(sizes)
    assert plan(database, 20)[0].endswith(" from 3 files, 920 bytes")
    assert len(calls) == 3, len(calls)

    del sizes["acme/orders/f1"]
    assert plan(database, 7 * DAY, exit_code=1) == [
        "acme/orders can't be restored to 2026-12-08T00:00:00Z",
        "  backup acme/orders/f1 isn't in storage",
        "no earlier moment can be restored",
        "no later moment can be restored",
    ]
    assert len(calls) <= 100, len(calls)


def check_clones():
    chain = [row(f"b{n}", 5, n * HOUR, position=n, parent=f"b{n - 1}") for n in range(1, 169)]
    clones = [
        {
            "customer": "acme",
            "name": f"c{n}",
            "created": moment(7 * DAY),
            "full": [row("b0", 900, 0, position=0)],
            "incremental": chain,
            "log": [row(f"c{n}/l", 10, 8 * DAY, start=168, end=170)],
        }
        for n in range(300)
    ]
    write_catalog(clones)
    serve_and_count(sizes_of(clones))
    for options, count in (([], 1 + 169), (["--confirm-log"], 169 + 300)):
        calls.clear()
        lines = run("report", "--as-of", moment(8 * DAY), *options)
        assert lines[-1] == "300 databases: 300 kept, 0 broken, 0 not checked", lines[-1]
        assert len(calls) == len(set(calls)) == count, len(calls)


check_rate_limit()
check_lost_backup()
check_clones()
check_large_fleet()
