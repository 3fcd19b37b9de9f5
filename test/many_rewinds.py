#!/usr/bin/env python3
"""Checks the built program's answers on a database with 300,000 files and 27 rewinds, over real HTTP."""
from harness import HOUR, WEEK, moment, row, run, serve, sizes_of, write_catalog

ERA = 6 * HOUR
UNDONE = 61  # Each rewind goes back this many seconds, which cuts a segment and undoes 30 more.


def position(second):
    """Where the log goes on from at this second. It moves on by one position in each."""
    return second - second // ERA * UNDONE


full = [row("full", 900, 0, position=0)]
log = [row(f"log-{at}", 10, at + 2, start=position(at), end=position(at) + 2) for at in range(0, WEEK, 2)]
rewinds = [
    {"time": moment(at), "to": moment(at - UNDONE), "position": position(at)} for at in range(ERA, WEEK, ERA)
]
database = {"customer": "acme", "name": "orders", "full": full, "log": log, "rewinds": rewinds}
write_catalog([database])
sizes = sizes_of([database])
serve(sizes, unlisted={"log-200"})

lines = run("report", "--as-of", moment(WEEK))
assert lines[2:-2] == [
    "acme/orders: promise kept",
    *(f"  rewound at {rewind['time']} to {rewind['to']}" for rewind in rewinds),
    f"  restorable {moment(0)} to {moment(WEEK)}",
], lines

# A plan looks up each of its files, so this one only goes just past the second rewind.
lines = run("plan", "acme", "orders", moment(2 * ERA + 1))
segments = 2 * (ERA // 2 - 30) + 1
assert lines[0].endswith(f" from {1 + segments:,} files, {900 + 10 * segments:,} bytes"), lines[0]
assert [lines[index - 1:index + 2] for index, line in enumerate(lines) if "stop" in line] == [
    [f"  log 10 log-{at - UNDONE - 1}", f"  stop at position {position(at)}", f"  log 10 log-{at}"]
    for at in (ERA, 2 * ERA)
]

# Two early segments are lost, and one is still listed. The nearest moment is then 27 rewinds back.
del sizes["log-100"], sizes["log-200"]
lines = run("plan", "acme", "orders", moment(WEEK), exit_code=1)
assert lines[1:] == [
    "  log positions [100, 102): log-100 isn't in storage",
    "  log positions [200, 202): log-200 isn't in storage",
    f"nearest earlier moment that can be restored: {moment(100)}, across a rewind",
    "no later moment can be restored",
], lines
