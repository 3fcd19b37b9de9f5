#!/usr/bin/env python3
"""Checks the built program's answers on a catalog of half a million files, over real HTTP."""
from harness import WEEK, moment, row, run, serve, sizes_of, write_catalog


def database(name, segment_seconds, increment_seconds):
    """A week of one chain of backups, with a log that moves on by one position each second."""
    return {
        "customer": "acme",
        "name": name,
        "full": [row(f"{name}/backup-0", 10**12, 0, position=0)],
        "incremental": [
            row(f"{name}/backup-{at}", 5, at, position=at, parent=f"{name}/backup-{at - increment_seconds}")
            for at in range(increment_seconds, WEEK + 1, increment_seconds)
        ],
        "log": [
            row(f"{name}/log-{at}", 10, at + segment_seconds, start=at, end=at + segment_seconds)
            for at in range(0, WEEK, segment_seconds)
        ],
    }


databases = [database("busy", 2, 60)] + [database(f"calm-{n}", 300, 3600) for n in range(90)]
write_catalog(databases)
sizes = sizes_of(databases)

# The busy database loses a segment in every minute, and the listing lags for all of another.
for at in range(30, WEEK, 60):
    del sizes[f"busy/log-{at}"]
lagging = {name for name in sizes if name.startswith("calm-7/")}
serve(sizes, unlisted=lagging)

report = ("report", "--as-of", moment(WEEK), "--archive-delay", "0s")
lines = run(*report, exit_code=1)
assert lines[-1] == "91 databases: 90 kept, 1 broken, 0 not checked", lines[-1]
assert sum(line.startswith("  gap ") for line in lines) == WEEK // 60
assert [line for line in lines if line.startswith("    ")] == [
    f"    log positions [{at}, {at + 2}): busy/log-{at} isn't in storage" for at in range(30, WEEK, 60)
]

# The last minute's 30th second takes the whole chain, and 15 segments.
increments = WEEK // 60 - 1
lines = run("plan", "acme", "busy", moment(WEEK - 30))
assert len(lines) == 2 + increments + 15, lines[0]
assert lines[0].endswith(f" {10**12 + 5 * increments + 10 * 15:,} bytes"), lines[0]

lines = run("plan", "acme", "busy", moment(WEEK - 29), exit_code=1)
assert lines[1].endswith(f"busy/log-{WEEK - 30} isn't in storage"), lines
assert lines[2:] == [
    f"nearest earlier moment that can be restored: {moment(WEEK - 30)}",
    f"nearest later moment that can be restored: {moment(WEEK)}",
], lines

# Ten calm databases take 22,000 lookups, and only those find a lost segment that's still listed.
write_catalog(databases[1:11])
del sizes["calm-3/log-300"]
run(*report, exit_code=0)
lines = run(*report, "--confirm-log", exit_code=1)
assert lines[-1] == "10 databases: 9 kept, 1 broken, 0 not checked", lines[-1]
assert "    log positions [300, 600): calm-3/log-300 isn't in storage" in lines
