#!/usr/bin/env python3
"""Runs the built program over real HTTP, on a catalog of half a million files."""
import json
import os
import subprocess
import sys
from datetime import datetime, timedelta
from pathlib import Path

sys.dont_write_bytecode = True
sys.path.insert(0, str(Path(__file__).resolve().parent.parent / "demo"))
import storage_server

WEEK = 7 * 24 * 3600
sizes = {}


def moment(second):
    return (datetime(2026, 12, 1) + timedelta(seconds=second)).isoformat() + "Z"


def row(name, size, second, **fields):
    sizes[name] = size
    return {"file": name, "size": size, "time": moment(second), **fields}


def database(name, segment_seconds, increment_seconds):
    """A week of one chain of backups, with a log that moves on by one position each second."""
    return {
        "customer": "acme",
        "name": name,
        "full": [row(f"{name}/backup-0", 10**12, 0, position=0)],
        "incremental": [
            row(f"{name}/backup-{at}", 5, at, position=at, parent=f"{name}/backup-{at - increment_seconds}")
            for at in range(increment_seconds, WEEK + 1, increment_seconds)
        ],
        "log": [
            row(f"{name}/log-{at}", 10, at + segment_seconds, start=at, end=at + segment_seconds)
            for at in range(0, WEEK, segment_seconds)
        ],
    }


def run(*arguments):
    variables = {**os.environ, "STORAGE_URL": os.environ["URL"]}
    done = subprocess.run(
        [os.environ["PROGRAM"], *arguments], env=variables, capture_output=True, text=True, timeout=240
    )
    assert done.stderr == "", done.stderr
    return done.returncode, done.stdout.splitlines()


databases = [database("busy", 2, 60)] + [database(f"calm-{n}", 300, 3600) for n in range(90)]
Path("catalog.json").write_text(json.dumps({"databases": databases}))

# The busy database loses a segment in every minute, and the listing lags for all of another.
for at in range(30, WEEK, 60):
    del sizes[f"busy/log-{at}"]
lagging = {name for name in sizes if name.startswith("calm-7/")}
storage_server.start(sizes, int(os.environ["PORT"]), unlisted=lagging)

code, lines = run("report", "catalog.json", "--as-of", moment(WEEK), "--archive-delay", "0s")
assert (code, lines[-1]) == (1, "91 databases: 90 kept, 1 broken, 0 not checked"), (code, lines[-1])
assert sum(line.startswith("  gap ") for line in lines) == WEEK // 60
assert [line for line in lines if line.startswith("    ")] == [
    f"    log positions [{at}, {at + 2}): busy/log-{at} isn't in storage" for at in range(30, WEEK, 60)
]

# The last minute's 30th second takes the whole chain, and 15 segments.
increments = WEEK // 60 - 1
code, lines = run("plan", "catalog.json", "acme", "busy", moment(WEEK - 30))
assert code == 0 and len(lines) == 2 + increments + 15, (code, lines[0])
assert lines[0].endswith(f" {10**12 + 5 * increments + 10 * 15:,} bytes"), lines[0]

code, lines = run("plan", "catalog.json", "acme", "busy", moment(WEEK - 29))
assert code == 1 and lines[1].endswith(f"busy/log-{WEEK - 30} isn't in storage"), (code, lines)
assert lines[2:] == [
    f"nearest earlier moment that can be restored: {moment(WEEK - 30)}",
    f"nearest later moment that can be restored: {moment(WEEK)}",
], lines

# Ten calm databases take 22,000 lookups, and only those find a lost segment that's still listed.
Path("calm.json").write_text(json.dumps({"databases": databases[1:11]}))
del sizes["calm-3/log-300"]
report = ("report", "calm.json", "--as-of", moment(WEEK), "--archive-delay", "0s")
assert run(*report)[0] == 0
code, lines = run(*report, "--confirm-log")
assert (code, lines[-1]) == (1, "10 databases: 9 kept, 1 broken, 0 not checked"), (code, lines[-1])
assert "    log positions [300, 600): calm-3/log-300 isn't in storage" in lines
