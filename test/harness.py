"""What the scripts share: writing a catalog, serving its files and running the built program."""
import json
import os
import subprocess
import sys
from datetime import datetime, timedelta
from pathlib import Path

sys.path.insert(0, str(Path(__file__).resolve().parent.parent / "demo"))
import storage_server

HOUR = 3600
DAY = 24 * HOUR
WEEK = 7 * DAY


def moment(second):
    """The time that's this many seconds into December 2026."""
    return (datetime(2026, 12, 1) + timedelta(seconds=second)).isoformat() + "Z"


def row(name, size, second, **fields):
    return {"file": name, "size": size, "time": moment(second), **fields}


def write_catalog(databases):
    Path("catalog.json").write_text(json.dumps({"databases": databases}))


def sizes_of(databases):
    kinds = ("full", "incremental", "log")
    return {each["file"]: each["size"] for rows in databases for kind in kinds for each in rows.get(kind, [])}


def serve(sizes, **options):
    """Starts a storage server, which later runs use. `storage_server.start` explains the options."""
    os.environ["STORAGE_URL"] = f"http://127.0.0.1:{storage_server.start(sizes, 0, **options)}"


def run(command, *arguments, exit_code=0):
    """Runs a command on the catalog, expects this exit code and no error, and returns its lines."""
    done = subprocess.run(
        [os.environ["PROGRAM"], command, "catalog.json", *arguments], capture_output=True, text=True, timeout=240
    )
    assert (done.returncode, done.stderr) == (exit_code, ""), (done.returncode, done.stderr)
    return done.stdout.splitlines()
