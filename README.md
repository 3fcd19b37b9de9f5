# Restorable Moments Report
A managed database service promises that customers can return to any moment in the past week.
`restorable` checks the backup catalog against what storage really holds. It reports the periods
that each database can be restored to, the gaps that break the promise and what's missing behind
each, and finds the smallest download that reaches a moment.

    restorable report CATALOG [--as-of MOMENT] [--archive-delay 5m]
    restorable plan CATALOG CUSTOMER DATABASE MOMENT

`STORAGE_URL` names the storage server. If it needs a bearer token, set `STORAGE_TOKEN`, which is
only sent over https or to this machine. The promised week ends at `--as-of`, which is now by
default, and its last `--archive-delay` isn't held against the service.

| Exit code | Meaning |
|-|-|
| 0 | Every promise is kept, or there's a plan |
| 1 | A promise is broken or wasn't checked, or the moment can't be restored |
| 2 | The command line, a setting or the catalog is wrong |
| 3 | Storage didn't answer properly, so nothing is reported |
| 4 | The output couldn't be written |

## Try it
`stet build` writes the program to tmp/main. The demo's storage server stops after five minutes.

    $ python3 demo/storage_server.py demo/sizes.json 8099 &
    $ export STORAGE_URL=http://127.0.0.1:8099
    $ tmp/main report demo/catalog.json --as-of 2026-12-09T00:00:00Z
    Promised: 2026-12-02T00:00:00Z to 2026-12-08T23:55:00Z

    acme/orders: promise kept
      restorable 2026-12-01T00:00:00Z to 2026-12-09T00:00:00Z

    birch/shop: PROMISE BROKEN
      restorable 2026-12-06T00:00:00Z to 2026-12-07T00:00:00Z
      restorable 2026-12-08T00:00:00Z to 2026-12-09T00:00:00Z
      gap 2026-12-07T00:00:00.000001Z to 2026-12-07T23:59:59.999999Z
        log positions [40, 80): birch/log-2 has 512 bytes in storage, and should have 2,000

    2 databases: 1 kept, 1 broken, 0 not checked
    $ tmp/main plan demo/catalog.json acme orders 2026-12-07T12:00:00Z
    acme/orders can be restored to 2026-12-07T12:00:00Z from 4 files, 948,000 bytes
      full 900000 acme/full-1
      log 16000 acme/log-1
      log 16000 acme/log-2
      log 16000 acme/log-3

A period includes both of its ends, to the microsecond. A plan lists each file's kind, size and
name, in the order to apply them.

## The catalog
It's one JSON file, like [demo/catalog.json](demo/catalog.json). Each of its `databases` has a
`customer`, a `name`, an optional `created` time and up to three lists, in any order. Every row has
its `file`'s name in storage, a `size` in bytes and an RFC 3339 `time`.

| List | Other fields | Meaning |
|-|-|-|
| `full` | `position` | The database as it was at `time`, when its log had reached `position` |
| `incremental` | `position`, `parent` | The same, when applied to the backup in the file `parent` |
| `log` | `start`, `end` | The log from `start` up to but not including `end`, which it had reached at `time` |

Segments may overlap. An idle database shows that time has passed by a segment whose `start` is its
`end`.

## The storage server
| Call | Answer |
|-|-|
| `GET /files?prefix=P`, then with `&page=TOKEN` | `{"files": [{"name": "a/b", "size": 5}], "next_page": "TOKEN"}`. On the last page, `next_page` is absent, null or empty |
| `GET /file?name=N` | `{"name": "a/b", "size": 5}`, or 404 |

The listing may lag, so each file that it lacks or shows with the wrong size is looked up by name,
and so is each file of a plan. A call that may do better another time is tried up to five times.

## What's proved, and what's tested
[src/rules.stet](src/rules.stet) says when a moment is restorable: storage holds, at the right
sizes, a full backup, every needed increment and an unbroken run of log positions. Given a database
as it was read from the catalog, and the sizes that storage reported, these are **proved**:

- The restorable periods have every moment that's restorable, and no other.
- The gaps have every promised moment that isn't restorable, and no other.
- The report finds all promises kept exactly when every database was checked, and every moment
  that it's owed is restorable.
- A moment has a plan exactly when it's restorable. The plan's files are stored and reach the
  moment, and no other plan that does so has fewer bytes.

That every gap has at least one cause is **checked on every run**.

The rest is **only tested**:

- That a gap's causes are really missing, and that putting them back closes it. This is tested on
  generated databases against a slow model, as are the periods and plans.
- Reading the catalog, linking increments to their parents, and working out the promised week.
- Paging, rechecking, confirming a plan's files, and never taking a failed call for a missing file.
  These run against a fake server that lags and fails.
- The printed text and the exit codes.

Files are compared by name and size, and their contents are never read. The catalog is held in
memory: a report on half a million files takes about 140 MB, and under a second of processor time.
