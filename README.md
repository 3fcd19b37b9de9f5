# Restorable Moments Report
A managed database service promises that customers can return to any moment in the past week.
`restorable` checks the backup catalog against what storage really holds. It reports the periods
that each database can be restored to, the gaps that break the promise and what's missing behind
each, and finds the smallest download that reaches a moment.

    restorable report CATALOG [--as-of MOMENT] [--archive-delay 5m] [--confirm-log]
    restorable plan CATALOG CUSTOMER DATABASE MOMENT

`STORAGE_URL` names the storage server. If it needs a bearer token, set `STORAGE_TOKEN`, which is
only sent over https or to this machine. The promised week ends at `--as-of`, which is now by
default, and its last `--archive-delay` isn't held against the service.

**By default, a report can miss a lost log segment.** It looks up every backup by name, but segments
are too many for that, so it believes one that storage's listing shows with the right size. While
the listing still shows a lost segment, a broken promise may be called kept. `--confirm-log` looks
up every segment too, at one call each.

| Exit code | Meaning |
|-|-|
| 0 | Every promise is kept, or there's a plan |
| 1 | A promise is broken or wasn't checked, or the moment can't be restored |
| 2 | The command line, a setting or the catalog is wrong |
| 3 | Storage didn't answer properly, so nothing is reported |
| 4 | The output couldn't be written |

## Try it
`stet build` writes the program to tmp/main. The demo's storage server stops after five minutes.

    $ python3 demo/storage_server.py demo/sizes.json 8099 &
    $ export STORAGE_URL=http://127.0.0.1:8099
    $ tmp/main report demo/catalog.json --as-of 2026-12-09T00:00:00Z
    Promised: 2026-12-02T00:00:00Z to 2026-12-08T23:55:00Z

    acme/orders: promise kept
      restorable 2026-12-01T00:00:00Z to 2026-12-09T00:00:00Z

    birch/shop: PROMISE BROKEN
      restorable 2026-12-06T00:00:00Z to 2026-12-07T00:00:00Z
      restorable 2026-12-08T00:00:00Z to 2026-12-09T00:00:00Z
      gap 2026-12-07T00:00:00.000001Z to 2026-12-07T23:59:59.999999Z
        log positions [40, 80): birch/log-2 has 512 bytes in storage, and should have 2,000

    2 databases: 1 kept, 1 broken, 0 not checked
    $ tmp/main plan demo/catalog.json acme orders 2026-12-07T12:00:00Z
    acme/orders can be restored to 2026-12-07T12:00:00Z from 4 files, 948,000 bytes
      full 900000 acme/full-1
      log 16000 acme/log-1
      log 16000 acme/log-2
      log 16000 acme/log-3
    $ tmp/main plan demo/catalog.json birch shop 2026-12-07T12:00:00Z
    birch/shop can't be restored to 2026-12-07T12:00:00Z
      log positions [40, 80): birch/log-2 has 512 bytes in storage, and should have 2,000
    nearest earlier moment that can be restored: 2026-12-07T00:00:00Z
    nearest later moment that can be restored: 2026-12-08T00:00:00Z

A period includes both of its ends, to the microsecond. A plan lists each file's kind, size and
name, in the order to apply them.

A refused plan ends with the nearest moment on each side that can be restored, to the microsecond.
They may be anywhere in the database's history, even outside the promised week. To get a plan for
one, ask for that moment. A line says if its moment is across a [rewind](#rewinds) from yours, since
the data there may be very different, or if that side has none:

    nearest earlier moment that can be restored: 2026-12-06T00:00:00Z, across a rewind
    no later moment can be restored

## The catalog
It's one JSON file, like [demo/catalog.json](demo/catalog.json). It has one or more `databases`.
Each has a `customer`, a `name`, an optional `created` time, any [`rewinds`](#rewinds) and up to
three lists of files, in any order. Every file's row has its `file`'s name in storage, a `size` in
bytes and an RFC 3339 `time`.

| List | Other fields | Meaning |
|-|-|-|
| `full` | `position` | The database as it was at `time`, when its log had reached `position` |
| `incremental` | `position`, `parent` | The same, when applied to the backup in the file `parent` |
| `log` | `start`, `end` | The log from `start` up to but not including `end`, which it had reached at `time` |

Segments may overlap. An idle database shows that time has passed by a segment whose `start` is its
`end`.

Only such an idle segment may be empty. **Any other file whose row says 0 bytes counts as missing,**
whatever storage has, and a cause or a warning says `f2 has 0 bytes in the catalog`. Its database is
still checked. To put the file back, store a real one and correct its row.

Each database is judged by its own rows alone. So a clone must list a shared backup among its own
rows, with all that it's built on, even if another database lists it too.

**A wrong `created` date hides every gap before it,** since a database is promised nothing from
before then. A clone really can have older files, so the date is always believed. But if it's later
than both the start of the week and the database's oldest file in the catalog, stored or not, the
report says so, after any gaps and before other warnings. That changes no verdict or exit code.

    warning: promised only from 2026-12-06T00:00:00Z, when it was created, but it has a file from 2026-12-01T00:00:00Z

## Rewinds
When a customer returns to an earlier moment, the log goes back too, and reuses its positions. List
each such return in the database's `rewinds`, in any order. `time` is when the old log stopped, `to`
is the moment that the database returned to, and `position` is where the new log goes on from.

    "rewinds": [{"time": "2026-12-06T00:00:00Z", "to": "2026-12-04T00:00:00Z", "position": 15}]

**A rewind that isn't listed can go unnoticed.** If the files show the log going backward, the
database is NOT CHECKED. But if the new log soon overtakes the old, nothing shows it. The promise
may then be called kept when it isn't, and a plan can bring back undone changes.

**A file's time must be on the right side of each rewind.** An old segment that's dated just after
one, as by a clock that's a little ahead, can lose its stop line, so a plan replays undone changes.

Rewinds cut a database's life into eras. A file belongs to the era that its time falls in, and a
rewind's own `time` falls in the era that it ends. The promise covers undone moments too, and a
later rewind may return to one.

- The position that a moment needs is judged by its own era's files alone. It's restored from those
  files and the ones that its era inherits.
- An era inherits from the era that has its rewind's `to`. Of all that this earlier era may use, it
  gets the backups whose position is at most the rewind's, and the log before that position. A
  segment that runs past that position is cut there.
- An era's own segment may start before its rewind's position, and then holds that log too.
- An increment is unusable if its parent is a backup that its era may not use.

The report has a line such as `rewound at 2026-12-06T00:00:00Z to 2026-12-04T00:00:00Z` for each
rewind, right under the verdict. Periods and gaps that touch across a rewind are joined, and such a
gap lists each era's causes in turn, with no line twice. No file mends either of these two:

    backup i1, the parent of i2, was undone by a rewind
    log from position 20 on: the catalog ends at 2026-12-05T00:00:00Z, until the rewind at 2026-12-06T00:00:00Z

In a plan, a cut segment costs its whole size, and is followed by a line that isn't a file. Replay
that segment only up to that position, since the rest of it was undone.

    acme/orders can be restored to 2026-12-07T00:00:00Z from 4 files, 930 bytes
      full 900 f1
      log 10 l1
      log 10 l2
      stop at position 15
      log 10 m1

A database is NOT CHECKED, and has no plans, if a rewind's `to` is after its `time`, its `time` is
in the future or is another rewind's, or the log goes backward within an era. For that last check, a
rewind's position counts both at its `to` and at the start of the era that it begins.

## The storage server
| Call | Answer |
|-|-|
| `GET /files?prefix=P`, then with `&page=TOKEN` | `{"files": [{"name": "a/b", "size": 5}], "next_page": "TOKEN"}`. On the last page, `next_page` is absent, null or empty |
| `GET /file?name=N` | `{"name": "a/b", "size": 5}`, or 404 |

The listing may lag, so each file that it lacks or shows with the wrong size is looked up by name,
and a lookup is always believed over the listing. A report also looks up every full and incremental
backup of each database that it checks. With `--confirm-log` it looks up all of their files, and
doesn't read the listing. It looks up a name once, however many databases list it, and judges the
file by each one's own row.

A plan looks up each of its own files. If one has gone, it stops soon after, looks up some files
near the plan's moment, and plans again. If 128 lookups settle it, it doesn't read the listing,
however the files are named. A larger plan or a refusal checks all of its database's files. It reads
the listing under the prefixes that their names share, which needn't end at a slash, and looks them
up where they're scattered among other files. A refusal also confirms the smallest plan of each
moment that it offers, so it can take as long as those plans would.

**Each expired file that's still in the catalog can cost a lookup,** even in a plan, since nothing
else tells it from a file that isn't listed yet.

A call is tried up to five times if it gets no answer in 30 seconds, loses its connection, or gets a
408, 429, 500, 502, 503 or 504. It isn't tried again if Retry-After asks for a very long wait, such
as an hour, or if an answer that doesn't give its length is cut short.

A 429 with no Retry-After uses up none of those tries. The call pauses for up to a second and is
sent again, so a rate limit only makes a run slower. Once one call has been turned away like that
for 80 seconds, the run ends with 3.

## What's proved, and what's tested
The proofs go by what storage said, and **a listing may still show a file that's been lost.** That
limits the rules below in two ways:

- Without `--confirm-log`, a report counts such a segment as stored.
- A refused plan counts such a segment or backup as stored, unless it has looked that file up. So
  you may put back all that it names, and be refused again. Its nearest moments aren't affected.

A database is *checked* if its rows have none of the flaws in [NOTES.md](NOTES.md). Only then does
it have periods, gaps, warnings and plans. It's *owed* every moment from 168 hours before `--as-of`
until the archive delay before it, except those before its `created` date.

These are **proved**:

- **The catalog.** The report has one section for each database in the catalog. A database has the
  files, sizes, times, positions, parents and rewinds that its rows give, and no others. It's NOT
  CHECKED exactly when it has a flaw. An empty catalog is refused.
- **Rewinds.** Each era has the backups and the log that it may use, and no more. The report has all
  of a checked database's rewinds, oldest first. Adding a rewind and the files after it doesn't
  change which earlier moments are restorable, unless it brings a flaw.
- **Storage.** A file only counts as missing if it's empty, or a lookup of it got a 404 or another
  size. An answer only counts on it if the listing or a lookup showed its name and size. A report
  goes by a lookup for every backup of every checked database. With `--confirm-log` it does for
  every segment too, and never reads the listing.
- **Empty files.** No period, plan or offer counts on an empty backup, or gets a change from an
  empty segment.
- **Periods and gaps.** The restorable periods have every moment that's restorable, and no other.
  The gaps have every owed moment that isn't, and no other. Each list is oldest first, and no two of
  its periods overlap or touch. A database is found to have nothing restorable exactly when it has
  no such moment.
- **Causes.** Every gap has a cause, and what a cause names is really missing, from storage or from
  what one of the gap's eras may use. A missing increment is only blamed if the stored log can't
  stand in for it, or for an increment that's built on it. Every missing file is named by a gap or a
  warning.
- **Closing a gap.** Putting back all that a gap names would restore each of its moments. A parent
  that the database's rows lack has to come back with its own chain. But no file restores these
  moments, and a gap says if it has any:
  - one that's before the oldest backup that its era may use
  - one that's after its era's catalog ends
  - one whose backups are all built on undone ones
- **The promise.** It's called kept exactly when the database is checked, and every moment that it's
  owed is restorable. The warning about `created` is given exactly when that date is later than both
  the week's start and the oldest file. So without the warning, the date hides no gap from that
  file's time on.
- **The plan.** A moment has a plan exactly when it's restorable. The plan reaches the moment that
  you asked for, a lookup has confirmed each of its files, and no other plan that works has fewer
  bytes. It has no backup or log that the listed rewinds had left undone by then. Its lines have
  each file's kind, size and name, in the order to apply them. A stop follows each cut segment, and
  no other. A refusal has causes as a gap does, within the limit above.
- **The nearest moments.** On each side, a refusal offers the nearest restorable moment of any era,
  and offers none only if there's none. An offered moment is restorable from just the files that
  lookups have confirmed, whatever the listing shows.
- **The exit code.** A run that has printed its answer exits with 0 if every promise is kept or
  there's a plan, and otherwise with 1. One that fails to get or print an answer exits with 2 or
  more. A report never exits with 0 unless it has checked at least one database.

The proofs stop short of these, which are **only tested**:

- **That you get an answer, and how soon.** The proofs say that an answer is right, and don't rule
  out an error or a panic in its place. It's proved that the plan for your moment is worked out at
  most 60 times, however many listed files are gone. That doesn't limit the calls to storage, or the
  search for the nearest moments.
- **The wording.** The proofs cover what goes into a report or a refusal, and a plan's lines. The
  rest of the text is tested: the headings, dates, causes and totals, where the warnings go, which
  offers are "across a rewind", and replacing control characters. The tests read back what's printed
  for generated databases, and compare it with a slow model.
- **That a gap blames no more than it should.** It's proved that a gap names no backup taken after
  its end. Each log range that it names has a position which the gap needs, and which no usable
  earlier backup gets past. Which of those it picks, their order, and that no line is there twice
  are tested. A gap can name more than one way to close it, so not all that it names has to come
  back.
- **That the rules for eras give the right changes.** Plans for generated databases are carried out
  on what their files would really hold, and compared with what the database held at that moment.
  It's also only tested that a later rewind leaves the size of a download as it was.
- **The calls themselves:** their addresses, the token, reading every page, trying again, waiting
  out a rate limit, and how many calls a run makes, such as one lookup a name in a report. These run
  against a fake server that lags, fails and limits its rate. If a call fails four times and then
  works, the answer is right. Whatever else fails, the answer is right or there's none, whether the
  promise is kept or broken.
- **The command line, the settings and the clock,** the JSON field names, and which of 2, 3 and 4 a
  failure exits with.

The proofs take Stet's JSON reader and HTTP client as given. Four files define their main terms:
[src/rules.stet](src/rules.stet) says when a moment is restorable within an era,
[src/history.stet](src/history.stet) what each era may use and so when a moment is restorable across
rewinds, [src/blame.stet](src/blame.stet) what's behind a gap, and [src/rows.stet](src/rows.stet)
what the catalog's rows mean.

Files are compared by name and size, and their contents are never read. The catalog is held in
memory: a report on half a million files takes about 140 MB. With 25,000 backups among them, it
takes about 1.5 seconds of processor time, or 8 with `--confirm-log`. Lookups are made eight at a
time, so a slow server can make either take much longer.

Each era goes through its database's files again, so a report's time grows with rewinds times files,
though its memory doesn't. On a database of 300,000 files, each rewind adds about 0.07 seconds. A
refusal does the same for each era that it has to search for its nearest moments.
