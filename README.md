# Restorable Moments Report
A managed database service promises that customers can return to any moment in the past week. This
program, `restorable`, compares the service's backup catalog with what storage really holds.

- A **report** says which moments each database can be restored to, where the promise is broken, and
  what's missing behind each gap.
- A **plan** lists the smallest download that restores one database to one moment.

A restore starts from a *full backup*, applies any *increments* that are built on it, and then
replays the change log, which is kept in files called *segments*. The *catalog* says which of these
files should exist. The storage server says which do, in two ways: its *listing* shows many files at
once but may be out of date, and a *lookup* gives the truth about one file.

Read the [limits](#limits) before you rely on an answer.

## Try it
From this folder, build the program and start the demo's storage server, which stops by itself after
five minutes.

    stet build
    python3 demo/storage_server.py demo/sizes.json 8099 &
    export STORAGE_URL=http://127.0.0.1:8099
    sleep 1

The report finds that one of birch's segments has the wrong size.

    $ tmp/main report demo/catalog.json --as-of 2026-12-09T00:00:00Z
    Promised: 2026-12-02T00:00:00Z to 2026-12-08T23:55:00Z

    acme/orders: promise kept
      restorable 2026-12-01T00:00:00Z to 2026-12-09T00:00:00Z

    birch/shop: PROMISE BROKEN
      restorable 2026-12-06T00:00:00Z to 2026-12-07T00:00:00Z
      restorable 2026-12-08T00:00:00Z to 2026-12-09T00:00:00Z
      gap 2026-12-07T00:00:00.000001Z to 2026-12-07T23:59:59.999999Z
        log positions [40, 80): birch/log-2 has 512 bytes in storage, and should have 2,000

    2 databases: 1 kept, 1 broken, 0 not checked

A plan gives each file's kind, size and name, in the order to apply them.

    $ tmp/main plan demo/catalog.json acme orders 2026-12-07T12:00:00Z
    acme/orders can be restored to 2026-12-07T12:00:00Z from 4 files, 948,000 bytes
      full 900000 acme/full-1
      log 16000 acme/log-1
      log 16000 acme/log-2
      log 16000 acme/log-3

If the moment can't be restored, you get a *refusal*. It gives the causes, and *offers* the nearest
moment on each side, even one outside the promised week. To get a plan for an offer, ask for it.

    $ tmp/main plan demo/catalog.json birch shop 2026-12-07T12:00:00Z
    birch/shop can't be restored to 2026-12-07T12:00:00Z
      log positions [40, 80): birch/log-2 has 512 bytes in storage, and should have 2,000
    nearest earlier moment that can be restored: 2026-12-07T00:00:00Z
    nearest later moment that can be restored: 2026-12-08T00:00:00Z

A side with nothing to offer has a line such as `no later moment can be restored`. Moments are exact
to the microsecond, and a period includes both of its ends.

## Commands
    restorable report CATALOG [--as-of MOMENT] [--archive-delay 5m] [--confirm-log]
    restorable plan CATALOG CUSTOMER DATABASE MOMENT

The promised week is the 168 hours up to `--as-of`, which is now by default. Its last
`--archive-delay`, five minutes by default, isn't held against the service, since the log reaches
storage a little late. `--confirm-log` makes a report look up every file and not read the listing.

`STORAGE_URL` names the storage server. If it needs a bearer token, set `STORAGE_TOKEN`, which is
only sent over https or to this machine.

| Exit code | Meaning |
|-|-|
| 0 | Every promise is kept, or there's a plan |
| 1 | A promise is broken or wasn't checked, or the moment can't be restored |
| 2 | The command line, a setting or the catalog is wrong |
| 3 | Storage didn't answer properly, so no part of the answer is printed |
| 4 | The output couldn't be written |

## The catalog
The catalog is one JSON file, like [demo/catalog.json](demo/catalog.json), with one or more
`databases`. Each has a `customer`, a `name`, an optional `created` time, any `rewinds` and up to
three lists of files, in any order. Every file's row has its `file`'s name in storage, a `size` in
bytes and an RFC 3339 `time`.

| List | Other fields | Meaning |
|-|-|-|
| `full` | `position` | The database as it was at `time`, when its log had reached `position` |
| `incremental` | `position`, `parent` | The same, when applied to the backup in the file `parent` |
| `log` | `start`, `end` | The log from `start` up to but not including `end`, which it had reached at `time` |

Segments may overlap. An *idle segment*, whose `start` is its `end`, shows that time passed with no
changes. Any other file whose row says 0 bytes counts as missing, whatever storage has, and is named
as in `f2 has 0 bytes in the catalog`. To put it back, store a real file and correct its row.

Each database is judged by its own rows alone. So a clone must list a shared backup, and all that
it's built on, even if another database lists it too.

### Rewinds
When a customer returns to an earlier moment, the log goes back too, and reuses its positions. List
each such return in `rewinds`, in any order. `time` is when the old log stopped, `to` is the moment
that the database returned to, and `position` is where the new log goes on from.

    "rewinds": [{"time": "2026-12-06T00:00:00Z", "to": "2026-12-04T00:00:00Z", "position": 15}]

Rewinds cut a database's life into *eras*. A file belongs to the era that its time falls in, and a
rewind's own `time` falls in the era that it ends. The promise covers undone moments too, and a
later rewind may return to one.

- The position that a moment needs is judged by its own era's files alone. It's restored from those
  files and the ones that its era inherits.
- An era inherits from the era that has its rewind's `to`. Of all that this earlier era may use, it
  gets the backups whose position is at most the rewind's, and the log before that position. A
  segment that runs past that position is *cut* there.
- An era's own segment may start before its rewind's position, and then holds that log too.
- An increment is unusable if its parent is a backup that its era may not use.

A report lists each rewind right under the verdict, as in
`rewound at 2026-12-06T00:00:00Z to 2026-12-04T00:00:00Z`. Periods and gaps that touch across a
rewind are joined, and such a gap lists each era's causes in turn, with no line twice. No file mends
either of these causes:

    backup i1, the parent of i2, was undone by a rewind
    log from position 20 on: the catalog ends at 2026-12-05T00:00:00Z, until the rewind at 2026-12-06T00:00:00Z

In a plan, a cut segment costs its whole size, and the next line says where to stop replaying it:

      log 10 l2
      stop at position 15

An offer says if it's in another era than your moment, since the data there may be very different:

    nearest earlier moment that can be restored: 2026-12-06T00:00:00Z, across a rewind

### Flaws
A database is *checked* unless its rows have one of these flaws. Then the report calls it NOT
CHECKED, and it has no periods, gaps, warnings or plans.

- Its log goes backward within an era. A rewind's position counts both at its `to` and at the start
  of the era that it begins.
- It lists a file twice, or its sizes add up to 8 EiB or more.
- An increment isn't newer than its parent.
- A rewind's `to` is after its `time`, or two rewinds have the same `time`.
- It has a time that's more than a minute in the future by the real clock.

## The storage server
| Call | Answer |
|-|-|
| The listing: `GET /files?prefix=P`, then with `&page=TOKEN`. A prefix needn't end at a slash | `{"files": [{"name": "a/b", "size": 5}], "next_page": "TOKEN"}`. On the last page, `next_page` is absent, null or empty |
| A lookup: `GET /file?name=N` | `{"name": "a/b", "size": 5}`, or 404 |

A report reads the listing. It then looks up every backup of each checked database, and any segment
that the listing lacks or shows with the wrong size. It looks up a name once, however many databases
list it, and always believes a lookup over the listing.

A plan looks up its own files. If one has gone, it stops soon after, looks up some files near the
moment, and plans again. If 128 lookups settle it, it doesn't read the listing, and works even if
that's down. A larger plan or a refusal asks about all of its database's files. It reads the listing
under the prefixes that their names share, and looks up those that it doesn't find there with the
right size.

## Limits
### What an answer can miss
- **By default, a report can miss a lost segment.** It believes a listing that shows the segment
  with the right size, so it may call a broken promise kept. `--confirm-log` prevents that, at one
  call for each segment.
- **A refusal may not name every lost file.** It believes the listing for the segments and backups
  that it didn't look up, so you may put back all that it names and be refused again. Its offers
  aren't affected.
- **Files are compared by name and size.** Their contents are never read.
- **A rewind that isn't listed can go unnoticed** if the new log soon overtakes the old. The promise
  may then be called kept when it isn't, and a plan can bring back undone changes.
- **A file's time must be on the right side of each rewind.** An old segment that's dated just after
  one, as by a clock that's a little ahead, can lose its stop line, so a plan replays undone changes.
- **A wrong `created` date hides every gap before it,** since a database is promised nothing from
  before then. A clone really can have older files, so the date is always believed. If it's later
  than both the start of the week and the database's oldest file, stored or not, the report says so
  after any gaps and before other warnings. That changes no verdict or exit code.

      warning: promised only from 2026-12-06T00:00:00Z, when it was created, but it has a file from 2026-12-01T00:00:00Z

### How long it waits for storage
- A call that gets a 429 with no Retry-After pauses for up to a second and is sent again, which
  doesn't count as a try. Once one call has been turned away for 80 seconds, the run ends with 3.
- A call is tried up to five times if it gets no answer in 30 seconds, loses its connection, or gets
  a 408, 500, 502, 503, 504 or a 429 with a Retry-After.
- It isn't tried again if Retry-After asks for a very long wait, such as an hour, or if an answer
  that doesn't give its length is cut short.

### Time and memory
- Lookups are made eight at a time, so a slow server can make a run much longer.
- The catalog is held in memory. A report on half a million files, with 25,000 backups among them,
  takes about 140 MB and 1.5 seconds of processor time, or 8 seconds with `--confirm-log`.
- A report's time grows with rewinds times files, though its memory doesn't. On a database of
  300,000 files, each rewind adds about 0.07 seconds. A refusal pays the same for each era that it
  searches.
- A refusal confirms the smallest plan of each offer, so it can take as long as those plans would.
- A large plan or a refusal can cost a lookup for each file whose name is scattered among others.
- Each expired file that's still in the catalog can cost a lookup, even in a plan, since nothing
  else tells it from a file that isn't listed yet.

## What's proved
The proofs go by what storage said, so they hold within the limits above. They take Stet's JSON
reader and HTTP client as given.

- **The catalog.** The report has one section for each database. A database has just the files,
  sizes, times, positions, parents and rewinds that its rows give. It's NOT CHECKED exactly when it
  has a flaw. An empty catalog is refused.
- **Rewinds.** Each era has the backups and the log that it may use, and no more. The report has all
  of a checked database's rewinds, oldest first. Adding a rewind and the files after it doesn't
  change which earlier moments are restorable, unless it brings a flaw.
- **Storage.** A file only counts as missing if it's empty, or its lookup got a 404 or another size.
  An answer only counts on it if the listing or a lookup showed its name and size. A report goes by
  a lookup for every backup. With `--confirm-log` it does for every segment too, and never reads the
  listing.
- **Empty files.** No period, plan or offer counts on an empty backup, or gets a change from an
  empty segment.
- **Periods and gaps.** The periods have every restorable moment, and no other. The gaps have every
  promised moment that isn't restorable, and no other. Each list is oldest first, and none of its
  entries overlap or touch. "Nothing is restorable" is found exactly when that's so.
- **Causes.** Every gap has a cause, and what a cause names is really missing, from storage or from
  what one of the gap's eras may use. An increment is only blamed if the stored log can't stand in
  for it, or for one that's built on it. Every missing file is named by a gap or a warning.
- **Closing a gap.** Putting back all that a gap names would restore each of its moments, though a
  parent that the rows lack has to come back with its own chain. The exceptions are moments before
  their era's oldest backup, inherited or not, or after its catalog ends, and those whose backups
  are all built on undone ones. A gap says if it has any.
- **The promise.** It's called kept exactly when the database is checked and every moment that it's
  promised is restorable. The warning about `created` is given exactly as described above, so
  without it the date hides no gap from the oldest file's time on.
- **The plan.** A moment has a plan exactly when it's restorable. The plan reaches that moment, a
  lookup has confirmed each of its files, and no plan that works has fewer bytes. It has nothing
  that the listed rewinds had left undone by then. Its lines give its files in order, with a stop
  after each cut segment and no other. A refusal has causes as a gap does.
- **Offers.** On each side, a refusal offers the nearest restorable moment of any era, if there is
  one. That moment is restorable from just the files that lookups have confirmed.
- **The exit code.** A run that has printed its answer exits with 0 or 1, as the table says, and one
  that fails to get or print an answer exits with 2 or more. A report never exits with 0 unless it
  has checked at least one database.

## What's only tested
- **Getting an answer, and how soon.** The proofs don't rule out an error or a panic in its place.
  They do show that your moment's plan is worked out at most 60 times, however many files are gone,
  but that doesn't limit the calls to storage or the search for offers.
- **The wording,** apart from a plan's lines. That includes headings, dates, causes, totals, where
  warnings go, "across a rewind" and replacing control characters. Tests read back what's printed
  for generated databases, and compare it with a slow model.
- **That a gap blames no more than it should.** The proofs show that it names no backup taken after
  its end, and that each log range has a position which it needs and no usable earlier backup gets
  past. Which of those it picks, their order and that no line is there twice are tested.
- **That the rules for eras give the right changes.** Tests carry out plans for generated databases,
  and compare the result with what the database really held. They also check that a later rewind
  leaves the size of a download as it was.
- **The calls to storage.** Their addresses, token, pages, retries, waits and number are tested
  against a fake server that lags, fails and limits its rate. If a call fails four times and then
  works, the answer is right. Whatever else fails, the answer is right or there's none.
- **The command line, the settings and the clock.** So are the JSON field names, and which of 2, 3
  and 4 a failure exits with.

## Working on it
[SPEC.md](SPEC.md) is the brief, and [NOTES.md](NOTES.md) has the rules that must always hold and
the finer ones. A change has to pass `stet prove --thorough` and `stet test --thorough --scripts`.

The proofs' main terms are kept apart from the code that they judge. In src/, rules.stet says when a
moment is restorable within an era, history.stet what each era may use, blame.stet what's behind a
gap, and rows.stet what the catalog's rows mean. The end-to-end tests are in src/scenes/, by
subject, and the scripts in test/ run the built program at full size.
