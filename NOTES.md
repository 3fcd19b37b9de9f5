# Notes

## Open questions
There are none.

## Rules that must always hold
1. I'm told that I can return to a moment only if storage holds a full backup, every increment that
   it takes and an unbroken run of log positions up to that moment. If it holds them, I'm told so.
2. A file of the wrong size is never counted on.
3. Every gap names the missing files or ranges behind it, and putting those back closes it.
4. No file is called missing because the listing lagged, or because storage didn't answer.
5. The download that I'm given reaches my moment, and no smaller one does.
6. A promise is never called kept while any moment of it can't be restored, or wasn't checked.
7. Saving calls never makes an answer less sure. Lookups confirm every file of a plan or an offer,
   and every backup that a report counts on.
8. With `--confirm-log`, my report is the same whatever files and sizes the listing shows.
9. A report never exits with 0 unless it has checked at least one database.
10. My plan has every change that the database held at my moment, and none that stood undone then.
11. Unless they bring a flaw, a rewind and the files after it change neither which earlier moments I
    can restore nor the size of their downloads.
12. If my plan is refused, no moment that I could restore is nearer than the one I'm offered on that
    side. Rule 1 holds for an offered moment too, whatever the listing shows.
13. I'm never given a plan for another moment than the one I asked for.
14. I'm never told that I can restore from an empty backup, or get changes from an empty segment.
15. A busy server never makes a file count as missing, and never keeps me waiting for ever.

All of these hold across rewinds, where a moment only has the files that its era may use. A file
whose row says 0 bytes counts as missing in all of them, unless it's an idle segment.

Without `--confirm-log`, a report keeps rules 1, 2, 3 and 6 with one limit: a segment that's listed
with the right size is believed, with no lookup. If storage has lost or changed it, the report may
call moments restorable that aren't, leave it out of a gap's causes, or call a broken promise kept.

A refusal keeps rule 3 with one limit: it believes the listing for the files that it didn't look up,
backups included. So it may not name a file that's lost but still listed, and I may put back all
that it names and be refused again.

## Other rules
- The promised week stops five minutes short of its end, since the log always reaches storage a
  little late. `--archive-delay 0s` holds the service to the letter of the promise.
- Only the listing may lag, and a lookup tells the truth. Any 404 from a lookup means that the file
  is missing, even one from a proxy that has no `/file` route.
- A backup restores its own moment with no log. Any other moment needs the log up to the position
  of its era's next backup or segment, since the catalog can't say where in between a change falls.
- If several files have the same time, that moment needs the furthest of their positions.
- The times and positions of missing files still count. So if they show that a database was idle,
  that time needs no log.
- Nothing in an era is restorable after its newest file, and that gap names where the catalog ends.
  A gap before the oldest backup that its era may use says that there's none old enough. No file
  would close either, or a gap whose only backups are built on an undone one.
- A gap past the catalog's end also names what's missing up to that end. In an era with no files,
  that's what it inherits, up to its rewind's position.
- The promise begins at `created`, if that's within the week. The time from then until the first
  backup is a gap. If `created` is after the week, nothing is owed and the promise is kept.
- Restorable periods cover the catalog's whole history, but gaps only the promised week. A plan may
  be for any moment, and a refusal may offer any, even one before `created`.
- An increment whose parent isn't among its database's backups is unusable, even if storage has a
  file of that name, or another database lists it.
- Where a gap speaks of "the catalog", as in "not in the catalog", it means the rows of its own
  database that its era may use.
- If no backup is usable when an era's part of a gap begins, it blames the newest one from before
  it, with that one's chain, and the backups and the log from there on. It only begins at one that's
  built on an undone backup if there's no other.
- A segment that a gap needs both whole and cut has a line for each range.
- A gap leaves out an increment if the stored log leads to it from its parent, unless a backup that
  it blames is built on that increment.
- A gap may name several ways to close it, such as a lost full backup and the expired log since the
  one before, and doesn't say that one is enough.
- A refusal's causes take in a lost file that's only found while confirming an offer.
- A plan that doesn't need the listing is given even if the listing is down.
- If storage doesn't answer while the nearest moments are being confirmed, the run exits with 3 and
  prints no part of the refusal.
- A missing file that no gap names is a warning, and doesn't change the exit code.
- A database is not checked if its log goes backward within an era, it lists a file twice, an
  increment isn't newer than its parent, its sizes add up to 8 EiB, a rewind's `to` is after its
  `time`, two rewinds have the same `time`, or it has a time more than a minute in the future by the
  real clock. The others are still reported. One such flaw stops all of its plans, even for a moment
  before the flaw, and asking for one exits with 2.
- Positions at the very same time never count as going backward, a rewind's at its `to` included.
- A report has a line for every rewind, even one outside the promised week.
- The whole catalog is refused if it's malformed, has an unknown field, has no databases or lists
  one twice. A database with no files is still reported.
- Databases are reported in order of customer, and then of name.
- A control character in a name is printed as U+FFFD.
