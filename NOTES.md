# Notes

## Open questions
SPEC.md is a brief, so these were decided here. The owner should confirm them.

1. **How fresh must the newest moment be?** The log always reaches storage a little late, so a
   promise that ran up to this instant would always be broken. The promised week stops five minutes
   short of now. `--archive-delay 0s` holds the service to the letter of the promise.
2. **What do the catalog and the storage server look like?** The spec gives neither. The catalog is
   one JSON file, and the server has a JSON listing and a lookup for one file. README.md has both.
3. **Can a lookup lag too?** It's assumed that only the listing lags, and that asking for one file
   by name tells the truth. So any 404 means that the file is missing, even one from a proxy that
   has no `/file` route. A plan is then refused, though the listing shows all of its files.
4. **Should a report look up files that the listing does show?** It doesn't, since that would be a
   call for every file. So a file that was just deleted, and is still listed, counts as stored: a
   database that has just lost every file is reported as "promise kept", and a refused plan may not
   name all that's missing. A plan does look up each of its files. A report could look up just the
   backups, which are far fewer than the segments.
5. **Should `created` be believed if the database has older files?** It is, since a clone may have
   them. So a wrong date hides every gap before it, and the promise is called kept. Such a database
   could be left unchecked instead.
6. **Should an empty catalog pass?** It exits with 0, so a monitor wouldn't notice an export that
   came out empty. It could exit with 2.
7. **Should one flaw stop every plan for a database?** It does. If a customer goes back to an
   earlier moment and the log goes back too, there's no plan even for the time before that. The
   catalog would need a way to say that the log has branched.
8. **Can an increment be built on another database's backup, as a clone's might be?** Not here. The
   gap says that its parent "isn't in the catalog", though it's there under the other database.
9. **Should a gap name every way to close it, or only the shortest?** If last week's full backup is
   lost and last month's isn't, it names the lost one and all the expired log between the two.
   Either would do, and the report doesn't say so.

## Rules that must always hold
1. I'm told that I can return to a moment only if storage holds a full backup, every increment that
   it takes and an unbroken run of log positions up to that moment. If it holds them, I'm told so.
2. A file of the wrong size is never counted on.
3. Every gap names the missing files or ranges behind it, and putting those back closes it.
4. No file is called missing because the listing lagged, or because storage didn't answer.
5. The download that I'm given reaches my moment, and no smaller one does.
6. A promise is never called kept while any moment of it can't be restored, or wasn't checked.

## Other rules
- A backup restores its own moment with no log. Any other moment needs the log up to the position
  of the next backup or segment, since the catalog can't say where in between a change falls.
- If several files have the same time, that moment needs the furthest of their positions.
- The times and positions of missing files still count. So if they show that a database was idle,
  that time needs no log.
- Nothing after a database's newest file is restorable, and that gap names where the catalog ends.
  A gap before the oldest backup says that there's none old enough. No file would close either.
- The promise begins at `created`, if that's within the week. The time from then until the first
  backup is a gap.
- Restorable periods cover the catalog's whole history, but gaps only the promised week. A plan may
  be for any moment.
- An increment whose parent isn't among its database's backups is unusable, even if storage has a
  file of that name.
- If no backup is usable when a gap begins, it blames the newest one from before it, with that one's
  chain, and the backups and the log from there on.
- A gap leaves out an increment if the stored log leads to it from its parent, unless a backup that
  it blames is built on that increment.
- A missing file that no gap names is a warning, and doesn't change the exit code.
- A database is not checked if its log goes backward, it lists a file twice, an increment isn't
  newer than its parent, its sizes add up to 8 EiB, or it has a time more than a minute in the
  future by the real clock. The others are still reported. Asking for its plan exits with 2.
- The whole catalog is refused if it's malformed, has an unknown field or lists a database twice.
- A catalog with no databases breaks no promise, so its report exits with 0.
- Databases are reported in order of customer, and then of name.
- A control character in a name is printed as U+FFFD.
