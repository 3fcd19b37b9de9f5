# Notes

## Rules that must always hold
1. I'm told that I can return to a moment exactly when storage holds a full backup, every increment
   that it takes and an unbroken run of log positions up to that moment.
2. A file counts as missing if it has the wrong size, or if its row says 0 bytes and it isn't an
   idle segment. Nothing is ever restored from it.
3. Every gap names the missing files or ranges behind it, and putting those back closes it.
4. No file is called missing because the listing lagged, or because storage was busy or didn't
   answer. Nor does a busy server keep me waiting for ever.
5. My plan is for the moment that I asked for, and no smaller download reaches it. It has every
   change that the database held then, and none that stood undone.
6. A promise is never called kept while any moment of it can't be restored, or wasn't checked. A
   report never exits with 0 unless it has checked at least one database.
7. Saving calls never makes an answer less sure. Lookups confirm every file of a plan or an offer,
   and every backup that a report counts on. With `--confirm-log`, my report is the same whatever
   the listing shows.
8. Unless they bring a flaw, a rewind and the files after it change neither which earlier moments I
   can restore nor the size of their downloads.
9. If my plan is refused, I can restore each moment that I'm offered, whatever the listing shows,
   and none that's nearer on that side.

All of these hold across rewinds, where a moment only has the files that its era may use. They have
two limits:

- Without `--confirm-log`, a report believes a segment that's listed with the right size. If storage
  has lost or changed it, rules 1, 2, 3 and 6 hold only as if it hadn't.
- A refusal believes the listing for the files that it didn't look up, backups included. So under
  rule 3, it may not name one that's lost but still listed.

## Other rules
These are the rules that neither SPEC.md nor README.md gives.

### What a moment needs
- A backup restores its own moment with no log. Any other moment needs the log up to the position of
  its era's next backup or segment, since the catalog can't say where in between a change falls. So
  nothing in an era is restorable after its newest file.
- If several files have the same time, that moment needs the furthest of their positions. Positions
  at the very same time never count as going backward, a rewind's at its `to` included.
- The times and positions of missing files still count. So if they show that a database was idle,
  that time needs no log.
- An increment whose parent isn't among its database's backups is unusable, even if storage has a
  file of that name.

### What a gap blames
- A gap blames the backups and the log from where a restore would begin, and may name several ways
  to close it without saying that one is enough. In detail:
  - If no backup is usable when an era's part of the gap begins, it blames the newest one from
    before then, with that one's chain, and the backups and the log from there on. It only begins at
    one that's built on an undone backup if there's no other.
  - It leaves out an increment if the stored log leads to it from its parent, unless a backup that
    it blames is built on that increment.
  - It has a line for each range of a segment that it needs both whole and cut.
  - Past the catalog's end, it names where that is, and what's missing up to there. In an era with
    no files, that's what the era inherits, up to its rewind's position.
  - By "the catalog", it means the rows of its own database that its era may use.
- A refusal's causes take in a lost file that's only found while confirming an offer.

### What's reported
- Only gaps are limited to the promised week. Periods, rewinds and warnings cover the catalog's
  whole history, and a plan or an offer may be for any moment, even one before `created`.
- The promised time from `created` until the first backup is a gap. If `created` is after the week,
  nothing is promised and the promise is kept.
- A warning of a missing file is only given if no gap names it, and doesn't change the exit code.
- Databases are reported in order of customer, and then of name.
- A control character in a name is printed as U+FFFD.

### Bad input
- One flaw stops all of a database's plans, even for a moment before the flaw, and asking for one
  exits with 2.
- The whole catalog is refused if it's malformed, has an unknown field or lists a database twice. A
  database with no files is still reported.
- Any 404 from a lookup means that the file is missing, even one from a proxy that has no `/file`
  route.
