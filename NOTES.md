# Notes

## Open questions
SPEC.md is a brief, so these were decided here. The owner should confirm them.

1. **How fresh must the newest moment be?** The log always reaches storage a little late, so a
   promise that ran up to this instant would always be broken. The promised week stops five minutes
   short of now. `--archive-delay 0s` holds the service to the letter of the promise.
2. **What do the catalog and the storage server look like?** The spec gives neither. The catalog is
   one JSON file, and the server has a JSON listing and a lookup for one file. README.md has both.
3. **Can a lookup lag too?** It's assumed that only the listing lags, and that asking for one file
   by name tells the truth.
4. **Should a report look up files that the listing does show?** It doesn't, since that would be a
   call for every file. So a file that was just deleted, and is still listed, counts as stored. A
   plan does look up each of its files.

## Rules that must always hold
1. I'm told that I can return to a moment only if storage holds a full backup, every increment that
   it takes and an unbroken run of log positions up to that moment. If it holds them, I'm told so.
2. A file of the wrong size is never counted on.
3. Every gap names the missing files or ranges behind it, and putting those back closes it.
4. No file is called missing because the listing lagged, or because storage didn't answer.
5. The download that I'm given reaches my moment, and no smaller one does.
6. A promise is never called kept while any moment of it can't be restored, or wasn't checked.
