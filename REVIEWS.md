# Reviews

## 2027-01-08, at 1adc2d1
I found no wrong answer and no panic. I found two cases in which `plan` takes minutes where seconds
would do. Below, f1, i1, l1 to l3, m1 and m2 are the files in the cases of the ticket "Offer the
nearest moments" (TICKET.md at that commit), with its rewind. Times are from a local server that has
1,000 names on a page, and waits as long as each case says before it answers a call.

### Bugs, worst first
1. **A plan of four files reads the whole fleet's listing, unless its database has a folder of its
   own.**
   - Input: those seven files, named `full/acme/orders/f1`, `incremental/acme/orders/i1`,
     `log/acme/orders/l1` and so on. Storage also has a week of one-minute segments for 300 other
     customers, `log/c0/orders/0` to `log/c299/orders/10079`. Nothing is missing, and a call takes
     50 ms. Ask for the plan for 2026-12-07T00:00:00Z.
   - Right: the plan in under a second, since it only depends on seven files, and a customer is
     waiting. With names like `acme/orders/full/f1`, it takes 5 calls and 0.1 s. No document asks
     for that layout.
   - Seen: the right plan after 3,029 calls and **159 s**. Flat names like `acme-orders-f1` take as
     long.
2. **A refusal looks up a whole week of log after it has learned that the only backup is lost.**
   - Input: one full backup on 1 December, and 60,480 ten-second segments up to 8 December. The
     backup is still listed, but its lookup gets a 404. A call takes 20 ms. Ask for the plan for
     2026-12-08T00:00:00Z.
   - Right: the refusal in a few seconds, since the very first lookup shows that no moment can be
     restored. If the listing has dropped the backup, the same four lines take 62 calls and 1.5 s.
   - Seen: the right refusal after 60,542 calls and **157 s**.

### For the owner to decide
README.md or NOTES.md allows each of these, and I saw each one. Earlier tickets settled 5 to 9.

1. **Should a refusal print its causes before it confirms its offers?** With bug 2's catalog and
   nothing lost, a moment one second past the catalog's end is refused after 60,542 calls and 158 s.
   Asking for "just now" would do that. And if one lookup for an offer keeps failing, there's no
   refusal at all: with l2 gone and a 503 for i1, the plan for 4 December exits with 3.
2. **Should a refusal say that its causes may be incomplete?** It believes the listing even for a
   backup, and `plan` has no `--confirm-log`. Let f1 and l2 be gone, and i1 and l3 be lost but still
   listed. The plan for 6 December names only f1. Put f1 back, and it's refused again, for i1, l2
   and l3. NOTES.md allows this under "Other rules", but gives rule 3 a limit only for reports.
3. **Should a promise be called kept when nothing is owed?** With `created` 1 December 2026, every
   file lost, and the year mistyped as `--as-of 2026-01-08T00:00:00Z`, the report says "promise
   kept" above "nothing is restorable", and exits with 0. It warns of the files, but no line says
   that the database didn't exist in that week.
4. **Should a plan look up expired files that it has no use for?** With five weeks of daily full
   backups and one-minute segments in the catalog, and only the last eight days in storage, a plan
   of three files takes 38,922 calls and 100 s, at 20 ms a call.
5. With l2 lost but still listed, the default report says "promise kept" and exits with 0, with no
   hint that the log wasn't confirmed. `--confirm-log` finds five days of gaps.
6. With the rewind unlisted, m1 as [15, 35) and m2 as [35, 40), the promise is called kept, and the
   plan for 7 December has the undone i1.
7. With l3 gone and `created` 8 December, the promise is called kept, with a warning.
8. Behind a proxy that has no `/file` route, a plan says that stored files aren't in storage, and
   now also that no earlier or later moment can be restored.
9. If m2's row is listed twice, even the plan for 2 December exits with 2.
10. A plan prints U+FFFD for a control character in a file's name, and for a right-to-left mark too,
    so that file can't be fetched by its printed name.

### What else I tried
- The ticket's six cases, apart from the rewind that's listed twice.
- About 8,500 random databases, with rewinds, ties, overlaps, lost files, wrong sizes and a listing
  that lags both ways, against a separate model. The periods and gaps with `--confirm-log`, the
  sizes of 12,800 plans and the offers of 21,000 refusals all agreed. No gap had a line twice.
- Odd file names and page tokens, time zones, nanoseconds, the years 0 and 9999, and the largest
  positions and sizes.
- A catalog that's cut short, doubled, deeply nested, behind a link, piped in or replaced during the
  run, and output that's full or closed.
- A server that drops calls, cuts answers short, stalls, redirects, asks for a wait, compresses, or
  pages in a circle. A page with `"files": null`, or one of 500,000 names, exits with 3.
- 50,000 databases, and 300,000 files with 10,000 gaps or 167 rewinds. None took more than 18 s of
  processor time.
