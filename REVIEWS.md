# Reviews

## 2027-01-08, at 1adc2d1
I found no wrong answer and no panic. I found two cases in which `plan` takes minutes where seconds
would do. Below, f1, i1, l1 to l3, m1 and m2 are the files in the cases of the ticket "Offer the
nearest moments" (TICKET.md at that commit), with its rewind. Times are from a local server that has
1,000 names on a page, and waits as long as each case says before it answers a call.

### Bugs, worst first
1. **A plan of four files reads the whole fleet's listing, unless its database has a folder of its
   own.**
   - Input: those seven files, named `full/acme/orders/f1`, `incremental/acme/orders/i1`,
     `log/acme/orders/l1` and so on. Storage also has a week of one-minute segments for 300 other
     customers, `log/c0/orders/0` to `log/c299/orders/10079`. Nothing is missing, and a call takes
     50 ms. Ask for the plan for 2026-12-07T00:00:00Z.
   - Right: the plan in under a second, since it only depends on seven files, and a customer is
     waiting. With names like `acme/orders/full/f1`, it takes 5 calls and 0.1 s. No document asks
     for that layout.
   - Seen: the right plan after 3,029 calls and **159 s**. Flat names like `acme-orders-f1` take as
     long.
2. **A refusal looks up a whole week of log after it has learned that the only backup is lost.**
   - Input: one full backup on 1 December, and 60,480 ten-second segments up to 8 December. The
     backup is still listed, but its lookup gets a 404. A call takes 20 ms. Ask for the plan for
     2026-12-08T00:00:00Z.
   - Right: the refusal in a few seconds, since the very first lookup shows that no moment can be
     restored. If the listing has dropped the backup, the same four lines take 62 calls and 1.5 s.
   - Seen: the right refusal after 60,542 calls and **157 s**.

### For the owner to decide
README.md or NOTES.md allows each of these, and I saw each one. Earlier tickets settled 5 to 9.

1. **Should a refusal print its causes before it confirms its offers?** With bug 2's catalog and
   nothing lost, a moment one second past the catalog's end is refused after 60,542 calls and 158 s.
   Asking for "just now" would do that. And if one lookup for an offer keeps failing, there's no
   refusal at all: with l2 gone and a 503 for i1, the plan for 4 December exits with 3.
2. **Should a refusal say that its causes may be incomplete?** It believes the listing even for a
   backup, and `plan` has no `--confirm-log`. Let f1 and l2 be gone, and i1 and l3 be lost but still
   listed. The plan for 6 December names only f1. Put f1 back, and it's refused again, for i1, l2
   and l3. NOTES.md allows this under "Other rules", but gives rule 3 a limit only for reports.
3. **Should a promise be called kept when nothing is owed?** With `created` 1 December 2026, every
   file lost, and the year mistyped as `--as-of 2026-01-08T00:00:00Z`, the report says "promise
   kept" above "nothing is restorable", and exits with 0. It warns of the files, but no line says
   that the database didn't exist in that week.
4. **Should a plan look up expired files that it has no use for?** With five weeks of daily full
   backups and one-minute segments in the catalog, and only the last eight days in storage, a plan
   of three files takes 38,922 calls and 100 s, at 20 ms a call.
5. With l2 lost but still listed, the default report says "promise kept" and exits with 0, with no
   hint that the log wasn't confirmed. `--confirm-log` finds five days of gaps.
6. With the rewind unlisted, m1 as [15, 35) and m2 as [35, 40), the promise is called kept, and the
   plan for 7 December has the undone i1.
7. With l3 gone and `created` 8 December, the promise is called kept, with a warning.
8. Behind a proxy that has no `/file` route, a plan says that stored files aren't in storage, and
   now also that no earlier or later moment can be restored.
9. If m2's row is listed twice, even the plan for 2 December exits with 2.
10. A plan prints U+FFFD for a control character in a file's name, and for a right-to-left mark too,
    so that file can't be fetched by its printed name.

### What else I tried
- The ticket's six cases, apart from the rewind that's listed twice.
- About 8,500 random databases, with rewinds, ties, overlaps, lost files, wrong sizes and a listing
  that lags both ways, against a separate model. The periods and gaps with `--confirm-log`, the
  sizes of 12,800 plans and the offers of 21,000 refusals all agreed. No gap had a line twice.
- Odd file names and page tokens, time zones, nanoseconds, the years 0 and 9999, and the largest
  positions and sizes.
- A catalog that's cut short, doubled, deeply nested, behind a link, piped in or replaced during the
  run, and output that's full or closed.
- A server that drops calls, cuts answers short, stalls, redirects, asks for a wait, compresses, or
  pages in a circle. A page with `"files": null`, or one of 500,000 names, exits with 3.
- 50,000 databases, and 300,000 files with 10,000 gaps or 167 rewinds. None took more than 18 s of
  processor time.

## 2027-01-08, a second review, at 64f3f92
I looked where the review above didn't, and use its file names and its kind of server. I found one
slow report, no panic, and no answer that the documents rule out. The two bugs above are still open.

### Bug
1. **A report looks up a shared backup again for every clone that lists it.**
   - Input: 300 clones, created on 8 December. As README.md requires, each lists the same chain: a
     full backup on 1 December and 168 hourly increments. Each also has one segment of its own, up
     to 9 December. Storage has all 469 files, and a call takes 20 ms. Run `report` with
     `--as-of 2026-12-09T00:00:00Z`.
   - Right: the report in a second or two, since one lookup confirms a backup for every clone. With
     one clone, the same 169 backups are confirmed in 170 calls and 0.5 s.
   - Seen: "300 kept" after 50,701 calls and **131 s**. Only 170 of those calls differed.

### For the owner to decide
The documents allow each of these, and I saw each one.

1. **Should a run slow down when storage limits its rate?** Let a healthy server allow 100 calls a
   second, at 20 ms each, and answer the rest with a 429 and no Retry-After. A plan of one full
   backup and 10,080 one-minute segments exited with 3 in seven runs of eight, after 4 to 75 s,
   though nine calls in ten succeeded. With 2,880 segments, seven runs of ten did. No setting slows
   the program down. With `Retry-After: 1`, all twelve runs gave a plan. An earlier ticket kept the
   retries as they are, but didn't speak of rate limits.
2. **Should README.md warn that a file's time must be on the right side of a rewind?** Leave out i1
   and l3, and date l2, now the old log's last segment, one second after the rewind, as a clock
   that's a little ahead would. The plan for 7 December exits with 0 and loses its "stop at position
   15", so it replays the undone [15, 20). The report has a gap before the rewind, but calls all
   that follows restorable. README.md only warns of a rewind that isn't listed.
3. **Should an empty backup count?** Add a full backup f2 (7 December, position 25) that has 0 bytes
   in both the catalog and storage, as a failed job might leave. The plan for 8 December prefers it
   to the good f1, as "2 files, 10 bytes". With f1 and every segment at 0 bytes, the promise is
   kept, with no warning.
4. **Should two databases that disagree about one file get a warning?** acme/orders lists `wal/1` as
   [0, 10), and birch/shop lists it as [500, 900), both with 16 MiB. One of them must be wrong, but
   both promises are kept even with `--confirm-log`, and both customers' plans have that file.
5. **Should one customer's bad row stop everyone's plans?** If a segment of birch/shop ends before
   it starts, the report and the plan for acme/orders exit with 2, though a log that goes backward
   between rows only stops its own database. Likewise, a listing's row that no database names, such
   as `{"name": "other/", "size": null}`, makes both exit with 3.
6. **Should an unusable increment be a warning?** With i1's parent mistyped, the report doesn't
   mention it, since the log covers for it. A missing file would get a warning.
7. Customer `acme/eu` with `orders`, and customer `acme` with `eu/orders`, have the same heading, so
   one report says both "acme/eu/orders: PROMISE BROKEN" and "acme/eu/orders: promise kept".

### What else I tried
- 3,000 random databases with rewinds, to check causes and flaws. I put back just the files that
  each of 6,000 gaps named. That closed it, or left only ranges that it had named as not in the
  catalog, or what no file would mend. All 8,200 offered moments had a plan when I asked for them.
  With one time or position changed, NOT CHECKED agreed with a separate model. Another database in
  the catalog changed nothing, and the rows' order only changed which of two tied backups is blamed.
- HTTPS with a trusted, an untrusted and a misnamed certificate; a `STORAGE_URL` with a path, a
  query or a password; odd tokens; and proxy settings. No error showed the token or the query.
- Lookups that get a 204, 400, 401, 403 or 410, a 404 with a huge or damaged body, a file deleted
  during a plan, and 60,000 lookups on a server that closes each connection.
- Odd options, delays and moments, names that look like options, and a catalog with a byte-order
  mark, a repeated field or a null list.
- A 316 MB catalog of 3 million files, which took 8 s for a report and 0.6 s for a plan. A database
  that's rewound every ten minutes, with ten-second segments, took 1.3 s with a week's history, and
  41 s with a month's.
