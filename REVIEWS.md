# Reviews

## 2027-01-07, at 34d5661

**No bug found.** All of this was run against the built server.

- **Answers.** 120 random batches and corrections (22,559 rows) were compared with a separate model:
  previews, audiences, both kinds of CSV and histories, with kills and restarts between. They mixed
  days, months and every form of time, mostly around changes of the clocks, in nine zones.
- **Odd input.** Malformed times and offsets, zone names, cursors, addresses that look like formulas or
  paths, and CSV with byte-order marks, stray quotes, bare CRs or a second header.
- **Callers.** Every read as a stranger and with no role, a repeated `Idempotency-Key` (also after a
  restart), an upload cut short, four acceptances at once, and an acceptance during a download.
- **Stored data.** A second server on the same folder is refused, and a linked folder works. A journal
  that's cut short is refused, or after a crash loses its torn end and logs that.
- **Size.** 16 MiB lists, eight at once; 3 million rows (a preview took 3 s, or 6 s beside six others);
  2 million rows for one address; and 1,000 topics, 99 deep. With 400 MB of memory, the upload that
  didn't fit got 503, where README.md said 507. Accepting and rejecting still worked.

### For the owner to decide

Each of these follows the rules as they're written, but could hurt someone. Every row is for `news`.

**Someone who left may be mailed, with no warning:**

1. **Should `00:00:00` stand for its whole day?** Tools often write a bare day that way, and such lists
   were refused until times with no offset were taken. With `zone=UTC`, an opt-out at
   `2024-03-05 00:00:00` loses to a sign-up at `2024-03-05T09:00:00Z`, though it may really have come
   that evening. Written as `2024-03-05`, it would stand.
2. **Should `zone=EST` be refused?** It has no summer time, though people say it for New York's clocks
   all year. A sign-up at `2024-07-01 10:00` in it overrides an opt-out at `2024-07-01T10:30:00-04:00`.
   `zone=Factory`, the zone database's name for an unknown zone, is taken too, as if it were exact.
3. **Should an ignored column be allowed to span lines?** If a `note` column has a ditto mark (`"`) on
   two rows, CSV reads them as one. `d@x.org,sign_up,news,2023,"` and then
   `d@x.org,opt_out,news,2024,"` get 201 with no opt-outs, and d is in the audience.
4. **Should opt-outs wait for review?** Someone stays reachable while their opt-out is pending, and for
   good if its batch is rejected, which deletes the row. So they do if it's in a correction that
   another has beaten.
5. **Should other placeholders and garbling be caught?** An opt-out dated `1980-01-01` loses to a
   sign-up in `2019`. An opt-out by `josÃ©@x.org` leaves `josé@x.org` reachable, and one by
   `'+t@x.org`, as a spreadsheet may write it, leaves `+t@x.org` reachable.

**Someone who agreed may be kept out, and no correction mends it:**

6. **Should a correction have to name a zone if its batch did?** A Berlin batch has an opt-out at
   `2024-03-05 10:00`, and another a sign-up at `2024-03-05T15:00+01:00`. The first batch's own CSV,
   uploaded as its correction with no `zone`, makes that person unreachable. The preview does count
   it, but once it's accepted the vaguer opt-out stays. A misspelled `&timezone=` names no zone either.
7. **Should a correction be able to date an opt-out?** One that was uploaded with no date keeps its
   address out for ever, even after a correction dates it `2020` and adds a sign-up in `2026`. One
   that was cut down to a day still blocks that afternoon's sign-up.

**A review can be got round:**

8. **Should accepting need the batch's own preview?** The `revision` from any other reply works too.
9. **Should names that look alike be refused?** `аda`, with a Cyrillic а, can join beside the admin
   `ada`. Once it's made a reviewer it can accept ada's batch, whoever is behind it.

The open question in NOTES.md, on skipped times, errs against contact. In Berlin, an opt-out at
`2024-03-31 02:30` stands against a sign-up at `03:15`.
