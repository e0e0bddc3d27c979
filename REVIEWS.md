# Reviews

The owner has settled every question below. The bug with `İ` is fixed, and questions 1, 3 and 6 became
rules in README.md. All else stays as it was, including that a time that the clocks skipped is taken.

## 2027-01-07, at 34d5661

**No bug found.** All of this was run against the built server.

- **Answers.** 120 random batches and corrections (22,559 rows) were compared with a separate model:
  previews, audiences, both kinds of CSV and histories, with kills and restarts between. They mixed
  days, months and every form of time, mostly around changes of the clocks, in nine zones.
- **Odd input.** Malformed times and offsets, zone names, cursors, addresses that look like formulas or
  paths, and CSV with byte-order marks, stray quotes, bare CRs or a second header.
- **Callers.** Every read as a stranger and with no role, a repeated `Idempotency-Key` (also after a
  restart), an upload cut short, four acceptances at once, and an acceptance during a download.
- **Stored data.** A second server on the same folder is refused, and a linked folder works. A journal
  that's cut short is refused, or after a crash loses its torn end and logs that.
- **Size.** 16 MiB lists, eight at once; 3 million rows (a preview took 3 s, or 6 s beside six others);
  2 million rows for one address; and 1,000 topics, 99 deep. With 400 MB of memory, the upload that
  didn't fit got 503, where README.md said 507. Accepting and rejecting still worked.

### For the owner to decide

Each of these follows the rules as they're written, but could hurt someone. Every row is for `news`.

**Someone who left may be mailed, with no warning:**

1. **Should `00:00:00` stand for its whole day?** Tools often write a bare day that way, and such lists
   were refused until times with no offset were taken. With `zone=UTC`, an opt-out at
   `2024-03-05 00:00:00` loses to a sign-up at `2024-03-05T09:00:00Z`, though it may really have come
   that evening. Written as `2024-03-05`, it would stand.
2. **Should `zone=EST` be refused?** It has no summer time, though people say it for New York's clocks
   all year. A sign-up at `2024-07-01 10:00` in it overrides an opt-out at `2024-07-01T10:30:00-04:00`.
   `zone=Factory`, the zone database's name for an unknown zone, is taken too, as if it were exact.
3. **Should an ignored column be allowed to span lines?** If a `note` column has a ditto mark (`"`) on
   two rows, CSV reads them as one. `d@x.org,sign_up,news,2023,"` and then
   `d@x.org,opt_out,news,2024,"` get 201 with no opt-outs, and d is in the audience.
4. **Should opt-outs wait for review?** Someone stays reachable while their opt-out is pending, and for
   good if its batch is rejected, which deletes the row. So they do if it's in a correction that
   another has beaten.
5. **Should other placeholders and garbling be caught?** An opt-out dated `1980-01-01` loses to a
   sign-up in `2019`. An opt-out by `josÃ©@x.org` leaves `josé@x.org` reachable, and one by
   `'+t@x.org`, as a spreadsheet may write it, leaves `+t@x.org` reachable.

**Someone who agreed may be kept out, and no correction mends it:**

6. **Should a correction have to name a zone if its batch did?** A Berlin batch has an opt-out at
   `2024-03-05 10:00`, and another a sign-up at `2024-03-05T15:00+01:00`. The first batch's own CSV,
   uploaded as its correction with no `zone`, makes that person unreachable. The preview does count
   it, but once it's accepted the vaguer opt-out stays. A misspelled `&timezone=` names no zone either.
7. **Should a correction be able to date an opt-out?** One that was uploaded with no date keeps its
   address out for ever, even after a correction dates it `2020` and adds a sign-up in `2026`. One
   that was cut down to a day still blocks that afternoon's sign-up.

**A review can be got round:**

8. **Should accepting need the batch's own preview?** The `revision` from any other reply works too.
9. **Should names that look alike be refused?** `аda`, with a Cyrillic а, can join beside the admin
   `ada`. Once it's made a reviewer it can accept ada's batch, whoever is behind it.

The open question in NOTES.md, on skipped times, errs against contact. In Berlin, an opt-out at
`2024-03-31 02:30` stands against a sign-up at `03:15`.

## 2027-01-07, second review, at b7f0c41

**One bug found,** in a rare kind of address. All of this was run against the built server.

- **Addresses.** Each letter outside ASCII against its other case (2,906 pairs), invisible characters,
  and addresses with `mailto:`, quotes or slashes. Topics called `csv`, `null`, `1.10` and `news.all`.
- **Zones.** 85,936 pairs of rows in 598 zones, on both sides of the edge of "certainly later", against
  Python's zoneinfo. All but 18 agreed. Those were in three zones whose rules the program has from a
  newer zone database.
- **Callers.** A role or a session lost during an upload, a role lost during a download, repeated
  parameters, and an `Idempotency-Key` reused with another zone or by another person. A download that's
  stopped by a change, SIGTERM or a kill never looked whole, even over HTTP/1.0. The log had no address.
- **Stored data.** An upgrade from before corrections, killed at eight moments, and then going back,
  which is refused. A flipped bit in the journal is refused too. When the disk refused writes, uploads
  got 507 and left nothing behind. A store that had filled its memory restarted with every row.
- **Size.** 12,000 batches, paged through; 20,000 of the widest rows, downloaded and sent back as a
  correction; and 9 million rows over 150 topics, where a preview took 12 s. Of 20 previews at once
  over 3 million rows, 15 got 504.
- README.md's two examples work as written, and a batch's recorded upload time agreed with the clock.

### Bug: an opt-out with a capital `İ` doesn't meet the same address in lower case

With the topic `news`, upload this list with `zone=UTC`, and accept it. The second row's `i̇` is
U+0069 U+0307.

```csv
address,action,topic,when
irem@x.org,sign_up,news,2020
i̇rem@x.org,sign_up,news,2020
İrem@x.org,opt_out,all,2024
élise@x.org,sign_up,news,2020
Élise@x.org,opt_out,all,2024
```

**The right answer.** NOTES.md says that addresses are compared without case, so the opt-out should
stop İrem's sign-up, as Élise's stops hers. `İ` (U+0130) is the capital of `i` in Turkish, so it's how
someone there capitalizes `irem`. Its lower case is `i` by Turkish rules, and `i̇` by Unicode's default
ones. Whichever the owner prefers, at least one of the first two rows is the person who left.

**What the program did.** The preview counts 2 becoming reachable, and the audience has both
`irem@x.org` and `i̇rem@x.org`. `/addresses/irem@x.org` says "no opt-out covers this topic". The opt-out
is kept under a third address, `İrem@x.org`, still with its capital. So she's mailed after leaving, with
no warning. No other capital letter missed its lower case.

### For the owner to decide

These are in addition to the nine above.

**Someone who left may be mailed:**

10. **Should other spellings of one address be merged or refused?** An opt-out by `o’neil@x.org`, with
    the apostrophe that autocorrect writes, leaves `o'neil@x.org` reachable. So does `ａｎｎ@` in full-width
    letters for `ann@`, `IŞIK@` for `ışık@`, and `STRASSE@` for `straße@`.
11. **Should a correction that has lost its line breaks be refused?** `curl -d @mended.csv` strips them.
    If a short file has no quotes and ends with an ignored column, such as `line`, it's then read as a
    header alone, and gets 201. Its opt-outs are dropped. The reply does show 0 sign-ups and 0 opt-outs.
12. **Should a range of times be caught?** An event's slot, `2024-03-05 10:00-11:00`, is read as 10:00 at
    UTC-11:00. With `zone=Europe/Berlin`, that sign-up overrides an opt-out at `2024-03-05 15:00`.

**Other:**

13. **Should losing a role stop a download at once?** A marketer whose role was taken away during an
    audience's download still got all 100,000 addresses. One that was stalled for 35 s was cut off.
14. **Should the CSV files begin with a byte-order mark?** They don't, and the csv library's manual says
    that Excel then garbles letters outside ASCII. A batch's file that's mended there could come back with
    `josÃ©@x.org`, which question 5 shows is taken. Excel itself wasn't tried.
15. **Should an address with `/./` or `/../` be refused?** `a/../b@x.org` is taken and exported, but
    asking for its standing or its history gets 400 `odd_path`.
