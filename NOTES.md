# Notes

## Rules that must always hold

1. Nobody is in an audience without a sign-up that covers its topic.
2. An opt-out stands unless a sign-up covering that topic is certainly later, and leaving a broad topic
   also stops every topic beneath it.
3. Importing the same lists in any order gives the same audience.
4. An audience has everyone who may be contacted, once each and with their evidence. Its `except` lists
   hide no opt-out that still stands.
5. Only a reviewer other than its uploader accepts or rejects a batch, and only its uploader withdraws
   it. It counts only once it's accepted, and accepting it does just what its preview showed.
6. Accepted evidence is never changed or lost. Each row stays in its address's history, with its `when`
   as it was written, and with who accepted it and when. A later version keeps every saved batch's rows,
   zone and answers, even if its list would now be refused or read another way. The one exception is
   that it merges the spellings in rule 7, in a batch's CSV too.
7. An opt-out meets its owner's sign-ups whether an `i` was written plain, as `İ` or with U+0307, and
   whenever each was saved.
8. A stray quote never makes a good row vanish from a list that's taken.
9. Whoever is reachable when a new upload names no zone would be reachable whichever zone it had named.
10. A correction takes back only sign-ups, and never an opt-out. Each audience then has just the people
    that it would have if the replaced batches had never held their sign-ups, so a correction with no
    sign-ups makes nobody reachable.
11. A batch is replaced just when a correction of it is accepted. That happens at most once, and is
    never undone.
12. A new correction that has rows names a zone, if the batch that it replaces did.
13. Only people who were given a role can see or change anything. There's always an admin left to give
    one, even if two demote each other at once.

## Other rules

- A narrow sign-up can follow a broad opt-out. Someone who leaves `news`, and certainly later signs up
  for `news.sport`, may be contacted about that and what's beneath it, and nothing else in `news`.
- A broad sign-up covers topics that are added later, so only a reviewer may add one.
- An opt-out counts only once its batch is accepted, like any other row. So review batches promptly,
  and don't reject one without uploading its opt-outs again.
- A person can't be erased from the history.
- A correction's parameters are checked first (400), then its list (422), then the batch that it names
  (404 or 409), then its uploader's limit of 100 (409), and last whether it needs a zone (409).
- Only the batch that a correction replaces decides whether it needs a zone, and not any that that one
  replaced. One that an earlier version left pending with no zone can still be accepted.
- A batch from when UTC was the default counts as having named `UTC`, so its correction needs a zone.
- A correction that another has beaten stays `pending` until it's rejected or withdrawn, and counts
  toward its uploader's 100. Its opt-outs never count, so upload them again.
- Spaces around an address are ignored, but dots and +tags make a different one. It's exported with its
  case folded, which also turns a final ς into σ. A dotted `i` keeps any other accent, so `İ` with a dot
  below is `ị`.
- An address that's written in over 1,024 bytes is refused, however short it would become. A domain
  outside ASCII has to be written in its xn-- form.
- A time other than midnight is as exact as its last digit, so 10:00:00.5 isn't certainly later than
  10:00:00, nor is 10:00:59 than 10:00.
- A time with no offset that its zone's clocks showed twice runs from its first showing to the end of
  its second. One that they skipped runs between its readings by the offsets before and after the
  change. So in Berlin, 02:30 on either night runs from 00:30 to the end of 01:30 in UTC.
- A time with an offset may have a lower-case `t` or `z`, and an offset such as `+01` or `+0100`, with
  or without seconds. A time with no offset can't have a lower-case `t`.
- The current month or minute isn't in the future. With no zone, a date or a time is in the future only
  if it hasn't begun at UTC+14:00.
- A `zone` that isn't a zone's name gets 400, even if it's empty or `unknown`. A misspelled parameter,
  such as `&timezone=`, is ignored, so that upload names no zone.
- A file that can't be read as CSV, as with an odd number of ditto marks, gets just that one problem.
- A topic's name is lower-case words of letters, digits, `-` and `_`, joined by dots, in at most 200
  bytes. A new one can't begin with `-`. There are at most 1,000 besides `all`, and none is ever
  renamed or removed.
- Leaving a narrow topic doesn't take someone out of a broader audience. Their `except` lists the
  narrower topics that a mailing has to keep clear of.
- The evidence is the sign-up whose earliest possible time is latest, and the opt-out whose last
  possible time is. Of rows that tie, the first to be uploaded is shown.
- Accepting a batch or adding a topic makes earlier previews out of date. It also stops an export
  or a preview's list that's under way: the next page gets 409 `stale`, and an audience's CSV breaks
  off. A batch's CSV is read at one moment, so nothing that's decided meanwhile affects it.
- The list of batches and an address's history refuse another list's `next` with 400, even if it's from
  another address's history. They refuse an empty `from` that's sent twice, though other lists take it.
- In an audience's or a batch's CSV, an address that a spreadsheet could run is in angle brackets, as
  `<+ann@x.org>`, and an upload needs it without them. Any other such cell begins with `'`. JSON gives
  both exactly.
- An audience's CSV has no byte-order mark, so a spreadsheet may garble letters outside ASCII.
- An address with `/./` or `/../` in it is taken and exported, but looking it up gets 400 `odd_path`.
- A download that's under way may still finish after its caller loses their role.
- A person may have 100 batches waiting for review, and those can still be accepted after they lose
  their role. Pending batches share no quota, so one marketer's can take about 2 GB until they're
  turned down.
- Anyone who can reach the server may join under any free name, so an admin should check whose a name
  is before giving it a role. Accounts aren't deleted. An admin is trusted not to give a second
  account of their own a role, which would let them accept their own batch.
- Names that only look alike are different, so `аda` with a Cyrillic а can join beside `ada`.
- Someone who joins under an email address can't be given a role, since nothing confirms whose it is.
  An admin whose `ADMIN_NAME` is one can.
