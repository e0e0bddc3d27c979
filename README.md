# Mailing Consent Merger

Marketing teams inherit mailing lists from shops, events and old tools, and those lists disagree about
who agreed to what. This HTTP service folds them into one consent history, and explains who may be
contacted about each topic.

A marketer uploads a list of sign-ups and opt-outs, which becomes a *batch*. A reviewer previews its
effect and accepts it. After that, each topic's *audience* can be exported with the evidence for every
address.

Topics form a tree, and a row covers its own topic and all those beneath it. Someone may be contacted
about a topic if a sign-up covers it, and every opt-out that covers it is certainly earlier than such a
sign-up. NOTES.md has the finer rules.

## Starting the server

Build the server, and start it with the name and password of its first admin:

    stet build
    ADMIN_NAME=ada ADMIN_PASSWORD='a long password' tmp/main

It listens on 127.0.0.1:8080, unless you set `HOST` or `PORT`. It keeps its data in data/, unless you
set `DATA`. If it's reached by other names, list them in `HOSTS`. One server serves one organization.

## Importing a list

Run these steps in order, in another shell, against a new server.

**1. Sign in.** Ada logs in and Mia joins, and each gets a `token` to send with later requests. The
helper `field` picks one value out of a reply.

```sh
api=127.0.0.1:8080
field() { sed "s/.*\"$1\":\"*\([^\",}]*\).*/\1/"; }
ada="Authorization: Bearer $(curl -s $api/login --json '{"name":"ada","password":"a long password"}' | field token)"
mia="Authorization: Bearer $(curl -s $api/join --json '{"name":"mia","password":"another long one"}' | field token)"
```

**2. Give a role, and add topics.** Ada makes Mia a marketer, which gets an empty reply. She then adds
two topics, and each reply repeats its topic, as in `{"topic":"news"}`.

```sh
curl -s $api/people/mia/role -X PUT -H "$ada" --json '{"role":"marketer"}'
curl -s $api/topics -H "$ada" --json '{"topic":"news"}'
curl -s $api/topics -H "$ada" --json '{"topic":"news.sport"}'
```

**3. Upload the list.** Mia says where it came from, and which time zone its dates are in. The reply
describes the new batch, which is `pending` with 3 `sign_ups` and 2 `opt_outs`. We keep its `id`.

```sh
batch=$(curl -s "$api/batches?source=old+shop&zone=UTC" -H "$mia" -H 'Content-Type: text/csv' --data-binary \
'address,action,topic,when
ann@example.com,opt_out,all,2024-03
ann@example.com,sign_up,news,2024-04-02T09:30:00Z
bo@example.com,opt_out,news,2024-03
bo@example.com,sign_up,news.sport,2024-03-20
cy@example.com,sign_up,news.sport,' | field id)
```

**4. Preview it.** Nothing counts yet. The first request asks how many people each topic would gain or
lose, and gets the reply below. The second lists those people for `news.sport`. They're Ann and Cy, and
each comes with the evidence `before` and `after`.

```sh
curl -s $api/batches/$batch/preview -H "$ada"
curl -s $api/batches/$batch/preview/news.sport -H "$ada"
```
```json
{"revision":2,"topics":[
  {"topic":"news","become_reachable":1,"become_unreachable":0},
  {"topic":"news.sport","become_reachable":2,"become_unreachable":0}]}
```

**5. Accept it.** Mia can't accept her own batch, so Ada does. She sends the preview's `revision`, which
is refused if the history has changed since. The reply is the batch, which is now `accepted`.

```sh
curl -s $api/batches/$batch/accept -H "$ada" --json '{"revision":2}'
```

**6. Export an audience.** This gives a CSV file with a row for Ann and one for Cy. Each row says which
sign-up allows the mailing, where that came from, and who accepted it. Ann's also gives the opt-out that
her sign-up overrode.

```sh
curl -s $api/audiences/news.sport/csv -H "$mia"
```

**7. Ask why someone is missing.** This explains where Bo stands on each topic. For `news.sport` he's
`opted_out`, and the `reason` is "They left news (2024-03), and their sign-up for news.sport (2024-03-20)
isn't certainly later."

```sh
curl -s $api/addresses/bo@example.com -H "$mia"
```

## Preparing a list

A list is a UTF-8 CSV file of up to 20,000 rows, 200 columns and 16 MiB. Split a longer one, since
order doesn't matter. Its header has to name these four columns, and any others are ignored.

| Column | Holds |
|-|-|
| `address` | An email address |
| `action` | `sign_up` or `opt_out` |
| `topic` | A topic that has been added, such as `news.sport`, or `all`, which is above every other |
| `when` | A date or a time, or nothing if that isn't known |

If any row is bad, none of the list is saved. The upload gets 422, with up to 100 `problems` and their
lines, so mend those and upload it again.

### Check the addresses

Addresses are compared without case. Before the `@`, both `İ` (U+0130) and an `i` of either case
followed by U+0307 are plain `i`, in uploads, lookups and exports. Dotless `ı` is a different letter.

Any other spelling is another person, and you get no warning. So an opt-out misses its owner if it has
a curly apostrophe for a straight one, full-width letters, `SS` for `ß`, or a `'` that a spreadsheet
put in front.

Look out for garbled letters too. An address with the replacement character U+FFFD makes a bad row, but
`josÃ©@x.org` and `jos?@x.org` are taken, as other people than `josé@x.org`.

### Write each date as exactly as you know it

A `when` stands for every instant that it could mean, and one list may mix all of these forms.

| What you know | With no offset | With an offset |
|-|-|-|
| The year, month or day | `2024`, `2024-03` or `2024-03-05` | |
| The minute | `2024-03-05 10:00` | `2024-03-05T10:00+01:00` |
| The second | `2024-03-05 10:00:00` | `2024-03-05T10:00:00Z` |
| A fraction of a second | `2024-03-05T10:00:00.250` | `2024-03-05 10:00:00.250-05:00` |

A time is a day, then one space or a `T`, then `HH:MM` or `HH:MM:SS` on the 24-hour clock. Only seconds
may have a fraction. Don't write a range, since `10:00-11:00` is read as a time with an offset.

**Midnight stands for its whole day,** since many tools write a bare day that way. That's any time whose
digits are all zero. So `2024-03-05 00:00:00` means just what `2024-03-05` does, and
`2024-03-05T00:00-05:00` means that day at that offset.

**If you don't know the date, leave the cell empty.** Old tools write `1970-01-01`, `1899-12-30` or
`0000` for that, so a year that's written as 1970 or earlier makes a bad row. No other placeholder is
recognized, so one such as `1980-01-01` or `2000-01-01` counts as a real date. An opt-out with no date
is never overridden, and a sign-up with no date overrides nothing.

A row is also bad if its `when` is wholly in the future, or has a day that doesn't exist, an hour above
23, a minute or second above 59, an hour alone, AM or PM, or a date with slashes.

### Name the time zone

Add the list's zone to the upload, as in `&zone=America/New_York` or `&zone=UTC`. Everything in the list
goes by that zone's clocks, except for a time that has its own offset. Name a place if you can. `EST` is
taken but has no summer time, and `Factory` is taken as if it were an exact zone.

If you name none, the batch and its evidence give the zone as `unknown`. Each date or time with no
offset may then be anywhere's, so it runs from its start at UTC+14:00 to its end at UTC-12:00. Even
within one list, 5 March is certainly before 8 March but not before 7 March, and two times have to be
over 26 hours apart. So an afternoon's sign-up won't override that morning's opt-out.

A time that the zone's clocks repeated or skipped may go by the offset on either side of that change.
So on those nights in Berlin, a sign-up at 02:50 isn't certainly later than an opt-out at 02:10.

### Remove stray quotes

All that's between two ditto marks (`"`) is read as one cell, which could hide an opt-out. So a header
or a row is refused if it looks as though it has swallowed another row, even in an ignored column:

- One of its cells holds both a line break and `sign_up` or `opt_out`, in any case.
- It's a row that spans lines, and has a second address, a second action and a second topic.
- It's a header that spans lines, and has one of each.

Other ignored cells may span lines, as street addresses do. If an honest row is refused, remove the
ignored column that's at fault.

## Correcting a batch

A batch that was accepted by mistake is replaced by a correction, which is reviewed like any other
batch. These steps go on from those above.

**1. Make the mistake.** Di signed up for events, but her row says `all`, and Ada accepts it. The helper
`accept` sends a batch's current `revision`, and prints the accepted batch.

```sh
accept() {
  revision=$(curl -s $api/batches/$1/preview -H "$ada" | field revision)
  curl -s $api/batches/$1/accept -H "$ada" --json "{\"revision\":$revision}"
}
curl -s $api/topics -H "$ada" --json '{"topic":"events"}'
wrong=$(curl -s "$api/batches?source=fair&zone=UTC" -H "$mia" -H 'Content-Type: text/csv' --data-binary \
'address,action,topic,when
di@example.com,sign_up,all,2024-05' | field id)
accept $wrong
```

**2. Upload the mended list.** Mia downloads the batch's rows and mends them. Her upload names the batch
that it `replaces`, and gives a `reason` of 1 to 200 bytes that isn't blank. The reply is a new
pending batch.

```sh
curl -s $api/batches/$wrong/csv -H "$mia" | sed 's/"all"/"events"/' > mended.csv
right=$(curl -s "$api/batches?source=fair&zone=UTC&replaces=$wrong&reason=wrong+topic" -H "$mia" \
  -H 'Content-Type: text/csv' --data-binary @mended.csv | field id)
```

**3. Review it.** The preview shows one person leaving each of `all`, `news` and `news.sport`. Once it's
accepted, the old batch is `replaced`, and its `replaced_by` names the correction. Di's history has both
of her sign-ups, and the first has `taken_back_by`.

```sh
curl -s $api/batches/$right/preview -H "$ada"
accept $right
curl -s $api/batches/$wrong -H "$mia"
curl -s $api/addresses/di@example.com/history -H "$mia"
```

All of the old batch's sign-ups stop counting, so the correction has to repeat those that were right.
It may be a header alone, to put nothing in their place. To remove a saved sign-up with a garbled
address, leave out its row. Sign-ups in other batches still count, even identical ones.

**A mistaken opt-out can't be taken back.** The old batch's opt-outs go on counting, whether or not
the correction repeats them. Only a sign-up that's certainly later overrides one. So an opt-out whose
time was cut down to a day still lasts all of that day, even if a correction gives its time.

Take care over these when you mend a downloaded file:
- It doesn't carry the old batch's zone, so name that again, or a different one. If that batch named a
  zone, a correction that has rows and names none gets 409 `zone_needed`. The message gives the zone,
  and nothing is saved.
- Take the angle brackets off any address that has them.
- It has no byte-order mark, so tell a spreadsheet that it's UTF-8, or letters may be garbled.
- A file that has lost its line breaks, as it does with `curl -d`, may be read as a header alone. So
  check the counts in the reply.

Only one correction of a batch is ever accepted, and previewing or accepting another then gets 409
`not_replaceable`. An accepted correction can be corrected in turn, which brings no earlier sign-ups
back.

## Routes

Each role includes those before it: marketer, reviewer, admin. Someone who has just joined has none.

| Route | Who | What |
|-|-|-|
| `POST /join`, `POST /login` | anyone | Takes `name` and `password`, and returns a bearer `token` |
| `POST /logout` | signed in | Ends the session |
| `GET /healthz` | anyone | Says whether the server is ready |
| `PUT /people/:name/role` | admin | Sets someone else's `role` to `marketer`, `reviewer` or `no_role` |
| `GET /topics` | marketer | Lists the topics |
| `POST /topics` | reviewer | Adds a `topic` beneath one that exists |
| `POST /batches?source=…` | marketer | Uploads a list as a pending batch |
| `POST /batches?source=…&replaces=…&reason=…` | marketer | Uploads a correction, and gets 409 `not_replaceable` unless the batch that it replaces is `accepted`, or 409 `zone_needed` if it leaves out that batch's zone |
| `GET /batches` † | marketer | Lists batches, newest first, or those with `?status=pending`, `accepted`, `rejected`, `withdrawn` or `replaced` |
| `GET /batches/:id` | marketer | Shows one |
| `GET /batches/:id/csv` | marketer | Gives its rows with their lines, or 409 `rows_deleted` if it was rejected or withdrawn |
| `GET /batches/:id/preview` | marketer | Counts who would become reachable or unreachable, by topic |
| `GET /batches/:id/preview/:topic` † | marketer | Lists those people, with the evidence before and after |
| `POST /batches/:id/accept` | another reviewer | Takes the preview's `revision`, and gets 409 `stale` if that's out of date |
| `POST /batches/:id/reject` | another reviewer | Turns it down |
| `POST /batches/:id/withdraw` | its uploader | Takes it back |
| `GET /audiences/:topic` † | marketer | Lists who may be contacted, with the evidence |
| `GET /audiences/:topic/csv` | marketer | The same as one file |
| `GET /addresses/:address` | marketer | Explains where it stands on each topic |
| `GET /addresses/:address/history` † | marketer | Lists its rows from accepted and replaced batches, `limit` batches at a time |

† These take `limit` (up to 1,000), and `from`, which is the last page's `next`. Go on until there's
no `next`, even after an empty page. An empty `from` means the first page, and one that can't be read
as a `next` gets 400 for the field `from`. A write that's repeated with the same `Idempotency-Key`
header is done once.

## Looking after the server

### Memory and speed

On a four-core machine, a million accepted rows took about 430 MB of memory, 4 s to start up and 5 s
to download as CSV. A full batch took 0.3 s to upload. A preview took about 1 s for each million rows
that its addresses had. One that takes 30 s, as it may when many run at once, gets 504.

All rows stay in memory, pending ones too. Near three quarters of `STET_MEMORY` (or the machine's),
writes get 503 or 507, and even turning down a large batch may. Turn down the newest first, or raise it.

Only one server can use a data folder at a time, and it won't start if the data there is damaged.

### Replacing an admin

1. Restart the server with a new `ADMIN_NAME` and `ADMIN_PASSWORD`, which adds a second admin. It has
   to be a name that nobody has used, since an existing account isn't made an admin.
2. Log in as the new admin, and send `{"role":"no_role"}` to `PUT /people/ada/role`, with the old
   admin's name for `ada`. `marketer` and `reviewer` work too.

That applies from the old admin's next request, and a restart with their `ADMIN_NAME` doesn't undo it.
Those whom they gave a role keep it. Nobody can change their own role, so an admin is always left.

### Upgrading

The server opens the data of every earlier version. Take a backup first, since an earlier version may
not open that data again.

A saved batch keeps the dates that it was read with. Earlier versions took midnight as an exact time, so
their batches still do. A correction that repeats those rows has them read as whole days.

Rows that were saved under an address with `İ`, or with `i` and U+0307, are moved to its plain spelling
as the server starts, each with its batch and line. That raises the `revision`, so preview any pending
batch again. It took 10 s for a million such rows, and it carries on at the next start if it's cut short.

## What's proved and what's tested

`stet prove` checks the proofs, which hold for every input. `stet test --scripts` runs the tests, which
try only some.

**Proved of the rule,** for any history:
- "Certainly later" means later at every instant that each of the two dates could stand for. A row
  with no date is neither certainly later nor certainly earlier than any other.
- A topic's parent is its name without the last word, or `all`. A topic is covered by itself, by
  whatever covers its parent, and by nothing else.
- An address is reachable exactly when the rule at the top says so, going by all of its rows that
  count and no others. Those are the rows of accepted batches, and the opt-outs of replaced ones.
- An opt-out stops its topic and those beneath it until a certainly later sign-up, and learning of
  one never makes anyone reachable.
- Making dates vaguer never makes anyone reachable. That leaving out the zone just makes them vaguer
  is only tested, around every change of every zone's clocks from 1971 to 2039.

**Proved of imports:**
- A list is taken only if it was read to its end, and each row was checked and found good. None is
  dropped. Storing a batch puts each under its own address, with its batch and line, and adds
  nothing else. Splitting the CSV into rows and reading their cells are only tested.
- No row of a new upload has U+FFFD in its address. A batch saved by an earlier version may.
- Reading a `when` keeps its text as it was. That evidence, histories and a batch's CSV then show the
  cell's text is only tested.
- If two new servers accept the same rows, each read in the same zone, the same people are reachable
  on both. It doesn't matter how the rows were split up or repeated, in what order they were uploaded
  and accepted, or what else was turned down or left pending.
- After any corrections, the same people are reachable as if the replaced batches had never held their
  sign-ups.
- Accepting a correction takes back no opt-out, and makes nobody reachable unless it has a sign-up of
  theirs.

**Proved of upgrading:** respelling a batch leaves each of its rows under its address's plain spelling,
and otherwise as it was. It makes up no row, changes no other batch's, and raises the `revision`. What
the plain spelling is, finding the batches that need it, and keeping rows once each and in order are
only tested. It's the one change that's let off the rules below about rows, and the compiler checks that
only the module that starts the server calls it.

**Proved of audiences:**
- A page covers a range of addresses. It has everyone in that range who's reachable, once each, and
  nobody else.
- A page's `next` is refused once the `revision` has changed, as it does when a batch is accepted or a
  topic is added.
- Each member comes with a sign-up that still counts and covers the topic. It's certainly later than
  each of their opt-outs that counts and covers it, and the one of those that may be last is given too.
- A member's `except` has just the topics beneath that they left and haven't come back to. Every
  narrower topic that they may not be contacted about is at or beneath one of those.

**Proved of previews:**
- A topic's list is paged in the same way. It has just the addresses that would become reachable or
  unreachable, and says which. The totals count those, and leave out no topic that has any.
- Accepting a batch has just that effect on every address and topic, including addresses that it
  doesn't name. That goes for a correction too.
- A batch is accepted only if the `revision` that the reviewer sends is still current. Nothing checks
  that they got it from this batch's preview.
- While the `revision` stays the same, so do the topics and rows that an audience or a pending batch's
  preview is worked out from.

**Proved of every route, and also checked on every write:**
- Only a reviewer adds a topic, beneath one that exists, and it then stays.
- A batch starts out pending, under the account that uploads it, and is decided at most once. Only a
  reviewer with another account accepts or rejects it. Only its uploader withdraws it, and only while
  they have a role.
- A row is saved with its batch, and names that batch. It never changes, and is deleted only if the
  batch is rejected or withdrawn.
- A batch is replaced just when a correction of it is accepted, in the same write. That happens only
  to an accepted batch, at most once, and is never undone.
- A new correction names a zone if the batch that it replaces did, unless it shows 0 sign-ups and
  0 opt-outs.
- A batch that was ever accepted keeps its rows, and its record of who accepted it and when. The
  accounts that it records are proved right, but the names and times shown for them aren't.

**Checked on every write, but not proved:** only an admin sets a role, and never their own. That an
admin is left when two demote each other at once is tested, with races and crashes.

**Where the proofs stop.** They're about calls that return, so they don't rule out a panic or a
limit. They take the libraries' word for how rows are kept and who is signed in. They start from rows
whose cells have been read, and end before a reply is made. A server that refused every request would
keep the rules about routes.

**Only tested:**
- CSV, addresses, dates and times are read as this page says, including time zones, changes of the
  clocks, placeholders and the spellings of `i`. No stray quote makes a row vanish.
- An upload is read in the `zone` that it names, a correction is tied to the batch that its `replaces`
  names, and the right corrections are refused.
- Midnight stands for its day, and any other time with seconds and an offset is as exact as it's
  written. Batches that were saved by an earlier version keep their answers.
- A fair request succeeds, and an upload's 201 means that it's saved.
- Each page starts where the last one ended, and an audience's CSV has every page. The list of batches
  and a history refuse a bad `from`.
- The JSON and CSV that are sent have the right evidence and reasons. A batch's CSV has its own rows,
  and an address's history lists all of its rows and marks those that were taken back.
- Someone gets just the role that an admin chose, only those with a role may read, and someone with no
  role can't tell what was imported.
- A batch is saved once, and counts wholly or not at all, despite races, crashes and a full disk.

On generated lists and corrections, the server's own previews, exports and histories are compared with
a plain model.
