# Mailing Consent Merger

An HTTP service that folds subscriber lists from many sources into one consent history, and explains
who may be contacted about each topic. A marketer uploads a list and previews its effect, a reviewer
accepts it, and each audience is then exported with the evidence for every address.

Someone may be contacted about a topic if a sign-up covers it, and every opt-out that covers it is
certainly earlier than such a sign-up. A row covers its own topic and all those beneath it.
NOTES.md has the open questions and the finer rules.

## Running it

    stet build
    ADMIN_NAME=ada ADMIN_PASSWORD='a long password' tmp/main

It listens on 127.0.0.1:8080 (`HOST`, `PORT`), and keeps its data in data/ (`DATA`). Set `HOSTS` to
the names that it's reached by. One server serves one organization. In another shell:

```sh
api=127.0.0.1:8080
field() { sed "s/.*\"$1\":\"*\([^\",}]*\).*/\1/"; }
ada="Authorization: Bearer $(curl -s $api/login --json '{"name":"ada","password":"a long password"}' | field token)"
mia="Authorization: Bearer $(curl -s $api/join --json '{"name":"mia","password":"another long one"}' | field token)"
curl -s $api/people/mia/role -X PUT -H "$ada" --json '{"role":"marketer"}'
curl -s $api/topics -H "$ada" --json '{"topic":"news"}'
curl -s $api/topics -H "$ada" --json '{"topic":"news.sport"}'

batch=$(curl -s "$api/batches?source=old+shop" -H "$mia" -H 'Content-Type: text/csv' --data-binary \
'address,action,topic,when
ann@example.com,opt_out,all,2024-03
ann@example.com,sign_up,news,2024-04-02T09:30:00Z
bo@example.com,opt_out,news,2024-03
bo@example.com,sign_up,news.sport,2024-03-20
cy@example.com,sign_up,news.sport,' | field id)

revision=$(curl -s $api/batches/$batch/preview -H "$ada" | field revision)
curl -s $api/batches/$batch/preview/news.sport -H "$ada"
curl -s $api/batches/$batch/accept -H "$ada" --json "{\"revision\":$revision}"
curl -s $api/audiences/news.sport/csv -H "$mia"    # Ann and Cy
curl -s $api/addresses/bo@example.com -H "$mia"    # why not Bo
```

## Lists

A list is a UTF-8 CSV file of up to 20,000 rows and 16 MiB. Split a longer one, since order doesn't
matter. It needs these columns, and any others are ignored.

| Column | Holds |
|-|-|
| `address` | An email address |
| `action` | `sign_up` or `opt_out` |
| `topic` | A topic that has been added, such as `news.sport`, or `all`, which is above every other |
| `when` | `2024-03-05T10:00:00+01:00`, `2024-03-05`, `2024-03`, `2024`, or nothing |

Days, months and years are in UTC, unless the upload names a zone, as in `&zone=America/New_York`.
A list with a bad row gets 422 with up to 100 `problems` and their lines, and none of it is saved.

## Routes

Each role includes those before it: marketer, reviewer, admin. Someone who has just joined has none.

| Route | Who | What |
|-|-|-|
| `POST /join`, `POST /login` | anyone | Takes `name` and `password`, and returns a bearer `token` |
| `POST /logout` | signed in | Ends the session |
| `GET /healthz` | anyone | Says whether the server is ready |
| `PUT /people/:name/role` | admin | Sets `role` to `marketer`, `reviewer` or `no_role` |
| `GET /topics` | marketer | Lists the topics |
| `POST /topics` | reviewer | Adds a `topic` beneath one that exists |
| `POST /batches?source=…` | marketer | Uploads a list as a pending batch |
| `GET /batches` † | marketer | Lists batches, newest first, or those with `?status=pending` |
| `GET /batches/:id` | marketer | Shows one |
| `GET /batches/:id/preview` | marketer | Counts who would become reachable or unreachable, by topic |
| `GET /batches/:id/preview/:topic` † | marketer | Lists those people, with the evidence before and after |
| `POST /batches/:id/accept` | another reviewer | Takes the preview's `revision`, and gets 409 `stale` if that's out of date |
| `POST /batches/:id/reject` | another reviewer | Turns it down |
| `POST /batches/:id/withdraw` | its uploader | Takes it back |
| `GET /audiences/:topic` † | marketer | Lists who may be contacted, with the evidence |
| `GET /audiences/:topic/csv` | marketer | The same as one file |
| `GET /addresses/:address` | marketer | Explains where it stands on each topic |
| `GET /addresses/:address/history` † | marketer | Lists its accepted rows, `limit` batches at a time |

† These take `limit` (up to 1,000), and `from`, which is the last page's `next`. Go on until there's
no `next`, even after an empty page. A write that's repeated with the same `Idempotency-Key` header
is done once.

## How sure it is

**Proved,** for any history:
- "Certainly later" means later at every instant that each of the two dates could stand for. A row
  with no date is neither certainly later nor certainly earlier than any other.
- An address is weighed as reachable exactly when the rule at the top says so. The order of its rows,
  and any repeats, make no difference.
- An opt-out stops its topic and those beneath it until a certainly later sign-up, and learning of
  one never makes anyone reachable.
- An address is weighed on all of its rows from accepted batches, and on no others.
- Everyone who's found for an audience has an accepted sign-up that covers the topic, and is certainly
  later than all of their accepted opt-outs that do.
- Given an address's rows with and without a batch, a preview reports a change exactly when its
  reachability differs.
- No route accepts a batch unless its caller is a reviewer who didn't upload it. None decides a batch
  twice, or changes or removes an accepted row. These are also checked on every write.

The proofs take the store's word for how it keeps rows. They start from the stored rows.

**Only tested:** reading CSV, addresses and dates, and storing each row under its address; which
topic names lie beneath which; that an audience leaves nobody out, and each member's `except`;
a preview's lists and totals, and that accepting it does what they said;
the JSON and CSV that are sent; who may read; and what survives races, crashes and a full disk.
Audiences and previews are compared with a plain model on generated lists.

On a four-core machine, a million accepted rows took about 430 MB of memory, 4 s to start up and 4 s
to download as CSV. A full batch took 0.3 s to upload, and up to 1.4 s to preview.
