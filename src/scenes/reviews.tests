// Previewing a batch, and deciding what becomes of it.
import tasks
import server/scenarios
import ./steps {
  accept, accept_at, add_topic, admin, audience, import_rows, in_utc, revision, set_role, upload,
  with_team,
}

with scenarios

// Previews

test "a preview says who would become reachable or unreachable, and changes nothing" {
  with_team((mia, rex) => {
    _ = import_rows(mia, rex, "ann@x.org,sign_up,news,2023\ncy@x.org,sign_up,news,2025", in_utc)
    rows = "ann@x.org,opt_out,all,2024\nbo@x.org,sign_up,news.sport,\ncy@x.org,opt_out,news,2024"
    id = upload(mia, rows, in_utc).text_at("id")

    totals = mia.get("/batches/{id}/preview")
    expect totals.int_at("topics.size") == 2
    expect totals.json_at("topics.0")
      == `{"topic":"news","become_reachable":0,"become_unreachable":1}`
    expect totals.json_at("topics.1")
      == `{"topic":"news.sport","become_reachable":1,"become_unreachable":1}`

    first = mia.get("/batches/{id}/preview/news.sport?limit=1")
    expect first.text_at("changes.0.address") == "ann@x.org"
    expect first.text_at("changes.0.effect") == "becomes_unreachable"
    expect first.text_at("changes.0.before.status") == "reachable"
    expect first.text_at("changes.0.after.opt_out.batch") == id
    rest = mia.get("/batches/{id}/preview/news.sport?from={first.text_at("next")}")
    expect rest.int_at("changes.size") == 1
      and rest.text_at("changes.0.effect") == "becomes_reachable"
    expect mia.get("/batches/{id}/preview/nwes").status() == 404

    expect audience(mia, "news.sport") == "ann@x.org cy@x.org"
    expect accept(rex, id).status() == 200
    expect audience(mia, "news.sport") == "bo@x.org cy@x.org"
    for path in ["preview", "preview/news"] {
      expect mia.get("/batches/{id}/{path}").status() == 409
    }
  })
}

test "a batch can't be accepted on a preview that's out of date" {
  adds_a_topic = each(true, false)
  with_team((mia, rex) => {
    id = upload(mia, "ann@x.org,sign_up,news,2024").text_at("id")
    seen = rex.get("/batches/{id}/preview").int_at("revision")
    if adds_a_topic {
      expect add_topic(rex, "news.arts").status() == 201
    } else {
      _ = import_rows(mia, rex, "ann@x.org,opt_out,news.sport,")
    }

    expect accept_at(rex, id, seen).text_at("error") == "stale" and audience(mia, "news") == ""

    // A batch that's only uploaded changes no preview.
    fresh = rex.get("/batches/{id}/preview").int_at("revision")
    _ = upload(mia, "bo@x.org,sign_up,news,2024")
    expect accept_at(rex, id, fresh).status() == 200
  })
}

// Who decides

test "a batch is accepted by a reviewer who didn't upload it" {
  with_team((mia, rex) => {
    id = upload(rex, "ann@x.org,sign_up,news,2024").text_at("id")
    expect accept(mia, id).status() == 403 and accept(rex, id).status() == 403

    batch = accept(admin(), id)
    expect batch.text_at("status") == "accepted" and batch.text_at("decided_by") == "ada"
    expect rex.post("/batches/{id}/withdraw", "").text_at("error") == "already_decided"
  })
}

test "a reviewer can reject a batch, and only its uploader can withdraw it" {
  with_team((mia, rex) => {
    for (verb, allowed, refused, status) in [
      ("reject", rex, mia, "rejected"),
      ("withdraw", mia, rex, "withdrawn"),
    ] {
      id = upload(mia, "ann@x.org,sign_up,news,2024").text_at("id")
      expect refused.post("/batches/{id}/{verb}", "").status() == 403
      expect allowed.post("/batches/{id}/{verb}", "").text_at("status") == status
      expect accept(rex, id).text_at("error") == "already_decided"
    }
  })
}

test "an uploader who has lost their role can't withdraw a batch, though it can be accepted" {
  with_team((mia, rex) => {
    id = upload(mia, "ann@x.org,opt_out,news,2024").text_at("id")
    expect set_role(admin(), "mia", "no_role").status() == 204
    expect mia.post("/batches/{id}/withdraw", "").status() == 403
    expect accept(rex, id).status() == 200
  })
}

// Races and faults

test "a withdrawal that overlaps the loss of a role is done or refused" {
  with_team((mia, rex) => {
    (ada, id) = (admin(), upload(mia, "ann@x.org,opt_out,news,2024").text_at("id"))
    replies = simulate(only: [], () => tasks.map_index(2, i => {
      if i == 0 { set_role(ada, "mia", "no_role") } else { mia.post("/batches/{id}/withdraw", "") }
    }))

    expect replies[0].status() == 204
    ended = (replies[1].status(), rex.get("/batches/{id}").text_at("status"))
    expect ended is (200, "withdrawn") | (403, "pending")
  })
}

test "when three people decide a batch at once, one of them does" {
  with_team((mia, rex) => {
    (ada, id) = (admin(), upload(mia, "ann@x.org,sign_up,news,2024").text_at("id"))
    seen = revision(rex)
    replies = simulate(only: [], () => tasks.map_index(3, i => match i {
      0 => accept_at(rex, id, seen)
      1 => ada.post("/batches/{id}/reject", "")
      else => mia.post("/batches/{id}/withdraw", "")
    }))

    expect replies.map(reply => reply.status()).sorted() == [200, 409, 409]
    winner = replies.first_where(reply => reply.status() == 200) else panic("one succeeded")
    expect mia.get("/batches/{id}").body == winner.body
  })
}

test "of two batches that are accepted at once, the second needs a new preview" {
  with_team((mia, rex) => {
    names = ["ann@x.org", "bo@x.org"]
    ids = names.map(name => upload(mia, "{name},sign_up,news,").text_at("id"))
    (reviewers, seen) = ([rex, admin()], revision(rex))
    statuses = simulate(
      only: [],
      () => tasks.map_index(2, i => accept_at(reviewers[i], ids[i], seen).status()),
    )
    expect statuses.sorted() == [200, 409]
    expect audience(mia, "news") == names[statuses.find(200) else panic("one succeeded")]
  })
}

// This runs many times, with a crash, a power loss, a full disk or a failed sync at each step.
test "whatever fails, a batch is saved once, and counts wholly or not at all" {
  with_team((mia, rex) => {
    _ = import_rows(mia, rex, "ann@x.org,sign_up,news,2023")
    (uploader, seen) = (mia.with_header("idempotency-key", "k"), revision(rex))
    rows = "ann@x.org,opt_out,news,2024\nbo@x.org,sign_up,news,2024"
    was_acknowledged = simulate(() => {
      uploaded = upload(uploader, rows)
      uploaded.end is :status(201)
        and accept_at(rex, uploaded.text_at("id"), seen).end is :status(200)
    })

    id = upload(uploader, rows).text_at("id")
    expect mia.get("/batches").int_at("batches.size") == 2
    if mia.get("/batches/{id}").text_at("status") == "pending" {
      expect not was_acknowledged and audience(mia, "news") == "ann@x.org"
      expect accept_at(rex, id, seen).status() == 200
    }

    expect audience(mia, "news") == "bo@x.org"
  })
}
