// Replacing an accepted batch with a correction.
import tasks
import server/scenarios { Reply }
import ./steps {
  accept, accept_at, admin, audience, batch_ids, batch_rows, correct, history, import_rows,
  in_berlin, in_utc, is_refused_for, outcome, previewed, restart, revision, upload, upload_file,
  with_team,
}

with scenarios

const three_topics: [Str] = ["events", "news", "news.sport"]

fn is_not_replaceable(reply: Reply) -> Bool {
  reply.status() == 409 and reply.text_at("error") == "not_replaceable"
}

// What a correction does

test "a correction takes back a batch's sign-ups, and puts its own in their place" {
  restarts = each(false, true)
  with_team(topics: three_topics, (mia, rex) => {
    a = import_rows(mia, rex, "a@x.org,sign_up,all,2024-05\nb@x.org,sign_up,all,2024-05", in_utc)
    b = import_rows(mia, rex, "b@x.org,sign_up,news,2023", in_utc)
    as_accepted = mia.get("/batches/{a}").body

    uploaded = correct(mia, a, "a@x.org,sign_up,events,2024-05\nc@x.org,sign_up,events,2024-05")
    c = uploaded.text_at("id")
    expect uploaded.text_at("status") == "pending" and uploaded.text_at("source") == "fair"
    expect uploaded.text_at("replaces") == a and uploaded.text_at("reason") == "slip"
    expect audience(mia, "news") == "a@x.org b@x.org"
    expect mia.get("/batches/{a}").body == as_accepted

    expect previewed(rex, c) == ["all 0 2", "events 1 1", "news 0 1", "news.sport 0 1"]
    listed = rex.get("/batches/{c}/preview/events")
    changes = List.filled_by(listed.int_at("changes.size"), i => {
      "{listed.text_at("changes.{i}.address")} {listed.text_at("changes.{i}.effect")}"
    })

    expect changes == ["b@x.org becomes_unreachable", "c@x.org becomes_reachable"]

    seen = revision(rex)
    expect accept_at(rex, c, seen).status() == 200 and revision(rex) == seen + 1
    if restarts { restart() }

    expect audience(mia, "all") == ""
    expect audience(mia, "events") == "a@x.org c@x.org" and audience(mia, "news") == "b@x.org"
    for i in 0..2 {
      expect mia.get("/audiences/events").text_at("audience.{i}.sign_up.batch") == c
    }

    expect mia.get("/audiences/news").text_at("audience.0.sign_up.batch") == b

    expect mia.get("/batches/{a}").body
      == as_accepted.replace(`"accepted"`, `"replaced"`).replace("}", ",\"replaced_by\":\"{c}\"}")
    expect batch_ids(mia, "accepted") == [c, b] and batch_ids(mia, "replaced") == [a]
    expect mia.get("/addresses/b@x.org").text_at("topics.events.status") == "no_consent"
    expect history(mia, "b@x.org").map(outcome) == ["{a} {c}", "{b} counts"]
    expect batch_rows(mia, a) == ["a@x.org,sign_up,all,2024-05,2", "b@x.org,sign_up,all,2024-05,3"]
  })
}

test "a replaced batch's opt-outs go on counting" {
  with_team(topics: three_topics, (mia, rex) => {
    a = import_rows(mia, rex, "d@x.org,opt_out,news,2024-03\ne@x.org,opt_out,news,2024-03", in_utc)
    c = correct(rex, a, "d@x.org,sign_up,news,2024-03\ne@x.org,sign_up,news,2024-04").text_at("id")
    expect accept(rex, c).status() == 403 and accept(admin(), c).status() == 200

    expect audience(mia, "news") == "e@x.org"
    news = mia.get("/audiences/news")
    expect news.text_at("audience.0.overridden_opt_out.batch") == a
    expect news.text_at("audience.0.overridden_opt_out.accepted_by") == "rex"
    expect mia.get("/addresses/d@x.org").text_at("topics.news.status") == "opted_out"
    expect history(mia, "d@x.org").map(outcome) == ["{a} counts", "{c} counts"]
  })
}

test "a batch's uploader may accept its correction, and a repeated opt-out keeps its evidence" {
  with_team(topics: three_topics, (mia, rex) => {
    a = import_rows(rex, admin(), "d@x.org,opt_out,news,2024-03", in_utc)
    standing = mia.get("/addresses/d@x.org").json_at("topics")
    expect accept(rex, correct(mia, a, "d@x.org,opt_out,news,2024-03").text_at("id")).status()
      == 200
    expect mia.get("/addresses/d@x.org").json_at("topics") == standing
  })
}

test "a correction may be a header alone, and opt-outs that were overridden stand again" {
  with_team(topics: three_topics, (mia, rex) => {
    a = import_rows(mia, rex, "f@x.org,sign_up,news,2024\ng@x.org,sign_up,news.sport,2024", in_utc)
    _ = import_rows(
      mia,
      rex,
      "f@x.org,opt_out,news,2023\ng@x.org,sign_up,news,2022\ng@x.org,opt_out,news.sport,2023",
      in_utc,
    )
    c = correct(mia, a, "").text_at("id")
    expect previewed(rex, c) == ["news 0 1", "news.sport 0 2"] and batch_rows(rex, c) == []

    expect accept(rex, c).status() == 200
    expect mia.get("/addresses/f@x.org").text_at("topics.news.status") == "opted_out"
    expect audience(mia, "news.sport") == "" and audience(mia, "news") == "g@x.org"
    expect mia.get("/audiences/news").json_at("audience.0.except") == `["news.sport"]`
  })
}

test "only one correction of a batch is accepted, and it can be corrected in turn" {
  is_withdrawn = each(true, false)
  with_team(topics: three_topics, (mia, rex) => {
    a = import_rows(mia, rex, "h@x.org,sign_up,news,", in_utc)
    c = correct(mia, a, "i@x.org,sign_up,news,").text_at("id")
    d = correct(mia, a, "j@x.org,sign_up,news,").text_at("id")
    seen = revision(rex)
    expect accept(rex, c).status() == 200 and audience(mia, "news") == "i@x.org"

    expect is_not_replaceable(rex.get("/batches/{d}/preview"))
    expect is_not_replaceable(rex.get("/batches/{d}/preview/news"))
    expect is_not_replaceable(accept_at(rex, d, seen)) and is_not_replaceable(accept(rex, d))
    expect is_not_replaceable(correct(mia, a, ""))

    (client, verb) = if is_withdrawn { (mia, "withdraw") } else { (rex, "reject") }
    expect client.post("/batches/{d}/{verb}", "").status() == 200
    expect client.post("/batches/{a}/{verb}", "").text_at("error") == "already_decided"
    expect accept(rex, a).text_at("error") == "already_decided"

    e = correct(mia, c, "").text_at("id")
    expect accept(rex, e).status() == 200 and audience(mia, "news") == ""
    expect history(mia, "h@x.org").map(outcome) == ["{a} {c}"]
      and history(mia, "i@x.org").map(outcome) == ["{c} {e}"]
  })
}

test "a beaten correction stays pending and never counts, and the winner's zone is what matters" {
  with_team(topics: ["news"], (mia, rex) => {
    a = import_rows(mia, rex, "a@x.org,sign_up,news,2020", in_berlin)
    _ = import_rows(mia, rex, "b@x.org,sign_up,news,2020", in_berlin)
    beaten = correct(mia, a, "b@x.org,opt_out,news,2024").text_at("id")
    winner = import_rows(mia, rex, "", "source=shop&replaces={a}&reason=slip")

    zoneless = upload(mia, "c@x.org,sign_up,news,", "source=shop&replaces={winner}&reason=slip")
    expect zoneless.status() == 201 and accept(rex, zoneless.text_at("id")).status() == 200
    expect audience(mia, "news") == "b@x.org c@x.org" and history(mia, "b@x.org").size == 1
    expect mia.get("/batches/{beaten}").text_at("status") == "pending"
  })
}

// What's refused

test "a bad correction saves nothing" {
  with_team(topics: three_topics, (mia, rex) => {
    row = "a@x.org,sign_up,news,"
    (a, p) = (import_rows(mia, rex, row), upload(mia, row).text_at("id"))
    for query in [
      "replaces={a}",
      "replaces={a}&reason=",
      "replaces={a}&reason=+++",
      "replaces={a}&reason={"x".repeat(201)}",
      "replaces={a}&reason={"%C3%A9".repeat(101)}",
      "replace={a}&reason=slip",
      "replaces=&reason=slip",
      "replaces=",
      "reason=",
      "replaces=&reason=",
    ] {
      expect upload(mia, row, "{in_utc}&{query}").status() == 400
    }

    for id in ["nothing", "x".repeat(10_000)] { expect correct(mia, id, "").status() == 404 }
    expect is_not_replaceable(correct(mia, p, "a@x.org,sign_up,news,"))
    expect correct(mia, a, "a@x.org,sign_up,nwes,").status() == 422
    expect upload_file(mia, "", "{in_utc}&replaces={a}&reason=slip").status() == 422
    expect upload(mia, "").status() == 422
    expect mia.get("/batches").int_at("batches.size") == 2

    expect rex.post("/batches/{p}/reject", "").status() == 200
    expect is_not_replaceable(correct(mia, p, ""))
    expect upload(mia, "", "{in_utc}&replaces={a}&reason={"x".repeat(200)}").status() == 201
  })
}

test "a correction with rows has to name a zone if its batch did" {
  with_team(topics: ["news"], (mia, rex) => {
    berlin = import_rows(mia, rex, "a@x.org,opt_out,news,2024-03-05 10:00", in_berlin)
    zoneless = import_rows(mia, rex, "a@x.org,sign_up,news,2024-03-05T15:00+01:00")
    file = mia.get("/batches/{berlin}/csv").body
    query = "source=shop&replaces={berlin}&reason=slip"

    refusal = upload_file(mia, file, query)
    expect refusal.status() == 409 and refusal.text_at("error") == "zone_needed"
    expect refusal.text_at("message").contains("Europe/Berlin")
    expect upload_file(mia, "{file}b@x.org,opt_out,nwes,,3", query).status() == 422
    expect mia.get("/batches").int_at("batches.size") == 2

    same = upload_file(mia, file, "{query}&zone=Europe/Berlin")
    expect same.status() == 201 and previewed(rex, same.text_at("id")) == []
    expect upload_file(mia, file, "{query}&zone=UTC").status() == 201
    expect upload(mia, "", query).status() == 201
    expect upload_file(mia, file, query.replace(berlin, zoneless)).status() == 201
  })
}

test "a correction that's refused for its missing zone doesn't use up its idempotency key" {
  with_team(topics: ["news"], (mia, rex) => {
    (uploader, row) = (mia.with_header("idempotency-key", "k"), "a@x.org,sign_up,news,2020")
    query = "source=shop&replaces={import_rows(mia, rex, row, in_berlin)}&reason=slip"
    refusal = upload(uploader, row, query)
    expect refusal.status() == 409 and refusal.text_at("error") == "zone_needed"
    expect upload(uploader, row, "{query}&zone=UTC").status() == 201
  })
}

test "a correction's parameters are checked first, then its list, and then the batch it names" {
  with_team(topics: ["news"], (mia, _) => {
    (bad_row, query) = ("bad,sign_up,news,", "source=shop&replaces=nothing")
    expect is_refused_for("reason", upload(mia, bad_row, query))
    expect upload(mia, bad_row, "{query}&reason=slip").status() == 422
    expect upload(mia, "a@x.org,sign_up,news,", "{query}&reason=slip").status() == 404
  })
}

test "a correction's other refusals come before its missing zone" {
  with_team(topics: ["news"], (mia, rex) => {
    row = "a@x.org,opt_out,news,"
    id = upload(mia, row, in_berlin).text_at("id")
    query = "source=shop&replaces={id}&reason=slip"
    expect is_not_replaceable(upload(mia, row, query))

    expect accept(rex, id).status() == 200
    for _ in 0..100 { expect upload(mia, row).status() == 201 }
    expect upload(mia, row, query).text_at("error") == "too_many"
    expect upload(rex, row, query).text_at("error") == "zone_needed"
  })
}

// Races and faults

test "of two corrections that are accepted at once, just one is" {
  with_team(topics: three_topics, (mia, rex) => {
    (a, names) = (import_rows(mia, rex, "h@x.org,sign_up,news,", in_utc), ["i", "j"])
    ids = names.map(name => correct(mia, a, "{name}@x.org,sign_up,news,").text_at("id"))
    (reviewers, seen) = ([rex, admin()], revision(rex))
    replies = simulate(only: [], () => tasks.map_index(3, i => {
      if i < 2 { accept_at(reviewers[i], ids[i], seen) } else { correct(mia, a, "") }
    }))

    winner = replies.find_where(reply => reply.status() == 200) else panic("one succeeded")
    expect is_not_replaceable(replies[1 - winner])
    late = replies[2]
    expect is_not_replaceable(late) or is_not_replaceable(accept(rex, late.text_at("id")))
    expect mia.get("/batches/{a}").text_at("replaced_by") == ids[winner]
    expect audience(mia, "news") == "{names[winner]}@x.org"
  })
}

test "whatever fails, a correction is saved once, and is accepted in one step" {
  with_team(topics: three_topics, (mia, rex) => {
    a = import_rows(mia, rex, "h@x.org,sign_up,news,\nj@x.org,opt_out,news,", in_utc)
    (uploader, seen) = (mia.with_header("idempotency-key", "k"), revision(rex))
    rows = "i@x.org,sign_up,news,\nj@x.org,sign_up,news,"
    was_acknowledged = simulate(() => {
      uploaded = correct(uploader, a, rows)
      uploaded.end is :status(201)
        and accept_at(rex, uploaded.text_at("id"), seen).end is :status(200)
    })

    c = correct(uploader, a, rows).text_at("id")
    if batch_ids(mia, "pending") == [c] {
      expect not was_acknowledged and audience(mia, "news") == "h@x.org"
      expect batch_ids(mia, "accepted") == [a] and accept_at(rex, c, seen).status() == 200
    }

    // A repeat still gets the first answer, though the batch can no longer be replaced.
    expect correct(uploader, a, rows).text_at("id") == c
    expect mia.get("/batches").int_at("batches.size") == 2
    expect batch_ids(mia, "replaced") == [a] and audience(mia, "news") == "i@x.org"
  })
}
