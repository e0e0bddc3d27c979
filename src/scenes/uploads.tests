// Uploading a list, and downloading a batch's rows again.
import tasks
import server/scenarios
import ./steps {
  accept, audience, batch_rows, enter, in_utc, problem_lines, upload, upload_file, with_team,
}

with scenarios

// Uploading

test "an uploaded batch waits for review" {
  with_team((mia, rex) => {
    rows = "ann@x.org,sign_up,news,2024\nann@x.org,opt_out,news,\nbo@x.org,sign_up,all,"
    first = upload(mia, rows).text_at("id")
    second = upload(mia, rows, "source=fair").text_at("id")

    batch = rex.get("/batches/{first}")
    expect batch.text_at("status") == "pending" and batch.text_at("uploaded_by") == "mia"
    expect batch.int_at("sign_ups") == 2 and batch.int_at("opt_outs") == 1
    expect rex.get("/batches/unknown").status() == 404

    page = rex.get("/batches?status=pending&limit=1")
    expect page.text_at("batches.0.id") == second
    expect rex.get("/batches?from={page.text_at("next")}").text_at("batches.0.id") == first
    expect rex.get("/batches?status=accepted").int_at("batches.size") == 0
  })
}

test "a person has at most 100 batches waiting" {
  with_team((mia, rex) => {
    statuses = tasks.map_index(101, _ => upload(mia, "ann@x.org,sign_up,news,").status())
    expect statuses.count(it => it == 201) == 100 and statuses.has(409)
    expect upload(rex, "ann@x.org,sign_up,news,").status() == 201
  })
}

test "an ignored cell may span lines, or name an action" {
  file = """
    address,action,topic,when,note
    h@x.org,sign_up,news,2023,"1 High Street
    Leeds"
    j@x.org,sign_up,news,2023,asked how to opt_out
    """

  with_team(topics: ["news"], (mia, rex) => {
    batch = upload_file(mia, file)
    expect batch.status() == 201 and batch.int_at("sign_ups") == 2
    expect accept(rex, batch.text_at("id")).status() == 200
    expect audience(mia, "news") == "h@x.org j@x.org"
  })
}

// Bad lists

test "a bad upload saves nothing, and says what's wrong" {
  with_team((mia, _) => {
    refusal = upload(mia, "ann@x.org,sign_up,news,2024\nann@x.org,opt_out,nwes,2025")
    expect refusal.status() == 422 and refusal.int_at("problems.0.line") == 3
    expect upload(mia, "ann@x.org,sign_up,news,2099").status() == 422
    for query in [
      "", "source=+", "source=shop&zone=Mars", "source=shop&zone=", "source=shop&zone=unknown",
    ] {
      expect upload(mia, "ann@x.org,sign_up,news,2024", query).status() == 400
    }

    expect mia.get("/batches").int_at("batches.size") == 0
  })
}

test "a row's problem is its first bad cell, of address, action, topic and when" {
  rows = """
    bad,maybe,nwes,soon
    a@x.org,maybe,nwes,soon
    a@x.org,opt_out,nwes,soon
    a@x.org,opt_out,news,soon
    """

  with_team(topics: ["news"], (mia, _) => {
    refusal = upload(mia, rows)
    expect problem_lines(refusal) == [2, 3, 4, 5]
    for i, column in ["address", "action", "topic", "when"] {
      expect refusal.text_at("problems.{i}.message").starts_with("{column} must")
    }
  })
}

test "a list with a garbled address is refused" {
  with_team((mia, _) => {
    rows = "josé@x.org,opt_out,news,\njos\u{fffd}@x.org,opt_out,news,"
    expect problem_lines(upload(mia, rows)) == [3]
  })
}

test "a list whose ditto marks hide a row is refused" {
  (header, first, second, line) = each(
    ("action,topic,when,note", `d@x.org,sign_up,news,2023,"`, `d@x.org,opt_out,news,2024,"`, 2),
    ("note,action,topic,when", `d@x.org,",SIGN_UP,news,2023`, `e@x.org,",OPT_OUT,news,2024`, 2),
    (`action,topic,when,"`, `d@x.org,opt_out,news,2023,"`, "e@x.org,sign_up,news,2024,", 1),
  )

  with_team(topics: ["news"], (mia, _) => {
    refusal = upload_file(mia, "address,{header}\n{first}\n{second}\n")
    expect problem_lines(refusal) == [line]
    expect refusal.text_at("problems.0.message").contains("look for a stray quote")
    expect mia.get("/batches").int_at("batches.size") == 0
  })
}

test "a quote that isn't closed is a list's only problem" {
  file = """
    address,action,topic,when,note
    bad,sign_up,news,,
    d@x.org,sign_up,news,2023,"
    e@x.org,opt_out,news,2024,
    """

  with_team(topics: ["news"], (mia, _) => {
    refusal = upload_file(mia, file)
    expect problem_lines(refusal) == [3]
    expect refusal.text_at("problems.0.message") == "a quote isn't closed"
  })
}

// A batch's CSV

test "a batch downloads in the order of its lines, and can be uploaded again" {
  with_team(topics: ["events", "news"], (mia, rex) => {
    rows = "Zoe@X.org,sign_up,news,2024-03\n+al@x.org,opt_out,all,\nzoe@x.org,opt_out,events,2023"
    id = upload(mia, rows, in_utc).text_at("id")
    expect batch_rows(mia, id) == [
      "zoe@x.org,sign_up,news,2024-03,2",
      "<+al@x.org>,opt_out,all,,3",
      "zoe@x.org,opt_out,events,2023,4",
    ]

    expect enter("/join", "sam").get("/batches/{id}/csv").status() == 403

    file = mia.get("/batches/{id}/csv").body.replace("<", "").replace(">", "")
    again = upload_file(mia, file, in_utc)
    expect again.int_at("sign_ups") == 1 and again.int_at("opt_outs") == 2
    expect accept(rex, again.text_at("id")).status() == 200
    expect batch_rows(rex, again.text_at("id")) == batch_rows(rex, id)
  })
}

test "a batch that was turned down has no rows to download" {
  with_team((mia, rex) => {
    expect mia.get("/batches/nothing/csv").status() == 404
    for (client, verb) in [(rex, "reject"), (mia, "withdraw")] {
      id = upload(mia, "ann@x.org,sign_up,news,").text_at("id")
      expect client.post("/batches/{id}/{verb}", "").status() == 200
      refusal = mia.get("/batches/{id}/csv")
      expect refusal.status() == 409 and refusal.text_at("error") == "rows_deleted"
    }
  })
}

test "a batch's download that overlaps its rejection is whole or refused" {
  with_team((mia, rex) => {
    id = upload(mia, "bo@x.org,sign_up,news,\nann@x.org,opt_out,news,").text_at("id")
    replies = simulate(only: [], () => tasks.map_index(2, i => {
      if i == 0 { mia.get("/batches/{id}/csv") } else { rex.post("/batches/{id}/reject", "") }
    }))

    expect (replies[0].status(), replies[0].body.lines().size) is (200, 3) | (409, 1)
  })
}
