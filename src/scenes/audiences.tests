// Who is in a topic's audience, and how it's exported.
import csv
import tasks
import server/scenarios
import ./steps { accept, accept_at, audience, import_rows, in_utc, revision, upload, with_team }

with scenarios

// Who is in it

test "only accepted batches count" {
  with_team((mia, rex) => {
    _ = import_rows(mia, rex, "ann@x.org,sign_up,news,2023")
    rows = "ann@x.org,opt_out,news,2024\nbo@x.org,sign_up,news,2024"
    (rejected, pending) = (upload(mia, rows).text_at("id"), upload(mia, rows).text_at("id"))
    expect rex.post("/batches/{rejected}/reject", "").status() == 200
    expect audience(mia, "news") == "ann@x.org"

    expect accept(rex, pending).status() == 200
    expect audience(mia, "news") == "bo@x.org"
  })
}

test "three lists give the same audiences in each of their orders" {
  lists = [
    "ann@x.org,sign_up,all,2022\nbo@x.org,sign_up,news,\ncy@x.org,sign_up,news,2024-03-20",
    "ANN@x.org,opt_out,news,2023-05\ncy@x.org,opt_out,all,2024-03\ndi@x.org,opt_out,offers,",
    "ann@x.org,sign_up,news.sport,2023-06\ndi@x.org,sign_up,all,2026-01-01T10:00:00Z",
  ]

  order = each([0, 1, 2], [0, 2, 1], [1, 0, 2], [1, 2, 0], [2, 0, 1], [2, 1, 0])
  with_team((mia, rex) => {
    for at in order { _ = import_rows(mia, rex, lists[at], in_utc) }
    expect audience(mia, "news") == "bo@x.org di@x.org"
    expect audience(mia, "news.sport") == "ann@x.org bo@x.org di@x.org"
    expect audience(mia, "offers") == "ann@x.org"
  })
}

test "each address in an audience comes with its evidence" {
  with_team((mia, rex) => {
    _ = import_rows(
      mia,
      rex,
      "ann@x.org,opt_out,all,2023\nann@x.org,opt_out,news.sport,",
      "source=old",
    )
    shop = import_rows(mia, rex, "ann@x.org,sign_up,news,2024-03")

    ann = mia.get("/audiences/news")
    expect ann.json_at("audience.0.except") == `["news.sport"]`
    expect ann.text_at("audience.0.overridden_opt_out.source") == "old"
    expect ann.int_at("audience.0.sign_up.line") == 2
    for (field, value) in [
      ("when", "2024-03"),
      ("topic", "news"),
      ("source", "shop"),
      ("batch", shop[..]),
      ("uploaded_by", "mia"),
      ("accepted_by", "rex"),
    ] {
      expect ann.text_at("audience.0.sign_up.{field}") == value
    }

    expect audience(mia, "news.sport") == ""
    expect mia.get("/audiences/nwes").status() == 404
  })
}

// Downloads

test "an audience downloads as CSV, with its evidence and no live formulas" {
  with_team((mia, rex) => {
    older = import_rows(
      mia,
      rex,
      "ann@x.org,opt_out,all,2023\nann@x.org,opt_out,news.sport,",
      "source=%3Dold&zone=UTC",
    )
    newer = import_rows(mia, rex, "bo@x.org,sign_up,all,\nann@x.org,sign_up,news,2024-03")
    rows = csv.rows(mia.get("/audiences/news/csv").body, ',')
    expect rows.map(cells => cells.join(",")) == [
      "address,except,sign_up_topic,sign_up_when,sign_up_zone,sign_up_source,sign_up_batch,"
        + "sign_up_line,sign_up_uploaded_by,sign_up_accepted_by,overridden_opt_out_topic,"
        + "overridden_opt_out_when,overridden_opt_out_zone,overridden_opt_out_source,"
        + "overridden_opt_out_batch,overridden_opt_out_line,overridden_opt_out_uploaded_by,"
        + "overridden_opt_out_accepted_by",
      "ann@x.org,news.sport,news,2024-03,unknown,shop,{newer},3,mia,rex,all,2023,UTC,'=old,{older},2,mia,rex",
      "bo@x.org,,all,,unknown,shop,{newer},2,mia,rex,,,,,,,,",
    ]

    expect mia.get("/audiences/nwes/csv").status() == 404
  })
}

test "a download doesn't turn one person's address into another's" {
  with_team((mia, rex) => {
    _ = import_rows(mia, rex, "+ann@x.org,sign_up,news,2024\n'+ann@x.org,opt_out,all,")
    expect csv.rows(mia.get("/audiences/news/csv").body, ',')[1][0] == "<+ann@x.org>"
  })
}

test "both exports list every narrower topic that a member left" {
  with_team((mia, rex) => {
    rows =
      "ann@x.org,sign_up,all,2023\nann@x.org,opt_out,offers,\nann@x.org,opt_out,news.sport,2023"
    _ = import_rows(mia, rex, rows)
    expect mia.get("/audiences/all").json_at("audience.0.except") == `["news.sport","offers"]`
    expect csv.rows(mia.get("/audiences/all/csv").body, ',')[1][1] == "news.sport offers"
  })
}

test "a download that overlaps an acceptance is from before it, from after it, or cut off" {
  set_time_limit(120s)
  with_team((mia, rex) => {
    _ = import_rows(
      mia,
      rex,
      List.filled_by(1_001, i => "p{i.zero_pad(4)}@x.org,sign_up,news,").join("\n"),
    )
    id = upload(mia, "p0000@x.org,opt_out,news,\np1000@x.org,opt_out,news,").text_at("id")
    seen = revision(rex)
    replies = simulate(only: [], () => tasks.map_index(2, i => {
      if i == 0 { mia.get("/audiences/news/csv") } else { accept_at(rex, id, seen) }
    }))

    if replies[0].end is :status(200) { expect replies[0].body.lines().size is 1_002 | 1_000 }
    expect mia.get("/audiences/news/csv").body.lines().size == 1_000
  })
}
