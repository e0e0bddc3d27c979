// Starting on data that an earlier version saved.
import csv
import server/scenarios { TestClient }
import ../main
import ./steps {
  accept, accept_at, audience, batch_ids, batch_rows, correct, enter, history, import_rows, outcome,
  previewed, restart, revision, set_role, upload,
}

with scenarios

// Runs a scene on these saved files, with a new admin.
fn with_store(saved: [(Str, [u8])], scene: fn(TestClient)) {
  paths = saved.map(file => "data/{file.0}")
  files = List.filled_by(paths.size, i => (paths[i][..], saved[i].1))
  scenarios.run(
    main.main,
    settings: ["ADMIN_NAME=eve", "ADMIN_PASSWORD=eve long password"],
    files: files,
    () => scene(enter("/login", "eve")),
  )
}

// From before the stricter reading

// The program saved this when a date with no zone was in UTC, and it took placeholders and garbled
// addresses. It has two accepted batches and a pending one, none of which named a zone.
const old_store = embed "old_store/"

test "batches from before the stricter reading keep their rows, zone and answers" {
  with_store(old_store, eve => {
    (first, second) = ("066467b6b341501b7d5ad52550ea181c", "066467b6b358c0a34d7204b6afb8cc65")

    // This is what that program exported.
    expect csv.rows(eve.get("/audiences/news/csv").body, ',')[1..].map(cells => cells.join(","))
      == [
        "a@x.org,,news,2024-03-31T20:00:00-05:00,UTC,shop,{first},5,mia,ada,news,2024-03,UTC,shop,{first},2,mia,ada",
        "b@x.org,,news,2024-04-01T11:59:59Z,UTC,shop,{first},6,mia,ada,news,2024-03,UTC,shop,{first},3,mia,ada",
        "c@x.org,,news,2024-04-01T12:00:00Z,UTC,shop,{first},7,mia,ada,news,2024-03,UTC,shop,{first},4,mia,ada",
        "d@x.org,,news,2019-05-01,UTC,shop,{second},3,mia,ada,news,1970-01-01,UTC,shop,{second},2,mia,ada",
        "jos\u{fffd}@x.org,,news,2024,UTC,shop,{second},4,mia,ada,,,,,,,,",
      ]

    garbled = "/addresses/jos%EF%BF%BD@x.org"
    expect eve.get(garbled).text_at("topics.news.status") == "reachable"
    expect eve.get("{garbled}/history").text_at("history.0.zone") == "UTC"

    // In this one, e left on 2024-03-05 and signed up on 2024-03-06, and Zoë signed up in 0000.
    pending = eve.get("/batches?status=pending").text_at("batches.0.id")
    expect accept(eve, pending).text_at("zone") == "UTC"
    expect audience(eve, "news")
      == "a@x.org b@x.org c@x.org d@x.org e@x.org jos\u{fffd}@x.org zo\u{fffd}@x.org"
  })
}

test "a correction removes an old batch's garbled sign-up" {
  with_store(old_store, eve => {
    (max, garbled) = (enter("/join", "max"), "066467b6b358c0a34d7204b6afb8cc65")
    expect set_role(eve, "max", "marketer").status() == 204
    expect batch_rows(max, garbled) == [
      "d@x.org,opt_out,news,1970-01-01,2",
      "d@x.org,sign_up,news,2019-05-01,3",
      "jos\u{fffd}@x.org,sign_up,news,2024,4",
    ]

    // It named no zone, but was saved as if it had.
    zoneless = upload(max, "d@x.org,sign_up,news,", "source=shop&replaces={garbled}&reason=slip")
    expect zoneless.text_at("error") == "zone_needed"

    id = correct(max, garbled, "d@x.org,sign_up,news,2019-05-01").text_at("id")
    expect accept(eve, id).status() == 200

    restart()
    expect audience(eve, "news") == "a@x.org b@x.org c@x.org d@x.org"
    expect history(eve, "jos\u{fffd}@x.org").map(outcome) == ["{garbled} {id}"]
  })
}

// From before a dotted i was a plain one

// The program saved this when İ, and i with U+0307, were other letters than i. Its revision is 4,
// and it has these batches, each in UTC but for the two corrections, which named no zone:
// 1. Accepted. irem signs up and İrem leaves, İpek signs up, and a leaves at midnight and signs up
//    that morning.
// 2. Replaced. İlker leaves, and İnci signs up.
// 3. Accepted, and a header alone, which replaced the second.
// 4. Pending. ilkin signs up on lines 2, 3 and 5 and leaves on line 4, in three spellings. ilker
//    signs up before he left, and isa signs up with U+0307.
// 5. Pending, and a correction of the first, in which b signs up.
const dotted_store = embed "dotted_store/"

test "rows that were saved with a dotted i count under the plain one" {
  with_store(dotted_store, eve => {
    first = "066476e2db5740d72ba811cd821d4cde"
    expect audience(eve, "news") == "a@x.org ipek@x.org"
    expect history(eve, "irem@x.org").map(row => row.line) == [2, 3]
    expect history(eve, "irem@x.org").map(outcome) == ["{first} counts", "{first} counts"]
    expect batch_rows(eve, first) == [
      "irem@x.org,sign_up,news,2020,2",
      "irem@x.org,opt_out,news,2024,3",
      "ipek@x.org,sign_up,news,2020,4",
      "a@x.org,opt_out,news,2024-03-05 00:00:00,5",
      "a@x.org,sign_up,news,2024-03-05T09:00:00Z,6",
    ]

    max = enter("/join", "max")
    expect set_role(eve, "max", "marketer").status() == 204
    _ = import_rows(max, eve, "ipek@x.org,opt_out,news,2025")
    expect audience(eve, "news") == "a@x.org"

    restart()
    expect audience(eve, "news") == "a@x.org"
  })
}

test "rows of pending and replaced batches are respelled too, and just once" {
  with_store(dotted_store, eve => {
    (replaced, pending) = ("066476e2db6ac86332654038748170e7", "066476e2db8620499270c23e33f13006")
    expect history(eve, "inci@x.org").map(outcome) == ["{replaced} {batch_ids(eve, "accepted")[0]}"]

    // The earlier version's preview had ilkin and ilker becoming reachable.
    expect accept_at(eve, pending, 4).text_at("error") == "stale"
    expect previewed(eve, pending) == ["news 1 0"]

    seen = revision(eve)
    restart()
    expect accept_at(eve, pending, seen).status() == 200
    expect audience(eve, "news") == "a@x.org ipek@x.org isa@x.org"
    expect history(eve, "ilkin@x.org").map(row => row.line) == [2, 3, 4, 5]
  })
}

test "a correction that was already pending with no zone can still be accepted" {
  with_store(dotted_store, eve => {
    expect accept(eve, "066476e2db8df0da45e187f59693cb8f").text_at("zone") == "unknown"
    expect audience(eve, "news") == "b@x.org"
  })
}
