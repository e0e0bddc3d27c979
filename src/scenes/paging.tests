// Reading a list a page at a time, by `limit`, `from` and `next`.
import server/scenarios { TestClient }
import ./steps { admin, import_rows, is_refused_for, upload, with_team }

with scenarios

// Runs a scene in which three accepted batches each have a row for a@x.org, and gives it their ids.
fn with_three_batches(scene: fn(TestClient, [Text])) {
  with_team(topics: ["news"], (mia, rex) => {
    scene(mia, List.filled_by(3, _ => import_rows(mia, rex, "a@x.org,sign_up,news,")))
  })
}

const a_history = "/addresses/a@x.org/history"

test "a page has 100 items unless it's given a limit, which is from 1 to 1,000" {
  with_team(topics: ["news"], (mia, _) => {
    rows = List.filled_by(101, i => "p{i}@x.org,sign_up,news,").join("\n")
    changes = "/batches/{upload(mia, rows).text_at("id")}/preview/news"
    first = mia.get(changes)
    expect first.int_at("changes.size") == 100 and first.text_at("next") != ""

    for path in [changes[..], "/batches", "/audiences/news", a_history] {
      for limit in ["0", "1001", "x"] {
        expect is_refused_for("limit", mia.get("{path}?limit={limit}"))
      }

      for query in ["limit=1000", "from="] { expect mia.get("{path}?{query}").status() == 200 }
    }

    expect is_refused_for("status", mia.get("/batches?status=done"))
  })
}

test "a from that isn't a page's next is refused, and an empty one is the first page" {
  path = each("/batches", a_history)
  with_three_batches((mia, _) => {
    for from in ["2", "garbage"] { expect is_refused_for("from", mia.get("{path}?from={from}")) }
    expect mia.get("{path}?from=2").body == mia.get("/audiences/news?from=2").body
    expect mia.get("{path}?from=").body == mia.get(path).body
  })
}

test "a from that's sent twice is refused, unless it's empty and the list is of addresses" {
  with_three_batches((mia, _) => {
    changes = "/batches/{upload(mia, "b@x.org,sign_up,news,").text_at("id")}/preview/news"
    for path in ["/batches", a_history] {
      expect is_refused_for("from", mia.get("{path}?from=&from="))
    }

    for path in ["/audiences/news", changes[..]] {
      expect mia.get("{path}?from=&from=").body == mia.get(path).body
      expect is_refused_for("from", mia.get("{path}?from=&from=2"))
    }
  })
}

test "the list of batches reports a from that can't be decoded before a bad status" {
  with_team((mia, _) => {
    expect is_refused_for("from", mia.get("/batches?status=done&from=%ff"))
  })
}

test "no list starts again for a from that it didn't give" (drawn: Text) {
  set_time_limit(120s)
  with_three_batches((mia, _) => {
    rows = "b@x.org,sign_up,news,\nc@x.org,sign_up,news,"
    for _ in 0..2 { _ = import_rows(mia, admin(), rows) }
    pending = upload(mia, rows.replace("sign_up", "opt_out")).text_at("id")
    histories = ["a", "b"].map(who => "/addresses/{who}@x.org/history")
    by_batch = histories + ["/batches"]
    by_address: List<Text> = ["/audiences/news", "/batches/{pending}/preview/news"]

    for path in by_batch + by_address + ["/addresses/nobody@x.org/history"] {
      // An audience's and a preview's are alike, and either can be read as the other.
      others = by_batch + if by_address.has(path) { [] } else { by_address }
      nexts = others.filter(it => it != path).map(it => mia.get("{it}?limit=1").text_at("next"))
      for from in nexts + ["?{drawn}"] {
        expect is_refused_for("from", mia.get("{path}?from={from.percent_encode()}"))
      }
    }

    for path in by_batch {
      next = mia.get("{path}?limit=1").text_at("next")
      for from in [next[1..], next[..next.size - 1], "{next}{drawn}", drawn] {
        if from == "" { continue }
        reply = mia.get("{path}?from={from.percent_encode()}")

        // The store can still read a next that has picked up line breaks.
        if from.replace("\r", "").replace("\n", "") == next {
          expect reply.body == mia.get("{path}?from={next}").body
        } else {
          expect is_refused_for("from", reply)
        }
      }
    }
  })
}

test "following next gives each batch once, though others are uploaded meanwhile" {
  (path, field) = each(("/batches", "batches.0.id"), (a_history, "history.0.batch"))
  with_three_batches((mia, ids) => {
    var seen = List<Text>(), from = ""
    loop {
      page = mia.get("{path}?limit=1&from={from}")
      seen.push(page.text_at(field))
      if not page.contains(`"next"`) { break }
      from = page.text_at("next")
      expect upload(mia, "a@x.org,sign_up,news,").status() == 201
    }

    expect seen.sorted() == ids
  })
}

test "an export can't go on once the history has changed" {
  with_team((mia, rex) => {
    _ = import_rows(mia, rex, "ann@x.org,sign_up,news,\nbo@x.org,sign_up,news,")
    next = mia.get("/audiences/news?limit=1").text_at("next")
    _ = import_rows(mia, rex, "ann@x.org,opt_out,news,")
    expect mia.get("/audiences/news?from={next}").text_at("error") == "stale"
    expect mia.get("/audiences/news?from=nonsense").status() == 400
  })
}

// Otherwise the last page's revision would get the batch accepted, though Ann was never shown.
test "a preview's list can't go on once the history has changed" {
  with_team((mia, rex) => {
    rows = "ann@x.org,opt_out,news,\nbo@x.org,sign_up,news,\ncy@x.org,sign_up,news,"
    path = "/batches/{upload(mia, rows).text_at("id")}/preview/news"
    first = rex.get("{path}?limit=1")
    expect first.text_at("changes.0.address") == "bo@x.org"

    _ = import_rows(mia, rex, "ann@x.org,sign_up,news,2024")
    rest = rex.get("{path}?from={first.text_at("next")}")
    expect rest.status() == 409 and rest.text_at("error") == "stale"
    expect rex.get("{path}?from=nonsense").status() == 400
    expect rex.get(path).text_at("changes.0.address") == "ann@x.org"
  })
}
