// Compares what the server sends, on generated lists and corrections, with the plain model.
import csv
import json
import server/scenarios { Reply, TestClient }
import ../model { Ledger, Said, Subject }
import ./steps { accept_at, batch_rows, history, in_utc, outcome, restart, upload, with_team }

with scenarios

type Rows = List<Said> where 1 <= it.size <= 6
type Fate = accepted | rejected | withdrawn | left_pending

// `turn` gives the order in which the lists are decided, once all have been uploaded.
data Import { rows: Rows, fate: Fate, turn: u8, then: Fixes }
type Imports = List<Import> where it.size <= 4

// A correction of one of the batches that are accepted by then, which `target` picks.
data Fix { target: u8, rows: FixRows, fate: Fate }
type FixRows = List<Said> where it.size <= 4
type Fixes = List<Fix> where it.size <= 2

// A list has one zone or none, so its first row decides for the rest.
fn in_one_zone(rows: [Said]) -> List<Said> {
  rows.map(row => Said { ..row, is_in_utc: rows[0].is_in_utc })
}

fn upload_said(client: TestClient, rows: [Said], more: Str = "") -> Reply {
  query = if rows.first()?.is_in_utc == some(true) { in_utc } else { "source=shop" }
  upload(client, rows.map(row => row.csv_line()).join("\n"), "{query}{more}")
}

// Previews a batch and decides it. Returns `if_accepted` if that's its fate, or else `ledger`.
fn review(
  mia: TestClient,
  rex: TestClient,
  id: Str,
  fate: Fate,
  ledger: Ledger,
  if_accepted: Ledger,
) -> Ledger {
  seen = check_preview(rex, id, ledger.rows(), if_accepted.rows())
  match fate {
    :accepted => expect accept_at(rex, id, seen).status() == 200
    :rejected => expect rex.post("/batches/{id}/reject", "").status() == 200
    :withdrawn => expect mia.post("/batches/{id}/withdraw", "").status() == 200
    :left_pending => {}
  }

  if fate is :accepted { if_accepted } else { ledger }
}

// The proofs stop at the routes, so this compares what's really sent with the plain model.
test "the server's previews, audiences and evidence are the model's" (imports: Imports) {
  set_time_limit(120s)
  with_team(topics: Subject.all[1..].map(subject => subject.topic), (mia, rex) => {
    ids = imports.map(it => upload_said(mia, it.rows).text_at("id"))

    var ledger = Ledger {}
    for at in List.filled_by(imports.size, i => i).sorted_by(i => imports[i].turn) {
      imported = ledger.accepting(ids[at], in_one_zone(imports[at].rows), none)
      ledger = review(mia, rex, ids[at], imports[at].fate, ledger, imported)

      for fix in imports[at].then {
        target = ledger.replaceable(fix.target) else break
        replacing = "&replaces={target}&reason=slip"
        var rows = in_one_zone(fix.rows)
        if ledger.needs_a_zone(rows, target) {
          expect upload_said(mia, rows, replacing).text_at("error") == "zone_needed"
          for edit row in rows { row.is_in_utc = true }
        }

        id = upload_said(mia, rows, replacing).text_at("id")
        fixed = ledger.accepting(id, rows, target)
        ledger = review(mia, rex, id, fix.fate, ledger, fixed)
      }
    }

    restart()
    for subject in Subject.all { check_audience(mia, subject, ledger) }
    for address in ["ann@x.org", "bo@x.org"] { check_history(mia, address, ledger) }
    for id, rows in ledger.batches {
      expect batch_rows(mia, id) == List.filled_by(rows.size, i => "{rows[i].csv_line()},{i + 2}")
    }
  })
}

// Every row that was ever accepted is there, in the order of its upload.
fn check_history(client: TestClient, address: Str, ledger: Ledger) {
  listed = history(client, address)
  var expected = List<Text>()
  for id in ledger.batches.keys().sorted() {
    accepted_at = client.get("/batches/{id}").text_at("decided_at")
    for i, row in ledger.batches[id] {
      if "{row.who}@x.org" != address { continue }
      shown = listed[expected.size]
      expect shown.line == i + 2 and shown.accepted_by == "rex" and shown.accepted_at == accepted_at
      taken_back_by = if row.is_sign_up { ledger.replaced_by.get(id) } else { none }
      expected.push("{id} {taken_back_by else "counts"}")
    }
  }

  expect listed.map(outcome) == expected
}

// Returns the preview's revision.
fn check_preview(client: TestClient, id: Str, now: [Said], if_accepted: [Said]) -> Int {
  var totals = List<Text>()
  for subject in Subject.all {
    (before, after) = (model.audience(now, subject), model.audience(if_accepted, subject))
    changed = (before + after).filter(it => before.has(it) != after.has(it)).sorted()
    listed = client.get("/batches/{id}/preview/{subject.topic}")
    expect listed.int_at("changes.size") == changed.size
    for i, address in changed {
      expect listed.text_at("changes.{i}.address") == address
      expect (listed.text_at("changes.{i}.effect") == "becomes_reachable") == after.has(address)
      expect (listed.text_at("changes.{i}.before.status") == "reachable") == before.has(address)
      expect (listed.text_at("changes.{i}.after.status") == "reachable") == after.has(address)
    }

    if changed.is_empty() { continue }
    totals.push(
      json.object()
        .put("topic", subject.topic)
        .put("become_reachable", changed.count(it => after.has(it)))
        .put("become_unreachable", changed.count(it => before.has(it)))
        .finish()
    )
  }

  preview = client.get("/batches/{id}/preview")
  expect preview.json_at("topics") == "[{totals.join(",")}]"
  preview.int_at("revision")
}

fn check_audience(client: TestClient, subject: Subject, ledger: Ledger) {
  rows = ledger.rows()
  expected = model.audience(rows, subject)
  page = client.get("/audiences/{subject.topic}")
  sheet = csv.rows(client.get("/audiences/{subject.topic}/csv").body, ',')[1..]
  expect page.int_at("audience.size") == expected.size and sheet.size == expected.size

  for i, address in expected {
    except = model.exceptions(rows, subject, address)
    expect page.text_at("audience.{i}.address") == address and sheet[i][0] == address
    expect page.json_at("audience.{i}.except") == json.encode(except)
    expect sheet[i][1] == except.join(" ")

    // The evidence points to an uploaded line, which is enough to allow the mailing by itself.
    evidence = "audience.{i}.sign_up"
    (batch, line) = (page.text_at("{evidence}.batch"), page.int_at("{evidence}.line"))
    expect not ledger.replaced_by.has(batch)
    sign_up = ledger.batches[batch][line - 2]
    (topic, when) = (page.text_at("{evidence}.topic"), page.text_at("{evidence}.when"))
    expect sign_up.csv_line() == "{address},sign_up,{topic},{when}"
    expect model.audience(rows.filter(row => not row.is_sign_up) + [sign_up], subject) == [address]
    zone = if sign_up.is_in_utc { "UTC" } else { "unknown" }
    expect sheet[i][2..8].join(",") == "{topic},{when},{zone},shop,{batch},{line}"
  }

  for who in ["ann@x.org", "bo@x.org"] {
    standing = json.parse(client.get("/addresses/{who}").body).at("topics").at(subject.topic)
    expect (standing.at("status").text() == "reachable") == expected.has(who)
    if standing.at("sign_up").at("batch").opt_text() is some(batch) {
      expect not ledger.replaced_by.has(batch)
    }
  }
}
