// How a row's `when` is read, in the zone that its upload names or in none.
import csv
import random
import time
import tzdata
import server/scenarios { TestClient }
import ./steps {
  accept, audience, batch_rows, history, import_rows, in_berlin, in_utc, previewed, problem_lines,
  restart, upload, upload_file, with_team,
}

with scenarios

// The batch's CSV and its addresses' histories give these rows' times unchanged.
fn expect_as_written(client: TestClient, id: Str, rows: Str) {
  lines = rows.lines()
  expect batch_rows(client, id) == List.filled_by(lines.size, i => "{lines[i]},{i + 2}")
  for cells in csv.rows(rows, ',') {
    expect history(client, cells[0]).any(row => row.when == cells[3])
  }
}

// In a named zone

test "a batch's days and months are read in its zone" {
  with_team((mia, rex) => {
    _ = import_rows(mia, rex, "a/b@x.org,sign_up,news,2024-03-01T02:00:00Z")
    _ = import_rows(mia, rex, "a/b@x.org,opt_out,news,2024-02", in_utc)
    expect mia.get("/addresses/a%2Fb@x.org").text_at("topics.news.status") == "reachable"

    _ = import_rows(mia, rex, "a/b@x.org,opt_out,news,2024-02", "source=shop&zone=America/New_York")
    expect mia.get("/addresses/a%2Fb@x.org").text_at("topics.news.status") == "opted_out"
  })
}

test "times on the local clock are weighed, shown as written, and can be corrected" {
  rows = """
    a@x.org,opt_out,news,2024-03-05 10:00:00
    a@x.org,sign_up,news,2024-03-05 10:00:01
    b@x.org,sign_up,news,2024-03-05T10:00:00
    b@x.org,opt_out,news,2024-03-05 15:30
    """

  with_team(topics: ["news"], (mia, rex) => {
    id = upload(mia, rows, in_berlin).text_at("id")
    expect previewed(rex, id) == ["news 1 0"]
    expect accept(rex, id).status() == 200 and audience(mia, "news") == "a@x.org"

    page = mia.get("/audiences/news")
    expect page.text_at("audience.0.sign_up.when") == "2024-03-05 10:00:01"
    expect page.text_at("audience.0.sign_up.zone") == "Europe/Berlin"

    restart()
    expect mia.get("/audiences/news").body == page.body
    expect_as_written(mia, id, rows)

    file = mia.get("/batches/{id}/csv").body
    again = upload_file(mia, file, "{in_berlin}&replaces={id}&reason=slip").text_at("id")
    expect previewed(rex, again) == [] and accept(rex, again).status() == 200
    expect mia.get("/audiences/news").text_at("audience.0.sign_up.batch") == again
  })
}

test "a time with no offset goes by its zone's offset on that day" {
  opt_outs = """
    c@x.org,opt_out,news,2024-07-01T14:30:00Z
    d@x.org,opt_out,news,2024-07-01T14:30:00Z
    e@x.org,opt_out,news,2024-01-15T14:30:00Z
    """

  sign_ups = """
    c@x.org,sign_up,news,2024-07-01 10:45:00
    d@x.org,sign_up,news,2024-07-01 10:15:00
    e@x.org,sign_up,news,2024-01-15 09:45
    """

  with_team((mia, rex) => {
    _ = import_rows(mia, rex, opt_outs, in_utc)
    _ = import_rows(mia, rex, sign_ups, "source=shop&zone=America/New_York")
    expect audience(mia, "news") == "c@x.org e@x.org"
    expect mia.get("/addresses/d@x.org").text_at("topics.news.status") == "opted_out"
  })
}

test "a list may mix the forms, and a time's own offset outranks the zone" {
  rows = """
    f@x.org,opt_out,news,2024-03-05 15:00
    f@x.org,sign_up,news,2024-03-05T10:00Z
    g@x.org,opt_out,news,2024-03-05 16:00:00.250
    g@x.org,sign_up,news,2024-03-05 11:00+01:00
    """

  with_team((mia, rex) => {
    id = import_rows(mia, rex, rows, "source=shop&zone=Asia/Kolkata")
    expect audience(mia, "news") == "f@x.org"
    expect_as_written(mia, id, rows)
  })
}

test "an opt-out stands against a sign-up in the same repeated or skipped hour" {
  night = each("2024-10-27", "2024-03-31")
  rows = """
    a@x.org,opt_out,news,{night} 02:10
    b@x.org,opt_out,news,{night} 02:10
    a@x.org,sign_up,news,{night} 02:50
    b@x.org,sign_up,news,{night} 03:11
    """

  with_team((mia, rex) => {
    _ = import_rows(mia, rex, rows, in_berlin)
    expect audience(mia, "news") == "b@x.org"
  })
}

// With no zone

const around_the_end_of_march = """
  a@x.org,opt_out,news,2024-03
  b@x.org,opt_out,news,2024-03
  c@x.org,opt_out,news,2024-03
  a@x.org,sign_up,news,2024-03-31T20:00:00-05:00
  b@x.org,sign_up,news,2024-04-01T11:59:59Z
  c@x.org,sign_up,news,2024-04-01T12:00:00Z
  """

test "with no zone, a month lasts until it has ended everywhere" {
  (query, zone, reachable) = each(
    ("", "unknown", "c@x.org"),
    ("&timezone=America/New_York", "unknown", "c@x.org"),
    ("&zone=America/New_York", "America/New_York", "b@x.org c@x.org"),
    ("&zone=UTC", "UTC", "a@x.org b@x.org c@x.org"),
  )

  with_team((mia, rex) => {
    id = import_rows(mia, rex, around_the_end_of_march, "source=shop{query}")
    expect audience(mia, "news") == reachable
    expect mia.get("/batches/{id}").text_at("zone") == zone

    page = mia.get("/audiences/news")
    cells = csv.rows(mia.get("/audiences/news/csv").body, ',')[1]
    expect page.text_at("audience.0.sign_up.zone") == zone and cells[4] == zone
    expect page.text_at("audience.0.overridden_opt_out.zone") == zone and cells[12] == zone
  })
}

test "with no zone, a day starts as soon as it has begun anywhere" {
  rows = """
    a@x.org,sign_up,news,2024-03-05
    b@x.org,sign_up,news,2024-03-05
    c@x.org,sign_up,news,2024-03-05
    a@x.org,opt_out,news,2024-03-04T09:59:59Z
    b@x.org,opt_out,news,2024-03-04T10:00:00Z
    c@x.org,opt_out,news,2024-03-05T10:30:00+11:00
    """

  with_team((mia, rex) => {
    _ = import_rows(mia, rex, rows)
    expect audience(mia, "news") == "a@x.org"
  })
}

test "with no zone, two days in one list may be from different zones" {
  rows = """
    a@x.org,opt_out,news,2024-03-05
    b@x.org,opt_out,news,2024-03-05
    a@x.org,sign_up,news,2024-03-07
    b@x.org,sign_up,news,2024-03-08
    """

  with_team((mia, rex) => {
    _ = import_rows(mia, rex, rows)
    expect audience(mia, "news") == "b@x.org"
  })
}

test "with no zone, a time with no offset may be anywhere's" {
  a_day_apart = """
    i@x.org,opt_out,news,2024-03-05 10:00
    j@x.org,opt_out,news,2024-03-05 10:00
    i@x.org,sign_up,news,2024-03-06 12:00:59
    j@x.org,sign_up,news,2024-03-06 12:01
    """

  with_team((mia, rex) => {
    _ = import_rows(mia, rex, "h@x.org,sign_up,news,2024-03-05 10:00:00")
    expect audience(mia, "news") == "h@x.org"
    expect mia.get("/audiences/news").text_at("audience.0.sign_up.zone") == "unknown"

    _ = import_rows(mia, rex, a_day_apart)
    expect audience(mia, "news") == "h@x.org j@x.org"
  })
}

const zone_names = tzdata.names()

fn draw_zone(edit rng: random.Rng) -> Text { zone_names[rng.below(zone_names.size)] }

// When something really happened, and what a list says of that.
data Event { at: Moment, written: Text }

const forms: [Str] = [
  "%Y", "%Y-%m", "%F", "%F %H:%M", "%F %T", "%FT%H:%M%:z", "%FT%T%:z", "%F 00:00:00", "%FT00:00%:z",
]

// Draws an instant within two days of a new year, and writes it more or less exactly in any zone.
fn draw_event(edit rng: random.Rng) -> Event {
  at = (time.parse("2023-12-30T00:00:00Z") else panic("that's a time")) + 15m * rng.below(384)
  local = tzdata.load(draw_zone(edit rng)) else panic("no such zone")
  Event { at, written: local.format(forms[rng.below(forms.size)], at) }
}

test "an upload with no zone reaches nobody who left last, or whom a zone would keep out" (
  seed: u64,
) {
  set_time_limit(120s)
  var rng = random.new(seed), rows = ""
  people = List.filled_by(500, _ => (draw_event(edit rng), draw_event(edit rng)))
  for i, (joined, left) in people {
    rows.add("{i}@x.org,sign_up,news,{joined.written}\n{i}@x.org,opt_out,news,{left.written}\n")
  }

  zoned = "source=shop&zone={draw_zone(edit rng).percent_encode()}"
  with_team((mia, rex) => {
    _ = import_rows(mia, rex, rows)
    _ = import_rows(mia, rex, rows.replace("news", "offers"), zoned)

    (with_none, with_zone) = (audience(mia, "news"), audience(mia, "offers"))
    expect with_none != ""
    for i, (joined, left) in people {
      if not with_none.split(' ').has("{i}@x.org") { continue }
      expect joined.at > left.at
      expect with_zone.split(' ').has("{i}@x.org")
    }
  })
}

// Midnight

test "a day that's written as midnight lasts all day" {
  rows = """
    a@x.org,opt_out,news,2024-03-05 00:00:00
    a@x.org,sign_up,news,2024-03-05T09:00:00Z
    b@x.org,opt_out,news,2024-03-05 00:00
    b@x.org,sign_up,news,2024-03-06 00:00:00
    c@x.org,opt_out,news,2024-03-05 00:00:01
    c@x.org,sign_up,news,2024-03-05 09:00
    """

  with_team(topics: ["news"], (mia, rex) => {
    id = import_rows(mia, rex, rows, in_utc)
    expect audience(mia, "news") == "b@x.org c@x.org"

    a = mia.get("/addresses/a@x.org")
    expect a.text_at("topics.news.status") == "opted_out"
    expect a.text_at("topics.news.opt_out.when") == "2024-03-05 00:00:00"
    expect_as_written(mia, id, rows)
  })
}

test "midnight's day goes by its own offset, or else by its zone's clocks" {
  // That day in October had 25 hours.
  rows = """
    d@x.org,opt_out,news,2024-03-05T00:00:00.000-05:00
    e@x.org,opt_out,news,2024-03-05T00:00:00.000-05:00
    d@x.org,sign_up,news,2024-03-06T04:59:59Z
    e@x.org,sign_up,news,2024-03-06T05:00:00Z
    f@x.org,opt_out,news,2024-10-27 00:00:00
    g@x.org,opt_out,news,2024-10-27 00:00:00
    f@x.org,sign_up,news,2024-10-27 23:30
    g@x.org,sign_up,news,2024-10-28 00:01
    """

  with_team(topics: ["news"], (mia, rex) => {
    _ = import_rows(mia, rex, rows, in_berlin)
    expect audience(mia, "news") == "e@x.org g@x.org"
  })
}

// What's refused

test "a list with placeholder dates is refused" {
  rows = """
    a@x.org,opt_out,news,1970-01-01
    b@x.org,opt_out,news,0000
    c@x.org,opt_out,news,1899-12-30
    d@x.org,opt_out,news,1970-12-31T23:00:00-05:00
    e@x.org,opt_out,news,1971
    f@x.org,opt_out,news,
    g@x.org,sign_up,news,1970-06
    """

  with_team((mia, _) => {
    expect problem_lines(upload(mia, rows)) == [2, 3, 4, 5, 8]
    expect mia.get("/batches").int_at("batches.size") == 0
  })
}

test "a list with bad times is refused" {
  times: [Str] = [
    "2024-02-30 10:00",
    "2024-03-05 24:00",
    "2024-03-05 23:59:60",
    "2024-03-05 10",
    "2024-03-05 9:00",
    "2024-03-05 10:00.5",
    "2024-03-05 10:00 PM",
    "05/03/2024 10:00",
    "1970-01-01 00:00:00",
    "2999-01-01 00:00",
  ]

  rows = times.map(when => "a@x.org,opt_out,news,{when}").join("\n")
  with_team((mia, _) => {
    expect problem_lines(upload(mia, rows, in_utc)) == [2, 3, 4, 5, 6, 7, 8, 9, 10, 11]
    expect mia.get("/batches").int_at("batches.size") == 0
  })
}
