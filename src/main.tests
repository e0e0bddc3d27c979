// These tests run the real server on a simulated network, disk and clock, and find each route by
// themselves. The tests of each subject are in scenes/.
import server/access_test { Customer }
import server/request_search
import server/scenarios { anonymous }
import server/two_worlds
import ./scenes/steps { accept, add_topic, admin, correct, enter, hire, import_rows, upload }

pub fn with_server(scene: fn()) {
  scenarios.run(main, settings: ["ADMIN_NAME=ada", "ADMIN_PASSWORD=ada long password"], scene)
}

// Adds a person in each role, and a batch in each stage. Every team shares the one history.
fn set_up_team(name: Str) -> Customer {
  (mia, rex) = (hire("{name}-mia", "marketer"), hire("{name}-rex", "reviewer"))
  (stranger, ada) = (enter("/join", "{name}-sam"), admin())
  topic = name.lower_ascii()
  expect add_topic(rex, topic).status() == 201

  (rows, query) = ("{name}@x.org,sign_up,{topic},2024", "source={name}&zone=Europe/Berlin")
  _ = import_rows(mia, rex, "{rows}\n{name}-2@x.org,sign_up,{topic},", query)
  mistaken = import_rows(mia, rex, rows, query)
  mended = import_rows(mia, rex, rows, "{query}&replaces={mistaken}&reason={name}")
  for _ in 0..2 { expect correct(mia, mended, "").status() == 201 }
  next = rex.get("/audiences/{topic}?limit=1").text_at("next")
  _ = rex.post("/batches/{upload(mia, rows, query).text_at("id")}/reject", "")
  _ = mia.post("/batches/{upload(mia, rows, query).text_at("id")}/withdraw", "")
  pending = upload(mia, "{name}@x.org,opt_out,all,2025", query).text_at("id")
  for path in ["/batches", "/addresses/{name}@x.org/history"] {
    expect rex.get("{path}?from={rex.get("{path}?limit=1").text_at("next")}").status() == 200
  }

  for path in [
    "batches/{pending}/csv",
    "batches/{pending}/preview/{topic}",
    "audiences/{topic}?from={next}",
    "audiences/{topic}/csv",
    "addresses/{name}@x.org",
    "addresses/{name}@x.org/history",
  ] {
    expect rex.get("/{path}").status() == 200
  }

  Customer {
    people: [rex, mia, stranger],
    staff: [ada],
    staff_only: ["/people/*"],
    refused: [
      (stranger, "/* except /join /login /logout /healthz"),
      (mia, "POST /topics /batches/:id/accept /batches/:id/reject"),
    ],
  }
}

test "each route refuses those whose role doesn't allow it" with scenarios {
  set_time_limit(5m)
  access_test.run(with_server, set_up_team, [:shared("/*")])
}

// This sends thousands of generated requests, and fails if one breaks one of `State.rules`, causes
// a panic or gets a 500.
test "no sequence of requests breaks a rule" (seed: request_search.Seed) with scenarios {
  set_time_limit(120s)
  request_search.run(with_server, seed, set_up_team)
}

// This runs in two worlds, with the batch in only one. Then the outsiders try every route, and the
// test fails if they're sent anything different.
test "someone with no role can't tell that a list was imported" with scenarios {
  two_worlds.run(with_server, worlds => {
    (mia, rex, sam) = (hire("mia", "marketer"), hire("rex", "reviewer"), enter("/join", "sam"))
    _ = worlds.secretly(owner: mia, outsiders: [sam, anonymous()], () => {
      accept(rex, upload(mia, "ann@x.org,sign_up,all,2024").text_at("id"))
    })
  })
}
