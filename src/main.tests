// These tests run the real server on a simulated network, disk and clock.
import server/scenarios { Reply, TestClient, anonymous, as_user, kill, start }

fn with_server(scene: fn()) {
  scenarios.run(main, settings: ["ADMIN_NAME=ada", "ADMIN_PASSWORD=ada long password"], scene)
}

fn enter(path: Str, name: Str) -> TestClient {
  form = "name={name}&password={name}+long+password"
  as_user(name).with_login(anonymous().post(path, form, :form))
}

fn admin() -> TestClient { enter("/login", "ada") }

fn set_role(client: TestClient, name: Str, role: Str) -> Reply {
  client.put("/people/{name}/role", "\{\"role\":\"{role}\"}")
}

fn hire(name: Str, role: Str) -> TestClient {
  person = enter("/join", name)
  expect set_role(admin(), name, role).status() == 204
  person
}

fn add_topic(client: TestClient, topic: Str) -> Reply {
  client.post("/topics", "\{\"topic\":\"{topic}\"}")
}

test "topics form a tree, which survives a crash" with scenarios {
  with_server(() => {
    ada = admin()
    expect add_topic(ada, "news.sport").text_at("error") == "no_parent"
    expect add_topic(ada, "news").status() == 201
    expect add_topic(ada, "news.sport").status() == 201
    for topic in ["all", "news"] { expect add_topic(ada, topic).text_at("error") == "exists" }
    expect add_topic(ada, "News").status() == 400

    kill()
    start([])
    expect ada.get("/topics").json_at("topics") == `["all","news","news.sport"]`
  })
}

test "a person can do only what their role allows, from their next request on" with scenarios {
  with_server(() => {
    (ada, sam) = (admin(), enter("/join", "sam"))
    expect anonymous().get("/topics").status() == 401
    expect sam.get("/topics").status() == 403

    expect set_role(ada, "sam", "marketer").status() == 204
    expect sam.get("/topics").status() == 200 and add_topic(sam, "news").status() == 403

    expect set_role(ada, "sam", "reviewer").status() == 204
    expect add_topic(sam, "news").status() == 201

    expect set_role(ada, "sam", "no_role").status() == 204
    expect sam.get("/topics").status() == 403
  })
}

test "only an admin gives roles, and can't lose their own" with scenarios {
  with_server(() => {
    (rex, _) = (hire("rex", "reviewer"), enter("/join", "sam"))
    expect set_role(rex, "sam", "marketer").status() == 403
    expect set_role(admin(), "sam", "admin").status() == 400
    expect set_role(admin(), "ada", "no_role").status() == 403
    expect set_role(admin(), "nobody", "marketer").status() == 404
  })
}
