// These tests run the real server on a simulated network, disk and clock.
import server/scenarios { Reply, TestClient, anonymous, as_user, kill, start }

fn with_server(scene: fn()) {
  scenarios.run(main, settings: ["ADMIN_NAME=ada", "ADMIN_PASSWORD=ada long password"], scene)
}

fn enter(path: Str, name: Str) -> TestClient {
  form = "name={name}&password={name}+long+password"
  as_user(name).with_login(anonymous().post(path, form, :form))
}

fn admin() -> TestClient { enter("/login", "ada") }

fn add_topic(client: TestClient, topic: Str) -> Reply {
  client.post("/topics", "\{\"topic\":\"{topic}\"}")
}

test "topics form a tree, which survives a crash" with scenarios {
  with_server(() => {
    ada = admin()
    expect add_topic(ada, "news.sport").text_at("error") == "no_parent"
    expect add_topic(ada, "news").status() == 201
    expect add_topic(ada, "news.sport").status() == 201
    for topic in ["all", "news"] { expect add_topic(ada, topic).text_at("error") == "exists" }
    expect add_topic(ada, "News").status() == 400

    kill()
    start([])
    expect ada.get("/topics").json_at("topics") == `["all","news","news.sport"]`
  })
}
