// Who is signed in, what their role allows, and how roles are given and taken away.
import tasks
import server/scenarios { TestClient, anonymous, start }
import ../access
import ../main { with_server }
import ./steps { add_topic, admin, enter, hire, restart, set_role, with_team }

with scenarios

// Sessions

test "logging out ends just that session, for good, and the health check needs none" {
  with_team(topics: ["news"], (_, _) => {
    (ended, kept) = (enter("/login", "mia"), enter("/login", "mia"))
    expect ended.post("/logout", "").status() == 204
    expect ended.get("/topics").status() == 401 and kept.get("/topics").status() == 200

    restart()
    expect ended.get("/topics").status() == 401 and kept.get("/topics").status() == 200
    expect anonymous().get("/healthz").status() == 200
  })
}

// Roles

test "a person can do only what their role allows, from their next request on" {
  with_server(() => {
    (ada, sam) = (admin(), enter("/join", "sam"))
    expect anonymous().get("/topics").status() == 401
    expect sam.get("/topics").status() == 403

    expect set_role(ada, "sam", "marketer").status() == 204
    expect sam.get("/topics").status() == 200 and add_topic(sam, "news").status() == 403

    expect set_role(ada, "sam", "reviewer").status() == 204
    expect add_topic(sam, "news").status() == 201

    expect set_role(ada, "sam", "no_role").status() == 204
    expect sam.get("/topics").status() == 403
  })
}

test "only an admin gives roles, and can't lose their own" {
  with_server(() => {
    (rex, _) = (hire("rex", "reviewer"), enter("/join", "sam"))
    expect set_role(rex, "sam", "marketer").status() == 403
    expect set_role(admin(), "sam", "admin").status() == 400
    expect set_role(admin(), "ada", "no_role").status() == 403
    expect set_role(admin(), "nobody", "marketer").status() == 404
  })
}

// Admins

fn restart_as(name: Str) -> TestClient {
  start(["ADMIN_NAME={name}", "ADMIN_PASSWORD={name} long password"])
  enter("/login", name)
}

// Finds someone's role by what they can do, and changes nothing.
fn role_of(client: TestClient) -> Text {
  if set_role(client, "nobody", "no_role").status() == 404 { return "admin" }
  if add_topic(client, "all").text_at("error") == "exists" { return "reviewer" }
  if client.get("/topics").status() == 200 { "marketer" } else { "no_role" }
}

test "a second admin takes away the first one's role, for good" {
  with_server(() => {
    (ada, eve) = (admin(), restart_as("eve"))
    expect set_role(eve, "ada", "no_role").status() == 204
    expect ada.get("/audiences/all").status() == 403

    for former in [ada, admin(), restart_as("ada")] {
      expect former.get("/audiences/all").status() == 403
      expect set_role(former, "eve", "no_role").status() == 403
    }

    refusal = set_role(eve, "eve", "no_role")
    expect refusal.status() == 403 and refusal.text_at("error") == "outranked"
  })
}

test "an admin gives any role to anyone else, and nobody else gives one" {
  (had, given) = (each("no_role", "marketer", "reviewer", "admin"), each(access.Role.all).name)
  with_server(() => {
    (ada, eve) = (admin(), if had == "admin" { restart_as("eve") } else { hire("eve", had) })
    for own in ["eve", "EVE"] { expect set_role(eve, own, given).status() == 403 }
    expect role_of(eve) == had

    expect set_role(ada, "eve", given).status() == 204 and role_of(eve) == given
    expect set_role(eve, "ada", given).status() == 403 and role_of(ada) == "admin"
  })
}

test "an admin who is named by an email address can be replaced too" {
  with_server(() => {
    eve = restart_as("eve@x.org")
    expect set_role(admin(), "eve@x.org", "no_role").status() == 204 and role_of(eve) == "no_role"
  })
}

test "when two admins demote each other at once, one of them does" {
  with_server(() => {
    (admins, others) = ([admin(), restart_as("eve")], ["eve", "ada"])
    statuses = simulate(
      only: [],
      () => tasks.map_index(2, i => set_role(admins[i], others[i], "reviewer").status()),
    )
    expect statuses.sorted() == [204, 403]
    for i, status in statuses {
      expect role_of(admins[i]) == if status == 204 { "admin" } else { "reviewer" }
    }
  })
}

test "whatever fails as two admins demote each other, an admin is left" {
  with_server(() => {
    (admins, others) = ([admin(), restart_as("eve")], ["eve", "ada"])
    replies = simulate(() => tasks.map_index(2, i => set_role(admins[i], others[i], "no_role")))
    roles = admins.map(it => role_of(it))
    expect roles.has("admin")
    for i, reply in replies {
      if reply.end is :status(204) { expect roles[1 - i] == "no_role" }
    }
  })
}
