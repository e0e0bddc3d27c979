// Adding and listing topics.
import server/scenarios
import ../main { with_server }
import ./steps { add_topic, admin, audience, import_rows, restart, with_team }

with scenarios

test "topics form a tree, which survives a crash" {
  with_server(() => {
    ada = admin()
    expect add_topic(ada, "news.sport").text_at("error") == "no_parent"
    expect add_topic(ada, "news").status() == 201
    expect add_topic(ada, "news.sport").status() == 201
    for topic in ["all", "news"] { expect add_topic(ada, topic).text_at("error") == "exists" }
    expect add_topic(ada, "News").status() == 400

    restart()
    expect ada.get("/topics").json_at("topics") == `["all","news","news.sport"]`
  })
}

test "a new topic has the sign-ups above it, and a download is named for its topic or batch" {
  with_team(topics: ["news"], (mia, rex) => {
    id = import_rows(mia, rex, "a@x.org,sign_up,news,2024-03\nb@x.org,sign_up,all,")
    expect add_topic(rex, "news.arts").status() == 201
    expect audience(mia, "news.arts") == "a@x.org b@x.org"

    for (path, name) in [("audiences/news.arts", "news.arts-3"), ("batches/{id}", id[..])] {
      expect mia.get("/{path}/csv").header("content-disposition").contains("\"{name}.csv\"")
    }
  })
}
