// Adding and listing topics.
import server/scenarios
import ../main { with_server }
import ./steps { add_topic, admin, restart }

with scenarios

test "topics form a tree, which survives a crash" {
  with_server(() => {
    ada = admin()
    expect add_topic(ada, "news.sport").text_at("error") == "no_parent"
    expect add_topic(ada, "news").status() == 201
    expect add_topic(ada, "news.sport").status() == 201
    for topic in ["all", "news"] { expect add_topic(ada, topic).text_at("error") == "exists" }
    expect add_topic(ada, "News").status() == 400

    restart()
    expect ada.get("/topics").json_at("topics") == `["all","news","news.sport"]`
  })
}
