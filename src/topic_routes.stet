// Adding and listing topics.
import error
import json { Json }
import server/http { Created, Reply, Request, Response }
import server/verbs { Verbs }
import ./access { Marketer, Reviewer }
import ./state { database, signature }
import ./topics { Topic }

const max_topics = 1_000

pub fn add_routes(edit router: http.Router<Text>) {
  router.read("GET /topics", list)
  router.write("POST /topics", add)
}

data TopicList is Json { topics: List<Text> }

fn list(_: Marketer, request: Request) -> TopicList {
  database.read(request, state => TopicList { topics: state.topic_names() })
}

data NewTopic is Json { topic: Topic }

// This takes a reviewer, because everyone who signed up for a broader topic can then be contacted
// about the new one.
fn add(reviewer: Reviewer, request: Request, new: NewTopic) -> Response {
  database.write(request, reviewer.caller, (state, tx) => {
    access.check_role(tx.role, access.reviewer)
    if state.has_topic(new.topic) { fail error.conflict("That topic exists.", code: "exists") }
    if topics.parent(new.topic) is some(parent) and not state.has_topic(parent) {
      fail error.conflict("Add the topic above it first.", code: "no_parent")
    }

    if state.topics.size() >= max_topics {
      fail error.conflict("There can be at most {max_topics} topics.", code: "too_many_topics")
    }

    state.add_topic(new.topic, signature(tx))
    Created(new).respond()
  })
}
