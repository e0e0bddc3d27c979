// A check of the built server, for what a simulation can't show: real sockets and files, and the
// largest batches under the most topics.
//
// It runs in an empty folder, with the program's path in PROGRAM, a free port in PORT, and its
// address in URL.
import exec
import json { Json }
import settings
import unix
import web

data Login is Json { name: Text, password: Text }
data Session is Json { token: Text }
data NewTopic is Json { topic: Text }
data Batch is Json { id: Text }
data Total is Json { become_reachable: Int }
data Preview is Json { revision: Int, topics: List<Total> }
data Approval is Json { revision: Int }

const max_rows = 20_000
const max_topics = 1_000
const batch_count = 20
const password = "a long password"

// Starts the server, and waits until it says that it's ready.
fn start() -> exec.Child {
  program = settings.program("PROGRAM") else panic("PROGRAM isn't set")
  options = exec.Start {
    output: :pipe,
    error: :inherit,
    overrides: exec.any_environment(),
    env: [
      exec.Variable { name: "ADMIN_NAME", value: "ada" },
      exec.Variable { name: "ADMIN_PASSWORD", value: password },
    ],
  }

  :started(server) = exec.start(program, options) else panic("the server didn't start")
  if Exec.stream(server, :output)?.next() is none { panic("the server didn't start") }
  server
}

// Signs up or logs in, and returns a client for that person.
fn enter(path: Url, name: Str) -> web.Client {
  url = settings.url("URL") else panic("URL isn't set")
  var api = web.Client { site: web.site(url) }
  token = api.post_json<Session>(path, json.encode(Login { name, password })).token
  api.auth = web.bearer_from_secret(copy token, url)
  api
}

fn add_topic(reviewer: web.Client, topic: Str) {
  _ = reviewer.post_json<NewTopic>("/topics", json.encode(NewTopic { topic }))
}

// Uploads a batch of the largest size, and has it previewed and accepted. Returns the preview.
fn import_batch(marketer: web.Client, reviewer: web.Client, row: fn(Int) -> Text) -> Preview {
  file = "address,action,topic,when\n" + List.filled_by(max_rows, row).join("\n")
  id = json.decode<Batch>(marketer.post("/batches?source=shop", :bytes("text/csv", file)).body).id
  preview = reviewer.get_json<Preview>("/batches/{id}/preview")
  approval = json.encode(Approval { revision: preview.revision })
  _ = reviewer.post_json<Batch>("/batches/{id}/accept", approval)
  preview
}

fn audience_size(client: web.Client, topic: Str) -> Int {
  file = client.request("/audiences/{topic}/csv", web.Request { max_body: 1 << 28 }).body
  file.count(byte => byte == '\n') - 1
}

fn main() {
  var server = start()
  (ada, mia) = (enter("/login", "ada"), enter("/join", "mia"))
  _ = ada.request("/people/mia/role", web.Request {
    method: "PUT",
    body: :json(`{"role":"marketer"}`),
  })

  add_topic(ada, "news")
  for i in 1..max_topics { add_topic(ada, "news.{i}") }
  full = ada.send("/topics", web.Request { method: "POST", body: :json(`{"topic":"shop"}`) })
  if full.status() != some(409) { panic("there's no limit on topics") }

  for batch in 0..batch_count {
    preview = import_batch(mia, ada, i => "p{batch}-{i}@example.org,sign_up,news,2024-03")
    if preview.topics.size != max_topics
        or preview.topics.any(it => it.become_reachable != max_rows) {
      panic("the preview is wrong")
    }
  }

  _ = import_batch(mia, ada, i => "p0-{i}@example.org,opt_out,news.1,")

  // It's all really on the disk.
  _ = exec.stop(server, :kill, 0s)
  server = start()
  if audience_size(mia, "news.1") != (batch_count - 1) * max_rows { panic("the audience is wrong") }

  // This download looks at every address, and has nothing to send on the way.
  if audience_size(mia, "all") != 0 { panic("nobody signed up for everything") }

  // On Windows, :term is a kill.
  stopped = exec.stop(server, :term, 10s)
  if stopped is not :exited(0) and Process.system() is not :windows {
    panic("the server didn't stop cleanly")
  }
}
