// Starts and calls the built server, for the scripts in this folder.
//
// Each runs in an empty folder, with the program's path in PROGRAM, a free port in PORT, and its
// address in URL.
import exec
import json { Json }
import settings
import web

data Login is Json { name: Text, password: Text }
data Session is Json { token: Text }
data NewTopic is Json { topic: Text }
data Batch is Json { id: Text }
pub data Total is Json { become_reachable: Int, become_unreachable: Int }
pub data Preview is Json { revision: Int, topics: List<Total> }
data Approval is Json { revision: Int }

pub const max_rows = 20_000
pub const max_topics = 1_000
const password = "a long password"

// Starts the server, and waits until it says that it's ready.
pub fn start() -> exec.Child {
  program = settings.program("PROGRAM") else panic("PROGRAM isn't set")
  options = exec.Start {
    output: :pipe,
    error: :inherit,
    overrides: exec.any_environment(),
    env: [
      exec.Variable { name: "ADMIN_NAME", value: "ada" },
      exec.Variable { name: "ADMIN_PASSWORD", value: password },
    ],
  }

  :started(server) = exec.start(program, options) else panic("the server didn't start")
  if Exec.stream(server, :output)?.next() is none { panic("the server didn't start") }
  server
}

// Signs up or logs in, and returns a client for that person.
fn enter(path: Url, name: Str) -> web.Client {
  url = settings.url("URL") else panic("URL isn't set")
  var api = web.Client { site: web.site(url) }
  token = api.post_json<Session>(path, json.encode(Login { name, password })).token
  api.auth = web.bearer_from_secret(copy token, url)
  api
}

// Returns clients for a new marketer and for the admin.
pub fn team() -> (web.Client, web.Client) {
  (ada, mia) = (enter("/login", "ada"), enter("/join", "mia"))
  _ = ada.request("/people/mia/role", web.Request {
    method: "PUT",
    body: :json(`{"role":"marketer"}`),
  })

  (mia, ada)
}

pub fn add_topic(reviewer: web.Client, topic: Str) {
  _ = reviewer.post_json<NewTopic>("/topics", json.encode(NewTopic { topic }))
}

// Uploads a batch of the largest size, and returns its id.
pub fn upload(marketer: web.Client, row: fn(Int) -> Text, replaces: Str? = none) -> Text {
  file = "address,action,topic,when\n" + List.filled_by(max_rows, row).join("\n")
  path: Url = match replaces {
    none => "/batches?source=shop"
    some(id) => "/batches?source=shop&replaces={id}&reason=slip"
  }

  json.decode<Batch>(marketer.post(path, :bytes("text/csv", file)).body).id
}

// Uploads such a batch, and has it previewed and accepted. Returns the preview.
pub fn import_batch(marketer: web.Client, reviewer: web.Client, row: fn(Int) -> Text) -> Preview {
  review(reviewer, upload(marketer, row))
}

// Previews a batch and accepts it. Returns the preview.
pub fn review(reviewer: web.Client, id: Str) -> Preview {
  preview = reviewer.get_json<Preview>("/batches/{id}/preview")
  approval = json.encode(Approval { revision: preview.revision })
  _ = reviewer.post_json<Batch>("/batches/{id}/accept", approval)
  preview
}

pub fn audience_size(client: web.Client, topic: Str) -> Int {
  file = client.request("/audiences/{topic}/csv", web.Request { max_body: 1 << 28 }).body
  file.count(byte => byte == '\n') - 1
}
