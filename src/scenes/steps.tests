// The steps that several of the scenes take. A helper for just one subject is beside its tests.
import csv
import json { Json }
import server/scenarios { Reply, TestClient, anonymous, as_user, kill, start }
import ../main { with_server }

// Servers and people

pub fn restart() {
  kill()
  start([])
}

pub fn enter(path: Str, name: Str) -> TestClient {
  form = "name={name}&password={name}+long+password"
  as_user(name).with_login(anonymous().post(path, form, :form))
}

pub fn admin() -> TestClient { enter("/login", "ada") }

pub fn set_role(client: TestClient, name: Str, role: Str) -> Reply {
  client.put("/people/{name}/role", "\{\"role\":\"{role}\"}")
}

pub fn hire(name: Str, role: Str) -> TestClient {
  person = enter("/join", name)
  expect set_role(admin(), name, role).status() == 204
  person
}

pub fn add_topic(client: TestClient, topic: Str) -> Reply {
  client.post("/topics", "\{\"topic\":\"{topic}\"}")
}

// Runs a scene with a marketer, a reviewer and a few topics.
pub fn with_team(
  topics: [Str] = ["news", "news.sport", "offers"],
  scene: fn(TestClient, TestClient),
) {
  with_server(() => {
    (mia, rex) = (hire("mia", "marketer"), hire("rex", "reviewer"))
    for topic in topics { expect add_topic(rex, topic).status() == 201 }
    scene(mia, rex)
  })
}

// Uploading

pub const in_utc = "source=shop&zone=UTC"
pub const in_berlin = "source=shop&zone=Europe/Berlin"

pub fn upload_file(client: TestClient, file: Str, query: Str = "source=shop") -> Reply {
  client.post("/batches?{query}", file, :text)
}

// Uploads these rows under the usual header.
pub fn upload(client: TestClient, rows: Str, query: Str = "source=shop") -> Reply {
  upload_file(client, "address,action,topic,when\n{rows}", query)
}

// Uploads a correction of the batch `id`, in UTC.
pub fn correct(client: TestClient, id: Str, rows: Str) -> Reply {
  upload(client, rows, "source=fair&zone=UTC&replaces={id}&reason=slip")
}

// Reviewing

pub fn revision(client: TestClient) -> Int { client.get("/audiences/all").int_at("revision") }

// Returns each topic in a preview, with how many would become reachable and unreachable.
pub fn previewed(client: TestClient, id: Str) -> List<Text> {
  json.parse(client.get("/batches/{id}/preview").body).at("topics").items().map(total => {
    (gained, lost) = (total.at("become_reachable").int(), total.at("become_unreachable").int())
    "{total.at("topic").text()} {gained} {lost}"
  })
}

pub fn accept_at(client: TestClient, id: Str, seen: Int) -> Reply {
  client.post("/batches/{id}/accept", "\{\"revision\":{seen}\}")
}

pub fn accept(client: TestClient, id: Str) -> Reply { accept_at(client, id, revision(client)) }

// Uploads these rows and has them accepted. Returns the batch's id.
pub fn import_rows(
  mia: TestClient,
  rex: TestClient,
  rows: Str,
  query: Str = "source=shop",
) -> Text {
  id = upload(mia, rows, query).text_at("id")
  expect accept(rex, id).status() == 200
  id
}

// Reading

// Returns the addresses in a topic's audience, which it reads two at a time.
pub fn audience(client: TestClient, topic: Str) -> Text {
  var addresses = List<Text>(), from = ""
  loop {
    page = client.get("/audiences/{topic}?limit=2&from={from}")
    for i in 0..page.int_at("audience.size") {
      addresses.push(page.text_at("audience.{i}.address"))
    }

    if not page.contains(`"next"`) { return addresses.join(" ") }
    from = page.text_at("next")
  }
}

pub fn batch_ids(client: TestClient, status: Str) -> List<Text> {
  page = client.get("/batches?status={status}")
  List.filled_by(page.int_at("batches.size"), i => page.text_at("batches.{i}.id"))
}

// Returns the rows of a batch's CSV, after its header.
pub fn batch_rows(client: TestClient, id: Str) -> List<Text> {
  rows = csv.rows(client.get("/batches/{id}/csv").body, ',').map(cells => cells.join(","))
  expect rows[0] == "address,action,topic,when,line"
  rows[1..]
}

pub data HistoryRow is Json {
  batch: Text,
  line: Int,
  when: Text,
  accepted_by: Text,
  accepted_at: Text,
  taken_back_by: Text?,
}

pub fn history(client: TestClient, address: Str) -> List<HistoryRow> {
  page = client.get("/addresses/{address.percent_encode()}/history")
  json.decode<List<HistoryRow>>(page.json_at("history"))
}

// Returns a row's batch, and then "counts" or the batch that took it back.
pub fn outcome(row: HistoryRow) -> Text { "{row.batch} {row.taken_back_by else "counts"}" }

// Refusals

// Returns the lines that a list was refused for.
pub fn problem_lines(refusal: Reply) -> List<Int> {
  expect refusal.status() == 422
  List.filled_by(refusal.int_at("problems.size"), i => refusal.int_at("problems.{i}.line"))
}

// Returns whether this is a 400 that names the field.
pub fn is_refused_for(field: Str, reply: Reply) -> Bool {
  reply.status() == 400 and reply.text_at("field") == field
}
