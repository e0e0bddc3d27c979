// Uploading batches, and looking them up.
import csv
import error
import format
import json { Json }
import tzdata
import zone { Zone }
import server/http { Created, Reply, Request, Response }
import server/saved_state { Tx }
import server/sheets
import server/verbs { Verbs }
import ./access { Marketer }
import ./batches { Batch, Correction, Reason, Signature, Source, Stage }
import ./cursors { RowPaging }
import ./lists
import ./replies { BatchReply }
import ./state { database, signature, State }

const max_pending_per_person = 100

pub fn add_routes(edit router: http.Router<Text>) {
  router.read("GET /batches", list)
  router.read("GET /batches/:id", show)
  router.with(http.Options { cpu: 5s }, group => group.read("GET /batches/:id/csv", download))
  router.with(http.Options { max_body: 16 << 20, cpu: 5s }, group => {
    group.write("POST /batches", upload)
  })
}

type BatchId = Text where not it.is_empty(), "must be a batch's id"

data Upload {
  source: Source,
  zone: Text? = none,
  replaces: BatchId? = none,
  reason: Reason? = none,
}

Upload is http.Query { null_is_none = false }  // So an empty `zone=` or `replaces=` is refused.

fn Upload.correction(self) -> Correction? {
  if @replaces is none and @reason is none { return none }
  Correction {
    replaces: error.check_field("replaces", @replaces, "must be given with reason"),
    reason: error.check_field("reason", @reason, "must be given with replaces"),
  }
}

fn Upload.load_zone(self) -> Zone? {
  error.check_field("zone", tzdata.load(try @zone), "must be a name such as Europe/Berlin")
}

// Returns what the list is checked against. Topics are never removed, so these are all still there
// when the batch is saved.
fn Upload.context(self) -> lists.Context {
  lists.Context {
    zone: @load_zone(),
    topics: Set.of(database.state().topic_names()),
    now: Clock.now(),
    needs_a_row: @replaces is none,
  }
}

fn Upload.batch(self, rows: [lists.Row], correction: Correction?, by: Signature) -> Batch {
  Batch {
    source: @source,
    zone: @zone else batches.no_zone,
    sign_ups: rows.count(row => row.action is :sign_up),
    opt_outs: rows.count(row => row.action is :opt_out),
    uploaded: by,
    correction,
  }
}

fn check_may_upload(state: State, tx: Tx, correction: Correction?) {
  access.check_role(tx.role, access.marketer)
  if correction is some(it) { state.check_replaceable(it.replaces) }
  if state.pending_count(tx.user_id) >= max_pending_per_person {
    fail error.conflict("Too many of your batches are waiting for review.", code: "too_many")
  }
}

fn upload(marketer: Marketer, request: Request, given: Upload, file: http.Body) -> Response {
  // What's stored is all that was read from the file.
  claim before State.add_batch(_, _, _, stored) {
    any lists.parse(read_from, _) returned parsed { read_from == file.bytes and parsed == stored }
  }

  correction = given.correction()
  context = given.context()
  rows = lists.parse(file.bytes, context) catch e { return replies.bad_list(e.problems) }

  database.write(request, marketer.caller, (state, tx) => {
    check_may_upload(state, tx, correction)
    batch = given.batch(rows, correction, signature(tx))
    if state.forgotten_zone(batch) is some(name) { return replies.zone_needed(name) }

    id = tx.new_id()
    state.add_batch(id, batch, rows)
    Created(replies.batch(id, batch)).respond()
  })
}

// The paging is part of this record, so that a query's faults are looked for in one pass.
data Wanted is http.Query { status: Stage? = none, paging: format.Flat<RowPaging> }
data BatchList is Json { batches: List<BatchReply>, next: Text? }

fn list(_: Marketer, request: Request, wanted: Wanted) -> BatchList {
  database.read(request, state => {
    page = cursors.page(state.batches.all().reversed(), wanted.paging.value, (id, batch) => {
      if wanted.status is some(stage) and batch.stage != stage { return none }
      some(replies.batch(id, batch))
    })

    BatchList { batches: page.items, next: page.next }
  })
}

fn show(_: Marketer, request: Request, id: Str) -> BatchReply {
  database.read(request, state => replies.batch(id, error.found(state.batches.get(id))))
}

// A batch is small enough to read at once, so a download can't lose rows to a rejection.
fn download(_: Marketer, request: Request, id: Str) -> Response {
  database.read(request, state => {
    stage = error.found(state.batches.get(id)).stage
    if stage is :rejected | :withdrawn {
      fail error.conflict("That batch was {stage}, so its rows are gone.", code: "rows_deleted")
    }

    var sheet = csv.Writer.for_people(',')
    sheet.write_row(["address", "action", "topic", "when", "line"])
    for (address, row) in state.rows_of(id) {
      sheet.write_row([
        replies.address_cell(address),
        row.action.name,
        row.topic,
        row.when.written,
        "{row.line}",
      ])
    }

    http.bytes(200, sheets.content_type, sheet.take_text().into_bytes()).as_attachment("{id}.csv")
  })
}
