// What clients are sent. These aren't the stored types, so that a new field isn't sent by accident.
import csv
import json { Json }
import server/http { Response }
import ./batches { Batch, Stage }
import ./consent { Action, Statement, Status, Verdict }
import ./lists
import ./state { State }

pub data BatchReply is Json {
  id: Text,
  source: Text,
  zone: Text,
  sign_ups: Int,
  opt_outs: Int,
  status: Stage,
  uploaded_by: Text,
  uploaded_at: Moment,
  decided_by: Text?,
  decided_at: Moment?,
  replaces: Text?,
  reason: Text?,
  replaced_by: Text?,
}

pub fn batch(id: Str, stored: Batch) -> BatchReply {
  BatchReply {
    id,
    source: stored.source,
    zone: stored.zone,
    sign_ups: stored.sign_ups,
    opt_outs: stored.opt_outs,
    status: stored.stage,
    uploaded_by: stored.uploaded.name,
    uploaded_at: stored.uploaded.at,
    decided_by: stored.decided?.name,
    decided_at: stored.decided?.at,
    replaces: stored.correction?.replaces,
    reason: stored.correction?.reason,
    replaced_by: stored.replaced_by,
  }
}

// A row as it was uploaded, and where it came from.
pub data Evidence is Json {
  action: Action,
  topic: Text,
  when: Text,
  zone: Text,
  source: Text,
  batch: Text,
  line: Int,
  uploaded_by: Text,
  accepted_by: Text?,
  accepted_at: Moment?,
  taken_back_by: Text? = none,
}

pub fn evidence(state: State, statement: Statement) -> Evidence {
  origin = state.batches.get(statement.batch) else panic("batches are never removed")
  Evidence {
    action: statement.action,
    topic: statement.topic,
    when: statement.when.written,
    zone: origin.zone,
    source: origin.source,
    batch: statement.batch,
    line: statement.line,
    uploaded_by: origin.uploaded.name,
    accepted_by: origin.decided?.name,
    accepted_at: origin.decided?.at,
    taken_back_by: if statement.action is :sign_up { origin.replaced_by } else { none },
  }
}

pub data Explanation is Json {
  status: Status,
  reason: Text,
  sign_up: Evidence?,
  opt_out: Evidence?,
}

pub fn explanation(state: State, verdict: Verdict) -> Explanation {
  Explanation {
    status: verdict.status,
    reason: reason(verdict),
    sign_up: verdict.sign_up.map(statement => evidence(state, statement)),
    opt_out: verdict.opt_out.map(statement => evidence(state, statement)),
  }
}

fn reason(verdict: Verdict) -> Text {
  match (verdict.sign_up, verdict.opt_out) {
    (none, none) => "No sign-up covers this topic."
    (some(joined), none) =>
      "They signed up for {in_words(joined)}, and no opt-out covers this topic."
    (none, some(left)) => "They left {in_words(left)}, and no sign-up covers this topic."
    (some(joined), some(left)) => {
      order = if verdict.status is :reachable { "is" } else { "isn't" }
      "They left {in_words(left)}, and their sign-up for {in_words(joined)} {order} certainly later."
    }
  }
}

fn in_words(statement: Statement) -> Text {
  when = if statement.when.written == "" { "no date" } else { statement.when.written[..] }
  "{statement.topic} ({when})"
}

// The writer puts a ' before a cell that a spreadsheet could run, and '+ann@x.org is someone else's
// address. In angle brackets it's the same mailbox, and needs no mark.
pub fn address_cell(address: Str) -> Text {
  // The writer's rules are many, so this asks it.
  var trial = csv.Writer.for_people(',')
  trial.write_cell(address)
  if trial.take_text().contains("'{address}") { "<{address}>" } else { address }
}

// Other refusals are failures, which `http.coded_errors` turns into replies. These two say more
// than a failure can, so they're built here, with the same `error` and `message`. As with a
// failure, nothing is saved, and the request's idempotency key isn't used up.
data BadList is Json { error: Text, message: Text, problems: List<lists.Problem> }
data ZoneNeeded is Json { error: Text, message: Text }

// A failure has no place for the problems' lines.
pub fn bad_list(take problems: List<lists.Problem>) -> Response {
  message = "Nothing was saved. Mend these lines, and upload the list again."
  http.json(422, json.encode(BadList { error: "bad_list", message, problems }))
}

// A failure's message is logged, so it can't hold text that a client sent, such as a zone's name.
pub fn zone_needed(zone: Str) -> Response {
  message = "The batch to correct was read in {zone}, so name that zone or another."
  http.json(409, json.encode(ZoneNeeded { error: "zone_needed", message }))
}
