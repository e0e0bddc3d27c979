// Previewing a batch, and deciding what becomes of it.
import error
import json { Json }
import server/http { Request, Response }
import server/saved_state { Tx }
import server/verbs { Verbs }
import ./access { Marketer, Reviewer }
import ./batches { Stage }
import ./cursors { AddressPaging }
import ./previews { Effect, Total }
import ./replies { Explanation }
import ./state { database, signature, State }

pub fn add_routes(edit router: http.Router<Text>) {
  router.read("GET /batches/:id/preview", preview)
  router.read("GET /batches/:id/preview/:topic", preview_topic)
  router.write("POST /batches/:id/accept", accept)

  // These remove each of the batch's entries.
  router.with(http.Options { cpu: 5s }, group => {
    group.write("POST /batches/:id/reject", reject)
    group.write("POST /batches/:id/withdraw", withdraw)
  })
}

data Preview is Json { revision: Int, topics: List<Total> }

fn preview(_: Marketer, request: Request, id: Str) -> Preview {
  database.read(request, state => {
    state.check_acceptable(id)
    Preview { revision: state.revision, topics: previews.totals(state, id) }
  })
}

data ChangeReply is Json { address: Text, effect: Effect, before: Explanation, after: Explanation }
data ChangePage is Json { revision: Int, changes: List<ChangeReply>, next: Text? }

fn preview_topic(
  _: Marketer,
  request: Request,
  id: Str,
  topic: Str,
  paging: AddressPaging,
) -> ChangePage {
  database.read(request, state => {
    state.check_acceptable(id)
    if not state.has_topic(topic) { fail error.not_found() }
    page = previews.page(state, id, topic, cursors.resume(state, paging.from), paging.limit)
    changes = page.changes.map(((address, change)) => ChangeReply {
      address,
      effect: change.effect,
      before: replies.explanation(state, change.before),
      after: replies.explanation(state, change.after),
    })

    next = page.resume_after.map(last => cursors.next(state, last))
    ChangePage { revision: state.revision, changes, next }
  })
}

// The revision is the one in the preview that the reviewer read.
data Approval is Json { revision: Int }

fn accept(reviewer: Reviewer, request: Request, id: Str, approval: Approval) -> Response {
  // It's this batch that's accepted, and only at the revision that the reviewer saw.
  claim before State.decide(state, decided, stage, _) {
    decided == id and stage is :accepted and state.revision == approval.revision
  }

  database.write(request, reviewer.caller, (state, tx) => {
    check_may_decide(state, tx, id, :accepted)
    state.check_acceptable(id)
    state.check_revision(approval.revision)
    decide(edit state, tx, id, :accepted)
  })
}

fn reject(reviewer: Reviewer, request: Request, id: Str) -> Response {
  database.write(request, reviewer.caller, (state, tx) => {
    check_may_decide(state, tx, id, :rejected)
    decide(edit state, tx, id, :rejected)
  })
}

fn withdraw(marketer: Marketer, request: Request, id: Str) -> Response {
  database.write(request, marketer.caller, (state, tx) => {
    check_may_decide(state, tx, id, :withdrawn)
    decide(edit state, tx, id, :withdrawn)
  })
}

fn check_may_decide(state: State, tx: Tx, id: Str, stage: Stage) {
  if not access.may_decide(tx.user_id, tx.role, state.pending_batch(id), stage) {
    fail error.forbidden("Its uploader may withdraw a batch, and someone else has to review it.")
  }
}

fn decide(edit state: State, tx: Tx, id: Str, stage: Stage) -> Response {
  state.decide(id, stage, signature(tx))
  http.json_of(200, replies.batch(id, error.found(state.batches.get(id))))
}
