// Deciding what becomes of a batch.
import error
import server/http { Request, Response }
import server/saved_state { Tx }
import server/verbs { Verbs }
import ./access { Marketer, Reviewer }
import ./batches { Stage }
import ./replies
import ./state { database, signature, State }

pub fn add_routes(edit router: http.Router<Text>) {
  router.write("POST /batches/:id/accept", accept)

  // These remove each of the batch's entries.
  router.with(http.Options { cpu: 5s }, group => {
    group.write("POST /batches/:id/reject", reject)
    group.write("POST /batches/:id/withdraw", withdraw)
  })
}

fn accept(reviewer: Reviewer, request: Request, id: Str) -> Response {
  database.write(request, reviewer.caller, (state, tx) => decide(edit state, tx, id, :accepted))
}

fn reject(reviewer: Reviewer, request: Request, id: Str) -> Response {
  database.write(request, reviewer.caller, (state, tx) => decide(edit state, tx, id, :rejected))
}

fn withdraw(marketer: Marketer, request: Request, id: Str) -> Response {
  database.write(request, marketer.caller, (state, tx) => decide(edit state, tx, id, :withdrawn))
}

fn decide(edit state: State, tx: Tx, id: Str, stage: Stage) -> Response {
  if not access.may_decide(tx.user_id, tx.role, state.pending_batch(id), stage) {
    fail error.forbidden("Its uploader may withdraw a batch, and someone else has to review it.")
  }

  state.decide(id, stage, signature(tx))
  http.json_of(200, replies.batch(id, error.found(state.batches.get(id))))
}
