// Proves that neither the order of imports nor a replaced batch's sign-ups matter, starting from
// the uploaded rows. The server never runs any of this.
part of history

// The changes that the routes make to batches and their rows.
pub type Step = upload(Text, Batch, List<lists.Row>) | decide(Text, Stage, Signature)

// Two new servers may upload, accept and turn down batches in any order. If the batches that they
// accepted have the same rows between them, however those were split up or repeated, then they have
// the same audiences. A replaced batch's sign-ups are left out of that comparison, so a server that
// made corrections has the audiences of one that was never given those.
pub fn order_of_imports_is_ignored(
  one: [Step],
  other: [Step],
  address: Str,
  topic: Str,
) -> ProofOnly<Bool> {
  claim result

  (first, second) = (replay(one), replay(other))
  spec have_same_rows =
    has_all_rows_of(first, one, second, other) and has_all_rows_of(second, other, first, one)
  prove if have_same_rows {
    consent.says_all_of(counted(first, address), counted(second, address))
  } by {
    carries_over(first, one, second, other, address)
  }

  prove if have_same_rows {
    consent.says_all_of(counted(second, address), counted(first, address))
  } by {
    carries_over(second, other, first, one, address)
  }

  proof_only(
    if have_same_rows {
      is_reachable(first, address, topic) == is_reachable(second, address, topic)
    }
  )
}

// Each uploaded row that `part` kept is also one that `whole` kept, in any batch and on any line.
spec fn has_all_rows_of(
  whole: State,
  whole_steps: [Step],
  part: State,
  part_steps: [Step],
) -> Bool {
  every row in kept_rows(part, part_steps) {
    any same in kept_rows(whole, whole_steps) {
      (row.address, row.action, row.topic, row.when)
        == (same.address, same.action, same.topic, same.when)
    }
  }
}

// The rows of the uploads that were accepted, as if the replaced ones had never held a sign-up.
spec fn kept_rows(state: State, steps: [Step]) -> [lists.Row] {
  opaque

  claim every step in steps {
    if step is :upload(id, _, rows) {
      every row in rows {
        if is_kept(state, id, row) { result.has(row) }
      }
    }
  }

  claim every row in result {
    any step in steps {
      step is :upload(id, _, rows) and is_kept(state, id, row) and rows.has(row)
    }
  }

  steps.flat_map(step => match step {
    :upload(id, _, rows) => rows.filter(row => is_kept(state, id, row))
    else => []
  })
}

spec fn is_kept(state: State, id: Str, row: lists.Row) -> Bool {
  state.stage_of(id) == some(:accepted)
    or (state.stage_of(id) == some(:replaced) and row.action is not :sign_up)
}

fn replay(steps: [Step]) -> State {
  claim has_just_uploads(result, steps)

  var state = State()
  for done, step in steps {
    invariant has_just_uploads(state, steps[..done])

    match step {
      :upload(id, batch, rows) => state.add_batch(id, batch, rows)
      // `State.rules` refuses any other decision.
      :decide(id, stage, by) => if state.batches.get(id)?.stage == some(:pending)
          and stage is :accepted | :rejected | :withdrawn {
        state.decide(id, stage, by)
      }
    }
  }

  state
}

// Every stored row was uploaded, and a batch that wasn't turned down still has all of its rows.
spec fn has_just_uploads(state: State, steps: [Step]) -> Bool {
  every id: Text {
    every address: Text {
      every statement: Statement {
        if state.stage_of(id) is not some(:rejected | :withdrawn) {
          state.has_stored(id, address, statement) == was_uploaded(steps, id, address, statement)
        }
      }
    }
  }
}

spec fn was_uploaded(steps: [Step], id: Str, address: Str, statement: Statement) -> Bool {
  any step in steps {
    step is :upload(its_id, _, rows) and its_id == id and is_listed(rows, id, address, statement)
  }
}

proof fn carries_over(
  whole: State,
  whole_steps: [Step],
  part: State,
  part_steps: [Step],
  address: Str,
) {
  require has_just_uploads(whole, whole_steps), has_just_uploads(part, part_steps)
  require has_all_rows_of(whole, whole_steps, part, part_steps)

  claim consent.says_all_of(counted(whole, address), counted(part, address))

  // A statement in `part` comes from an uploaded row,
  history_is_the_kept_rows(part, part_steps, address)

  // and the same row gives one in `whole`.
  history_is_the_kept_rows(whole, whole_steps, address)
}

proof fn history_is_the_kept_rows(state: State, steps: [Step], address: Str) {
  require has_just_uploads(state, steps)

  claim every statement in counted(state, address) {
    any row in kept_rows(state, steps) { row.address == address and says(statement, row) }
  }

  claim every row in kept_rows(state, steps) {
    if row.address == address {
      any statement in counted(state, address) { says(statement, row) }
    }
  }

  prove every step in steps {
    if step is :upload(id, _, rows) {
      every row in rows {
        if row.address == address and is_kept(state, id, row) {
          counted(state, address).has(record_of(id, row))
        }
      }
    }
  }
}

spec fn says(statement: Statement, row: lists.Row) -> Bool {
  statement.action == row.action and statement.topic == row.topic and statement.when == row.when
}

spec fn record_of(id: Str, row: lists.Row) -> Statement {
  Statement { action: row.action, topic: row.topic, when: row.when, batch: id, line: row.line }
}
