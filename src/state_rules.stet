// The rules that every change to the stored data has to keep. `rules` lists them, and each then has
// a function below, in the same order. Some repeat a route's own check on purpose, so that one slip
// can't change both.
part of state

pub State is saved_state.Stored {
  keeps_members = true

  // This runs after every change, whichever route made it. If a rule is broken, nothing is saved.
  fn rules(before: State, after: State, edit tx: Tx) {
    // A new table won't compile until it's listed here.
    State { topics: _, batches: _, entries: _, revision: _, respellings: _ } = after

    // Unlike the rules below, this one is checked but not proved.
    tx.guard_rule("only an admin sets a role, and never their own", another_admin_sets_roles(tx))

    kept_topics_stay = tx.keeps_rule(
      "only a reviewer adds a topic, and it then stays",
      topics_stay(before, after, tx),
    )
    proved require kept_topics_stay

    kept_tree =
      tx.keeps_rule("a topic is added beneath one that exists", topics_form_a_tree(before, after))
    proved require kept_tree

    kept_start_pending = tx.keeps_rule(
      "a batch starts out pending, in its uploader's name",
      batches_start_pending(before, after, tx),
    )
    proved require kept_start_pending

    kept_zone = tx.keeps_rule(
      "a new correction with rows names a zone if its batch did",
      corrections_keep_a_zone(before, after),
    )
    proved require kept_zone

    kept_decided_once = tx.keeps_rule(
      "a batch is decided once, may be replaced once if it's accepted, and is otherwise never changed",
      batches_are_decided_once(before, after, tx),
    )
    proved require kept_decided_once

    kept_replaced = tx.keeps_rule(
      "a batch is replaced just when a correction of it is accepted",
      only_corrections_replace(before, after),
    )
    proved require kept_replaced

    kept_second_person = tx.keeps_rule(
      "only a reviewer who didn't upload a batch accepts it",
      a_second_person_accepts(before, after, tx),
    )
    proved require kept_second_person

    kept_turned_down = tx.keeps_rule(
      "only another reviewer rejects a batch, and only its uploader withdraws it",
      batches_are_turned_down_fairly(before, after, tx),
    )
    proved require kept_turned_down

    kept_revision = tx.keeps_rule(
      "the revision goes up when a topic is added or a batch is accepted",
      revision_goes_up(before, after),
    )
    proved require kept_revision

    // So a preview or an export stays true for as long as the revision is the same.
    if not tx.skips_proof {
      proved require if after.revision == before.revision { after.looks_the_same_as(before) }
    }

    // The start-up respelling is let off the three rules that name this, and no others. `respell`
    // has claims in their place, and no route can call it.
    is_respelling = after.respellings != before.respellings

    // To move a row, the respelling has to remove it and add it again.
    kept_rows_fixed = tx.keeps_rule(
      "rows arrive with their batch, never change, and go only if it's turned down",
      is_respelling or rows_are_fixed(before, after),
    )
    proved require kept_rows_fixed

    // The respelling does keep this rule, since it moves rows unchanged and within their batch. But
    // that can't be proved, because a proof can't assume that the saved rows kept it.
    kept_batch_named = tx.keeps_rule(
      "a row names the batch that it came in",
      is_respelling or rows_name_their_batch(before, after),
    )
    proved require kept_batch_named

    // The rows that the respelling moves may be an accepted batch's.
    if not tx.skips_proof {
      proved require is_respelling or after.keeps_the_history_of(before)
    }
  }
}

// So an admin is always left.
fn another_admin_sets_roles(tx: Tx) -> Bool {
  tx.members.new_roles().all(it => tx.role >= access.admin and it.id != tx.user_id)
}

fn topics_stay(before: State, after: State, tx: Tx) -> Bool {
  after.topics.all_changes(before.topics, (_, earlier, _) => {
    earlier is none and tx.role >= access.reviewer
  })
}

fn topics_form_a_tree(before: State, after: State) -> Bool {
  after.topics.all_changes(before.topics, (topic, _, _) => {
    topics.parent(topic) is some(above) and after.has_topic(above)
  })
}

fn batches_start_pending(before: State, after: State, tx: Tx) -> Bool {
  after.batches.all_changes(before.batches, (_, earlier, later) => {
    earlier is not none
      or (later is some(batch)
        and batch.stage is :pending
        and batch.uploaded.member_id == tx.user_id
        and tx.role >= access.marketer)
  })
}

// With no zone, a correction's opt-outs would outlast its batch's, and could never be taken back.
fn corrections_keep_a_zone(before: State, after: State) -> Bool {
  after.batches.all_changes(before.batches, (_, earlier, later) => {
    batch = later else return true
    correction = batch.correction else return true
    earlier is not none
      or (batch.sign_ups == 0 and batch.opt_outs == 0)
      or batch.zone != batches.no_zone
      or before.batches.get(correction.replaces)?.zone == some(batches.no_zone)
  })
}

fn batches_are_decided_once(before: State, after: State, tx: Tx) -> Bool {
  after.batches.all_changes(before.batches, (_, earlier, later) => {
    was = earlier else return true
    batch = later else return false
    if batch.stage is :replaced {
      was.stage is :accepted
        and batch == Batch { ..was, stage: :replaced, replaced_by: batch.replaced_by }
    } else {
      was.stage is :pending
        and batch.decided?.member_id == tx.user_id
        and batch == Batch { ..was, stage: batch.stage, decided: batch.decided }
    }
  })
}

fn only_corrections_replace(before: State, after: State) -> Bool {
  after.batches.all_changes(before.batches, (id, _, later) => {
    batch = later else return true
    if batch.replaced_by is some(correction_id) {
      after.is_accepted(correction_id)
        and not before.is_accepted(correction_id)
        and before.would_replace(correction_id) == some(id)
    } else if batch.stage is :accepted and batch.correction is some(correction) {
      before.is_accepted(correction.replaces)
        and after.batches.get(correction.replaces) is some(replaced)
        and replaced.replaced_by == some(id)
    } else {
      true
    }
  })
}

fn a_second_person_accepts(before: State, after: State, tx: Tx) -> Bool {
  after.batches.all_changes(before.batches, (_, _, later) => {
    batch = later else return true
    batch.stage is not :accepted
      or (tx.role >= access.reviewer and tx.user_id != batch.uploaded.member_id)
  })
}

fn batches_are_turned_down_fairly(before: State, after: State, tx: Tx) -> Bool {
  after.batches.all_changes(before.batches, (_, _, later) => {
    batch = later else return true
    is_uploader = tx.user_id == batch.uploaded.member_id
    match batch.stage {
      :rejected => tx.role >= access.reviewer and not is_uploader
      :withdrawn => tx.role >= access.marketer and is_uploader
      :pending | :accepted | :replaced => true
    }
  })
}

fn revision_goes_up(before: State, after: State) -> Bool {
  no_audience_changed = after.topics.all_changes(before.topics, (_, _, _) => false)
    and after.batches.all_changes(
      before.batches,
      (_, _, later) => later?.stage is not some(:accepted | :replaced),
    )
  after.revision > before.revision or (after.revision == before.revision and no_audience_changed)
}

// Nothing that an audience or a preview is worked out from has changed. That's the topics, which
// batches are accepted or replaced, the rows of those and of any batch that's still pending, and
// which batch each corrects.
spec fn State.looks_the_same_as(self, before: State) -> Bool {
  (every topic: Text {
    (@topics.row(topic) is none) == (before.topics.row(topic) is none)
  })
    and (every id: Text {
      (@stage_of(id) == some(:accepted)) == (before.stage_of(id) == some(:accepted))
        and @was_accepted(id) == before.was_accepted(id)
        and if before.batches.row(id) is some(was) {
          @batches.row(id) is some(batch) and batch.correction == was.correction
        }
    })
    and every key: (Text, Text) {
      if before.stage_of(key.1) is not none
          and @stage_of(key.1) is some(:pending | :accepted | :replaced) {
        @entries.row(key) == before.entries.row(key)
      }
    }
}

fn rows_are_fixed(before: State, after: State) -> Bool {
  after.entries.all_changes(before.entries, ((_, id), earlier, later) => {
    match (earlier, later) {
      (none, _) => not before.batches.has(id) and after.batches.has(id)
      (_, none) => after.batches.get(id)?.stage is some(:rejected | :withdrawn)
      else => false
    }
  })
}

// Evidence finds its source and its reviewer by the batch that a statement names.
fn rows_name_their_batch(before: State, after: State) -> Bool {
  after.entries.all_changes(before.entries, ((_, id), _, later) => {
    entry = later else return true
    entry.statements.all(statement => statement.batch == id)
  })
}

// A batch that was ever accepted keeps its rows, where they came from, and who accepted them and
// when. If it has been replaced, it stays so.
spec fn State.keeps_the_history_of(self, before: State) -> Bool {
  (every id: Text {
    if before.batches.row(id) is some(was) and was.stage is :accepted | :replaced {
      @batches.row(id) is some(batch)
        and batch.stage is :accepted | :replaced
        and batch.source == was.source
        and batch.zone == was.zone
        and batch.uploaded == was.uploaded
        and batch.decided == was.decided
        and if was.stage is :replaced { batch == was }
    }
  })
    and every key: (Text, Text) {
      if before.stage_of(key.1) is some(:accepted | :replaced) {
        @entries.row(key) == before.entries.row(key)
      }
    }
}
