// The stored data, and the changes that are made to it.
part respelling, state_rules

import error
import server/rules
import server/saved_state { Tx }
import server/store
import ./access
import ./addresses
import ./batches { Batch, Signature, Stage }
import ./consent { Statement }
import ./lists
import ./topics

// All that one batch says about one address. Its key is that address and the batch's id.
pub data Entry { statements: List<Statement> }
pub data EntryIndexes { batch: store.Index<Text> }

pub EntryIndexes is store.Indexes<(Text, Text), Entry> {
  fn add_keys(edit self, key: (Text, Text), _entry: Entry) { @batch.add(key.1) }
}

pub data BatchIndexes { pending_from: store.Index<Text> }

pub BatchIndexes is store.Indexes<Text, Batch> {
  fn add_keys(edit self, _id: Text, batch: Batch) {
    if batch.stage is :pending { @pending_from.add(batch.uploaded.member_id) }
  }
}

pub type State {
  // Every topic but the root, with who added it.
  pub topics: store.Table<Text, Signature> = store.Table(),
  pub batches: store.Table<Text, Batch, store.InMemory, BatchIndexes> = store.Table(),

  // An entry is part of the consent history only once its batch is accepted.
  pub entries: store.Table<(Text, Text), Entry, store.InMemory, EntryIndexes> = store.Table(),

  // This goes up whenever an audience may have changed.
  pub revision: Int = 0,

  // Only `respell` raises this, which tells the rules that it's moving rows.
  respellings: Int = 0,
}

pub State is store.Tables

pub fn State.new() -> State { State {} }

pub const database = saved_state.Database<State>.new()

pub fn signature(tx: Tx) -> Signature {
  member = tx.members.get(tx.user_id) else panic("a signed-in caller is a member")
  Signature { member_id: tx.user_id, name: member.name, at: tx.now }
}

pub fn State.has_topic(self, topic: Str) -> Bool { topic == topics.root or @topics.has(topic) }

// Returns the root, and then the other topics by name.
pub fn State.topic_names(self) -> List<Text> {
  claim every topic: Text {
    result.has(topic) == (topic == topics.root or @topics.row(topic) is not none)
  }

  var names: List<Text> = [topics.root]
  names.append(@topics.all().keys())
  names
}

pub fn State.add_topic(edit self, topic: Str, take by: Signature) {
  @topics.insert(topic, by)
  @revision += 1
}

pub spec fn State.stage_of(self, id: Str) -> Stage? { @batches.row(id)?.stage }

// Fails if an audience may have changed since the caller saw this revision.
pub fn State.check_revision(self, seen: Int) {
  if seen != @revision {
    fail error.conflict("The history has changed since you read it. Start again.", code: "stale")
  }
}

pub fn State.is_accepted(self, id: Str) -> Bool { @batches.get(id)?.stage == some(:accepted) }

// Returns whether the batch's rows are in the history, though it may have been replaced since.
pub fn State.was_accepted(self, id: Str) -> Bool {
  @batches.get(id)?.stage is some(:accepted | :replaced)
}

pub fn State.pending_batch(self, id: Str) -> Batch {
  batch = error.found(@batches.get(id))
  if batch.stage is not :pending {
    fail error.conflict("That batch is already {batch.stage}.", code: "already_decided")
  }

  batch
}

pub fn State.check_replaceable(self, id: Str) {
  stage = error.found(@batches.get(id)).stage
  if stage is not :accepted {
    fail error.conflict(
      "The batch to correct is {stage}, and only an accepted one can be replaced.",
      code: "not_replaceable",
    )
  }
}

// Fails unless the batch is pending, and the one that it corrects, if any, can still be replaced.
pub fn State.check_acceptable(self, id: Str) {
  if @pending_batch(id).correction is some(correction) { @check_replaceable(correction.replaces) }
}

// Returns the batch that accepting this one would replace.
pub fn State.would_replace(self, id: Str) -> Text? {
  correction = try (try @batches.get(id)).correction
  if @is_accepted(correction.replaces) { correction.replaces } else { none }
}

// If this is a correction that has rows and names no zone, returns any zone that its batch named.
pub fn State.forgotten_zone(self, batch: Batch) -> Text? {
  if batch.zone != batches.no_zone or batch.sign_ups + batch.opt_outs == 0 { return none }
  zone = (try @batches.get((try batch.correction).replaces)).zone
  if zone == batches.no_zone { none } else { zone }
}

pub fn State.pending_count(self, member_id: Str) -> Int {
  @batches.count_by(it => it.pending_from, member_id)
}

// The statement is stored under this address and batch, whatever the batch's stage.
pub spec fn State.has_stored(self, id: Str, address: Str, statement: Statement) -> Bool {
  @entries.row((address, id)) is some(entry) and entry.statements.has(statement)
}

// The statement says what this row of batch `id` said, and where it said it.
pub spec fn is_record_of(statement: Statement, id: Str, row: lists.Row) -> Bool {
  statement.action == row.action
    and statement.topic == row.topic
    and statement.when == row.when
    and statement.batch == id
    and statement.line == row.line
}

// One of the rows says this about the address.
pub spec fn is_listed(rows: [lists.Row], id: Str, address: Str, statement: Statement) -> Bool {
  any row in rows { row.address == address and is_record_of(statement, id, row) }
}

pub fn State.add_batch(edit self, id: Str, take batch: Batch, rows: [lists.Row]) {
  // Each row is stored under its own address, with its batch and line. Nothing else is, and nothing
  // is lost.
  claim every batch_id: Text {
    every address: Text {
      every statement: Statement {
        @has_stored(batch_id, address, statement)
          == ((old self).has_stored(batch_id, address, statement)
            or (batch_id == id and is_listed(rows, id, address, statement)))
      }
    }
  }

  claim (old @batches).row(id) is none and @batches.row(id) == some(old batch)
  claim @batches.differs_only_at(old @batches, id)

  by_address = group_by_address(id, rows)
  @batches.insert(id, batch)
  for address, statements in by_address {
    invariant every key: (Text, Text) {
      if key.1 == id and not _rest.has(key.0) and by_address.get(key.0) is some(found) {
        (old @entries).row(key) is none
          and @entries.row(key) is some(entry)
          and entry.statements == found
      } else {
        @entries.row(key) == (old @entries).row(key)
      }
    }

    @entries.insert((address, id), Entry { statements })
  }
}

fn group_by_address(id: Str, rows: [lists.Row]) -> Map<Text, List<Statement>> {
  claim every address: Text {
    every statement: Statement {
      (result.get(address) is some(found) and found.has(statement))
        == is_listed(rows, id, address, statement)
    }
  }

  var by_address = Map<Text, List<Statement>>()
  for done, row in rows {
    invariant every address: Text {
      every earlier: Statement {
        (by_address.get(address) is some(found) and found.has(earlier))
          == is_listed(rows[..done], id, address, earlier)
      }
    }

    statement = Statement {
      action: row.action,
      topic: row.topic,
      when: row.when,
      batch: id,
      line: row.line,
    }

    by_address.get_or_insert(row.address, []).push(statement)
  }

  by_address
}

// Returns a batch's statements with their addresses, in the order of their lines.
pub fn State.rows_of(self, id: Str) -> List<(Text, Statement)> {
  var rows = List<(Text, Statement)>()
  for ((address, _), entry) in @entries.all_with_key(it => it.batch, id).to_list() {
    for statement in entry.statements { rows.push((address, statement)) }
  }

  rows.sorted_by(((_, statement)) => statement.line)
}

// Accepting a batch edits no entries, so they all join the history at once. The sign-ups of the
// batch that it replaces stop counting in the same way.
pub fn State.decide(edit self, id: Str, stage: Stage, take by: Signature) {
  require stage is :accepted | :rejected | :withdrawn

  claim @batches.row(id)?.stage == some(stage)

  // The only other batch that changes is the one that it replaces.
  claim every other: Text {
    if other != id {
      if stage is :accepted and (old self).would_replace(id) == some(other) {
        (old @batches).row(other) is some(was)
          and @batches.row(other) == some(Batch { ..was, stage: :replaced, replaced_by: id })
      } else {
        @batches.row(other) == (old @batches).row(other)
      }
    }
  }

  // A batch that's turned down loses all of its rows, and no other row is touched.
  claim every key: (Text, Text) {
    if key.1 == id and stage is not :accepted {
      @entries.row(key) is none
    } else {
      @entries.row(key) == (old @entries).row(key)
    }
  }

  batch = @batches.get(id) else panic("only a batch that exists is decided")
  if stage is :accepted and batch.correction is some(correction) {
    // allow(slow-guard): its loop is one lookup by key, and runs once for each accepted correction.
    @mark_replaced(correction.replaces, id)
  }

  @batches.put(id, Batch { ..batch, stage, decided: by })
  if stage is :accepted {
    @revision += 1
  } else {
    for (address, _) in @entries.all_with_key(it => it.batch, id).keys() {
      @entries.remove((address, id))
    }
  }
}

fn State.mark_replaced(edit self, id: Str, correction_id: Str) {
  require @is_accepted(id)

  batch = @batches.get(id) else panic("an accepted batch exists")
  @batches.put(id, Batch { ..batch, stage: :replaced, replaced_by: correction_id })
}
