// The stored data, and the rules that every change to it has to keep.
import server/saved_state { Tx }
import server/store
import ./access
import ./batches { Batch, Signature }
import ./consent { Statement }
import ./lists
import ./topics

// All that one batch says about one address. Its key is that address and the batch's id.
pub data Entry { statements: List<Statement> }
pub data EntryIndexes { batch: store.Index<Text> }

pub EntryIndexes is store.Indexes<(Text, Text), Entry> {
  fn add_keys(edit self, key: (Text, Text), _entry: Entry) { @batch.add(key.1) }
}

pub data BatchIndexes { pending_from: store.Index<Text> }

pub BatchIndexes is store.Indexes<Text, Batch> {
  fn add_keys(edit self, _id: Text, batch: Batch) {
    if batch.stage is :pending { @pending_from.add(batch.uploaded.member_id) }
  }
}

pub type State {
  // Every topic but the root, with who added it.
  pub topics: store.Table<Text, Signature> = store.Table(),
  pub batches: store.Table<Text, Batch, store.InMemory, BatchIndexes> = store.Table(),

  // An entry is part of the consent history only once its batch is accepted.
  pub entries: store.Table<(Text, Text), Entry, store.InMemory, EntryIndexes> = store.Table(),
}

pub State is store.Tables

pub const database = saved_state.Database<State>.new()

pub fn signature(tx: Tx) -> Signature {
  member = tx.members.get(tx.user_id) else panic("a signed-in caller is a member")
  Signature { member_id: tx.user_id, name: member.name, at: tx.now }
}

pub fn State.has_topic(self, topic: Str) -> Bool { topic == topics.root or @topics.has(topic) }

// Returns the root, and then the other topics by name.
pub fn State.topic_names(self) -> List<Text> {
  var names: List<Text> = [topics.root]
  names.append(@topics.all().keys())
  names
}

pub fn State.pending_count(self, member_id: Str) -> Int {
  @batches.count_by(it => it.pending_from, member_id)
}

pub fn State.add_batch(edit self, id: Str, take batch: Batch, rows: [lists.Row]) {
  var by_address = Map<Text, List<Statement>>()
  for row in rows {
    statement = Statement {
      action: row.action,
      topic: row.topic,
      when: row.when,
      batch: id,
      line: row.line,
    }

    by_address.get_or_insert(row.address, []).push(statement)
  }

  @batches.insert(id, batch)
  for address, statements in by_address { @entries.insert((address, id), Entry { statements }) }
}

pub State is saved_state.Stored {
  keeps_members = true

  // This runs after every change, whichever route made it. If a rule is broken, nothing is saved.
  fn rules(before: State, after: State, edit tx: Tx) {
    // A new table won't compile until it's listed here.
    State { topics: _, batches: _, entries: _ } = after

    topics_stay = after.topics.all_changes(before.topics, (_, earlier, _) => {
      earlier is none and tx.role >= access.reviewer
    })

    tx.guard_rule("only a reviewer adds a topic, and it then stays", topics_stay)

    starts_pending = after.batches.all_changes(before.batches, (_, earlier, later) => {
      earlier is not none
        or (later is some(batch)
          and batch.stage is :pending
          and batch.uploaded.member_id == tx.user_id
          and tx.role >= access.marketer)
    })

    tx.guard_rule("a batch starts out pending, in its uploader's name", starts_pending)

    rows_are_fixed = after.entries.all_changes(before.entries, ((_, id), earlier, _) => {
      earlier is none and not before.batches.has(id) and after.batches.has(id)
    })

    tx.guard_rule("rows arrive with their batch, and never change", rows_are_fixed)
  }
}
