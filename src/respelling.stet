// An earlier version kept İrem@ apart from irem@. This moves such rows to the plain spelling.
part of state

// This is called before anything is served. Each batch is one change, so a start that's cut short
// leaves the rest to the next.
pub fn respell_saved_rows() {
  for id in database.state().batches_to_respell() {
    database.change(rules.no_caller(), (state, tx) => {
      tx.allow_when_full()
      state.respell(id)
    })
  }
}

fn State.batches_to_respell(self) -> Set<Text> {
  var ids = Set<Text>()
  for row in @entries.all() {
    (address, id) = row.key()
    if addresses.with_plain_i(address) != address { ids.add(id) }
  }

  ids
}

fn State.respell(edit self, id: Str) {
  // Each of the batch's rows is now under its address's plain spelling, and is otherwise as it was.
  // Nothing else is there.
  claim every address: Text {
    every statement: Statement {
      @has_stored(id, address, statement) == any saved: Text {
        (old self).has_stored(id, saved, statement) and addresses.with_plain_i(saved) == address
      }
    }
  }

  claim every key: (Text, Text) {
    if key.1 != id { @entries.row(key) == (old @entries).row(key) }
  }

  claim identical(@batches, old @batches) and identical(@topics, old @topics)

  // An audience or a preview may have changed.
  claim @revision > old @revision
  claim @respellings > old @respellings

  moved = @take_misspelled(id)
  @merge_into(id, moved)
  @revision += 1
  @respellings += 1
}

// Removes the batch's rows that aren't under a plain spelling, and returns them by that spelling.
fn State.take_misspelled(edit self, id: Str) -> Map<Text, List<Statement>> {
  claim every address: Text {
    every statement: Statement {
      (result.get(address) is some(found) and found.has(statement)) == any saved: Text {
        (old self).has_stored(id, saved, statement)
          and saved != address
          and addresses.with_plain_i(saved) == address
      }
    }
  }

  claim every key: (Text, Text) {
    is_moved = key.1 == id and addresses.with_plain_i(key.0) != key.0
    @entries.row(key) == if is_moved { none } else { (old @entries).row(key) }
  }

  var moved = Map<Text, List<Statement>>()
  rows = @entries.all_with_key(it => it.batch, id).to_list()
  for done, ((saved, _), entry) in rows {
    invariant every address: Text {
      every statement: Statement {
        (moved.get(address) is some(found) and found.has(statement))
          == any (key, was) in rows[..done] {
            was.statements.has(statement)
              and key.0 != address
              and addresses.with_plain_i(key.0) == address
          }
      }
    }

    invariant every key: (Text, Text) {
      is_moved = addresses.with_plain_i(key.0) != key.0
        and any (seen, _) in rows[..done] { seen == key }
      @entries.row(key) == if is_moved { none } else { (old @entries).row(key) }
    }

    address = addresses.with_plain_i(saved)
    if address == saved { continue }
    moved.get_or_insert(address, []).extend(entry.statements)
    @entries.remove((saved, id))
  }

  moved
}

// Adds these rows to those that the batch has for each address, in the order of their lines.
fn State.merge_into(edit self, id: Str, moved: Map<Text, List<Statement>>) {
  claim every address: Text {
    every statement: Statement {
      @has_stored(id, address, statement)
        == ((old self).has_stored(id, address, statement)
          or (moved.get(address) is some(found) and found.has(statement)))
    }
  }

  claim every key: (Text, Text) {
    if key.1 != id { @entries.row(key) == (old @entries).row(key) }
  }

  for address, arriving in moved {
    invariant every other: Text {
      every statement: Statement {
        @has_stored(id, other, statement)
          == ((old self).has_stored(id, other, statement)
            or (not _rest.has(other) and moved.get(other) is some(found) and found.has(statement)))
      }
    }

    var statements = copy arriving
    if @entries.get((address, id)) is some(there) { statements.extend(there.statements) }
    @entries.put((address, id), Entry { statements: statements.sorted_by(it => it.line) })
  }
}
