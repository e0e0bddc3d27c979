// What counts in the consent history, which is the rows of the accepted batches and the opt-outs of
// the replaced ones.
part import_order

import ./batches { Batch, Signature, Stage }
import ./consent { Statement, Summary }
import ./lists
import ./state { Entry, State, is_listed }

// The statement is in this batch, and is weighed. A preview passes `replacing`, to ask what would
// count if that batch were replaced too.
pub spec fn counts(
  state: State,
  id: Str,
  address: Str,
  statement: Statement,
  replacing: Str?,
) -> Bool {
  state.has_stored(id, address, statement) and match statement.action {
    :opt_out => state.stage_of(id) is some(:accepted | :replaced)
    :sign_up => state.stage_of(id) is some(:accepted) and replacing != some(id)
  }
}

// Every row that counts for an address, found by looking at the whole table.
pub spec fn counted(state: State, address: Str) -> [Statement] {
  counted_replacing(state, address, none)
}

// The rows that would count if the batch `replacing` were replaced too.
pub spec fn counted_replacing(state: State, address: Str, replacing: Str?) -> [Statement] {
  opaque

  claim every statement in result {
    any id: Text { counts(state, id, address, statement, replacing) }
  }

  claim every id: Text {
    every statement: Statement {
      if counts(state, id, address, statement, replacing) { result.has(statement) }
    }
  }

  stored(state, address)
    .filter(statement => any id: Text { counts(state, id, address, statement, replacing) })
}

spec fn stored(state: State, address: Str) -> [Statement] {
  opaque

  claim every id: Text {
    every statement: Statement {
      if state.has_stored(id, address, statement) { result.has(statement) }
    }
  }

  state.entries.entries().filter(row => row.0.0 == address).flat_map(row => row.1.statements)
}

// The rule, applied to the stored rows. Audiences and previews are both proved against this.
pub spec fn is_reachable(state: State, address: Str, topic: Str) -> Bool {
  consent.may_contact(counted(state, address), topic)
}

// Returns what counts for an address, or what would if the batch `replacing` were replaced.
pub fn about(state: State, address: Str, replacing: Str? = none) -> Summary {
  // Nothing else gets in, and no row that counts is left out.
  claim every statement in result.rows {
    any id: Text { counts(state, id, address, statement, replacing) }
  }

  claim every id: Text {
    every statement: Statement {
      if counts(state, id, address, statement, replacing) { result.rows.has(statement) }
    }
  }

  claim consent.have_same_rows(result.rows, counted_replacing(state, address, replacing))

  // This holds one entry at a time, and doesn't read those that are pending.
  var summary = Summary()
  keys = state.entries.all().under(address).keys()
  for done, key in keys {
    invariant every (_, id) in keys[..done] {
      every statement: Statement {
        if counts(state, id, address, statement, replacing) { summary.rows.has(statement) }
      }
    }

    stage = state.batches.get(key.1)?.stage
    if stage is not some(:accepted | :replaced) { continue }
    entry = state.entries.get(key) else panic("its key was just listed")
    if stage is some(:replaced) or replacing == some(key.1) {
      summary.add_all(entry.statements.filter(statement => statement.action is :opt_out))
    } else {
      summary.add_all(entry.statements)
    }
  }

  summary
}

// Every address comes after none.
pub spec fn comes_after(address: Str, after: Str?) -> Bool {
  if after is some(last) { last < address }
}

// A stretch of addresses includes its end, but not its start. With no end, it has all the rest.
pub spec fn is_between(address: Str, after: Str?, through: Str?) -> Bool {
  comes_after(address, after) and if through is some(end) { address <= end }
}

// Returns the first address after this one that any batch names, even a pending one.
pub fn next_address(state: State, after: Str?) -> Text? {
  claim if result is some(next) { comes_after(next, after) }

  // None is skipped.
  claim every key: (Text, Text) {
    if state.entries.row(key) is not none and comes_after(key.0, after) {
      result is some(next) and next <= key.0
    }
  }

  rest = if after is some(last) { state.entries.all().after(last) } else { state.entries.all() }
  [(address, _)] = rest.limit(1).keys() else return none
  address
}
