// The consent history, which is the rows of the accepted batches.
part import_order

import ./batches { Batch, Signature, Stage }
import ./consent { Statement, Summary }
import ./lists
import ./state { Entry, State, is_listed }

pub spec fn has_accepted(state: State, id: Str, address: Str, statement: Statement) -> Bool {
  state.batches.row(id) is some(batch)
    and batch.stage is :accepted
    and state.has_stored(id, address, statement)
}

// Every accepted row about an address, found by looking at the whole table.
pub spec fn accepted(state: State, address: Str) -> [Statement] {
  opaque

  claim every statement in result {
    any id: Text { has_accepted(state, id, address, statement) }
  }

  claim every id: Text {
    every statement: Statement {
      if has_accepted(state, id, address, statement) { result.has(statement) }
    }
  }

  state.entries.entries()
    .filter(row => row.0.0 == address and state.batches.row(row.0.1)?.stage == some(:accepted))
    .flat_map(row => row.1.statements)
}

// The rule, applied to the stored rows. Audiences and previews are both proved against this.
pub spec fn is_reachable(state: State, address: Str, topic: Str) -> Bool {
  consent.may_contact(accepted(state, address), topic)
}

// Returns what the accepted batches say about an address.
pub fn about(state: State, address: Str) -> Summary {
  // Nothing else gets in, and no accepted row is left out.
  claim every statement in result.rows {
    any id: Text { has_accepted(state, id, address, statement) }
  }

  claim every id: Text {
    every statement: Statement {
      if has_accepted(state, id, address, statement) { result.rows.has(statement) }
    }
  }

  claim consent.have_same_rows(result.rows, accepted(state, address))

  // This holds one entry at a time, and doesn't read those that are pending.
  var summary = Summary()
  keys = state.entries.all().under(address).keys()
  for done, key in keys {
    invariant every (_, id) in keys[..done] {
      every statement: Statement {
        if has_accepted(state, id, address, statement) { summary.rows.has(statement) }
      }
    }

    if not state.is_accepted(key.1) { continue }
    entry = state.entries.get(key) else panic("its key was just listed")
    summary.add_all(entry.statements)
  }

  summary
}

// Every address comes after none.
pub spec fn comes_after(address: Str, after: Str?) -> Bool {
  if after is some(last) { last < address }
}

// A stretch of addresses includes its end, but not its start. With no end, it has all the rest.
pub spec fn is_between(address: Str, after: Str?, through: Str?) -> Bool {
  comes_after(address, after) and if through is some(end) { address <= end }
}

// Returns the first address after this one that any batch names, even a pending one.
pub fn next_address(state: State, after: Str?) -> Text? {
  claim if result is some(next) { comes_after(next, after) }

  // None is skipped.
  claim every key: (Text, Text) {
    if state.entries.row(key) is not none and comes_after(key.0, after) {
      result is some(next) and next <= key.0
    }
  }

  rest = if after is some(last) { state.entries.all().after(last) } else { state.entries.all() }
  [(address, _)] = rest.limit(1).keys() else return none
  address
}
