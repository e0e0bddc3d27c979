// The consent history, which is the rows of the accepted batches.
part import_order

import ./batches { Batch, Signature, Stage }
import ./consent { Statement }
import ./lists
import ./state { Entry, State, is_listed }

pub spec fn has_accepted(state: State, id: Str, address: Str, statement: Statement) -> Bool {
  state.batches.row(id) is some(batch)
    and batch.stage is :accepted
    and state.has_stored(id, address, statement)
}

// Every accepted row about an address, found by looking at the whole table.
pub spec fn accepted(state: State, address: Str) -> [Statement] {
  opaque

  claim every statement in result {
    any id: Text { has_accepted(state, id, address, statement) }
  }

  claim every id: Text {
    every statement: Statement {
      if has_accepted(state, id, address, statement) { result.has(statement) }
    }
  }

  state.entries.entries()
    .filter(row => row.0.0 == address and state.batches.row(row.0.1)?.stage == some(:accepted))
    .flat_map(row => row.1.statements)
}

// The rule, applied to the stored rows. Audiences and previews are both proved against this.
pub spec fn is_reachable(state: State, address: Str, topic: Str) -> Bool {
  consent.may_contact(accepted(state, address), topic)
}

// Returns what the accepted batches say about an address.
pub fn about(state: State, address: Str) -> List<Statement> {
  // Nothing else gets in, and no accepted row is left out.
  claim every statement in result {
    any id: Text { has_accepted(state, id, address, statement) }
  }

  claim every id: Text {
    every statement: Statement {
      if has_accepted(state, id, address, statement) { result.has(statement) }
    }
  }

  claim consent.have_same_rows(result, accepted(state, address))

  var statements = List<Statement>()
  entries = state.entries.all().under(address).to_list()
  for done, ((_, id), entry) in entries {
    invariant every ((_, earlier_id), earlier) in entries[..done] {
      if state.batches.row(earlier_id)?.stage == some(:accepted) {
        every statement in earlier.statements { statements.has(statement) }
      }
    }

    if state.is_accepted(id) { statements.extend(entry.statements) }
  }

  statements
}

// Every address comes after none.
pub spec fn comes_after(address: Str, after: Str?) -> Bool {
  if after is some(last) { last < address }
}

// A stretch of addresses includes its end, but not its start. With no end, it has all the rest.
pub spec fn is_between(address: Str, after: Str?, through: Str?) -> Bool {
  comes_after(address, after) and if through is some(end) { address <= end }
}

// Returns the first address after this one that any batch names, even a pending one.
pub fn next_address(state: State, after: Str?) -> Text? {
  claim if result is some(next) { comes_after(next, after) }

  // None is skipped.
  claim every key: (Text, Text) {
    if state.entries.row(key) is not none and comes_after(key.0, after) {
      result is some(next) and next <= key.0
    }
  }

  rest = if after is some(last) { state.entries.all().after(last) } else { state.entries.all() }
  [(address, _)] = rest.limit(1).keys() else return none
  address
}
