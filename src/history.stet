// The consent history, which is the rows of the accepted batches.
import ./consent { Statement }
import ./state { Entry, State }

// Returns what the accepted batches say about an address.
pub fn about(state: State, address: Str) -> List<Statement> {
  var statements = List<Statement>()
  for ((_, id), entry) in state.entries.all().under(address).to_list() {
    if state.is_accepted(id) { statements.extend(entry.statements) }
  }

  statements
}

// Returns the first address after this one that any batch names, even a pending one.
pub fn next_address(state: State, after: Str?) -> Text? {
  rest = if after is some(last) { state.entries.all().after(last) } else { state.entries.all() }
  [(address, _)] = rest.limit(1).keys() else return none
  address
}
