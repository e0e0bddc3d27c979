// Looks for stray quotes, such as ditto marks, which can hide one row of a list inside another.
import ./addresses
import ./consent { Action }

// Returns what's wrong, if stray quotes may have made these cells out of more rows than they should
// hold, which is one, or none for a header.
pub fn problem_in(cells: [Text], topics: Set<Text>, own_rows: Int) -> Str? {
  if not cells.any(spans_lines) { return none }

  // All that's between two stray quotes is read as one cell.
  if cells.any(cell => spans_lines(cell) and names_an_action(cell)) {
    return "a cell must not hold both a line break and sign_up or opt_out, so look for a stray quote"
  }

  // With one in the header, or more than two, a hidden row's action may be in another cell.
  if could_be_rows(cells, topics, own_rows + 1) {
    return "two rows must not run together, so look for a stray quote"
  }

  none
}

fn spans_lines(cell: Str) -> Bool { cell.has('\n') or cell.has('\r') }

fn names_an_action(cell: Str) -> Bool {
  lower = cell.lower_ascii()
  Action.all.any(action => lower.contains(action.name))
}

// Returns whether these cells, read as though they had no quotes, have an action, a topic and an
// address for each of this many rows.
fn could_be_rows(cells: [Text], topics: Set<Text>, count: Int) -> Bool {
  unquoted = cells.join(",").lower_ascii().replace(`"`, "").replace("\n", ",")
  has_parts(unquoted, count, part => Action.from_name(part) is not none)
    and has_parts(unquoted, count, part => topics.has(part))
    and has_parts(unquoted, count, part => part.has('@') and addresses.normalize(part) is not none)
}

fn has_parts(text: Str, count: Int, is_wanted: fn(Str) -> Bool) -> Bool {
  var found = 0
  for part in text.split(',') {
    if is_wanted(part.trim()) { found += 1 }
    if found == count { return true }
  }

  false
}
