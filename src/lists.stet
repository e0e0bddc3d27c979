// Reads an uploaded list, which is a CSV file. One bad row refuses the whole list, since skipping
// it could lose an opt-out.
import csv
import json { Json }
import zone { Zone }
import ./addresses { Address }
import ./consent { Action }
import ./stray_quotes
import ./timing { When }

pub const max_rows = 20_000
const max_columns = 200
const max_problems = 100
const max_when_bytes = 64

pub data Row { line: Int, address: Address, action: Action, topic: Text, when: When }

pub data Problem is Json { line: Int, message: Text }
pub data BadList { problems: List<Problem> }

// What a list's rows are checked against.
pub data Context { topics: Set<Text>, zone: Zone?, now: Moment, needs_a_row: Bool = true }

// Returns every row, or fails with the first problems that it finds.
pub fn parse(file: [u8], context: Context) -> List<Row> {
  // The file is read to its end. No bad row is passed over, and no good one is dropped.
  claim if succeeds { last csv.Reader.next returned false }
  claim if succeeds { parse_row never failed }
  claim if succeeds {
    every parse_row(_, _, _) returned row { result.has(row) }
  }

  // There's a row for each one that was read. The other two reads find the header and the end.
  claim if succeeds { result.size == csv.Reader.next.calls.size - 2 }

  // No row is for a topic that nobody is mailed about, or dated so as to outlast later opt-outs.
  claim if succeeds {
    every row in result {
      context.topics.has(row.topic) and row.when.earliest <= context.now.micros()
    }
  }

  // No row is for an address that has lost a character, and so can't meet its owner's other rows.
  claim if succeeds {
    every row in result { not row.address.contains("\u{fffd}") }
  }

  text = file.utf8() else fail refusal(1, "the file must be UTF-8")
  parse_rows(text, context) catch csv.ParseError(e) { fail refusal(e.line, "{e.kind.message()}") }
}

fn refusal(line: Int, message: Str) -> BadList { BadList { problems: [Problem { line, message }] } }

// Where each cell that's needed is in a row, and how many cells a row has.
data Columns { address: Int, action: Int, topic: Int, when: Int, count: Int }

fn parse_header(reader: csv.Reader, topics: Set<Text>) -> Columns {
  if stray_quotes.problem_in(reader.row, topics, own_rows: 0) is some(message) {
    fail refusal(reader.line, message)
  }

  Columns {
    address: find_column(reader, "address"),
    action: find_column(reader, "action"),
    topic: find_column(reader, "topic"),
    when: find_column(reader, "when"),
    count: reader.row.size,
  }
}

fn find_column(header: csv.Reader, name: Str) -> Int {
  names = header.row.map(written => written.trim().lower_ascii())
  at = names.find(name) else fail refusal(header.line, "there's no column called {name}")
  if names[at + 1..].has(name) { fail refusal(header.line, "two columns are called {name}") }
  at
}

fn parse_rows(text: Str, context: Context) -> List<Row> {
  var reader = csv.reader(text, ',')
  reader.max_cells = max_columns
  if not reader.next() { fail refusal(1, "the file is empty") }
  columns = parse_header(reader, context.topics)

  var rows = List<Row>(), problems = List<Problem>()
  while problems.size < max_problems and reader.next() {
    invariant rows.size + problems.size == csv.Reader.next.calls.size - 1

    if rows.size == max_rows {
      fail refusal(reader.line, "a batch has at most {max_rows} rows")
    }

    row = parse_row(reader, columns, context) catch problem {
      problems.push(problem)
      continue
    }

    rows.push(row)
  }

  if not problems.is_empty() { fail BadList { problems } }
  if rows.is_empty() and context.needs_a_row { fail refusal(1, "the list has no rows") }
  rows
}

fn parse_row(reader: csv.Reader, columns: Columns, context: Context) -> Row {
  line = reader.line
  cells = reader.row
  if stray_quotes.problem_in(cells, context.topics, own_rows: 1) is some(message) {
    fail Problem { line, message }
  }

  if cells.size != columns.count {
    fail Problem { line, message: "a row must have one cell for each column" }
  }

  // A row's problem is the first of these to fail.
  address = parse_address(cells[columns.address].trim(), line)
  action = parse_action(cells[columns.action].trim(), line)
  topic = parse_topic(cells[columns.topic].trim(), line, context.topics)
  when = parse_when(cells[columns.when].trim(), line, context)
  Row { line, address, action, topic, when }
}

fn parse_address(cell: Str, line: Int) -> Address {
  address = addresses.normalize(cell)
    else fail Problem { line, message: "address must be one email address, with an ASCII domain" }

  // `normalize` allows this, since an address that's already saved can still be looked up.
  if address.contains("\u{fffd}") {
    fail Problem {
      line,
      message: "address must not be garbled, but has the replacement character U+FFFD",
    }
  }

  address
}

fn parse_action(cell: Str, line: Int) -> Action {
  Action.from_name(cell.lower_ascii())
    else fail Problem { line, message: "action must be sign_up or opt_out" }
}

fn parse_topic(cell: Str, line: Int, topics: Set<Text>) -> Text {
  topic = cell.lower_ascii()
  if not topics.has(topic) {
    fail Problem { line, message: "topic must be one that exists" }
  }

  topic
}

fn parse_when(cell: Str, line: Int, context: Context) -> When {
  if timing.is_placeholder(cell) {
    fail Problem {
      line,
      message: "when must be after 1970, so leave the cell empty if the date isn't known",
    }
  }

  when = (if cell.size <= max_when_bytes { timing.parse(cell, context.zone) } else { none })
    else fail Problem {
      line,
      message: "when must be empty, or like 2024, 2024-03, 2024-03-05, 2024-03-05 10:00:00 or 2024-03-05T10:00:00Z",
    }

  // A sign-up that's dated next year would override every opt-out until then.
  if when.is_in_the_future(context.now) { fail Problem { line, message: "when is in the future" } }
  when
}
