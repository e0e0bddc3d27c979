import random
import tasks
import time
import tzdata

const header = "address,action,topic,when\n"

fn read_list(file: [u8], needs_a_row: Bool = true) -> List<Row> {
  now = time.parse("2027-03-15T09:00:00Z") else panic("that's a time")
  parse(file, Context { topics: Set.of(["all", "news"]), zone: Zone.new_utc(), now, needs_a_row })
}

fn problems_in(file: [u8]) -> List<Text> {
  _ = read_list(file) catch e { return e.problems.map(it => "{it.line}: {it.message}") }
  []
}

test "a spreadsheet's columns may come in any order, among others" {
  rows = read_list(
    "\u{feff}Name, When ,Topic,Action,Address\r\n\"Lee,\nAnn\",2024-03, News ,OPT_OUT,Ann@x.org\r\n\r\nBo,,all,sign_up,bo@x.org"
  )

  expect rows.map(row => "{row.line} {row.address} {row.action} {row.topic} {row.when.written}")
    == ["2 ann@x.org opt_out news 2024-03", "5 bo@x.org sign_up all "]
}

test "columns that are ignored may share a name" {
  expect problems_in("address,action,topic,when,Tag,tag\nann@x.org,opt_out,news,,a,b") == []
}

data Extra { at: u8, name: Text, cell: Text }
type Extras = List<Extra> where it.size <= 196

fn has_a_break_and_an_action(cell: Str) -> Bool {
  cell.bytes.any(byte => byte is '\r' | '\n')
    and ["SIGN_UP", "OPT_OUT"].any(word => cell.upper_ascii().contains(word))
}

// These cells span lines, and have all the parts of this many rows.
fn spans_rows(cells: [Text], count: Int) -> Bool {
  text = cells.join(",").replace(`"`, "").lower_ascii()
  parts = text.split_in(ascii_set(",\n")).map(part => part.trim())
  (text.has('\n') or text.has('\r'))
    and parts.count(part => addresses.normalize(part) is not none) >= count
    and parts.count(part => part is "sign_up" | "opt_out") >= count
    and parts.count(part => part is "all" | "news") >= count
}

test "no other columns change how a list is read, unless one may hide a row" (extras: Extras) {
  var names: List<Text> = ["address", "action", "topic", "when"]
  var cells: List<Text> = ["ann@x.org", "opt_out", "news", "2024"]
  for extra in extras {
    if extra.name.trim().lower_ascii() is "address" | "action" | "topic" | "when" { continue }
    at = Int(extra.at) % (names.size + 1)
    names.insert(at, extra.name)
    cells.insert(at, extra.cell)
  }

  var file = csv.Writer.for_programs(',')
  file.write_row(names)
  file.write_row(cells)
  text = file.take_text()
  if (names + cells).any(has_a_break_and_an_action)
      or spans_rows(names, 1)
      or spans_rows(cells, 2) {
    expect problems_in(text) is [problem] and problem.ends_with("look for a stray quote")
    return
  }

  expect read_list(text) is [row]
    and "{row.address} {row.action} {row.topic} {row.when.written}" == "ann@x.org opt_out news 2024"
}

const stray_quote =
  "a cell must not hold both a line break and sign_up or opt_out, so look for a stray quote"

test "a cell with a line break and an action is reported at its row's first line" {
  hidden = "\"a{each("\n", "\r\n", "\r")}b {each("sign_up", "Opt_Out")}s\""
  row = each(
    "ann@x.org,opt_out,news,,{hidden}",
    "{hidden},opt_out,news,,",
    "ann@x.org,{hidden}",  // This has too few cells as well.
  )

  before = "address,action,topic,when,note\nbo,opt_out,news,,\"1 High Street\nLeeds\"\n"
  expect problems_in("{before}{row}") is [first, second]
    and first.starts_with("2: address")
    and second == "4: {stray_quote}"

  // In a header, it's reported in place of the columns that it hides.
  expect problems_in("\naddress,{hidden}\nann@x.org,") == ["2: {stray_quote}"]
}

const run_together = "two rows must not run together, so look for a stray quote"

test "two rows can't run together, though no one cell has both a line break and an action" {
  (names, rows, line) = each(
    (`address,note,action,topic,when,"`, [`d@x.org,",OPT_OUT,news,2024,`][..], 1),
    (`address,topic,action,when,"`, [`""d@x.org,news",opt_out,2024,`][..], 1),
    (
      "a,b,address,action,topic,when,c,d",
      [`,,d@x.org,sign_up,news,2023,",`, `",",d@x.org,opt_out,news,2024,,"`][..],
      2,
    ),
  )

  expect read_list("{names}\n{rows.join("\n")}", needs_a_row: false) fails BadList {
    problems: [Problem { line, message: run_together }],
  }
}

test "a header or a row that spans lines may have an action, an address or a topic elsewhere" {
  more = each("opt_out,,", "opt_out,bo@x.org,", "opt_out,@,all", "how to opt_out,bo@x.org,news")
  cells = "\"Street\naddress\",{more}"
  expect problems_in("address,action,topic,when,{cells}\nann@x.org,opt_out,news,,{cells}") == []
}

// Returns a header and a good row for each of these addresses, with the columns in any order.
fn draw_cells(edit rng: random.Rng, people: [Text]) -> List<List<Text>> {
  var names: List<Text> = ["address", "action", "topic", "when"]
  names.grow_by(rng.below(4), "note")
  rng.shuffle(edit names)

  var lines: List<List<Text>> = [names]
  for address in people {
    action = ["sign_up", "opt_out", "Sign_Up", " OPT_OUT"][rng.below(4)]
    lines.push(names.map<Text>(name => match name {
      "address" => address
      "action" => action
      "topic" => "news"
      "when" => "2024"
      else => ""
    }))
  }

  lines
}

test "wherever quotes stray, a list that's taken has every row" (seed: u64) {
  var rng = random.new(seed)
  for _ in 0..200 {
    people = List.filled_by(1 + rng.below(4), i => "p{i}@x.org")
    var lines = draw_cells(edit rng, people)
    for _ in 0..=rng.below(4) {
      (line, column) = (rng.below(lines.size), rng.below(lines[0].size))
      edit cell = lines[line][column]
      cell.insert(if rng.below(2) == 0 { 0 } else { cell.size }, `"`)
    }

    // A correction may have no rows, so even its last can vanish.
    file = lines.map(cells => cells.join(",")).join(["\n", "\r\n"][rng.below(2)])
    rows = read_list(file, needs_a_row: false) catch _ { continue }
    expect rows.map(row => "{row.address}") == people
  }
}

test "whichever ignored cells are ditto marks, a list that's taken has every row" {
  lines = ["address,action,topic,when", "d@x.org,sign_up,news,2023", "e@x.org,opt_out,news,2024"]

  // Each line has two such cells at each end, and there's a bit for each.
  for marks in 0..1 << 12 {
    cell = List.filled_by(12, bit => if ((marks >> bit) & 1) == 1 { `"` } else { "" })
    file = List
      .filled_by(3, i => {
        "{cell[4 * i]},{cell[4 * i + 1]},{lines[i]},{cell[4 * i + 2]},{cell[4 * i + 3]}\n"
      })
      .join("")

    rows = read_list(file, needs_a_row: false) catch _ { continue }
    expect rows.map(row => "{row.address}") == ["d@x.org", "e@x.org"]
  }
}

test "each bad row is reported with its line" {
  rows = """
    ann@x.org,sign_up,news,2024
    ann,opt_out,news,2024
    ann@x.org,maybe,news,2024
    ann@x.org,opt_out,nwes,2024
    ann@x.org,opt_out,,2024
    ann@x.org,opt_out,news,03/04/2024
    """

  expect problems_in(header + rows).map(problem => problem.cut_text(" must").0)
    == ["3: address", "4: action", "5: topic", "6: topic", "7: when"]
}

test "a date may include the present, but can't be all in the future" {
  for when in ["2027", "2027-03", "2027-03-15", "2027-03-15T09:00:00Z", "2027-03-15 09:00"] {
    expect problems_in("{header}ann@x.org,sign_up,news,{when}").is_empty()
  }

  for when in ["9999", "2027-04", "2027-03-16", "2027-03-15T09:00:01Z", "2027-03-15 09:01"] {
    expect problems_in("{header}ann@x.org,sign_up,news,{when}") == ["2: when is in the future"]
  }
}

test "with no zone, a date is in the future until it begins at +14:00" {
  file =
    "{header}ann@x.org,sign_up,news,{each("2027", "2027-01", "2027-01-01", "2027-01-01 00:00")}"
  now = time.parse("2027-01-01T00:00:00+14:00") else panic("that's a time")
  context = Context { topics: Set.of(["news"]), zone: none, now }
  expect parse(file, context).size == 1
  expect parse(file, Context { ..context, now: now - 1us }) fails BadList {
    problems: [Problem { line: 2, message: "when is in the future" }],
  }
}

test "a time that the clocks show twice is in the future until they first show it" {
  file = "{header}ann@x.org,opt_out,news,2024-10-27 02:30"
  now = time.parse("2024-10-27T02:30:00+02:00") else panic("that's a time")
  context = Context { topics: Set.of(["news"]), zone: tzdata.load("Europe/Berlin"), now }
  expect parse(file, context).size == 1
  expect parse(file, Context { ..context, now: now - 1us }) fails BadList {
    problems: [Problem { line: 2, message: "when is in the future" }],
  }
}

test "a when that can't be read gets examples that can, including a time with no offset" {
  problem = problems_in("{header}ann@x.org,opt_out,news,soon")[0]
  examples = problem.trim_prefix("2: when must be empty, or like ").replace(" or ", ", ")
  expect examples.split_text(", ").has("2024-03-05 10:00:00")
  for when in examples.split_text(", ") {
    expect problems_in("{header}ann@x.org,opt_out,news,{when}").is_empty()
  }
}

const placeholder = "2: when must be after 1970, so leave the cell empty if the date isn't known"

test "a date is a placeholder just when its year, as written, is 1970 or earlier" {
  action = each(Action.all)

  // In UTC, the last two are in the year before and the year after.
  rest = each(
    "",
    "-06",
    "-01-01",
    "-12-30",
    "-12-31 23:59",
    "-01-01T00:00:00+14:00",
    "-12-31 23:00:00.5-05:00",
  )
  for year in 0..2027 {
    problems = problems_in("{header}ann@x.org,{action},news, {year.zero_pad(4)}{rest}")
    expect problems.join("") == if year <= 1970 { placeholder } else { "" }
  }
}

test "a placeholder that's also malformed is told to be empty, and not to be rewritten" {
  when = each("0000-00-00", "1970-01-01 00:00:00", "1899/12/30")
  expect problems_in("{header}ann@x.org,opt_out,news,{when}") == [placeholder]
}

test "other digits aren't taken for a year" {
  when = each("1709596800", "05032024", "5-3-2024", "24", "197é")
  expect problems_in("{header}ann@x.org,opt_out,news,{when}") is [problem]
    and problem.starts_with("2: when must be empty, or like")
}

test "no other garbling is guessed at, and ignored columns may be garbled" {
  address = each("josé@x.org", "josÃ©@x.org", "jos?@x.org")
  expect problems_in("name,{header}Jos\u{fffd},{address},opt_out,news,") == []
}

test "a file that isn't a list is refused" {
  expect problems_in([0xff]) == ["1: the file must be UTF-8"]
  expect problems_in("") == ["1: the file is empty"]
  expect problems_in(header) == ["1: the list has no rows"]
  expect problems_in("address,action,topic,date\n") == ["1: there's no column called when"]
  expect problems_in("address,action,topic,when,Action\nann@x.org,sign_up,news,,opt_out").size == 1
  expect problems_in("{header}ann@x.org,opt_out,news") is [problem] and problem.starts_with("2: ")
  expect problems_in("{header}ann@x.org,sign_up,news,,bo@x.org,opt_out,news,")
    == ["2: a row must have one cell for each column"]
}

test "a list has at most 200 columns" {
  extra = ",".repeat(each(196, 197))
  problems = problems_in("address,action,topic,when{extra}\nann@x.org,opt_out,news,{extra}")
  expect problems.is_empty() == (extra.size == 196)
}

test "rows and problems are limited" {
  row = "ann@x.org,sign_up,news,\n"
  expect read_list(header + row.repeat(20_000)).size == 20_000
  expect problems_in(header + row.repeat(20_001)) == ["20002: a batch has at most 20000 rows"]
  expect problems_in(header + ",,,\n".repeat(500)).size == 100
}

test "no cell makes the reader panic" (address: Text, when: Text) {
  expect problems_in("{header}{address},opt_out,news,\nann@x.org,opt_out,news,{when}").size <= 100
}

// The server gives an upload 16 times the size of the largest file.
fn problems_in_bounded_memory(file: Str) -> List<Text> {
  tasks.isolated(limits: tasks.Limits { memory: 8 * file.size }, () => problems_in(file))
}

test "an address with a great many accents is just a bad row" {
  address = "a" + "\u{301}\u{316}".repeat(50_000) + "@x.org"
  expect problems_in_bounded_memory("{header}{address},opt_out,news,").size == 1
}

test "a cell with a great many lines and commas is just ignored" {
  note = ",\n".repeat(100_000)
  expect problems_in_bounded_memory("note,{header}\"{note}\",ann@x.org,opt_out,news,") == []
}
