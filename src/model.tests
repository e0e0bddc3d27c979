// A plain model of who may be contacted. It's written from the spec's words, and calls none of the
// program's code.

// `path` is the topic and those above it.
pub table Subject | topic: Str        | path: Str {
  everything      | "all"             | "all"
  news            | "news"            | "all news"
  sport           | "news.sport"      | "all news news.sport"
  golf            | "news.sport.golf" | "all news news.sport news.sport.golf"
  newsletter      | "newsletter"      | "all newsletter"
}

// The digits are the points on a toy timeline at which it could have happened, if its list names
// UTC and if it names no zone. 3 is the first second of March in UTC, 4 is the rest of that day,
// and 5 and 6 are the halves of the rest of March.
pub table Dated  | written: Str                | in_utc: Str  | anywhere: Str {
  unknown        | ""                          | "0123456789" | "0123456789"
  year           | "2024"                      | "12345678"   | "0123456789"
  february       | "2024-02"                   | "2"          | "1234"
  march          | "2024-03"                   | "3456"       | "234567"
  first_of_march | "2024-03-01"                | "34"         | "2345"
  midnight       | "2024-03-01T00:00:00Z"      | "34"         | "34"
  first_second   | "2024-03-01T01:00:00+01:00" | "3"          | "3"
  minute_before  | "2024-03-01T00:59+01:00"    | "2"          | "2"
  local_midnight | "2024-03-01 00:00:00"       | "34"         | "2345"
  local_start    | "2024-03-01 00:00:00.5"     | "3"          | "234"
  local_morning  | "2024-03-01 10:00"          | "4"          | "234"
  april          | "2024-04"                   | "7"          | "678"
}

pub type Person = ann | bo
pub data Said { who: Person, is_sign_up: Bool, subject: Subject, dated: Dated, is_in_utc: Bool }

// What each accepted batch holds, by its id, and which have been replaced by which.
pub data Ledger { batches: Map<Text, List<Said>> = Map(), replaced_by: Map<Text, Text> = Map() }

pub fn Ledger.accepting(take self, id: Str, rows: [Said], replaces: Str?) -> Ledger {
  @batches[id] = rows
  if replaces is some(mistaken) { @replaced_by[mistaken] = id }
  self
}

// It's as if the replaced batches had never held their sign-ups.
pub fn Ledger.rows(self) -> List<Said> {
  @batches.keys().flat_map(id => {
    @batches[id].filter(row => not (row.is_sign_up and @replaced_by.has(id)))
  })
}

// Turns a generated number into a batch that can be corrected, if there is one.
pub fn Ledger.replaceable(self, choice: u8?) -> Text? {
  ids = @batches.keys().filter(id => not @replaced_by.has(id))
  if ids.is_empty() { none } else { ids[Int(try choice) % ids.size] }
}

// A correction with rows can't leave out the zone that its batch named.
pub fn Ledger.needs_a_zone(self, rows: [Said], replaces: Str) -> Bool {
  rows.any(row => not row.is_in_utc) and @batches[replaces].any(row => row.is_in_utc)
}

pub fn audience(rows: [Said], subject: Subject) -> List<Text> {
  Person.all
    .filter(who => {
      theirs = rows.filter(row => row.who == who and subject.path.split(' ').has(row.subject.topic))
      (sign_ups, opt_outs) =
        (theirs.filter(row => row.is_sign_up), theirs.filter(row => not row.is_sign_up))
      not sign_ups.is_empty()
        and opt_outs.all(left => sign_ups.any(joined => is_later(joined, left)))
    })
    .map(who => "{who}@x.org")
}

// Returns the subjects at or beneath this one that the address left, and is still out of.
pub fn exceptions(rows: [Said], subject: Subject, address: Str) -> List<Text> {
  Subject.all
    .filter(narrow => {
      narrow.path.split(' ').has(subject.topic)
        and rows.any(
          row => "{row.who}@x.org" == address and not row.is_sign_up and row.subject == narrow
        )
        and not audience(rows, narrow).has(address)
    })
    .map(narrow => copy narrow.topic)
}

fn Said.ticks(self) -> Str {
  if @is_in_utc { @dated.in_utc } else { @dated.anywhere }
}

fn is_later(one: Said, other: Said) -> Bool {
  one.ticks().bytes.all(mine => other.ticks().bytes.all(theirs => mine > theirs))
}

pub fn Said.csv_line(self) -> Text {
  action = if @is_sign_up { "sign_up" } else { "opt_out" }
  "{@who}@x.org,{action},{@subject.topic},{@dated.written}"
}
