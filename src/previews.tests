// Tests audiences and previews against the plain model.
import tasks
import zone { Zone }
import ./audiences
import ./lists
import ./model { Ledger, Said, Subject }
import ./samples { batch_by_mia, correction_of, signed_by }

fn with_topics() -> State {
  var state = State()
  for subject in Subject.all {
    if subject is not :everything { state.add_topic(subject.topic, signed_by("rex")) }
  }

  state
}

fn read_rows(state: State, said: [Said], zone: Zone?) -> List<lists.Row> {
  file = "address,action,topic,when\n" + said.map(row => row.csv_line()).join("\n")
  context = lists.Context {
    topics: Set.of(state.topic_names()),
    zone,
    now: Moment.from_seconds(1_800_000_000),
  }

  if said.is_empty() { [] } else { lists.parse(file, context) }
}

fn upload(edit state: State, id: Str, said: [Said], replaces: Str? = none) {
  rows = read_rows(state, said.filter(row => row.is_in_utc), Zone.new_utc())
    + read_rows(state, said.filter(row => not row.is_in_utc), none)
  state.add_batch(id, replaces.map(correction_of) else batch_by_mia, rows)
}

fn check_audience(state: State, accepted: [Said], subject: Subject) {
  members = audiences.page(state, subject.topic, none, 10).members
  expect members.map(member => copy member.address) == model.audience(accepted, subject)
  for member in members {
    expect member.except == model.exceptions(accepted, subject, member.address)
  }
}

// Reads the preview one change at a time.
fn previewed(state: State, id: Str, subject: Subject, effect: Effect) -> List<Text> {
  var found = List<Text>(), after: Text? = none
  loop {
    next = page(state, id, subject.topic, after, 1)
    for (address, change) in next.changes {
      if change.effect == effect { found.push(address) }
    }

    after = next.resume_after else return found
  }
}

// `turn` gives the order of acceptance, and `corrects` picks a batch to replace.
data Upload { turn: u8, rows: List<Said>, corrects: u8? }

test "each preview and each audience is the model's, whichever batch is accepted next" (
  uploads: List<Upload>,
) {
  var state = with_topics(), ledger = Ledger {}
  for at, next in uploads {
    if next.corrects is none { upload(edit state, "{at}", next.rows) }
  }

  for at in List.filled_by(uploads.size, i => i).sorted_by(i => uploads[i].turn) {
    Upload { rows, corrects, .. } = uploads[at]
    (id, replaces) = ("{at}", ledger.replaceable(corrects))
    if corrects is not none { upload(edit state, id, rows, replaces) }
    accepted = ledger.accepting(id, rows, replaces)

    var expected = List<Total>()
    for subject in Subject.all {
      (before, after) =
        (model.audience(ledger.rows(), subject), model.audience(accepted.rows(), subject))
      (gained, lost) =
        (after.filter(it => not before.has(it)), before.filter(it => not after.has(it)))
      expect previewed(state, id, subject, :becomes_reachable) == gained
      expect previewed(state, id, subject, :becomes_unreachable) == lost
      if before != after {
        expected.push(Total {
          topic: subject.topic,
          become_reachable: gained.size,
          become_unreachable: lost.size,
        })
      }
    }

    expect totals(state, id) == expected

    state.decide(id, :accepted, signed_by("rex"))
    ledger = accepted
    for subject in Subject.all { check_audience(state, ledger.rows(), subject) }
  }
}

type FewRows = List<Said> where 1 <= it.size <= 4

// Lists repeat each other, and an accepted batch is never removed. So if reading someone's history
// took memory for each of their rows, it would one day stop every export that came to them.
test "however often rows are repeated, reading them takes little memory" (
  rows: FewRows,
  is_accepted: Bool,
) {
  set_time_limit(120s)
  var state = with_topics()
  for id in 0..100 {
    upload(edit state, "{id}", List.filled_by(50, i => rows[i % rows.size]))
    if is_accepted { state.decide("{id}", :accepted, signed_by("rex")) }
  }

  upload(edit state, "next", rows)
  tasks.isolated(limits: tasks.Limits { memory: 128 << 10 }, () => {
    _ = totals(state, "next")
    _ = page(state, "next", "news", none, 10)
    check_audience(state, if is_accepted { rows[..] } else { [] }, :news)
  })
}
