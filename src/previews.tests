// Tests audiences and previews against a plain model. It's written from the spec's words, and calls
// none of the program's code.
import zone { Zone }
import ./audiences
import ./batches { Batch, Signature }
import ./lists

// `path` is the topic and those above it.
table Subject | topic: Str        | path: Str {
  everything  | "all"             | "all"
  news        | "news"            | "all news"
  sport       | "news.sport"      | "all news news.sport"
  golf        | "news.sport.golf" | "all news news.sport news.sport.golf"
  newsletter  | "newsletter"      | "all newsletter"
}

// `ticks` are the points on a toy timeline at which it could have happened.
table Dated      | written: Str           | ticks: Str {
  unknown        | ""                     | "012345678"
  year           | "2024"                 | "1234567"
  february       | "2024-02"              | "2"
  march          | "2024-03"              | "345"
  first_of_march | "2024-03-01"           | "34"
  midnight       | "2024-03-01T00:00:00Z" | "3"
  april          | "2024-04"              | "6"
}

type Person = ann | bo
data Said { who: Person, is_sign_up: Bool, subject: Subject, dated: Dated }

fn model_audience(rows: [Said], subject: Subject) -> List<Text> {
  Person.all
    .filter(who => {
      theirs = rows.filter(row => row.who == who and subject.path.split(' ').has(row.subject.topic))
      (sign_ups, opt_outs) =
        (theirs.filter(row => row.is_sign_up), theirs.filter(row => not row.is_sign_up))
      not sign_ups.is_empty()
        and opt_outs.all(left => sign_ups.any(joined => is_later(joined, left)))
    })
    .map(who => "{who}@x.org")
}

// Returns the subjects at or beneath this one that the address left, and is still out of.
fn model_except(rows: [Said], subject: Subject, address: Str) -> List<Text> {
  Subject.all
    .filter(narrow => {
      narrow.path.split(' ').has(subject.topic)
        and rows.any(
          row => "{row.who}@x.org" == address and not row.is_sign_up and row.subject == narrow
        )
        and not model_audience(rows, narrow).has(address)
    })
    .map(narrow => copy narrow.topic)
}

fn is_later(one: Said, other: Said) -> Bool {
  one.dated.ticks.bytes.all(mine => other.dated.ticks.bytes.all(theirs => mine > theirs))
}

const by_rex = Signature { member_id: "rex", name: "rex", at: Moment.epoch() }

fn with_topics() -> State {
  var state = State {}
  for subject in Subject.all {
    if subject is not :everything { state.add_topic(subject.topic, by_rex) }
  }

  state
}

fn upload(edit state: State, id: Str, said: [Said]) {
  var file = "address,action,topic,when\n"
  for row in said {
    action = if row.is_sign_up { "sign_up" } else { "opt_out" }
    file.add("{row.who}@x.org,{action},{row.subject.topic},{row.dated.written}\n")
  }

  context = lists.Context {
    topics: Set.of(state.topic_names()),
    zone: Zone.new_utc(),
    now: Moment.from_seconds(1_800_000_000),
  }

  rows = if said.is_empty() { List<lists.Row>() } else { lists.parse(file, context) }
  state.add_batch(
    id,
    Batch { source: "shop", zone: "UTC", sign_ups: 0, opt_outs: 0, uploaded: by_rex },
    rows,
  )
}

fn check_audience(state: State, accepted: [Said], subject: Subject) {
  members = audiences.page(state, subject.topic, none, 10).members
  expect members.map(member => copy member.address) == model_audience(accepted, subject)
  for member in members {
    expect member.except == model_except(accepted, subject, member.address)
  }
}

// Reads the preview one change at a time.
fn previewed(state: State, id: Str, subject: Subject, effect: Effect) -> List<Text> {
  var found = List<Text>(), after: Text? = none
  loop {
    next = page(state, id, subject.topic, after, 1)
    for (address, change) in next.changes {
      if change.effect == effect { found.push(address) }
    }

    after = next.resume_after else return found
  }
}

test "each preview and each audience is the model's, whichever batch is accepted next" (
  uploads: List<(u8, List<Said>)>,
) {
  var state = with_topics(), accepted = List<Said>()
  for at, (_, rows) in uploads { upload(edit state, "{at}", rows) }

  // The generated numbers give the order of acceptance.
  for at in List.filled_by(uploads.size, i => i).sorted_by(i => uploads[i].0) {
    (id, rows) = ("{at}", uploads[at].1)
    var expected = List<Total>()
    for subject in Subject.all {
      (before, after) =
        (model_audience(accepted, subject), model_audience(accepted + rows, subject))
      (gained, lost) =
        (after.filter(it => not before.has(it)), before.filter(it => not after.has(it)))
      expect previewed(state, id, subject, :becomes_reachable) == gained
      expect previewed(state, id, subject, :becomes_unreachable) == lost
      if before != after {
        expected.push(Total {
          topic: subject.topic,
          become_reachable: gained.size,
          become_unreachable: lost.size,
        })
      }
    }

    expect totals(state, id) == expected

    state.decide(id, :accepted, by_rex)
    accepted.extend(rows)
    for subject in Subject.all { check_audience(state, accepted, subject) }
  }
}
