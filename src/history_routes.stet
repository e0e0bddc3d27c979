// Explaining where one address stands.
import error
import json { Json }
import server/http { Request, WithSlashes }
import server/verbs { Verbs }
import ./access { Marketer }
import ./addresses { Address }
import ./cursors { RowPaging }
import ./history
import ./replies { Evidence, Explanation }
import ./state { database }

pub fn add_routes(edit router: http.Router<Text>) {
  router.read("GET /addresses/:address*", explain)
  router.read("GET /addresses/:address*/history", list_history)
}

fn normalized(address: WithSlashes) -> Address {
  error.check_field("address", addresses.normalize(address.text), "must be an email address")
}

data Standing is Json { address: Text, revision: Int, topics: Map<Text, Explanation> }

fn explain(_: Marketer, request: Request, address: WithSlashes) -> Standing {
  wanted = normalized(address)
  database.read(request, state => {
    summary = history.about(state, wanted)
    topics = Map.of(
      state.topic_names(),
      topic => (copy topic, replies.explanation(state, summary.weigh(topic))),
    )
    Standing { address: wanted, revision: state.revision, topics }
  })
}

data HistoryPage is Json { address: Text, history: List<Evidence>, next: Text? }

// A page has the rows from up to `limit` batches, in the order that those were uploaded.
fn list_history(
  _: Marketer,
  request: Request,
  address: WithSlashes,
  paging: RowPaging,
) -> HistoryPage {
  wanted = normalized(address)
  database.read(request, state => {
    entries = state.entries.all().under(wanted)
    page = cursors.page(entries, paging, ((_, id), entry) => {
      if not state.was_accepted(id) { return none }
      some(entry.statements.map(statement => replies.evidence(state, statement)))
    })

    HistoryPage {
      address: wanted,
      history: page.items.flat_map(rows => copy rows),
      next: page.next,
    }
  })
}
