// Exporting a topic's audience, with the evidence for every address.
import codec
import error
import json { Json }
import server/http { Request }
import server/verbs { Verbs }
import ./access { Marketer }
import ./audiences
import ./replies { Evidence, PageSize }
import ./state { database, State }

pub fn add_routes(edit router: http.Router<Text>) { router.read("GET /audiences/:topic", list) }

// A place in an audience. It's only good at its revision, so that one export never mixes two
// histories, and keeps someone whose opt-out was accepted halfway through.
data Cursor { revision: Int, after: Text }

fn Cursor.encode(self) -> Text { "{@revision}-{codec.hex(@after)}" }

fn decode_cursor(encoded: Str) -> Cursor? {
  (revision, after) = encoded.cut('-')
  Cursor { revision: try revision.to_int(), after: try (try codec.from_hex(try after)).into_text() }
}

data MemberReply is Json {
  address: Text,
  sign_up: Evidence,
  overridden_opt_out: Evidence?,
  except: List<Text>,
}

data AudiencePage is Json { topic: Text, revision: Int, audience: List<MemberReply>, next: Text? }

fn read_page(state: State, topic: Str, from: Str?, limit: Int) -> AudiencePage {
  if not state.has_topic(topic) { fail error.not_found() }
  var after: Text? = none
  if from is some(encoded) {
    cursor = error.check_field("from", decode_cursor(encoded), "must be an earlier page's next")
    state.check_revision(cursor.revision)
    after = cursor.after
  }

  page = audiences.page(state, topic, after, limit)
  audience = page.members.map(member => MemberReply {
    address: member.address,
    sign_up: replies.evidence(state, member.sign_up),
    overridden_opt_out: member.overridden.map(opt_out => replies.evidence(state, opt_out)),
    except: member.except,
  })

  next = page.resume_after.map(last => Cursor { revision: state.revision, after: last }.encode())
  AudiencePage { topic, revision: state.revision, audience, next }
}

data Paging is http.Query { from: Text? = none, limit: PageSize = 100 }

fn list(_: Marketer, request: Request, topic: Str, paging: Paging) -> AudiencePage {
  database.read(request, state => read_page(state, topic, paging.from, paging.limit))
}
