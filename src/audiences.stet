// Finds who may be contacted about a topic, a page at a time.
import ./consent { Statement }
import ./history
import ./state { State }

// `overridden` is the latest opt-out that covers the topic, and `except` has the narrower topics
// that they've left.
pub data Member { address: Text, sign_up: Statement, overridden: Statement?, except: List<Text> }

// All that's said of a member is true of their history, and nothing that they've left is missing.
spec fn Member.is_borne_out(self, statements: [Statement], topic: Str) -> Bool {
  consent.is_consent(@sign_up, statements, topic)
    and consent.is_last_opt_out(@overridden, statements, topic)
    and every narrow: Text {
      @except.has(narrow) == consent.has_left_beneath(statements, topic, narrow)
    }
}

// `resume_after` is the last address that was looked at, or none if there are no more.
pub data Page { members: List<Member>, resume_after: Text? }

// This bounds a page's work when few people are reachable.
const max_looked_at = 10_000

// Returns up to `limit` members whose addresses come after `after`, in order.
pub fn page(
  state: State,
  topic: Str,
  after: Str?,
  limit: Int,
  look_at: Int = max_looked_at,
) -> Page {
  claim every member in result.members {
    member.is_borne_out(history.about(state, member.address), topic)
  }

  var members = List<Member>(), last: Text? = after
  for _ in 0..look_at {
    address = history.next_address(state, last) else return Page { members, resume_after: none }
    if members.size == limit { break }
    if as_member(address, history.about(state, address), topic) is some(member) {
      members.push(member)
    }

    last = address
  }

  Page { members, resume_after: last }
}

fn as_member(address: Str, statements: [Statement], topic: Str) -> Member? {
  claim (result is not none) == consent.may_contact(statements, topic)
  claim if result is some(member) {
    member.address == address and member.is_borne_out(statements, topic)
  }

  verdict = consent.weigh(statements, topic)
  if verdict.status is not :reachable { return none }
  Member {
    address,
    sign_up: verdict.sign_up else panic("whoever is reachable has a sign-up"),
    overridden: verdict.opt_out,
    except: consent.left_beneath(statements, topic),
  }
}
