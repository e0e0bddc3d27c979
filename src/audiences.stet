// Finds who may be contacted about a topic, a page at a time.
import ./consent { Statement }
import ./history { comes_after, is_between }
import ./state { State }

// `overridden` is the latest opt-out that covers the topic, and `except` has the narrower topics
// that they've left.
pub data Member { address: Text, sign_up: Statement, overridden: Statement?, except: List<Text> }

// All that's said of a member is true of their history, and nothing that they've left is missing.
spec fn Member.is_borne_out(self, statements: [Statement], topic: Str) -> Bool {
  consent.is_consent(@sign_up, statements, topic)
    and consent.is_last_opt_out(@overridden, statements, topic)
    and every narrow: Text {
      @except.has(narrow) == consent.has_left_beneath(statements, topic, narrow)
    }
}

// `resume_after` is the last address that was looked at, or none if there are no more.
pub data Page { members: List<Member>, resume_after: Text? }

spec fn is_in_order(members: [Member]) -> Bool {
  every later in 0..members.size {
    every earlier in 0..later { members[earlier].address < members[later].address }
  }
}

spec fn exception_count(members: [Member]) -> Int { members.sum(member => member.except.size) }

// This bounds a page's work when few people are reachable, or when they've left many topics.
const max_looked_at = 10_000

// Returns up to `limit` members whose addresses come after `after`, in order.
pub fn page(
  state: State,
  topic: Str,
  after: Str?,
  limit: Int,
  look_at: Int = max_looked_at,
) -> Page {
  require limit > 0, look_at > 0

  claim every member in result.members {
    member.is_borne_out(history.counted(state, member.address), topic)
  }

  // Nobody in the page's stretch of addresses is left out.
  claim every address: Text {
    if is_between(address, after, result.resume_after)
        and history.is_reachable(state, address, topic) {
      any member in result.members { member.address == address }
    }
  }

  // Nobody comes twice, on this page or the next, which starts where this one's stretch ends.
  claim is_in_order(result.members)
  claim every member in result.members { is_between(member.address, after, result.resume_after) }

  // Each page gets further, and none is over its limit.
  claim if result.resume_after is some(end) { comes_after(end, after) }
  claim result.members.size <= limit

  // A page that has `look_at` exceptions takes no more members, since each may bring many more.
  claim if not result.members.is_empty() {
    exception_count(result.members[..result.members.size - 1]) < look_at
  }

  var members = List<Member>(), last: Text? = after, exceptions = 0
  for looked_at in 0..look_at {
    invariant if looked_at == 0 {
      last == after and members.is_empty()
    } else {
      last is some(end) and comes_after(end, after)
    }

    invariant exceptions == exception_count(members)
    invariant every member in members { is_between(member.address, after, last) }
    invariant every other: Text {
      if looked_at > 0
          and is_between(other, after, last)
          and history.is_reachable(state, other, topic) {
        any member in members { member.address == other }
      }
    }

    address = history.next_address(state, last) else return Page { members, resume_after: none }
    if members.size == limit or exceptions >= look_at { break }
    if as_member(state, address, topic) is some(member) {
      exceptions += member.except.size
      members.push(member)
    }

    last = address
  }

  Page { members, resume_after: last }
}

fn as_member(state: State, address: Str, topic: Str) -> Member? {
  claim (result is not none) == history.is_reachable(state, address, topic)
  claim if result is some(member) {
    member.address == address and member.is_borne_out(history.counted(state, address), topic)
  }

  summary = history.about(state, address)
  proof consent.only_the_rows_matter(summary.rows, history.counted(state, address))
  verdict = summary.weigh(topic)
  if verdict.status is not :reachable { return none }
  Member {
    address,
    sign_up: verdict.sign_up else panic("whoever is reachable has a sign-up"),
    overridden: verdict.opt_out,
    except: summary.left_beneath(topic),
  }
}
