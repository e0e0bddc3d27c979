// Works out what accepting a pending batch would do.
import json { Json }
import ./batches { Signature }
import ./consent { Statement, Verdict }
import ./history
import ./state { State }
import ./topics

// One address's history without the batch, and with it.
pub data Sides { before: List<Statement>, after: List<Statement> }

pub fn sides(state: State, id: Str, address: Str) -> Sides {
  claim every topic: Text {
    result.effect_on(topic) == effect_of(state, id, address, topic)
  }

  before = history.about(state, address)
  pending = state.entries.get((address, id)) else panic("the batch names this address")
  after = before + pending.statements
  proof consent.only_the_rows_matter(before, history.accepted(state, address))
  proof consent.only_the_rows_matter(after, with_batch(state, id, address))
  Sides { before, after }
}

pub type Effect = becomes_reachable | becomes_unreachable
pub Effect is Json

spec fn effect_between(was_reachable: Bool, is_reachable: Bool) -> Effect? {
  match (was_reachable, is_reachable) {
    (false, true) => :becomes_reachable
    (true, false) => :becomes_unreachable
    else => none
  }
}

// What a preview has to say of one address and topic.
pub spec fn effect_of(state: State, id: Str, address: Str, topic: Str) -> Effect? {
  effect_between(
    history.is_reachable(state, address, topic),
    consent.may_contact(with_batch(state, id, address), topic),
  )
}

spec fn with_batch(state: State, id: Str, address: Str) -> [Statement] {
  pending = state.entries.row((address, id)) else return history.accepted(state, address)
  history.accepted(state, address) + pending.statements
}

spec fn Sides.effect_on(self, topic: Str) -> Effect? {
  effect_between(consent.may_contact(@before, topic), consent.may_contact(@after, topic))
}

pub data Change { effect: Effect, before: Verdict, after: Verdict }

pub fn Sides.change(self, topic: Str) -> Change? {
  spec was = consent.may_contact(@before, topic)
  spec will_be = consent.may_contact(@after, topic)
  claim (result is none) == (was == will_be)
  claim if result is some(change) { (change.effect is :becomes_reachable) == will_be }

  (before, after) = (consent.weigh(@before, topic), consent.weigh(@after, topic))
  match (before.status is :reachable, after.status is :reachable) {
    (false, true) => Change { effect: :becomes_reachable, before, after }
    (true, false) => Change { effect: :becomes_unreachable, before, after }
    else => none
  }
}

pub data Total is Json { topic: Text, become_reachable: Int, become_unreachable: Int }

// Counts the changes in each topic that would have any.
//
// Weighing every address for every topic would be too slow. But a topic that none of an address's
// rows name has the same verdict as its parent. So for each topic that they do name, this records
// how it differs from its parent, and a topic's total is the sum of those from the root down to it.
pub fn totals(state: State, id: Str) -> List<Total> {
  var differences = Map<(Text, Effect), Int>()
  for row in state.entries.all_with_key(it => it.batch, id) {
    both = sides(state, id, row.key().0)
    for topic in Set.of(both.after.map(statement => copy statement.topic)) {
      if both.change(topic) is some(here) {
        differences.get_or_insert((topic, here.effect), 0) += 1
      }

      if topics.parent(topic) is some(parent) and both.change(parent) is some(above) {
        differences.get_or_insert((topic, above.effect), 0) -= 1
      }
    }
  }

  state.topic_names()
    .map(topic => Total {
      topic,
      become_reachable: sum_down_to(topic, :becomes_reachable, differences),
      become_unreachable: sum_down_to(topic, :becomes_unreachable, differences),
    })
    .filter(total => total.become_reachable > 0 or total.become_unreachable > 0)
}

fn sum_down_to(topic: Str, effect: Effect, differences: Map<(Text, Effect), Int>) -> Int {
  var sum = 0
  for (named, counted), difference in differences {
    if counted == effect and topics.covers(named, topic) { sum += difference }
  }

  sum
}

// Accepting a batch has just the effect that its preview shows, on every address and topic. That
// includes the addresses that it doesn't name. Nothing calls this, but it's proved.
pub fn accepting_does_what_was_shown(
  edit state: State,
  id: Str,
  by: Signature,
  address: Str,
  topic: Str,
) {
  claim effect_of(old state, id, address, topic) == effect_between(
    history.is_reachable(old state, address, topic),
    history.is_reachable(state, address, topic),
  )

  state.decide(id, :accepted, by)
  proof consent.only_the_rows_matter(
    history.accepted(state, address),
    with_batch(old state, id, address),
  )
}
