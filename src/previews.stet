// Works out what accepting a pending batch would do.
import json { Json }
import ./consent { Statement, Verdict }
import ./history
import ./state { Entry, State }
import ./topics

// One address's history without the batch, and with it.
pub data Sides { before: List<Statement>, after: List<Statement> }

pub fn sides(state: State, address: Str, pending: Entry) -> Sides {
  before = history.about(state, address)
  Sides { before, after: before + pending.statements }
}

pub type Effect = becomes_reachable | becomes_unreachable
pub Effect is Json

pub data Change { effect: Effect, before: Verdict, after: Verdict }

pub fn Sides.change(self, topic: Str) -> Change? {
  spec was = consent.may_contact(@before, topic)
  spec will_be = consent.may_contact(@after, topic)
  claim (result is none) == (was == will_be)
  claim if result is some(change) { (change.effect is :becomes_reachable) == will_be }

  (before, after) = (consent.weigh(@before, topic), consent.weigh(@after, topic))
  match (before.status is :reachable, after.status is :reachable) {
    (false, true) => Change { effect: :becomes_reachable, before, after }
    (true, false) => Change { effect: :becomes_unreachable, before, after }
    else => none
  }
}

pub data Total is Json { topic: Text, become_reachable: Int, become_unreachable: Int }

// Counts the changes in each topic that would have any.
//
// Weighing every address for every topic would be too slow. But a topic that none of an address's
// rows name has the same verdict as its parent. So for each topic that they do name, this records
// how it differs from its parent, and a topic's total is the sum of those from the root down to it.
pub fn totals(state: State, id: Str) -> List<Total> {
  var differences = Map<(Text, Effect), Int>()
  for row in state.entries.all_with_key(it => it.batch, id) {
    both = sides(state, row.key().0, row.value())
    for topic in Set.of(both.after.map(statement => copy statement.topic)) {
      if both.change(topic) is some(here) {
        differences.get_or_insert((topic, here.effect), 0) += 1
      }

      if topics.parent(topic) is some(parent) and both.change(parent) is some(above) {
        differences.get_or_insert((topic, above.effect), 0) -= 1
      }
    }
  }

  state.topic_names()
    .map(topic => Total {
      topic,
      become_reachable: sum_down_to(topic, :becomes_reachable, differences),
      become_unreachable: sum_down_to(topic, :becomes_unreachable, differences),
    })
    .filter(total => total.become_reachable > 0 or total.become_unreachable > 0)
}

fn sum_down_to(topic: Str, effect: Effect, differences: Map<(Text, Effect), Int>) -> Int {
  var sum = 0
  for (named, counted), difference in differences {
    if counted == effect and topics.covers(named, topic) { sum += difference }
  }

  sum
}
