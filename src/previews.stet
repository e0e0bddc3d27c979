// Works out what accepting a pending batch would do.
part preview_acceptance, preview_sums

import json { Json }
import ./batches { Signature }
import ./consent { Statement, Summary, Verdict }
import ./history { comes_after, is_between }
import ./state { State }
import ./topics

// What counts for one address before the batch is accepted, and after.
pub type Sides { before: Summary, after: Summary }

pub fn sides(state: State, id: Str, address: Str) -> Sides {
  claim every topic: Text {
    result.effect_on(topic) == effect_of(state, id, address, topic)
  }

  // Both sides start from the rows that count either way, so a long history is read just once.
  replacing = state.would_replace(id)
  var before = history.about(state, address, replacing)
  var after = copy before
  if replacing is some(replaced) and state.entries.get((address, replaced)) is some(mistaken) {
    before.add_all(mistaken.statements)
  }

  if state.entries.get((address, id)) is some(pending) { after.add_all(pending.statements) }
  proof consent.only_the_rows_matter(before.rows, history.counted(state, address))
  proof consent.only_the_rows_matter(after.rows, with_batch(state, id, address))
  Sides { before, after }
}

pub type Effect = becomes_reachable | becomes_unreachable
pub Effect is Json

spec fn effect_between(was_reachable: Bool, is_reachable: Bool) -> Effect? {
  match (was_reachable, is_reachable) {
    (false, true) => :becomes_reachable
    (true, false) => :becomes_unreachable
    else => none
  }
}

// What a preview has to say of one address and topic.
pub spec fn effect_of(state: State, id: Str, address: Str, topic: Str) -> Effect? {
  opaque
  effect_between(
    history.is_reachable(state, address, topic),
    consent.may_contact(with_batch(state, id, address), topic),
  )
}

spec fn with_batch(state: State, id: Str, address: Str) -> [Statement] {
  kept = history.counted_after(state, address, state.would_replace(id))
  pending = state.entries.row((address, id)) else return kept
  kept + pending.statements
}

spec fn Sides.effect_on(self, topic: Str) -> Effect? {
  effect_between(consent.may_contact(@before.rows, topic), consent.may_contact(@after.rows, topic))
}

pub data Change { effect: Effect, before: Verdict, after: Verdict }

pub fn Sides.change(self, topic: Str) -> Change? {
  spec was = consent.may_contact(@before.rows, topic)
  spec will_be = consent.may_contact(@after.rows, topic)
  claim (result is none) == (was == will_be)
  claim if result is some(change) { (change.effect is :becomes_reachable) == will_be }
  claim if result is some(change) {
    change.before == @before.weigh(topic) and change.after == @after.weigh(topic)
  }

  (before, after) = (@before.weigh(topic), @after.weigh(topic))
  match (before.status is :reachable, after.status is :reachable) {
    (false, true) => Change { effect: :becomes_reachable, before, after }
    (true, false) => Change { effect: :becomes_unreachable, before, after }
    else => none
  }
}

// `resume_after` is the last address on the page, or none if there are no more.
pub data Page { changes: List<(Text, Change)>, resume_after: Text? }

// Returns up to `limit` of the changes in one topic, for the addresses after `after`, in order.
pub fn page(state: State, id: Str, topic: Str, after: Str?, limit: Int) -> Page {
  require limit > 0

  claim every (address, change) in result.changes {
    effect_of(state, id, address, topic) == some(change.effect)
      and is_between(address, after, result.resume_after)
  }

  // Nobody in the page's stretch of addresses is left out, and nobody comes twice.
  claim every address: Text {
    if is_between(address, after, result.resume_after)
        and effect_of(state, id, address, topic) is not none {
      any (listed, _) in result.changes { listed == address }
    }
  }

  claim is_in_order(result.changes)

  // Each page gets further, and none is over its limit.
  claim if result.resume_after is some(end) { comes_after(end, after) }
  claim result.changes.size <= limit

  addresses = addresses_in(state, id)
  var changes = List<(Text, Change)>()
  for done, address in addresses {
    invariant changes.size <= limit and is_in_order(changes)
    invariant every (listed, change) in changes {
      addresses[..done].has(listed)
        and comes_after(listed, after)
        and effect_of(state, id, listed, topic) == some(change.effect)
    }

    invariant every earlier in addresses[..done] {
      if comes_after(earlier, after) and effect_of(state, id, earlier, topic) is not none {
        any (listed, _) in changes { listed == earlier }
      }
    }

    if after is some(last) and address <= last { continue }
    change = sides(state, id, address).change(topic) else continue
    if changes.size == limit { return Page { resume_after: changes[limit - 1].0, changes } }
    changes.push((address, change))
  }

  Page { changes, resume_after: none }
}

spec fn is_in_order(changes: [(Text, Change)]) -> Bool {
  every later in 0..changes.size {
    every earlier in 0..later { changes[earlier].0 < changes[later].0 }
  }
}

pub data Total is Json { topic: Text, become_reachable: Int, become_unreachable: Int }

// Counts the changes in each topic that would have any.
//
// Weighing every address for every topic would be too slow. But a topic that none of an address's
// rows name has the same verdict as its parent. So for each topic that they do name, this records
// how it differs from its parent, and a topic's total is the sum of those from the root down to it.
pub fn totals(state: State, id: Str) -> List<Total> {
  claim every total in result {
    state.topic_names().has(total.topic)
      and total.become_reachable
        == count_of(state, id, addresses_in(state, id), total.topic, :becomes_reachable)
      and total.become_unreachable
        == count_of(state, id, addresses_in(state, id), total.topic, :becomes_unreachable)
  }

  // A topic is left out only if nothing would change in it.
  claim every topic in state.topic_names() {
    every address in addresses_in(state, id) {
      if effect_of(state, id, address, topic) is not none {
        any total in result { total.topic == topic }
      }
    }
  }

  addresses = addresses_in(state, id)
  var differences = Differences()
  for done, address in addresses {
    invariant are_differences(differences, state, id, addresses[..done])

    add_differences(edit differences, sides(state, id, address))
  }

  prove every topic: Text {
    every effect: Effect {
      sum_on_path(topic, effect, differences) == count_of(state, id, addresses, topic, effect)
    }
  } by {
    differences_add_up(differences, state, id, addresses, topic, :becomes_reachable)
    differences_add_up(differences, state, id, addresses, topic, :becomes_unreachable)
  }

  state.topic_names()
    .map(topic => Total {
      topic,
      become_reachable: sum_down_to(topic, :becomes_reachable, differences),
      become_unreachable: sum_down_to(topic, :becomes_unreachable, differences),
    })
    .filter(total => total.become_reachable > 0 or total.become_unreachable > 0)
}

// Returns each address that's named by the batch or by the one that it replaces, once and in order.
fn addresses_in(state: State, id: Str) -> List<Text> {
  claim every address: Text { result.has(address) == is_touched(state, id, address) }
  claim is_rising(result)

  // The batch has no effect on any other.
  claim every address: Text {
    every topic: Text {
      if not result.has(address) { effect_of(state, id, address, topic) is none }
    }
  }

  prove every address: Text {
    every topic: Text {
      if not is_touched(state, id, address) { effect_of(state, id, address, topic) is none }
    }
  } by {
    untouched_has_no_effect(state, id, address, topic)
  }

  replaced = state.would_replace(id) else return named_by(state, id)
  merged(named_by(state, id), named_by(state, replaced))
}

spec fn is_touched(state: State, id: Str, address: Str) -> Bool {
  state.entries.row((address, id)) is not none
    or (state.would_replace(id) is some(replaced)
      and state.entries.row((address, replaced)) is not none)
}

proof fn untouched_has_no_effect(state: State, id: Str, address: Str, topic: Str) {
  require not is_touched(state, id, address)

  claim effect_of(state, id, address, topic) is none

  consent.only_the_rows_matter(history.counted(state, address), with_batch(state, id, address))
}

spec fn is_rising(addresses: [Text]) -> Bool {
  every later in 0..addresses.size {
    every earlier in 0..later { addresses[earlier] < addresses[later] }
  }
}

fn merged(one: [Text], other: [Text]) -> List<Text> {
  claim every address: Text {
    result.has(address) == (one.has(address) or other.has(address))
  }

  claim is_rising(result)

  var both = one + other
  both.sort()
  both.dedup()
  both
}

fn named_by(state: State, id: Str) -> List<Text> {
  claim every address: Text {
    result.has(address) == (state.entries.row((address, id)) is not none)
  }

  claim is_rising(result)

  state.entries.all_with_key(it => it.batch, id).keys().map(((address, _)) => copy address)
}

// How many of these addresses the batch has this effect on.
spec fn count_of(state: State, id: Str, addresses: [Text], topic: Str, effect: Effect) -> Int {
  addresses.count(address => effect_of(state, id, address, topic) == some(effect))
}

// How many more addresses have an effect in a topic than have it in the topic's parent.
type Differences = Map<(Text, Effect), Int>

fn add_differences(edit differences: Differences, both: Sides) {
  claim every topic: Text {
    every effect: Effect {
      (differences.get((topic, effect)) else 0)
        == ((old differences).get((topic, effect)) else 0) + both.difference(topic, effect)
    }
  }

  named = both.before.named_topics().union(both.after.named_topics())
  for topic in named {
    invariant every other: Text {
      every effect: Effect {
        (differences.get((other, effect)) else 0)
          == ((old differences).get((other, effect)) else 0)
            + if named.has(other) and not _rest.has(other) {
              both.difference(other, effect)
            } else {
              0
            }
      }
    }

    if both.change(topic) is some(here) { differences.get_or_insert((topic, here.effect), 0) += 1 }

    if topics.parent(topic) is some(parent) and both.change(parent) is some(above) {
      differences.get_or_insert((topic, above.effect), 0) -= 1
    }
  }

  prove every topic: Text {
    if not named.has(topic) { both.is_like_parent(topic) }
  } by {
    unnamed_is_like_parent(both, topic)
  }
}

fn sum_down_to(topic: Str, effect: Effect, differences: Differences) -> Int {
  claim result == sum_on_path(topic, effect, differences)

  var sum = 0, at = topic
  loop {
    invariant sum + sum_on_path(at, effect, differences) == sum_on_path(topic, effect, differences)

    sum += differences.get((at, effect)) else 0
    at = topics.parent(at) else return sum
  }
}
