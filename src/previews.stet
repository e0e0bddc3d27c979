// Works out what accepting a pending batch would do to each address. A topic's list and the totals
// are both made from that, each in its own part.
part preview_list, preview_totals, preview_sums, preview_acceptance

import json { Json }
import ./batches { Signature }
import ./consent { Statement, Summary, Verdict }
import ./history { comes_after, is_between }
import ./state { State }
import ./topics

// What counts for one address before the batch is accepted, and after.
pub type Sides { before: Summary, after: Summary }

pub fn sides(state: State, id: Str, address: Str) -> Sides {
  claim every topic: Text {
    result.effect_on(topic) == effect_of(state, id, address, topic)
  }

  // Both sides start from the rows that count either way, so a long history is read just once.
  replacing = state.would_replace(id)
  var before = history.about(state, address, replacing)
  var after = copy before
  if replacing is some(replaced) and state.entries.get((address, replaced)) is some(mistaken) {
    before.add_all(mistaken.statements)
  }

  if state.entries.get((address, id)) is some(pending) { after.add_all(pending.statements) }
  proof consent.only_the_rows_matter(before.rows, history.counted(state, address))
  proof consent.only_the_rows_matter(after.rows, with_batch(state, id, address))
  Sides { before, after }
}

pub type Effect = becomes_reachable | becomes_unreachable
pub Effect is Json

spec fn effect_between(was_reachable: Bool, is_reachable: Bool) -> Effect? {
  match (was_reachable, is_reachable) {
    (false, true) => :becomes_reachable
    (true, false) => :becomes_unreachable
    else => none
  }
}

// What a preview has to say of one address and topic.
pub spec fn effect_of(state: State, id: Str, address: Str, topic: Str) -> Effect? {
  opaque
  effect_between(
    history.is_reachable(state, address, topic),
    consent.may_contact(with_batch(state, id, address), topic),
  )
}

spec fn with_batch(state: State, id: Str, address: Str) -> [Statement] {
  kept = history.counted_replacing(state, address, state.would_replace(id))
  pending = state.entries.row((address, id)) else return kept
  kept + pending.statements
}

spec fn Sides.effect_on(self, topic: Str) -> Effect? {
  effect_between(consent.may_contact(@before.rows, topic), consent.may_contact(@after.rows, topic))
}

pub data Change { effect: Effect, before: Verdict, after: Verdict }

pub fn Sides.change(self, topic: Str) -> Change? {
  spec was = consent.may_contact(@before.rows, topic)
  spec will_be = consent.may_contact(@after.rows, topic)
  claim (result is none) == (was == will_be)
  claim if result is some(change) { (change.effect is :becomes_reachable) == will_be }
  claim if result is some(change) {
    change.before == @before.weigh(topic) and change.after == @after.weigh(topic)
  }

  (before, after) = (@before.weigh(topic), @after.weigh(topic))
  match (before.status is :reachable, after.status is :reachable) {
    (false, true) => Change { effect: :becomes_reachable, before, after }
    (true, false) => Change { effect: :becomes_unreachable, before, after }
    else => none
  }
}

// Returns each address that's named by the batch or by the one that it replaces, once and in order.
fn addresses_in(state: State, id: Str) -> List<Text> {
  claim every address: Text { result.has(address) == is_touched(state, id, address) }
  claim is_rising(result)

  // The batch has no effect on any other.
  claim every address: Text {
    every topic: Text {
      if not result.has(address) { effect_of(state, id, address, topic) is none }
    }
  }

  prove every address: Text {
    every topic: Text {
      if not is_touched(state, id, address) { effect_of(state, id, address, topic) is none }
    }
  } by {
    untouched_has_no_effect(state, id, address, topic)
  }

  replaced = state.would_replace(id) else return named_by(state, id)
  merged(named_by(state, id), named_by(state, replaced))
}

spec fn is_touched(state: State, id: Str, address: Str) -> Bool {
  state.entries.row((address, id)) is not none
    or (state.would_replace(id) is some(replaced)
      and state.entries.row((address, replaced)) is not none)
}

proof fn untouched_has_no_effect(state: State, id: Str, address: Str, topic: Str) {
  require not is_touched(state, id, address)

  claim effect_of(state, id, address, topic) is none

  consent.only_the_rows_matter(history.counted(state, address), with_batch(state, id, address))
}

spec fn is_rising(addresses: [Text]) -> Bool {
  every later in 0..addresses.size {
    every earlier in 0..later { addresses[earlier] < addresses[later] }
  }
}

fn merged(one: [Text], other: [Text]) -> List<Text> {
  claim every address: Text {
    result.has(address) == (one.has(address) or other.has(address))
  }

  claim is_rising(result)

  var both = one + other
  both.sort()
  both.dedup()
  both
}

fn named_by(state: State, id: Str) -> List<Text> {
  claim every address: Text {
    result.has(address) == (state.entries.row((address, id)) is not none)
  }

  claim is_rising(result)

  state.entries.all_with_key(it => it.batch, id).keys().map(((address, _)) => copy address)
}
