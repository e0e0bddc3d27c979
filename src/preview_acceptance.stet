// Proves what accepting a batch does. The server never runs any of this.
part of previews

// Accepting a batch has just the effect that its preview shows, on every address and topic. That
// includes the addresses that it doesn't name.
pub fn accepting_does_what_was_shown(
  edit state: State,
  id: Str,
  by: Signature,
  address: Str,
  topic: Str,
) {
  claim effect_of(old state, id, address, topic) == effect_between(
    history.is_reachable(old state, address, topic),
    history.is_reachable(state, address, topic),
  )

  state.decide(id, :accepted, by)
  proof consent.only_the_rows_matter(
    history.counted(state, address),
    with_batch(old state, id, address),
  )
}

// Whatever a correction replaces, it can't undo someone's opt-out or stand in for their consent.
pub fn a_correction_takes_back_only_sign_ups(
  edit state: State,
  id: Str,
  by: Signature,
  address: Str,
  topic: Str,
) {
  claim every left in history.counted(old state, address) {
    if left.action is :opt_out { history.counted(state, address).has(left) }
  }

  // Nobody becomes reachable unless it has a sign-up of theirs.
  claim if history.is_reachable(state, address, topic)
      and not history.is_reachable(old state, address, topic) {
    any joined: Statement {
      joined.action is :sign_up and (old state).has_stored(id, address, joined)
    }
  }

  state.decide(id, :accepted, by)
  proof consent.only_a_new_sign_up_opens_a_topic(
    history.counted(old state, address),
    history.counted(state, address),
    topic,
  )
}
