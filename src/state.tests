// These tests break each rule in `State.rules` on purpose. The routes never do, so nothing else
// would notice if a rule were weakened or removed.

fn signed_by(member_id: Str) -> Signature {
  Signature { member_id, name: member_id, at: Moment.epoch() }
}

// Returns whether the rules let this member make this edit.
fn is_allowed(member_id: Str, role: Int, make_edit: fn(edit State)) -> Bool {
  var before = State {}
  before.topics.put("news", signed_by("rex"))
  var after = copy before, tx = saved_state.fake_tx(member_id, Moment.epoch(), role)
  make_edit(edit after)
  saved_state.run_rules(before, after, edit tx)
  tx.broken_rule is none
}

test "only a reviewer adds a topic, and it then stays" {
  expect is_allowed("rex", access.reviewer, state => state.topics.put("shop", signed_by("rex")))
  expect not is_allowed("mia", access.marketer, state => state.topics.put("shop", signed_by("mia")))
  expect not is_allowed("ada", access.admin, state => state.topics.remove("news"))
}
