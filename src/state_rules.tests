// These tests break each rule in `State.rules` on purpose. The routes never do, so nothing else
// would notice if a rule were weakened or removed.
import server/members
import ./samples { anns_opt_out, batch_by_mia, correction_of, signed_by }
import ./timing

// Returns whether the rules let this member make this edit, when Mia's batch "first" is pending and
// her batch "done" is accepted. "fix" is a pending correction of "done". "wrong" has been replaced
// by "right", while "late" was waiting to replace it too.
fn is_allowed(member_id: Str, role: Int, make_edit: fn(edit State)) -> Bool {
  var before = State {}
  before.topics.put("news", signed_by("rex"))
  before.add_batch("first", batch_by_mia, [anns_opt_out])
  before.add_batch("done", batch_by_mia, [anns_opt_out])
  before.decide("done", :accepted, signed_by("rex"))
  before.add_batch("fix", correction_of("done"), [])

  before.add_batch("wrong", batch_by_mia, [anns_opt_out])
  before.decide("wrong", :accepted, signed_by("rex"))
  for id in ["right", "late"] { before.add_batch(id, correction_of("wrong"), []) }
  before.decide("right", :accepted, signed_by("rex"))

  var after = copy before, tx = saved_state.fake_tx(member_id, Moment.epoch(), role)
  make_edit(edit after)
  saved_state.run_rules(before, after, edit tx)
  tx.broken_rule is none
}

test "only an admin sets a role, and never their own" {
  (role, is_own) = (each(access.reviewer, access.admin), each(true, false))
  var joining = saved_state.fake_tx("", Moment.epoch(), 0)
  sam = members.add_account(edit joining, "sam", members.no_password(), database)

  var tx = saved_state.fake_tx(if is_own { sam.id[..] } else { "ada" }, Moment.epoch(), role)
  swap(edit tx.members, edit joining.members)
  members.set_role(edit tx, sam.id, access.marketer, members.allowed_by_app(), database)
  saved_state.run_rules(State {}, State {}, edit tx)
  expect (tx.broken_rule is none) == (role == access.admin and not is_own)
}

test "only a reviewer adds a topic, and it then stays" {
  expect is_allowed("rex", access.reviewer, state => state.add_topic("shop", signed_by("rex")))
  expect not is_allowed("mia", access.marketer, state => state.add_topic("shop", signed_by("mia")))
  expect not is_allowed("ada", access.admin, state => {
    state.topics.remove("news")
    state.revision += 1
  })
}

test "a topic is added beneath one that exists" {
  (topic, is_fair) = each(("news.sport", true), ("shop.sport", false), ("all", false))
  expect is_allowed("rex", access.reviewer, state => state.add_topic(topic, signed_by("rex")))
    == is_fair
}

test "a batch starts out pending, in its uploader's name" {
  expect is_allowed("mia", access.marketer, state => state.add_batch("new", batch_by_mia, [
    anns_opt_out,
  ]))
  expect not is_allowed("mia", 0, state => state.add_batch("new", batch_by_mia, []))
  expect not is_allowed("rex", access.reviewer, state => state.add_batch("new", batch_by_mia, []))

  accepted = Batch { ..batch_by_mia, stage: :accepted, decided: signed_by("rex") }
  expect not is_allowed("mia", access.reviewer, state => state.add_batch("new", accepted, []))
}

test "a new correction with rows names a zone if its batch did" {
  (zone, sign_ups, opt_outs, is_fair) = each(
    ("unknown", 1, 0, false),
    ("unknown", 0, 1, false),
    ("unknown", 0, 0, true),
    ("Europe/Berlin", 1, 1, true),
  )

  batch = Batch { ..correction_of("done"), zone, sign_ups, opt_outs }
  expect is_allowed("mia", access.marketer, state => state.add_batch("new", batch, [])) == is_fair
}

test "rows arrive with their batch, never change, and go only if it's turned down" {
  key = each(("ann@x.org", "first"), ("bo@x.org", "first"), ("bo@x.org", "no such batch"))
  expect not is_allowed("ada", access.admin, state => state.entries.put(key, Entry {
    statements: [],
  }))

  expect not is_allowed("ada", access.admin, state => state.entries.remove(("ann@x.org", "first")))
  expect not is_allowed("ada", access.admin, state => state.entries.remove(("ann@x.org", "done")))
  expect not is_allowed("ada", access.admin, state => state.entries.remove(("ann@x.org", "wrong")))
  expect is_allowed("rex", access.reviewer, state => {
    state.decide("first", :rejected, signed_by("rex"))
    expect state.entries.all().keys() == [("ann@x.org", "done"), ("ann@x.org", "wrong")]
  })
}

test "a row names the batch that it came in" {
  named = each("new", "done")
  statement = Statement {
    action: :sign_up,
    topic: "news",
    when: timing.undated,
    batch: named,
    line: 2,
  }

  expect is_allowed("mia", access.marketer, state => {
    state.batches.insert("new", batch_by_mia)
    state.entries.insert(("ann@x.org", "new"), Entry { statements: [statement] })
  }) == (named == "new")
}

test "a batch is decided once, and is otherwise never changed" {
  expect not is_allowed(
    "rex",
    access.reviewer,
    state => state.decide("done", :rejected, signed_by("rex")),
  )
  expect not is_allowed(
    "rex",
    access.reviewer,
    state => state.decide("first", :rejected, signed_by("ada")),
  )
  expect not is_allowed("rex", access.reviewer, state => state.batches.remove("done"))
  expect not is_allowed("rex", access.reviewer, state => {
    state.decide("first", :accepted, signed_by("rex"))
    _ = state.batches.update("first", batch => { batch.source = "fair" })
  })
}

// This raises the revision, so that it isn't the rule about that which refuses the edit.
fn State.rewrite(edit self, id: Str, rewritten: fn(Batch) -> Batch) {
  @batches.put(id, rewritten(@batches.get(id) else panic("no such batch")))
  @revision += 1
}

fn may_rex(make_edit: fn(edit State)) -> Bool { is_allowed("rex", access.reviewer, make_edit) }

test "a batch is replaced just when a correction of it is accepted" {
  expect may_rex(state => state.decide("fix", :accepted, signed_by("rex")))

  for id in ["fix", "late"] {
    expect not may_rex(state => {
      state.rewrite(id, it => Batch { ..it, stage: :accepted, decided: signed_by("rex") })
    })
  }

  for id in ["fix", "first", "right", "no such batch"] {
    expect not may_rex(state => {
      state.decide("first", :accepted, signed_by("rex"))
      state.mark_replaced("done", id)
    })
  }
}

test "a replaced batch keeps its other fields, and stays replaced by the same correction" {
  expect not may_rex(state => {
    state.decide("fix", :accepted, signed_by("rex"))
    state.rewrite("done", it => Batch { ..it, decided: signed_by("ada") })
  })

  expect not may_rex(state => {
    state.rewrite("wrong", it => Batch { ..it, stage: :accepted, replaced_by: none })
  })

  expect not may_rex(state => {
    state.rewrite("late", it => Batch { ..it, stage: :accepted, decided: signed_by("rex") })
    state.rewrite("wrong", it => Batch { ..it, replaced_by: "late" })
  })
}

test "only a reviewer who didn't upload a batch accepts it" {
  expect is_allowed(
    "rex",
    access.reviewer,
    state => state.decide("first", :accepted, signed_by("rex")),
  )
  expect not is_allowed(
    "max",
    access.marketer,
    state => state.decide("first", :accepted, signed_by("max")),
  )
  expect not is_allowed(
    "mia",
    access.admin,
    state => state.decide("first", :accepted, signed_by("mia")),
  )
}

test "only another reviewer rejects a batch, and only its uploader withdraws it" {
  (member_id, role, allowed) = each(
    ("mia", 0, ""),
    ("mia", access.marketer, "withdrawn"),
    ("mia", access.admin, "withdrawn"),
    ("rex", 0, ""),
    ("rex", access.marketer, ""),
    ("rex", access.reviewer, "rejected"),
    ("rex", access.admin, "rejected"),
  )

  stage = each(Stage.rejected, Stage.withdrawn)
  expect is_allowed(member_id, role, state => state.decide("first", stage, signed_by(member_id)))
    == (stage.name == allowed)
}

test "the revision goes up when a topic is added or a batch is accepted" {
  expect not is_allowed("rex", access.reviewer, state => state.topics.put("shop", signed_by("rex")))
  expect not is_allowed("rex", access.reviewer, state => { state.revision -= 1 })
  expect not is_allowed("rex", access.reviewer, state => {
    state.decide("first", :accepted, signed_by("rex"))
    state.revision -= 1
  })
}

test "the respelling may move a row, but is held to the rules about everything else" {
  var before = State {}
  before.add_batch("old", batch_by_mia, [lists.Row { ..anns_opt_out, address: "İrem@x.org" }])

  var after = copy before, tx = saved_state.fake_tx("", Moment.epoch(), 0)
  after.respell("old")
  saved_state.run_rules(before, after, edit tx)
  expect tx.broken_rule is none and after.entries.all().keys() == [("irem@x.org", "old")]

  expect not may_rex(state => {
    state.respell("done")
    state.revision -= 2
  })

  expect not may_rex(state => {
    state.respell("done")
    state.batches.remove("done")
  })
}
