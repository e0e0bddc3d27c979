import ./batches { Batch, Signature }
import ./lists
import ./timing

test "pages of any size give each member once, however few addresses each looks at" {
  by = Signature { member_id: "mia", name: "mia", at: Moment.epoch() }
  var state = State()
  for (id, topic, names) in [
    ("1", "news", "a ab b e"),
    ("2", "shop", "a c d f"),
    ("3", "all", "b g"),
  ] {
    rows = names.split(' ').map(name => lists.Row {
      line: 2,
      address: name,
      action: :sign_up,
      topic,
      when: timing.undated,
    })

    state.add_batch(
      id,
      Batch { source: "shop", zone: "UTC", sign_ups: rows.size, opt_outs: 0, uploaded: by },
      rows,
    )
    state.decide(id, :accepted, by)
  }

  (limit, look_at) = (each(1..7), each(1..9))
  var found = List<Text>(), after: Text? = none
  loop {
    next = page(state, "news", after, limit, look_at)
    expect next.members.size <= limit
    found.append(next.members.map(member => copy member.address))
    after = next.resume_after else break
  }

  expect found == ["a", "ab", "b", "e", "g"]
}

test "a page that has many exceptions ends early, and the next goes on from there" {
  by = Signature { member_id: "mia", name: "mia", at: Moment.epoch() }
  var state = State(), rows = List<lists.Row>()
  for address in ["a", "b", "c"] {
    joined = lists.Row { line: 2, address, action: :sign_up, topic: "all", when: timing.undated }
    rows.push(joined)
    for topic in ["news", "shop"] { rows.push(lists.Row { ..joined, action: :opt_out, topic }) }
  }

  batch = Batch { source: "shop", zone: "UTC", sign_ups: 3, opt_outs: 6, uploaded: by }
  state.add_batch("1", batch, rows)
  state.decide("1", :accepted, by)

  first = page(state, "all", none, 10, look_at: 4)
  rest = page(state, "all", first.resume_after, 10, look_at: 4)
  expect first.members.map(member => copy member.address) == ["a", "b"]
  expect rest.members is [last] and last.address == "c" and last.except == ["news", "shop"]
}

test "a replaced batch's sign-ups stop counting, and its opt-outs don't" {
  by = Signature { member_id: "mia", name: "mia", at: Moment.epoch() }
  batch = Batch { source: "shop", zone: "UTC", sign_ups: 0, opt_outs: 0, uploaded: by }
  a = lists.Row { line: 2, address: "a", action: :sign_up, topic: "all", when: timing.undated }
  (b, c) = (lists.Row { ..a, address: "b" }, lists.Row { ..a, address: "c" })
  correction = batches.Correction { replaces: "1", reason: "slip" }

  var state = State()
  state.add_batch("1", batch, [a, b, lists.Row { ..c, action: :opt_out }])
  state.add_batch("2", batch, [b, c])
  state.add_batch("3", Batch { ..batch, correction }, [])
  for id in ["1", "2", "3"] { state.decide(id, :accepted, by) }

  expect page(state, "all", none, 10).members is [member]
    and member.address == "b"
    and member.sign_up.batch == "2"
}
