import ./lists
import ./samples { batch_by_mia, correction_of, signed_by }
import ./timing

test "pages of any size give each member once, however few addresses each looks at" {
  var state = State()
  for (id, topic, names) in [
    ("1", "news", "a ab b e"),
    ("2", "shop", "a c d f"),
    ("3", "all", "b g"),
  ] {
    rows = names.split(' ').map(name => lists.Row {
      line: 2,
      address: name,
      action: :sign_up,
      topic,
      when: timing.undated,
    })

    state.add_batch(id, batch_by_mia, rows)
    state.decide(id, :accepted, signed_by("rex"))
  }

  (limit, look_at) = (each(1..7), each(1..9))
  var found = List<Text>(), after: Text? = none
  loop {
    next = page(state, "news", after, limit, look_at)
    expect next.members.size <= limit
    found.append(next.members.map(member => copy member.address))
    after = next.resume_after else break
  }

  expect found == ["a", "ab", "b", "e", "g"]
}

test "a page that has many exceptions ends early, and the next goes on from there" {
  var state = State(), rows = List<lists.Row>()
  for address in ["a", "b", "c"] {
    joined = lists.Row { line: 2, address, action: :sign_up, topic: "all", when: timing.undated }
    rows.push(joined)
    for topic in ["news", "shop"] { rows.push(lists.Row { ..joined, action: :opt_out, topic }) }
  }

  state.add_batch("1", batch_by_mia, rows)
  state.decide("1", :accepted, signed_by("rex"))

  first = page(state, "all", none, 10, look_at: 4)
  rest = page(state, "all", first.resume_after, 10, look_at: 4)
  expect first.members.map(member => copy member.address) == ["a", "b"]
  expect rest.members is [last] and last.address == "c" and last.except == ["news", "shop"]
}

test "a replaced batch's sign-ups stop counting, and its opt-outs don't" {
  a = lists.Row { line: 2, address: "a", action: :sign_up, topic: "all", when: timing.undated }
  (b, c) = (lists.Row { ..a, address: "b" }, lists.Row { ..a, address: "c" })

  var state = State()
  state.add_batch("1", batch_by_mia, [a, b, lists.Row { ..c, action: :opt_out }])
  state.add_batch("2", batch_by_mia, [b, c])
  state.add_batch("3", correction_of("1"), [])
  for id in ["1", "2", "3"] { state.decide(id, :accepted, signed_by("rex")) }

  expect page(state, "all", none, 10).members is [member]
    and member.address == "b"
    and member.sign_up.batch == "2"
}
