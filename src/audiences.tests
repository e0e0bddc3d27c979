import ./batches { Batch, Signature }
import ./lists
import ./timing

test "pages of any size give each member once, however few addresses each looks at" {
  by = Signature { member_id: "mia", name: "mia", at: Moment.epoch() }
  var state = State {}
  for (id, topic, names) in [
    ("1", "news", "a ab b e"),
    ("2", "shop", "a c d f"),
    ("3", "all", "b g"),
  ] {
    rows = names.split(' ').map(name => lists.Row {
      line: 2,
      address: name,
      action: :sign_up,
      topic,
      when: timing.undated,
    })

    state.add_batch(
      id,
      Batch { source: "shop", zone: "UTC", sign_ups: rows.size, opt_outs: 0, uploaded: by },
      rows,
    )
    state.decide(id, :accepted, by)
  }

  (limit, look_at) = (each(1..7), each(1..9))
  var found = List<Text>(), after: Text? = none
  loop {
    next = page(state, "news", after, limit, look_at)
    expect next.members.size <= limit
    found.append(next.members.map(member => copy member.address))
    after = next.resume_after else break
  }

  expect found == ["a", "ab", "b", "e", "g"]
}
