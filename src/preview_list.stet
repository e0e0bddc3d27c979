// Lists the people whom a batch would make reachable or unreachable in one topic, a page at a time.
part of previews

// `resume_after` is the last address on the page, or none if there are no more.
pub data Page { changes: List<(Text, Change)>, resume_after: Text? }

// Returns up to `limit` of the changes in one topic, for the addresses after `after`, in order.
pub fn page(state: State, id: Str, topic: Str, after: Str?, limit: Int) -> Page {
  require limit > 0

  claim every (address, change) in result.changes {
    effect_of(state, id, address, topic) == some(change.effect)
      and is_between(address, after, result.resume_after)
  }

  // Nobody in the page's stretch of addresses is left out, and nobody comes twice.
  claim every address: Text {
    if is_between(address, after, result.resume_after)
        and effect_of(state, id, address, topic) is not none {
      any (listed, _) in result.changes { listed == address }
    }
  }

  claim is_in_order(result.changes)

  // Each page gets further, and none is over its limit.
  claim if result.resume_after is some(end) { comes_after(end, after) }
  claim result.changes.size <= limit

  addresses = addresses_in(state, id)
  var changes = List<(Text, Change)>()
  for done, address in addresses {
    invariant changes.size <= limit and is_in_order(changes)
    invariant every (listed, change) in changes {
      addresses[..done].has(listed)
        and comes_after(listed, after)
        and effect_of(state, id, listed, topic) == some(change.effect)
    }

    invariant every earlier in addresses[..done] {
      if comes_after(earlier, after) and effect_of(state, id, earlier, topic) is not none {
        any (listed, _) in changes { listed == earlier }
      }
    }

    if after is some(last) and address <= last { continue }
    change = sides(state, id, address).change(topic) else continue
    if changes.size == limit { return Page { resume_after: changes[limit - 1].0, changes } }
    changes.push((address, change))
  }

  Page { changes, resume_after: none }
}

spec fn is_in_order(changes: [(Text, Change)]) -> Bool {
  every later in 0..changes.size {
    every earlier in 0..later { changes[earlier].0 < changes[later].0 }
  }
}
