// Counts the people whom a batch would make reachable or unreachable, in every topic at once.
part of previews

pub data Total is Json { topic: Text, become_reachable: Int, become_unreachable: Int }

// Counts the changes in each topic that would have any.
//
// Weighing every address for every topic would be too slow. But a topic that none of an address's
// rows name has the same verdict as its parent. So for each topic that they do name, this records
// how it differs from its parent, and a topic's total is the sum of those from the root down to it.
pub fn totals(state: State, id: Str) -> List<Total> {
  claim every total in result {
    state.topic_names().has(total.topic)
      and total.become_reachable
        == count_of(state, id, addresses_in(state, id), total.topic, :becomes_reachable)
      and total.become_unreachable
        == count_of(state, id, addresses_in(state, id), total.topic, :becomes_unreachable)
  }

  // A topic is left out only if nothing would change in it.
  claim every topic in state.topic_names() {
    every address in addresses_in(state, id) {
      if effect_of(state, id, address, topic) is not none {
        any total in result { total.topic == topic }
      }
    }
  }

  addresses = addresses_in(state, id)
  var differences = Differences()
  for done, address in addresses {
    invariant are_differences(differences, state, id, addresses[..done])

    add_differences(edit differences, sides(state, id, address))
  }

  prove every topic: Text {
    every effect: Effect {
      sum_on_path(topic, effect, differences) == count_of(state, id, addresses, topic, effect)
    }
  } by {
    differences_add_up(differences, state, id, addresses, topic, :becomes_reachable)
    differences_add_up(differences, state, id, addresses, topic, :becomes_unreachable)
  }

  state.topic_names()
    .map(topic => Total {
      topic,
      become_reachable: sum_down_to(topic, :becomes_reachable, differences),
      become_unreachable: sum_down_to(topic, :becomes_unreachable, differences),
    })
    .filter(total => total.become_reachable > 0 or total.become_unreachable > 0)
}

// How many of these addresses the batch has this effect on.
spec fn count_of(state: State, id: Str, addresses: [Text], topic: Str, effect: Effect) -> Int {
  addresses.count(address => effect_of(state, id, address, topic) == some(effect))
}

// How many more addresses have an effect in a topic than have it in the topic's parent.
type Differences = Map<(Text, Effect), Int>

fn add_differences(edit differences: Differences, both: Sides) {
  claim every topic: Text {
    every effect: Effect {
      (differences.get((topic, effect)) else 0)
        == ((old differences).get((topic, effect)) else 0) + both.difference(topic, effect)
    }
  }

  named = both.before.named_topics().union(both.after.named_topics())
  for topic in named {
    invariant every other: Text {
      every effect: Effect {
        (differences.get((other, effect)) else 0)
          == ((old differences).get((other, effect)) else 0)
            + if named.has(other) and not _rest.has(other) {
              both.difference(other, effect)
            } else {
              0
            }
      }
    }

    if both.change(topic) is some(here) { differences.get_or_insert((topic, here.effect), 0) += 1 }

    if topics.parent(topic) is some(parent) and both.change(parent) is some(above) {
      differences.get_or_insert((topic, above.effect), 0) -= 1
    }
  }

  prove every topic: Text {
    if not named.has(topic) { both.is_like_parent(topic) }
  } by {
    unnamed_is_like_parent(both, topic)
  }
}

fn sum_down_to(topic: Str, effect: Effect, differences: Differences) -> Int {
  claim result == sum_on_path(topic, effect, differences)

  var sum = 0, at = topic
  loop {
    invariant sum + sum_on_path(at, effect, differences) == sum_on_path(topic, effect, differences)

    sum += differences.get((at, effect)) else 0
    at = topics.parent(at) else return sum
  }
}
