// Why a preview's totals can be added up from the differences between topics and their parents.
part of previews

spec fn are_differences(
  differences: Differences,
  state: State,
  id: Str,
  addresses: [Text],
) -> Bool {
  every topic: Text {
    every effect: Effect {
      (differences.get((topic, effect)) else 0)
        == count_of(state, id, addresses, topic, effect)
          - if topics.parent(topic) is some(above) {
            count_of(state, id, addresses, above, effect)
          } else {
            0
          }
    }
  }
}

spec fn Sides.difference(self, topic: Str, effect: Effect) -> Int {
  here = if @effect_on(topic) == some(effect) { 1 } else { 0 }
  above = if topics.parent(topic) is some(parent) and @effect_on(parent) == some(effect) {
    1
  } else {
    0
  }

  here - above
}

spec fn Sides.is_like_parent(self, topic: Str) -> Bool {
  if topics.parent(topic) is some(parent) {
    @effect_on(topic) == @effect_on(parent)
  } else {
    @effect_on(topic) is none
  }
}

proof fn unnamed_is_like_parent(both: Sides, topic: Str) {
  require every statement in both.before.rows { statement.topic != topic }
  require every statement in both.after.rows { statement.topic != topic }

  claim both.is_like_parent(topic)

  // No row names it without the batch,
  consent.an_unnamed_topic_is_like_its_parent(both.before.rows, topic)

  // or with it.
  consent.an_unnamed_topic_is_like_its_parent(both.after.rows, topic)
}

spec fn sum_on_path(topic: Str, effect: Effect, differences: Differences) -> Int {
  decreases if topic == topics.root { 0 } else { topic.size + 1 }

  here = differences.get((topic, effect)) else 0
  above = topics.parent(topic) else return here
  here + sum_on_path(above, effect, differences)
}

proof fn differences_add_up(
  differences: Differences,
  state: State,
  id: Str,
  addresses: [Text],
  topic: Str,
  effect: Effect,
) {
  require are_differences(differences, state, id, addresses)
  decreases if topic == topics.root { 0 } else { topic.size + 1 }

  claim sum_on_path(topic, effect, differences) == count_of(state, id, addresses, topic, effect)

  if topics.parent(topic) is some(above) {
    differences_add_up(differences, state, id, addresses, above, effect)
  }
}
