// The stored data, and the rules that every change to it has to keep.
import server/saved_state { Tx }
import server/store
import ./access
import ./topics { Topic }

// Who did something, and when. The name is kept as it was then.
pub data Signature { member_id: Text, name: Text, at: Moment }

pub type State {
  // Every topic but the root, with who added it.
  pub topics: store.Table<Text, Signature> = store.Table(),
}

pub State is store.Tables

pub const database = saved_state.Database<State>.new()

pub fn signature(tx: Tx) -> Signature {
  member = tx.members.get(tx.user_id) else panic("a signed-in caller is a member")
  Signature { member_id: tx.user_id, name: member.name, at: tx.now }
}

pub fn State.has_topic(self, topic: Str) -> Bool { topic == topics.root or @topics.has(topic) }

// Returns the root, and then the other topics by name.
pub fn State.topic_names(self) -> List<Text> {
  var names: List<Text> = [topics.root]
  names.append(@topics.all().keys())
  names
}

pub State is saved_state.Stored {
  keeps_members = true

  // This runs after every change, whichever route made it. If a rule is broken, nothing is saved.
  fn rules(before: State, after: State, edit tx: Tx) {
    // A new table won't compile until it's listed here.
    State { topics: _ } = after

    topics_stay = after.topics.all_changes(before.topics, (_, earlier, _) => {
      earlier is none and tx.role >= access.reviewer
    })

    tx.guard_rule("only a reviewer adds a topic, and it then stays", topics_stay)
  }
}
