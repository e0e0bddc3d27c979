// Weighs one address's sign-ups and opt-outs, and says whether it may be contacted about a topic.
import json { Json }
import ./timing { When }
import ./topics { covers }

pub type Action = sign_up | opt_out
pub Action is Json

// One row of a list. `batch` and `line` say where it came from.
pub data Statement { action: Action, topic: Text, when: When, batch: Text, line: Int }

pub type Status = reachable | opted_out | no_consent
pub Status is Json

// The status, and the latest sign-up and opt-out that cover the topic, which between them decide
// it.
pub data Verdict { status: Status, sign_up: Statement?, opt_out: Statement? }

pub spec fn Statement.is_sign_up_for(self, topic: Str) -> Bool {
  @action is :sign_up and covers(@topic, topic)
}

pub spec fn Statement.is_opt_out_for(self, topic: Str) -> Bool {
  @action is :opt_out and covers(@topic, topic)
}

// An opt-out stands unless a sign-up covering that topic is certainly later.
pub spec fn stands(opt_out: Statement, history: [Statement], topic: Str) -> Bool {
  opt_out.is_opt_out_for(topic) and not any later in history {
    later.is_sign_up_for(topic) and later.when.is_certainly_after(opt_out.when)
  }
}

// The rule, in the spec's words.
pub spec fn may_contact(history: [Statement], topic: Str) -> Bool {
  (any statement in history { statement.is_sign_up_for(topic) })
    and not any statement in history { stands(statement, history, topic) }
}

// This one sign-up is enough to show that they may be contacted.
pub spec fn is_consent(sign_up: Statement, history: [Statement], topic: Str) -> Bool {
  history.has(sign_up) and sign_up.is_sign_up_for(topic) and every other in history {
    if other.is_opt_out_for(topic) { sign_up.when.is_certainly_after(other.when) }
  }
}

// Of the opt-outs that cover the topic, this is one that may be the last. It's none if none do.
pub spec fn is_last_opt_out(shown: Statement?, history: [Statement], topic: Str) -> Bool {
  (if shown is some(left) { history.has(left) and left.is_opt_out_for(topic) })
    and every other in history {
      if other.is_opt_out_for(topic) {
        shown is some(left) and other.when.latest <= left.when.latest
      }
    }
}

// All that it takes to weigh one address's history, which is its latest sign-up and opt-out for
// each topic. So it stays small however many rows there are. Only proofs see `rows`.
pub type Summary {
  latest: Map<(Text, Action), Statement>,
  pub readonly rows: ProofOnly<List<Statement>>,
}
  claim every key, kept in @latest { @rows.has(kept) and key == (kept.topic, kept.action) }
  claim every row in @rows {
    @latest.get((row.topic, row.action)) is some(kept) and row.counts_from() <= kept.counts_from()
  }

pub fn Summary.new() -> Summary {
  claim result.rows.is_empty()

  Summary { latest: Map(), rows: proof_only([]) }
}

pub fn Summary.add_all(edit self, statements: [Statement]) {
  claim @rows == old @rows + statements

  for statement in statements { @add(statement) }
}

fn Summary.add(edit self, statement: Statement) {
  claim @rows == old @rows + [statement]

  @rows = proof_only(@rows + [statement])
  key = (copy statement.topic, statement.action)
  if @latest.get(key) is some(kept) and not statement.outweighs(kept) { return }
  @latest[key] = statement
}

pub fn Summary.weigh(self, topic: Str) -> Verdict {
  claim (result.status is :reachable) == may_contact(@rows, topic)

  // The evidence bears the status out. One sign-up overrides every opt-out, or one opt-out stands.
  claim if result.status is :reachable {
    result.sign_up is some(sign_up) and is_consent(sign_up, @rows, topic)
  }

  claim if result.status is :opted_out {
    result.opt_out is some(refusal) and @rows.has(refusal) and stands(refusal, @rows, topic)
  }

  claim is_last_opt_out(result.opt_out, @rows, topic)
  claim (result.status is :no_consent) == every other in @rows { not covers(other.topic, topic) }

  sign_up = @latest_covering(:sign_up, topic)
  opt_out = @latest_covering(:opt_out, topic)
  status: Status = match (sign_up, opt_out) {
    (none, none) => :no_consent
    (some(_), none) => :reachable
    (some(joined), some(left)) if joined.when.is_certainly_after(left.when) => :reachable
    (_, some(_)) => :opted_out
  }

  Verdict { status, sign_up, opt_out }
}

pub fn Summary.named_topics(self) -> Set<Text> {
  claim every row in @rows { result.has(row.topic) }

  Set.of(@latest.keys().map(((topic, _)) => copy topic))
}

// They left `narrow`, which is at or beneath the topic, and haven't come back to it.
pub spec fn has_left_beneath(history: [Statement], topic: Str, narrow: Str) -> Bool {
  covers(topic, narrow) and has_opt_out_of(history, narrow) and not may_contact(history, narrow)
}

spec fn has_opt_out_of(history: [Statement], topic: Str) -> Bool {
  any left in history { left.action is :opt_out and left.topic == topic }
}

// Returns the topics at or beneath this one that the person left, and hasn't come back to.
pub fn Summary.left_beneath(self, topic: Str) -> List<Text> {
  claim every narrow: Text { result.has(narrow) == has_left_beneath(@rows, topic, narrow) }

  var left = List<Text>()
  for (narrow, action), _ in @latest {
    invariant every other: Text {
      left.has(other)
        == (not _rest.has((other, :opt_out)) and has_left_beneath(@rows, topic, other))
    }

    if action is :opt_out and covers(topic, narrow) and @weigh(narrow).status is not :reachable {
      left.push(narrow)
    }
  }

  left.sorted()
}

// Every doubt goes against contact, so a sign-up counts from its earliest possible instant, and an
// opt-out from its last.
fn Statement.counts_from(self) -> Int {
  match @action {
    :sign_up => @when.earliest
    :opt_out => @when.latest
  }
}

// Of two that tie, it's the first to be uploaded.
fn Statement.outweighs(self, other: Statement) -> Bool {
  if @counts_from() != other.counts_from() { return @counts_from() > other.counts_from() }
  (@batch[..], @line) < (other.batch[..], other.line)
}

// Looks only at the topic and those above it, however many others the history names.
fn Summary.latest_covering(self, action: Action, topic: Str) -> Statement? {
  decreases if topic == topics.root { 0 } else { topic.size + 1 }

  claim if result is some(found) {
    @rows.has(found) and found.action == action and covers(found.topic, topic)
  }

  claim every other in @rows {
    if other.action == action and covers(other.topic, topic) {
      result is some(found) and other.counts_from() <= found.counts_from()
    }
  }

  // allow(deep-input): a topic's name has at most 100 words.
  above = if topics.parent(topic) is some(parent) { @latest_covering(action, parent) } else { none }
  here = @latest.get((topic, action)) else return above
  if above is some(broader) and broader.outweighs(here) { return above }
  here
}

// Neither the order of the statements nor any repeats of them change who may be contacted. Nor does
// the batch or the line that each came from.
pub proof fn order_is_ignored(one: Summary, other: Summary, topic: Str) {
  require says_all_of(one.rows, other.rows), says_all_of(other.rows, one.rows)

  claim one.weigh(topic).status == other.weigh(topic).status
}

pub spec fn have_same_rows(one: [Statement], other: [Statement]) -> Bool {
  (every statement in one { other.has(statement) })
    and every statement in other { one.has(statement) }
}

pub proof fn only_the_rows_matter(one: [Statement], other: [Statement]) {
  require have_same_rows(one, other)

  claim every topic: Text { may_contact(one, topic) == may_contact(other, topic) }
  claim every topic: Text { has_opt_out_of(one, topic) == has_opt_out_of(other, topic) }
}

pub spec fn says_all_of(whole: [Statement], part: [Statement]) -> Bool {
  every a in part {
    any b in whole {
      a.action == b.action and a.topic == b.topic and a.when == b.when
    }
  }
}

// Someone who has left a topic, and hasn't certainly signed up for anything since, is contacted
// neither about it nor about anything beneath it.
pub proof fn leaving_stops_all_beneath(history: Summary, left: Statement, topic: Str) {
  require history.rows.has(left), left.action is :opt_out, covers(left.topic, topic)
  require every other in history.rows {
    if other.action is :sign_up { other.when.earliest <= left.when.latest }
  }

  claim history.weigh(topic).status is :opted_out
}

// A mailing to a topic's audience may touch on any narrower topic. If it keeps clear of what
// someone has left beneath it, they get nothing that they may not be contacted about.
pub proof fn exceptions_are_enough(history: [Statement], topic: Str, narrow: Str) {
  require may_contact(history, topic), covers(topic, narrow), not may_contact(history, narrow)

  claim any left in history {
    has_left_beneath(history, topic, left.topic) and covers(left.topic, narrow)
  }
}

// If none of someone's rows name a topic, they stand on it as they do on its parent.
pub proof fn an_unnamed_topic_is_like_its_parent(history: [Statement], topic: Str) {
  require every statement in history { statement.topic != topic }

  claim may_contact(history, topic)
    == (topics.parent(topic) is some(above) and may_contact(history, above))

  // The same rows cover both.
  prove every statement in history {
    covers(statement.topic, topic)
      == (topics.parent(topic) is some(above) and covers(statement.topic, above))
  } by {
    topics.covering_follows_the_tree(statement.topic, topic)
  }
}

// Learning of one more opt-out never makes anyone reachable, whatever its topic and its date.
pub proof fn an_opt_out_never_opens_a_topic(
  before: Summary,
  after: Summary,
  left: Statement,
  topic: Str,
) {
  require left.action is :opt_out, after.rows == before.rows + [left]

  claim if after.weigh(topic).status is :reachable { before.weigh(topic).status is :reachable }
}

// Taking sign-ups back never makes anyone reachable, so long as every opt-out stays.
pub proof fn only_a_new_sign_up_opens_a_topic(before: [Statement], after: [Statement], topic: Str) {
  require every left in before {
    if left.action is :opt_out { after.has(left) }
  }

  claim if may_contact(after, topic) and not may_contact(before, topic) {
    any joined in after { joined.is_sign_up_for(topic) and not before.has(joined) }
  }
}

// Knowing less about when things happened, as when an upload leaves out its zone, never makes
// anyone reachable.
pub proof fn a_vaguer_date_never_opens_a_topic(vague: [Statement], exact: [Statement], topic: Str) {
  require every a in vague {
    any b in exact { a.is_vaguer_form_of(b) }
  }

  require every b in exact {
    any a in vague { a.is_vaguer_form_of(b) }
  }

  claim if may_contact(vague, topic) { may_contact(exact, topic) }
}

// The two dates may also be the same.
pub spec fn Statement.is_vaguer_form_of(self, other: Statement) -> Bool {
  @action == other.action and @topic == other.topic and @when.includes(other.when)
}
