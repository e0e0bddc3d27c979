// The tree of topics. A topic's name is its path, as in "news.sport", and "all" is the root.

pub type Topic = Text
  where is_topic(it), "must be all, or lower-case words joined by dots, with no - in front"

pub const root: Topic = "all"

const max_name_bytes = 200
const word_bytes = ascii_set_where(c => c is 'a'..='z' | '0'..='9' | '_' | '-')

// No name begins with "all.", so each topic has just one spelling. Nor does one begin with "-",
// which a CSV export would have to alter.
fn is_topic(name: Str) -> Bool {
  name.size <= max_name_bytes
    and not name.starts_with("all.")
    and not name.starts_with("-")
    and name.split('.').all(word => word != "" and word.bytes.all(byte => word_bytes.has(byte)))
}

// Returns whether `narrow` is `broad` itself, or lies anywhere beneath it.
pub fn covers(broad: Str, narrow: Str) -> Bool {
  broad == root
    or (narrow.starts_with(broad) and (narrow.size == broad.size or narrow[broad.size] == '.'))
}

// Returns the topic directly above this one, or none for the root.
pub fn parent(topic: Str) -> Str? {
  claim (result is none) == (topic == root)

  // It's the name without its last word, or the root if there's only one.
  claim if result is some(above) {
    if topic.has('.') {
      topic.starts_with(above)
        and above.size < topic.size
        and topic[above.size] == '.'
        and not topic.bytes[above.size + 1..].has('.')
    } else {
      above == root
    }
  }

  if topic == root { return none }
  (above, last_word) = topic.cut_last('.')
  if last_word is none { root } else { above }
}

pub proof fn covering_reaches_all_the_way_down(top: Str, middle: Str, bottom: Str) {
  claim if covers(top, middle) and covers(middle, bottom) { covers(top, bottom) }
}

// `covers` compares names, and this says that it follows the tree. A topic is covered by itself, by
// whatever covers its parent, and by nothing else.
pub proof fn covering_follows_the_tree(broad: Str, narrow: Str) {
  claim covers(broad, narrow)
    == (broad == narrow or (parent(narrow) is some(above) and covers(broad, above)))
}

// The tree has no loops.
pub proof fn no_topic_covers_its_parent(topic: Str) {
  claim if parent(topic) is some(above) { covers(above, topic) and not covers(topic, above) }
}

// The topics that cover one topic form a single line up to the root.
pub proof fn topics_above_are_in_line(one: Str, other: Str, below: Str) {
  claim if covers(one, below) and covers(other, below) { covers(one, other) or covers(other, one) }
}
