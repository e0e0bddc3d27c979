// The tree of topics. A topic's name is its path, as in "news.sport", and "all" is the root.

pub type Topic = Text where is_topic(it), "must be all, or lower-case words joined by dots"

pub const root: Topic = "all"

const max_name_bytes = 200
const word_bytes = ascii_set_where(c => c is 'a'..='z' | '0'..='9' | '_' | '-')

// No name begins with "all.", so each topic has just one spelling.
fn is_topic(name: Str) -> Bool {
  name.size <= max_name_bytes
    and not name.starts_with("all.")
    and name.split('.').all(word => word != "" and word.bytes.all(byte => word_bytes.has(byte)))
}

// Returns whether `narrow` is `broad` itself, or lies anywhere beneath it.
pub fn covers(broad: Str, narrow: Str) -> Bool {
  broad == root
    or (narrow.starts_with(broad) and (narrow.size == broad.size or narrow[broad.size] == '.'))
}

// Returns the topic directly above this one, or none for the root.
pub fn parent(topic: Str) -> Str? {
  if topic == root { return none }
  (above, last_word) = topic.cut_last('.')
  if last_word is none { root } else { above }
}

pub proof fn covering_reaches_all_the_way_down(top: Str, middle: Str, bottom: Str) {
  claim if covers(top, middle) and covers(middle, bottom) { covers(top, bottom) }
}
