// Email addresses, each with one spelling, so that an opt-out meets the sign-ups that it's against.
import unicode
import server/account

pub type Address = Text where it.size <= 254

// Normalizing can shorten an address, but a real one never to a quarter of its size.
const max_written_bytes = 1_024

// Ignores case and surrounding spaces. Dots and +tags are kept, since only some providers ignore
// them. A domain outside ASCII is refused, since it would be a second spelling of its xn-- form.
pub fn normalize(written: Str) -> Address? {
  // Normalizing takes many times a text's size, so it's only done to what could be an address.
  claim before unicode.nfc(_) { unicode.trim(written).size <= max_written_bytes }

  trimmed = unicode.trim(written)
  if trimmed.size > max_written_bytes { return none }
  address = with_plain_i(unicode.nfc(unicode.fold_simple(unicode.nfc(trimmed))))
  domain = try address.cut('@').1
  if not account.is_email(address) or not domain.is_ascii() { return none }
  Address.of(address)
}

const dot_above = "\u{307}"

// Before the @, turns İ, and an i with a dot above, into a plain i. Folding case leaves those
// apart. The address has to be folded and in NFC, as every saved one is.
pub fn with_plain_i(address: Str) -> Text {
  if address.is_ascii() { return address }
  (name, _) = address.cut('@')

  // NFD writes İ as an I and a dot.
  var plain = ""
  for at, part in unicode.nfd(name).replace("I", "i").split_text(dot_above) {
    if at > 0 and not would_dot_an_i(plain) { plain.add(dot_above) }
    plain.add(part)
  }

  unicode.nfc(plain) + address[name.size..]
}

// Returns whether a dot after this text would be right above an i. NFD may have moved it past some
// marks, such as those that go below.
fn would_dot_an_i(text: Str) -> Bool {
  between = text.cut_last('i').1 else return false
  unicode.nfd("{dot_above}{between}") == "{between}{dot_above}"
}
