// Email addresses, each with one spelling, so that an opt-out meets the sign-ups that it's against.
import unicode
import server/account

pub type Address = Text where it.size <= 254

// Normalizing can shorten an address, but a real one never to a quarter of its size.
const max_written_bytes = 1_024

// Ignores case and surrounding spaces. Dots and +tags are kept, since only some providers ignore
// them. A domain outside ASCII is refused, since it would be a second spelling of its xn-- form.
pub fn normalize(written: Str) -> Address? {
  // Normalizing takes many times a text's size, so it's only done to what could be an address.
  claim before unicode.nfc(_) { unicode.trim(written).size <= max_written_bytes }

  trimmed = unicode.trim(written)
  if trimmed.size > max_written_bytes { return none }
  address = with_plain_i(unicode.nfc(unicode.fold_simple(unicode.nfc(trimmed))))
  domain = try address.cut('@').1
  if not account.is_email(address) or not domain.is_ascii() { return none }
  Address.of(address)
}

const dot_above = "\u{307}"

// Before the @, turns İ, and an i with a dot above, into a plain i. Folding case leaves those
// apart. The address has to be folded and in NFC, as every saved one is.
pub fn with_plain_i(address: Str) -> Text {
  if address.is_ascii() { return address }
  (name, _) = address.cut('@')

  // NFD writes İ as an I and a dot.
  var plain = "", is_after_i = false
  for at, part in unicode.nfd(name).replace("I", "i").split_text(dot_above) {
    if at > 0 and not is_after_i { plain.add(dot_above) }
    plain.add(part)
    is_after_i = match part.cut_last('i').1 {
      some(rest) => goes_before_a_dot(rest)
      none => is_after_i and goes_before_a_dot(part)
    }
  }

  unicode.nfc(plain) + address[name.size..]
}

// Returns whether NFD would put all of this between a letter and the dot that's right above it, as
// it does a mark that goes below.
fn goes_before_a_dot(marks: Str) -> Bool {
  marks == "" or unicode.nfd("{dot_above}{marks}") == "{marks}{dot_above}"
}
