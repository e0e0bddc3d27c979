// Email addresses, each with one spelling, so that an opt-out meets the sign-ups that it's against.
import unicode
import server/account

pub type Address = Text where it.size <= 254

// Normalizing can shorten an address, but never to a quarter of its size.
const max_written_bytes = 1_024

// Ignores case and surrounding spaces. Dots and +tags are kept, since only some providers ignore
// them. A domain outside ASCII is refused, since it would be a second spelling of its xn-- form.
pub fn normalize(written: Str) -> Address? {
  // Normalizing takes many times a text's size, so it's only done to what could be an address.
  claim before unicode.nfc(_) { unicode.trim(written).size <= max_written_bytes }

  trimmed = unicode.trim(written)
  if trimmed.size > max_written_bytes { return none }
  address = unicode.nfc(unicode.fold_simple(unicode.nfc(trimmed)))
  domain = try address.cut('@').1
  if not account.is_email(address) or not domain.is_ascii() { return none }
  Address.of(address)
}
