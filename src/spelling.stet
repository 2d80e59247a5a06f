// Which differences in how an id or a slip's number was typed don't count.
import unicode
import ./account { Id }

fn is_visible(c: Char) -> Bool {
  not unicode.is_default_ignorable(c) and unicode.category(c) != :control
}

// What a person sees of an id: nothing invisible, and one plain space between its words.
pub fn as_seen(typed: Str) -> Text {
  unicode.words(typed)
    .map(word => unicode.split_where(word, c => not is_visible(c)).join(""))
    .filter(word => not word.is_empty())
    .join(" ")
}

// A copy that was typed as s101, or pasted with a zero-width space after it, is still slip S101.
pub fn slip_number(typed: Str) -> Id? { Id.of(unicode.upper(unicode.name_key(as_seen(typed)))) }

// The digits 0 to 9 of a slip's number, less any leading zeros, or none if it has no digit at all.
pub fn digits_of(number: Str) -> Text? {
  if not number.bytes.any(byte => byte.is_digit()) { return none }
  var digits = ""
  for byte in number.bytes {
    if byte is '1'..='9' or (byte == '0' and not digits.is_empty()) { digits.push(byte) }
  }

  digits
}
