// Names that people type are the same if they differ only in capitals or spacing. Compare them with
// these functions, since a booking or an unlisted entry may have an older spelling.
import unicode

pub fn are_same(a: Str, b: Str) -> Bool { key_of(a) == key_of(b) }

// Every spelling of a name has the same key. It keeps accents, so to sort names, use
// share/name_order.stet.
pub fn key_of(name: Str) -> Text { unicode.name_key(tidy(name)) }

// Leaves one plain space between words.
pub fn tidy(typed: Str) -> Text {
  var plain = ""
  for char in unicode.trim(typed).chars {
    plain.push_char(if char.is_space() { ' ' } else { char })
  }

  plain.words().list().join(" ")
}
