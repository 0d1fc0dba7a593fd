// What the forms share for reading what was typed.
import text_search
import unicode

// Something that's missing or wrong in a form, as a sentence for the person who's filling it in.
pub data Mistake { message: Text }

pub fn needed<T: Owned>(take value: T?, message: Str) -> T { value else fail Mistake { message } }

// Trims a name, and leaves one space between its words. Returns none if it's blank.
pub fn tidy_name(text: Str) -> Text? {
  name = unicode.trim(text).words().list().join(" ")
  if name.is_empty() { none } else { name }
}

pub fn is_same_name(a: Str, b: Str) -> Bool { text_search.fold(a) == text_search.fold(b) }

// "carmenere" has to count as "Carménère", or one grape would be split in two and fail its claim.
pub fn known_spelling(name: Str, known: [Text]) -> Text {
  known.first_where(other => is_same_name(name, other)) else name
}
