// What the forms share for reading what was typed.
import unicode

// Something that's missing or wrong in a form, as a sentence for the person who's filling it in.
pub data Mistake { message: Text }

pub fn needed<T: Owned>(take value: T?, message: Str) -> T { value else fail Mistake { message } }

// A form saves all of its fields, so it would undo whatever another tab has done to its record.
// `opened` is none for a new one.
pub fn check_unchanged<T: Equal>(opened: T?, now: T?, noun: Str) {
  if now == opened { return }
  if now is none {
    fail Mistake { message: "Another tab has deleted this {noun}." }
  }

  fail Mistake { message: "Another tab has changed this {noun}. Cancel, and open it again." }
}

// Trims a name, and leaves one space between its words. Returns none if it's blank.
pub fn tidy_name(text: Str) -> Text? {
  name = unicode.trim(text).words().list().join(" ")
  if name.is_empty() { none } else { name }
}
