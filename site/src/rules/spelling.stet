// Names that differ only in accents, capitals or what can't be seen are the same name. In Spanish,
// ñ is a letter of its own, and not an n with an accent.
import text_search
import unicode
import ./book { Book }
import ./mixture { known_names }
import ./origin { Facet }

const tilde = "\u{303}"

fn key_of(name: Str) -> Text {
  visible = unicode.split_where(name, unicode.is_default_ignorable).join("")
  spelled = unicode.words(visible).join(" ").replace("Ñ", "ñ").replace("ñ", "n{tilde}")

  // Folding drops every accent, so a tilde is put back where it follows an n.
  var key = "", is_after_n = false
  for piece in spelled.split_text(tilde) {
    if is_after_n { key.add(tilde) }
    folded = text_search.fold(piece)
    key.add(folded)
    is_after_n = folded.ends_with("n")
  }

  key
}

pub fn is_same_name(a: Str, b: Str) -> Bool { key_of(a) == key_of(b) }

// The first of `names` that's the same as one of `known`.
pub fn first_taken(names: [Text], known: [Text]) -> Text? {
  keys = Set.of(known.map(name => key_of(name)))
  names.first_where(name => keys.has(key_of(name)))
}

// "carmenere" has to count as "Carménère", or one grape would be split in two and fail its claim.
pub fn known_spelling(name: Str, known: [Text]) -> Text {
  known.first_where(other => is_same_name(name, other)) else name
}

// Gives each grape and field its first spelling, since shares compare names letter for letter.
pub fn unify_spellings(edit book: Book) {
  for facet in [Facet.grape, :field] {
    var first_spellings = Map<Text, Text>()
    for name in known_names(book, facet) {
      first = first_spellings.get_or_insert(key_of(name), name)
      if first == name { continue }
      book.rename(facet, name, first) catch _ { panic("renaming is proved to succeed") }
    }
  }

  // A claim that had both spellings would now give its name twice.
  for saved in copy book.labels {
    var label = saved
    for edit stated in label.claims { stated.fruit.names = Set.of(stated.fruit.names).keys() }
    if label != saved { book.put_label(label) }
  }
}
