// Names that differ only in accents, capitals or what can't be seen are the same name.
import text_search
import unicode
import ./book { Book }
import ./mixture { known_names }
import ./origin { Facet }

fn key_of(name: Str) -> Text {
  visible = unicode.split_where(name, unicode.is_default_ignorable).join("")
  text_search.fold(unicode.words(visible).join(" "))
}

pub fn is_same_name(a: Str, b: Str) -> Bool { key_of(a) == key_of(b) }

// "carmenere" has to count as "Carménère", or one grape would be split in two and fail its claim.
pub fn known_spelling(name: Str, known: [Text]) -> Text {
  known.first_where(other => is_same_name(name, other)) else name
}

// Gives each grape and field its first spelling, since shares compare names letter for letter.
pub fn unify_spellings(edit book: Book) {
  for facet in [Facet.grape, :field] {
    var first_spellings = Map<Text, Text>()
    for name in known_names(book, facet) {
      first = first_spellings.get_or_insert(key_of(name), name)
      if first == name { continue }
      book.rename(facet, name, first) catch _ { panic("renaming is proved to succeed") }
    }
  }

  // A claim that had both spellings would now give its name twice.
  for saved in copy book.labels {
    var label = saved
    for edit stated in label.claims { stated.fruit.names = Set.of(stated.fruit.names).keys() }
    if label != saved { book.put_label(label) }
  }
}
