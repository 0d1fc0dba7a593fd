// The names in a book: which it has, when two are the same, and how one is respelled throughout.
//
// Names that differ only in accents, capitals or what can't be seen are the same name. In Spanish,
// ñ is a letter of its own, and not an n with an accent.
import text_search
import unicode
import ./book { Book, Records }
import ./entry { Entry, Vessel, VesselId, are_in_date_order, held_after }
import ./label { Label }
import ./levels { are_possible }
import ./origin { Facet, Fruit, Origin }
import ./reckoning { fraction_in, is_true_in }
import ./retirement { are_retired_empty, keeps_last_days }

part proofs/names

// Every grape, year or field in the book, in the order that they were first pressed.
pub fn pressed_names(book: Book, facet: Facet) -> List<Text> {
  var names = List<Text>()
  for entry in book.entries {
    if entry.work is :pressing(origin, _) and not names.has(origin.name_by(facet)) {
      names.push(origin.name_by(facet))
    }
  }

  names
}

// Those, and then any that only a label names.
pub fn known_names(book: Book, facet: Facet) -> List<Text> {
  claims = book.labels.flat_map(label => label.claims).filter(stated => stated.fruit.facet == facet)
  Set.of(pressed_names(book, facet) + claims.flat_map(stated => stated.fruit.names)).keys()
}

const tilde = "\u{303}"

fn key_of(name: Str) -> Text {
  visible = unicode.split_where(name, unicode.is_default_ignorable).join("")
  spelled = unicode.words(visible).join(" ").replace("Ñ", "ñ").replace("ñ", "n{tilde}")

  // Folding drops every accent, so a tilde is put back where it follows an n.
  var key = "", is_after_n = false
  for piece in spelled.split_text(tilde) {
    if is_after_n { key.add(tilde) }
    folded = text_search.fold(piece)
    key.add(folded)
    is_after_n = folded.ends_with("n")
  }

  key
}

pub fn is_same_name(a: Str, b: Str) -> Bool { key_of(a) == key_of(b) }

// The first of `names` that's the same as one of `known`.
pub fn first_taken(names: [Text], known: [Text]) -> Text? {
  keys = Set.of(known.map(name => key_of(name)))
  names.first_where(name => keys.has(key_of(name)))
}

// "carmenere" has to count as "Carménère", or one grape would be split in two and fail its claim.
pub fn known_spelling(name: Str, known: [Text]) -> Text {
  known.first_where(other => is_same_name(name, other)) else name
}

// Gives each grape and field its first spelling, since shares compare names letter for letter.
pub fn unify_spellings(edit book: Book) {
  for facet in [Facet.grape, :field] {
    var first_spellings = Map<Text, Text>()
    for name in known_names(book, facet) {
      first = first_spellings.get_or_insert(key_of(name), name)
      if first == name { continue }
      rename(edit book, facet, name, first) catch _ { panic("renaming is proved to succeed") }
    }
  }

  // A claim that had both spellings would now give its name twice.
  for saved in copy book.labels {
    var label = saved
    for edit stated in label.claims { stated.fruit.names = Set.of(stated.fruit.names).keys() }
    if label != saved { book.put_label(label) }
  }
}

// Renames a grape or a field in every pressing and every claim.
pub fn rename(edit book: Book, facet: Facet, name: Str, new_name: Str) {
  require facet != :year
  spec change = Respelling { facet, name, new_name }
  claim succeeds and identical(book.vessels, old book.vessels)
  claim if (old book).has_distinct_ids() { book.has_distinct_ids() }
  claim change.turns_entries(old book.entries, book.entries)
    and change.turns_labels(old book.labels, book.labels)

  // Correcting a spelling changes no share and no verdict, in any vessel at any time.
  claim if change.is_new_to(old book.entries, old book.labels) {
    change.keeps_shares(old book.entries, book.entries)
      and keeps_verdicts(old book.entries, old book.labels, book.entries, book.labels)
  }

  var records = Records { vessels: book.vessels, entries: book.entries, labels: book.labels }
  for edit entry in records.entries {
    if entry.work is :pressing(origin, into) and origin.name_by(facet) == name {
      entry.work = :pressing(origin.renamed(facet, new_name), into)
    }
  }

  for edit label in records.labels { rename_in(edit label, facet, name, new_name) }

  proof stays_possible(change, book.entries, records.entries, book.vessels)
  proof changes_nothing(change, book.entries, book.labels, records.entries, records.labels)
  book = Book.of(records)
}

fn rename_in(edit label: Label, facet: Facet, name: Str, new_name: Str) {
  claim Respelling { facet, name, new_name }.turns_label(old label, label)

  for edit stated in label.claims {
    if stated.fruit.facet != facet { continue }
    stated.fruit.names =
      stated.fruit.names.map(claimed => if claimed == name { new_name } else { claimed })
  }
}
