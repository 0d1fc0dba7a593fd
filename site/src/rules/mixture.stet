// A blend, added up by grape, by year or by field.
import ./blend { Blend }
import ./book { Book }
import ./origin { Facet, Fruit }
import ./share { Share }

pub data Portion { key name: Text, share: Share }

// The largest portion comes first.
pub fn portions(blend: Blend, facet: Facet) -> List<Portion> {
  var found = List<Portion>()
  for name in Set.of(blend.parts.map(part => part.origin.name_by(facet))) {
    found.push(Portion { name, share: blend.share(Fruit { facet, names: [name] }) })
  }

  found.sort_with((a, b) => a.share.part.compare(b.share.part) > 0)
  found
}

// Every grape, year or field in the book, in the order that they were first pressed.
pub fn pressed_names(book: Book, facet: Facet) -> List<Text> {
  var names = List<Text>()
  for entry in book.entries {
    if entry.work is :pressing(origin, _) and not names.has(origin.name_by(facet)) {
      names.push(origin.name_by(facet))
    }
  }

  names
}

// Those, and then any that only a label names.
pub fn known_names(book: Book, facet: Facet) -> List<Text> {
  claims = book.labels.flat_map(label => label.claims).filter(stated => stated.fruit.facet == facet)
  Set.of(pressed_names(book, facet) + claims.flat_map(stated => stated.fruit.names)).keys()
}
