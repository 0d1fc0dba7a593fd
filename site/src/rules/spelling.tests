import unicode
import ./entry { Work }
import ./helpers { book_of, syrah, tank }
import ./label { Claim, Label }
import ./origin { Fruit, Origin }
import ./units { Volume }

test "each grape and field keeps its first spelling, in pressings and in claims" {
  var book = book_of([
    (:pressing(syrah, tank), 100),
    (:pressing(Origin { ..syrah, grape: "SYRAH", field: "el altó" }, tank), 100),
    (:pressing(Origin { ..syrah, grape: "Sirah", field: "syrah" }, tank), 100),
  ])
  fruit = Fruit { facet: :grape, names: ["syrah", "País", "Syrah", "pais"] }
  book.put_label(Label { id: 1, name: "Tinto", claims: [Claim { fruit, minimum: 85 }] })
  unify_spellings(edit book)
  expect known_names(book, :grape) == ["Syrah", "Sirah", "País"]
  expect known_names(book, :field) == ["El Alto", "syrah"]
  expect book.labels[0].claims[0].fruit.names == ["Syrah", "País"]
}

// The fields that a book has, once these two have been pressed.
fn fields_of(first: Str, second: Str) -> List<Text> {
  var book = book_of(
    [first, second].map(field => (Work.pressing(Origin { ..syrah, field }, tank), Volume(100)))
  )
  unify_spellings(edit book)
  known_names(book, :field)
}

test "names that look alike are one name, and those that don't are two" {
  for code in 0..=0xffff {
    char = Char.of(code) else continue
    if unicode.trim("{char}").is_empty() or unicode.is_default_ignorable(char) {
      for name in ["{char}El Alto", "El {char}Alto", "El Alto{char}"] {
        expect fields_of("El Alto", name) == ["El Alto"]
      }
    }

    if unicode.is_default_ignorable(char) {
      expect fields_of("El Alto", "El Al{char}to") == ["El Alto"]
    }
  }

  for (first, second) in [("Cuartel 1 2", "Cuartel 12"), ("Cuartel 1-2", "Cuartel 12")] {
    expect fields_of(first, second) == [first, second]
  }
}
