import ./helpers { book_of, syrah, tank }
import ./label { Claim, Label }
import ./origin { Fruit, Origin }

test "each grape and field keeps its first spelling, in pressings and in claims" {
  var book = book_of([
    (:pressing(syrah, tank), 100),
    (:pressing(Origin { ..syrah, grape: "SYRAH", field: "el altó" }, tank), 100),
    (:pressing(Origin { ..syrah, grape: "Sirah", field: "syrah" }, tank), 100),
  ])
  fruit = Fruit { facet: :grape, names: ["syrah", "País", "Syrah", "pais"] }
  book.put_label(Label { id: 1, name: "Tinto", claims: [Claim { fruit, minimum: 85 }] })
  unify_spellings(edit book)
  expect known_names(book, :grape) == ["Syrah", "Sirah", "País"]
  expect known_names(book, :field) == ["El Alto", "syrah"]
  expect book.labels[0].claims[0].fruit.names == ["Syrah", "País"]
}
