import random
import unicode
import ./entry { Work }
import ./helpers { book_of, syrah, tank }
import ./label { Claim }
import ./units { Volume }

test "each grape and field keeps its first spelling, in pressings and in claims" {
  var book = book_of([
    (:pressing(syrah, tank), 100),
    (:pressing(Origin { ..syrah, grape: "SYRAH", field: "el altó" }, tank), 100),
    (:pressing(Origin { ..syrah, grape: "Sirah", field: "syrah" }, tank), 100),
  ])
  fruit = Fruit { facet: :grape, names: ["syrah", "País", "Syrah", "pais"] }
  book.put_label(Label { id: 1, name: "Tinto", claims: [Claim { fruit, minimum: 85 }] })
  unify_spellings(edit book)
  expect known_names(book, :grape) == ["Syrah", "Sirah", "País"]
  expect known_names(book, :field) == ["El Alto", "syrah"]
  expect book.labels[0].claims[0].fruit.names == ["Syrah", "País"]
}

// The fields that a book has, once these two have been pressed.
fn fields_of(first: Str, second: Str) -> List<Text> {
  var book = book_of(
    [first, second].map(field => (Work.pressing(Origin { ..syrah, field }, tank), Volume(100)))
  )
  unify_spellings(edit book)
  known_names(book, :field)
}

test "names that look alike are one name, and those that don't are two" {
  for code in 0..=0xffff {
    char = Char.of(code) else continue
    if unicode.trim("{char}").is_empty() or unicode.is_default_ignorable(char) {
      for name in ["{char}El Alto", "El {char}Alto", "El Alto{char}"] {
        expect fields_of("El Alto", name) == ["El Alto"]
      }
    }

    if unicode.is_default_ignorable(char) {
      expect fields_of("El Alto", "El Al{char}to") == ["El Alto"]
    }
  }

  for (first, second) in [("Cuartel 1 2", "Cuartel 12"), ("Cuartel 1-2", "Cuartel 12")] {
    expect fields_of(first, second) == [first, second]
  }
}

// Each row is one letter, in every way that it's written here.
const alphabet: List<List<Text>> = [
  ["a", "A", "á", "ã", "Ã", "a\u{303}", "a\u{200b}"],
  ["n", "N", "ń", "ň", "n\u{301}", "\u{200b}n"],
  ["ñ", "Ñ", "n\u{303}", "N\u{303}", "n\u{200b}\u{303}", "ñ\u{301}", "n\u{323}\u{303}"],
]

fn any_spelling(letters: [Int], edit rng: random.Rng) -> Text {
  var name = ""
  for letter in letters { name.add(alphabet[letter][rng.below(alphabet[letter].size)]) }
  name
}

test "two names are one just when they have the same letters, of which ñ is one" (seed: u32) {
  var rng = random.new(seed)
  letters = List.filled_by(1 + rng.below(5), _ => rng.below(alphabet.size))
  var others = copy letters
  others[rng.below(others.size)] = rng.below(alphabet.size)
  (first, second) = (any_spelling(letters, edit rng), any_spelling(others, edit rng))

  expected: List<Text> = if letters == others { [first] } else { [first, second] }
  expect fields_of(first, second) == expected
  expect is_same_name(first, second) == (letters == others)
  expect known_spelling(second, [first]) == expected.last()
}
