import ../rules/helpers { april, barrel, book_of, pais, tank }
import ../sample { sample_book }

test "an entry that's opened and saved again is unchanged, and keeps its place" {
  var book = sample_book()
  for entry in sample_book().entries { EntryDraft.of(entry, :english).save_in(edit book) }

  expect book == sample_book()
}

test "a grape or a field takes the spelling that the book already has" {
  book = book_of([(:pressing(pais, tank), 100)])
  draft = EntryDraft {
    id: 1,
    kind: :pressing,
    date: april(9),
    into: tank,
    liters: Figure.of(5, :english),
    grape: "pais",
    field: " la  vega ",
  }

  expect draft.to_entry(book).work == :pressing(Origin { ..pais, year: 2025 }, tank)
  expect EntryDraft { ..draft, year: :written(each("25", "2026")) }.to_entry(book) fails Mistake {
    ..,
  }

  expect EntryDraft { ..draft, grape: " " }.to_entry(book) fails Mistake {
    message: "Name the grape.",
  }
}

test "correcting a grape's accents corrects every pressing and label, but another name doesn't" {
  var book = sample_book()
  EntryDraft { ..EntryDraft.of(book.entries[3], :english), grape: "Carmenere" }.save_in(edit book)
  expect known_names(book, :grape)[3..] == ["Carmenere", "País"]
  EntryDraft { ..EntryDraft.of(book.entries[3], :english), grape: "Merlot" }.save_in(edit book)
  expect known_names(book, :grape)[3..] == ["Merlot", "Carmenere", "País"]
}

test "the most that's possible goes by the levels at that time" {
  book = book_of([(:pressing(pais, tank), 301), (:transfer(tank, barrel), 200)])
  (kind, day, most) = each(
    (Kind.transfer, 1, 225_000),
    (Kind.top_up, 2, 25_000),
    (Kind.loss, 2, 101_000),
    (Kind.bottling, 2, 100_500),
  )
  draft = EntryDraft { id: 1, kind, date: april(day), from: tank, into: barrel }
  expect draft.most_possible(book, draft.timing().levels_before(book) else Levels())?.units == most
}

test "a bottling needs a possible number of bottles" {
  bottles = each(0, -1, Int.max_value())
  draft = EntryDraft { id: 1, kind: :bottling, date: april(1), from: tank, name: "Rosado", bottles }
  expect draft.to_entry(book_of([])) fails Mistake { .. }
}
