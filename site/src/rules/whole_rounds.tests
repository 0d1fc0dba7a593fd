import json
import ./book { Book }
import ./entry { Round }
import ./helpers { april, barrel, book_of, syrah, tank, vat }
import ./refusal { Refusal }
import ./units { Volume }

const filling = Round { id: 7, job: :fill, size: 2 }

fn fill_both(day: Int, to_vat: Volume) -> List<Entry> {
  first = Entry {
    id: 1,
    date: april(day),
    work: :transfer(tank, vat),
    liters: to_vat,
    round: filling,
  }

  [first, Entry { ..first, id: 2, work: :transfer(tank, barrel), liters: 225 }]
}

// The round is on April 2, between a pressing and a loss from the barrel on April 3.
fn filled() -> Book {
  var book = book_of([(:pressing(syrah, tank), 900), (:loss(tank), 10)])
  book.put_round(7, april(2), fill_both(2, 500), 0)
  book.put_entry(Entry { id: 9, date: april(3), work: :loss(barrel), liters: 5 }, 0)
  book
}

fn ids(book: Book) -> List<Int> { book.entries.map(entry => entry.id) }

test "a round goes in at its turn, and is replaced and removed as a whole" {
  var book = filled()
  expect ids(book) == [101, 1, 2, 102, 9]
  book.put_round(7, april(2), fill_both(2, 600), 9)
  expect ids(book) == [101, 102, 1, 2, 9] and book.round(7) == fill_both(2, 600)
  book.remove_entry(9)
  book.remove_round(7)
  expect ids(book) == [101, 102]
}

test "a round isn't changed if one of its entries, or a later one, would be impossible" {
  var book = filled()
  expect book.put_round(7, april(2), fill_both(2, 676), 0) fails Refusal {
    entry: Entry { id: 2, .. },
    ..,
  }

  expect book.put_round(7, april(2), fill_both(2, 666), 0) fails Refusal {
    entry: Entry { id: 102, .. },
    ..,
  }

  expect book.put_round(7, april(4), fill_both(4, 500), 0) fails Refusal {
    entry: Entry { id: 9, .. },
    ..,
  }

  expect book.remove_round(7) fails Refusal { entry: Entry { id: 9, .. }, .. }
  expect book == filled()
}

test "no entry or round goes inside a round, and none of its entries changes alone" {
  var book = filled()
  spill = Entry { id: 8, date: april(2), work: :loss(tank), liters: 1 }
  inner = Entry { ..spill, round: Round { id: 3, job: :empty, size: 1 } }
  expect book.put_entry(spill, 1) fails Refusal { problem: :broken_round, .. }
  expect book.put_round(3, april(2), [inner], 1) fails Refusal { problem: :broken_round, .. }
  expect book.put_entry(fill_both(2, 400)[0], 0) fails Refusal { problem: :broken_round, .. }
  expect book.put_entry(Entry { ..spill, id: 1 }, 0) fails Refusal { problem: :broken_round, .. }
  expect book.remove_entry(1) fails Refusal { problem: :broken_round, .. }
  expect book == filled()
  book.put_entry(spill, 2)
  expect ids(book) == [101, 1, 2, 8, 102, 9]
}

test "a saved round reads back, unless it has been broken up" {
  saved = json.encode(filled())
  expect json.try_decode<Book>(saved) == filled()
  (was, edited) = each(
    (`"size":2`, `"size":3`),
    (`"id":1,"date":"2025-04-02"`, `"id":1,"date":"2025-04-01"`),
    (`500.000,"note":""`, `500.000,"note":"Only this one"`),
    (`500.000,"note":"","round":{"id":7`, `500.000,"note":"","round":{"id":8`),
  )
  expect saved.contains(was) and json.try_decode<Book>(saved.replace(was, edited)) is none
}

test "a book with no rounds is saved as it was before there were any" {
  expect not json.encode(book_of([(:pressing(syrah, tank), 900)])).contains("round")
}
