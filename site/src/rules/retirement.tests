import json
import time { Date }
import ./book { Book, Records }
import ./drawn_books { DrawnBook }
import ./helpers { april, barrel, book_of, syrah, tank, vat }
import ./history { History, Stop }

// The barrel is filled on April 2, and emptied on April 3.
fn used_barrel() -> Book {
  book_of([
    (:pressing(syrah, tank), 300),
    (:transfer(tank, barrel), 225),
    (:transfer(barrel, vat), 225),
    (:loss(tank), 5),
  ])
}

fn retire(edit book: Book, id: VesselId, last_day: Date?) {
  vessel = copy book.vessel(id) else panic("there's no such vessel")
  book.put_vessel(Vessel { ..vessel, last_day })
}

test "a last day before a vessel's latest entry is refused with that entry" {
  var book = used_barrel()
  expect retire(edit book, barrel, april(each(1, 2))) fails Refusal {
    entry: Entry { id: 103, .. },
    problem: :after_last_day(3, _),
  }

  retire(edit book, barrel, april(3))
  expect book.vessel(barrel)?.last_day == april(3)
  retire(edit book, barrel, none)
  expect book == used_barrel()
}

test "no entry is recorded after a vessel's last day, or moved past it" {
  var book = used_barrel()
  retire(edit book, barrel, april(3))
  late = each(
    Entry { id: 7, date: april(4), work: :pressing(syrah, barrel), liters: 1 },
    Entry { id: 7, date: april(4), work: :loss(barrel), liters: 1 },
    Entry { ..used_barrel().entries[2], date: april(4) },
  )
  expect book.put_entry(late, 0) fails Refusal { problem: :after_last_day(3, _), .. }
  book.put_entry(Entry { ..used_barrel().entries[1], date: april(3) }, 0)
}

test "a last day is saved only if there is one, and a file with a later entry doesn't open" {
  var book = used_barrel()
  expect not json.encode(book).contains("last_day")
  retire(edit book, barrel, april(9))
  saved = json.encode(book)
  expect Book.from_file(saved) == book
  expect Book.from_file(saved.replace("2025-04-09", "2025-04-02")) is none
}

test "a vessel isn't retired with as much as a milliliter in it" {
  var book = used_barrel()
  book.put_entry(Entry { ..used_barrel().entries[2], liters: 224.999 }, 0)
  expect retire(edit book, barrel, april(9)) fails Refusal {
    problem: :left_in_retired(3, 0.001),
    ..,
  }
}

test "no change to the entries leaves wine in a retired vessel, and nor does a file" {
  var book = used_barrel()
  retire(edit book, barrel, april(9))
  (before, emptying) = (copy book, copy book.entries[2])
  expect book.remove_entry(103) fails Refusal { problem: :left_in_retired(3, 225), .. }
  expect book.put_entry(Entry { ..emptying, liters: 220 }, 0) fails Refusal {
    problem: :left_in_retired(3, 5),
    ..,
  }

  refill = Entry { id: 7, date: april(9), work: :transfer(tank, barrel), liters: 10 }
  expect book.put_entry(refill, 0) fails Refusal { problem: :left_in_retired(3, 10), .. }
  expect book == before

  book.put_entry(Entry { ..emptying, work: :loss(barrel) }, 0)

  unemptied = Records { vessels: before.vessels, entries: before.entries[..2] }
  expect Book.of(unemptied) fails Refusal { problem: :left_in_retired(3, 225), .. }
}

fn bottles_of(book: Book) -> List<Stop> {
  History.of(book).stops.filter(stop => stop.place is :bottles(_))
}

test "in drawn books, a vessel retires just if it's empty and done with, and no liter is hidden" {
  DrawnBook { book: whole, models } = DrawnBook.of(each(1, 2, 3))
  var retired_count = 0
  for count in 1..=whole.entries.size {
    entries = whole.entries[..count]
    before = Book.of(Records { vessels: whole.vessels, entries })
    for id, wine in models[count].wines {
      last_day = april(entries[count - 1].date.day - id % 2)
      is_used_later =
        entries.any(it => it.date > last_day and [it.source(), it.destination()].has(id))
      var book = copy before
      _ = retire(edit book, id, last_day) catch _ {}
      expect (book != before) == (wine.milliliters == 0 and not is_used_later)
      if book == before { continue }

      retired_count += 1
      expect bottles_of(book) == bottles_of(before)
      for day in april(1).through(april(30)) {
        (levels, there) = (book.levels_on(day), book.vessels_on(day))
        expect there.size == if day <= last_day { 5 } else { 4 }
        expect there.sum(vessel => levels.of(vessel.id).units) == levels.in_vessels().units
      }
    }
  }

  expect retired_count > 10
}
