import ./helpers { april, barrel, book_of, reserva, syrah, tank, vat }
import ./refusal { Refusal }
import ./units { Volume }

fn pressed_and_racked() -> Book {
  book_of([(:pressing(syrah, tank), 300), (:transfer(tank, barrel), 225)])
}

fn spill(day: Int, liters: Volume) -> Entry {
  Entry { id: 7, date: april(day), work: :loss(tank), liters }
}

test "a backdated entry is refused if it leaves a later one short" {
  var book = pressed_and_racked()
  expect book.put_entry(spill(1, 76), 1) fails Refusal {
    entry: Entry { id: 102, .. },
    problem: :too_little(1, _),
  }

  book.put_entry(spill(1, 75), 1)
  expect book.entries.map(entry => entry.id) == [101, 7, 102]
  expect book.levels_on(april(1)).of(tank) == 225 and book.levels_on(april(2)).of(tank) == 0
}

test "the order within a day matters" {
  var book = pressed_and_racked()
  expect book.put_entry(spill(1, 5), 0) fails Refusal { entry: Entry { id: 7, .. }, .. }
  book.put_entry(spill(2, 5), 0)
  expect book.entries.map(entry => entry.id) == [101, 7, 102]
  book.put_entry(spill(2, 5), 1)
  expect book.entries.map(entry => entry.id) == [101, 102, 7]
}

test "an entry that a later one needs can't be removed, shrunk or moved past it" {
  var book = pressed_and_racked()
  pressing = copy book.entries[0]
  expect book.remove_entry(101) fails Refusal { .. }
  expect book.put_entry(Entry { ..pressing, liters: 224 }, 0) fails Refusal { .. }
  expect book.put_entry(Entry { ..pressing, date: april(3) }, 0) fails Refusal { .. }
  book.remove_entry(102)
  book.remove_entry(101)
  expect book.entries.is_empty()
}

test "a vessel can't be made smaller than what it has held, or removed once it's used" {
  var book = pressed_and_racked()
  expect book.put_vessel(Vessel { ..helpers.vessels[0], capacity: 299 }) fails Refusal { .. }
  expect book.remove_vessel(barrel) fails InUse {}
  book.remove_vessel(vat)
  expect book.vessels.map(vessel => vessel.name) == ["Tank", "Barrel"]
}

test "a saved book reads back, unless it has been made impossible" {
  book = book_of([(:pressing(syrah, tank), 400), (:bottling(tank, reserva), 375)])
  saved = json.encode(book)
  expect json.try_decode<Book>(saved) == book
  expect json.try_decode<Book>(saved.replace("400", "374")) is none
  expect json.try_decode<Book>(saved.replace("375", "376")) is none
  expect json.try_decode<Book>(saved.replace("102", "101")) is none
}

test "a turn that's past the end of its day is that day's last" {
  var book = pressed_and_racked()
  book.put_entry(spill(1, 5), 9)
  expect book.entries.map(entry => entry.id) == [101, 7, 102]
}

// It has each kind of entry, and its first day comes last.
const saved_book = """
  \{"vessels":[\{"id":1,"name":"Tank","kind":"tank","capacity":1000.000},
  \{"id":3,"name":"Barrel","kind":"barrel","capacity":225.000}],"entries":[
  \{"id":9,"date":"2025-04-02","work":\{"loss":3},"liters":4.500,"note":""},
  \{"id":2,"date":"2025-04-02","work":\{"top_up":[1,3]},"liters":4.000,"note":""},
  \{"id":5,"date":"2025-04-02","work":\{"bottling":[1,\{"name":"Reserva","size":"standard",
  "label_id":1}]},"liters":75.000,"note":""},
  \{"id":8,"date":"2025-04-01","work":\{"pressing":[\{"grape":"Syrah","year":2025,
  "field":"El Alto"},1]},"liters":400.000,"note":""},
  \{"id":4,"date":"2025-04-01","work":\{"transfer":[1,3]},"liters":225.000,"note":""}],
  "labels":[\{"id":1,"name":"Syrah","claims":[\{"fruit":\{"facet":"grape","names":["Syrah"]},
  "minimum":85.00}]}]}
  """

test "a book in the saved format opens by date, and each day keeps its order" {
  book = json.decode<Book>(saved_book)
  expect book.entries.map(entry => entry.id) == [8, 4, 9, 2, 5]
  expect book.levels_on(april(2)).of(tank) == 96 and book.levels_on(april(2)).of(barrel) == 224.5
  expect book.labels[0].claims[0].minimum == 85
}

test "a file that has lost a member is refused, or else opens with no wine and no claim missing" {
  whole = Book.from_file(saved_book) else panic("it's a whole book")
  pieces = saved_book.split_text(`":`).list()
  at = each(1..pieces.size)
  misnamed = pieces[..at].join(`":`) + `x":` + pieces[at..].join(`":`)
  if Book.from_file(misnamed) is some(book) {
    expect (book.vessels, book.labels) == (whole.vessels, whole.labels)
    expect book.entries.map(entry => entry.liters) == whole.entries.map(entry => entry.liters)
  }
}

test "an empty book's copy opens" {
  expect Book.from_file(json.encode(Book.empty())) == Book.empty()
}
