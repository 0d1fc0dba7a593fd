import ./helpers { april, barrel, book_of, reserva, syrah, tank }

test "a saved book reads back, unless it has been made impossible" {
  book = book_of([(:pressing(syrah, tank), 400), (:bottling(tank, reserva), 375)])
  saved = json.encode(book)
  expect json.try_decode<Book>(saved) == book
  expect json.try_decode<Book>(saved.replace("400", "374")) is none
  expect json.try_decode<Book>(saved.replace("375", "376")) is none
  expect json.try_decode<Book>(saved.replace("102", "101")) is none
}

// It has each kind of entry, and its first day comes last.
const saved_book = """
  \{"vessels":[\{"id":1,"name":"Tank","kind":"tank","capacity":1000.000},
  \{"id":3,"name":"Barrel","kind":"barrel","capacity":225.000}],"entries":[
  \{"id":9,"date":"2025-04-02","work":\{"loss":3},"liters":4.500,"note":""},
  \{"id":2,"date":"2025-04-02","work":\{"top_up":[1,3]},"liters":4.000,"note":""},
  \{"id":5,"date":"2025-04-02","work":\{"bottling":[1,\{"name":"Reserva","size":"standard",
  "label_id":1}]},"liters":75.000,"note":""},
  \{"id":8,"date":"2025-04-01","work":\{"pressing":[\{"grape":"Syrah","year":2025,
  "field":"El Alto"},1]},"liters":400.000,"note":""},
  \{"id":4,"date":"2025-04-01","work":\{"transfer":[1,3]},"liters":225.000,"note":""}],
  "labels":[\{"id":1,"name":"Syrah","claims":[\{"fruit":\{"facet":"grape","names":["Syrah"]},
  "minimum":85.00}]}]}
  """

test "a book in the saved format opens by date, and each day keeps its order" {
  book = json.decode<Book>(saved_book)
  expect book.entries.map(entry => entry.id) == [8, 4, 9, 2, 5]
  expect book.levels_on(april(2)).of(tank) == 96 and book.levels_on(april(2)).of(barrel) == 224.5
  expect book.labels[0].claims[0].minimum == 85
}

test "a file that has lost a member is refused, or else opens with no wine and no claim missing" {
  whole = Book.from_file(saved_book) else panic("it's a whole book")
  pieces = saved_book.split_text(`":`).list()
  at = each(1..pieces.size)
  misnamed = pieces[..at].join(`":`) + `x":` + pieces[at..].join(`":`)
  if Book.from_file(misnamed) is some(book) {
    expect (book.vessels, book.labels) == (whole.vessels, whole.labels)
    expect book.entries.map(entry => entry.liters) == whole.entries.map(entry => entry.liters)
  }
}

test "an empty book's copy opens" {
  expect Book.from_file(json.encode(Book.empty())) == Book.empty()
}
