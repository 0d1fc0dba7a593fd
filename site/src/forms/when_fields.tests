import test_tabs { css, open_tab }
import ../rules/book { Book }
import ../rules/entry { Entry, Round, Work }
import ../sample { barrel, sample_book, tank }
import ../steps { fill, plant_book, stored_book }

with test_tabs

// The sample's last day has three entries. This puts a round of two before them.
fn book_with_round() -> Book {
  var book = sample_book()
  round = Round { id: 900, job: :fill, size: 2 }
  first = Entry {
    ..sample_book().entries[48],
    id: 901,
    work: :transfer(tank(2), barrel(2)),
    liters: 225,
    round,
  }

  second = Entry { ..first, id: 902, work: :transfer(tank(2), barrel(7)) }
  book.put_round(900, first.date, [first, second], 0)
  book
}

test "an entry can go before or after a round, even one that lands on the turn that it chose" {
  tab = open_tab("/")
  for control in ["Record", "Loss"] { tab.click(control) }
  fill(tab, [("Date", "2026-11-17"), ("Order that day", "1"), ("From", "Tank 4"), ("Liters", "1")])
  plant_book(tab, book_with_round())
  expect tab.texts(css("option"))[..3] == [
    "First",
    "After the filling of 2 vessels from Tank 2",
    "After the loss of 9 L from Barrel 3",
  ]
  expect tab.value("Order that day") == "2"
  tab.click("Save")
  saved = stored_book(tab) else panic("it has been saved")
  expect saved.entries[46..50].map(entry => entry.work)
    == [
      Work.transfer(tank(2), barrel(2)),
      :transfer(tank(2), barrel(7)),
      :loss(tank(4)),
      :loss(barrel(3)),
    ].list()
}
