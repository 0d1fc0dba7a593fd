import ./helpers { april, barrel, book_of, syrah, tank, vat }
import ./refusal { Refusal }
import ./units { Volume }

fn pressed_and_racked() -> Book {
  book_of([(:pressing(syrah, tank), 300), (:transfer(tank, barrel), 225)])
}

fn spill(day: Int, liters: Volume) -> Entry {
  Entry { id: 7, date: april(day), work: :loss(tank), liters }
}

test "a backdated entry is refused if it leaves a later one short" {
  var book = pressed_and_racked()
  expect book.put_entry(spill(1, 76), 1) fails Refusal {
    entry: Entry { id: 102, .. },
    problem: :too_little(1, _),
  }

  book.put_entry(spill(1, 75), 1)
  expect book.entries.map(entry => entry.id) == [101, 7, 102]
  expect book.levels_on(april(1)).of(tank) == 225 and book.levels_on(april(2)).of(tank) == 0
}

test "the order within a day matters" {
  var book = pressed_and_racked()
  expect book.put_entry(spill(1, 5), 0) fails Refusal { entry: Entry { id: 7, .. }, .. }
  book.put_entry(spill(2, 5), 0)
  expect book.entries.map(entry => entry.id) == [101, 7, 102]
  book.put_entry(spill(2, 5), 1)
  expect book.entries.map(entry => entry.id) == [101, 102, 7]
}

test "an entry that a later one needs can't be removed, shrunk or moved past it" {
  var book = pressed_and_racked()
  pressing = copy book.entries[0]
  expect book.remove_entry(101) fails Refusal { .. }
  expect book.put_entry(Entry { ..pressing, liters: 224 }, 0) fails Refusal { .. }
  expect book.put_entry(Entry { ..pressing, date: april(3) }, 0) fails Refusal { .. }
  book.remove_entry(102)
  book.remove_entry(101)
  expect book.entries.is_empty()
}

test "a vessel can't be made smaller than what it has held, or removed once it's used" {
  var book = pressed_and_racked()
  expect book.put_vessel(Vessel { ..helpers.vessels[0], capacity: 299 }) fails Refusal { .. }
  expect book.remove_vessel(barrel) fails InUse {}
  book.remove_vessel(vat)
  expect book.vessels.map(vessel => vessel.name) == ["Tank", "Barrel"]
}

test "a turn that's past the end of its day is that day's last" {
  var book = pressed_and_racked()
  book.put_entry(spill(1, 5), 9)
  expect book.entries.map(entry => entry.id) == [101, 7, 102]
}
