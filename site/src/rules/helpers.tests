// A small cellar for the tests of the rules.
import time { Date }
import ./book { Book, Records }
import ./entry { Bottling, Entry, Vessel, Work }
import ./origin { Origin }
import ./units { Volume }

pub const tank = 1
pub const vat = 2
pub const barrel = 3

pub const vessels: List<Vessel> = [
  Vessel { id: tank, name: "Tank", kind: :tank, capacity: 1000 },
  Vessel { id: vat, name: "Vat", kind: :tank, capacity: 1000 },
  Vessel { id: barrel, name: "Barrel", kind: :barrel, capacity: 225 },
]

pub const syrah = Origin { grape: "Syrah", year: 2025, field: "El Alto" }
pub const pais = Origin { grape: "País", year: 2024, field: "La Vega" }
pub const reserva = Bottling { name: "Reserva", size: :standard }

pub fn april(day: Int) -> Date { Date.of(2025, 4, day) else panic("April has no such day") }

// Makes one entry a day from April 1, with ids from 101.
pub fn daily(works: [(Work, Volume)]) -> List<Entry> {
  List.filled_by(works.size, i => Entry {
    id: 101 + i,
    date: april(i + 1),
    work: works[i].0,
    liters: works[i].1,
  })
}

pub fn book_of(works: [(Work, Volume)]) -> Book {
  Book.of(Records { vessels, entries: daily(works) }) catch _ {
    panic("the test's entries are impossible")
  }
}
