import ./drawn_books { DrawnBook, ModelWine }
import ./helpers { april, barrel, book_of, pais, reserva, syrah, tank, vat }
import ./mixture { portions }
import ./origin { Facet, Fruit }

// Each stop's id, the liters that it has now and its percentage of Syrah.
fn summary(history: History) -> List<Text> {
  fruit = Fruit { facet: :grape, names: ["Syrah"] }
  history.stops.map(
    stop => "{stop.id} {stop.held().to_int(:down)} {stop.latest().blend.share(fruit).percent()}"
  )
}

test "a barrel that's topped up stays one stop, and drawing off leaves its mixture alone" {
  history = History.of(book_of([
    (:pressing(syrah, barrel), 200),
    (:pressing(pais, tank), 100),
    (:loss(barrel), 20),
    (:top_up(tank, barrel), 20),
    (:loss(barrel), 20),
    (:top_up(tank, barrel), 20),
    (:bottling(barrel, reserva), 150),
  ]))
  expect summary(history) == [
    "harvest-101 0 100.00",
    "lot-101 50 81.00",
    "harvest-102 0 0.00",
    "lot-102 60 0.00",
    "bottles-107 150 81.00",
  ]
}

test "pouring in after some has moved on begins a new stop" {
  history = History.of(book_of([
    (:pressing(syrah, tank), 400),
    (:transfer(tank, vat), 100),
    (:pressing(pais, tank), 100),
  ]))
  expect summary(history) == [
    "harvest-101 0 100.00",
    "lot-101 0 100.00",
    "lot-102 100 100.00",
    "harvest-103 0 0.00",
    "lot-103 400 75.00",
  ]
  expect history.stop_in(tank, april(2))?.id == "lot-101"
  expect history.stop_in(tank, april(3))?.id == "lot-103"
  expect history.stop_in(vat, april(1)) is none
}

test "an emptied vessel keeps nothing of its last wine" {
  history = History.of(book_of([
    (:pressing(syrah, tank), 400),
    (:loss(tank), 400),
    (:pressing(pais, tank), 100),
  ]))
  expect summary(history).last() == "lot-103 100 0.00"
  expect not history.flows.any(flow => flow.has_stayed)
}

// The portions add up to the whole, so if each is right, none is missing.
fn expect_mixture(blend: Blend, expected: ModelWine) {
  for facet in Facet.all {
    for portion in portions(blend, facet) {
      expect not portion.share.part.is_zero()
        and expected.has_share(portion.share, facet, portion.name)
    }
  }
}

test "on every day, each vessel shows the plain model's liters and mixture" (seed: u32) {
  DrawnBook { book, models } = DrawnBook.of(seed)
  history = History.of(book)
  for day in april(1).through(april(30)) {
    for vessel, expected in models[book.entries.count(entry => entry.date <= day)].wines {
      step = history.stop_in(vessel, day)?.on(day)
      expect (step?.held else 0).units == expected.milliliters
      expect book.levels_on(day).of(vessel).units == expected.milliliters
      if step is some(shown) and shown.held > 0 { expect_mixture(shown.blend, expected) }
    }
  }
}

test "the cellar's wines are those that the plain model ends with, largest first" (seed: u32) {
  DrawnBook { book, models } = DrawnBook.of(seed)
  (history, expected) = (History.of(book), models[book.entries.size].wines)
  levels = expected.map(wine => wine.milliliters).filter(held => held > 0).sorted().reversed()
  expect history.wines().map(wine => wine.held.units) == levels
  for wine in history.wines() {
    expect wine.held.units == expected[wine.vessel.id].milliliters
    expect wine.vessel == book.vessel(wine.vessel.id)
    expect wine.stop_id == history.stop_in(wine.vessel.id, april(30))?.id
    expect_mixture(wine.blend, expected[wine.vessel.id])
  }
}

test "every step of every stop has the plain model's wine, and its liters add up" (seed: u32) {
  DrawnBook { book, models } = DrawnBook.of(seed)
  history = History.of(book)
  for position, stop in history.stops {
    expect history.position_of(stop.id) == position
    var held = 0
    for step in stop.steps {
      flow = history.flows[step.flow]
      at = book.entries.find(flow.entry) else panic("a flow comes from an entry")
      is_incoming = flow.to == position
      expect step.date == flow.entry.date and (is_incoming or flow.from == position)
      expect_mixture(step.blend, match stop.place {
        :vessel(vessel) if flow.has_stayed => models[at].wines[vessel.id]
        :vessel(vessel) if is_incoming => models[at + 1].wines[vessel.id]
        else => models[at + 1].moved
      })

      if stop.place is :harvest(_) { held += flow.liters.units }
      if not is_incoming { expect flow.source_level.units == held }
      held += if is_incoming { flow.liters.units } else { -flow.liters.units }
      if is_incoming { expect flow.destination_level.units == held }
      expect step.held.units == held
    }
  }
}

test "each entry is one flow, and no stop takes in wine after some has moved on" (seed: u32) {
  book = DrawnBook.of(seed).book
  history = History.of(book)
  expect history.flows.filter(flow => not flow.has_stayed).map(flow => flow.entry) == book.entries
  for at, flow in history.flows {
    expect flow.has_stayed or flow.liters == flow.entry.liters
    if flow.to is not none {
      expect history.flows[at..].all(later => later.to != flow.from)
    }

    if flow.has_stayed {
      expect history.next_lot(history.stops[flow.from])?.id == "lot-{flow.entry.id}"
    }
  }
}
