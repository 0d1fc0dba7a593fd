import ./helpers { april, barrel, book_of, pais, reserva, syrah, tank, vat }
import ./origin { Fruit }

// Each stop's id, the liters that it has now and its percentage of Syrah.
fn summary(history: History) -> List<Text> {
  fruit = Fruit { facet: :grape, names: ["Syrah"] }
  history.stops.map(
    stop => "{stop.id} {stop.held().to_int(:down)} {stop.latest().blend.share(fruit).percent()}"
  )
}

test "a barrel that's topped up stays one stop, and drawing off leaves its mixture alone" {
  history = History.of(book_of([
    (:pressing(syrah, barrel), 200),
    (:pressing(pais, tank), 100),
    (:loss(barrel), 20),
    (:top_up(tank, barrel), 20),
    (:loss(barrel), 20),
    (:top_up(tank, barrel), 20),
    (:bottling(barrel, reserva), 150),
  ]))
  expect summary(history) == [
    "harvest-101 0 100.00",
    "lot-101 50 81.00",
    "harvest-102 0 0.00",
    "lot-102 60 0.00",
    "bottles-107 150 81.00",
  ]
}

test "pouring in after some has moved on begins a new stop" {
  history = History.of(book_of([
    (:pressing(syrah, tank), 400),
    (:transfer(tank, vat), 100),
    (:pressing(pais, tank), 100),
  ]))
  expect summary(history) == [
    "harvest-101 0 100.00",
    "lot-101 0 100.00",
    "lot-102 100 100.00",
    "harvest-103 0 0.00",
    "lot-103 400 75.00",
  ]
  expect history.stop_in(tank, april(2))?.id == "lot-101"
  expect history.stop_in(tank, april(3))?.id == "lot-103"
  expect history.stop_in(vat, april(1)) is none
}

test "an emptied vessel keeps nothing of its last wine" {
  history = History.of(book_of([
    (:pressing(syrah, tank), 400),
    (:loss(tank), 400),
    (:pressing(pais, tank), 100),
  ]))
  expect summary(history).last() == "lot-103 100 0.00"
  expect not history.flows.any(flow => flow.has_stayed)
}
