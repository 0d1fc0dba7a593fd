import ./blend { Blend }
import ./drawn_books { DrawnBook }
import ./entry { Work }
import ./helpers { barrel, book_of, daily, pais, reserva, syrah, tank, vat }
import ./levels { Levels }
import ./origin { Fruit, Origin }
import ./share { Share }
import ./units { Liters, Volume }

const just_syrah = Fruit { facet: :grape, names: ["Syrah"] }

fn is_near(a: F64, b: F64) -> Bool { (a - b).abs() < 0.01 }

// The stops are the Syrah, the tank, the vat, the País, the tank again and the bottles.
fn split_then_blended() -> History {
  History.of(book_of([
    (:pressing(syrah, tank), 400),
    (:transfer(tank, vat), 100),
    (:pressing(pais, tank), 100),
    (:loss(tank), 100),
    (:bottling(tank, reserva), 150),
  ]))
}

test "wine isn't traced to fruit that arrived after it left" {
  expect Trail.through(split_then_blended(), 2, :back).carried == [100.0, 100.0, 0.0, 0.0, 0.0, 0.0]
  expect Trail.through(split_then_blended(), 3, :forward).carried
    == [0.0, 0.0, 0.0, 100.0, 25.0, 37.5]
}

test "a harvest is found in each place that has some of it" {
  expect whereabouts(split_then_blended(), 0)
    == Whereabouts { entered: 400.0, places: [(4, 112.5), (5, 112.5), (2, 100.0)], lost: 75.0 }
}

type Choice = Int where 0 <= it < 3
type Kind = press_syrah | press_pais | transfer | top_up | lose | bottle
data Attempt { kind: Kind, from: Choice, into: Choice, bottles: u8 }

// Keeps those of the attempts that are possible.
fn possible_works(attempts: [Attempt]) -> List<(Work, Volume)> {
  var works: List<(Work, Volume)> = [(:pressing(syrah, tank), 500), (:pressing(pais, vat), 333.333)]
  for attempt in attempts {
    if works.size == 30 { break }
    (from, into) = ([tank, vat, barrel][attempt.from], [tank, vat, barrel][attempt.into])
    work: Work = match attempt.kind {
      :press_syrah => :pressing(syrah, into)
      :press_pais => :pressing(pais, into)
      :transfer => :transfer(from, into)
      :top_up => :top_up(from, into)
      :lose => :loss(from)
      :bottle => :bottling(from, reserva)
    }

    works.push((work, Liters.units(750 * (Int(attempt.bottles) + 1))))
    _ = Levels.after(daily(works), helpers.vessels) catch _ { _ = works.pop() }
  }

  works
}

test "following a harvest forward agrees with the mixture wherever it ends" (
  attempts: List<Attempt>,
) {
  history = History.of(book_of(possible_works(attempts)))
  found = whereabouts(history, 0)
  var total = found.lost
  for (at, liters) in found.places {
    end = history.stops[at].latest()
    expect is_near(liters, to_float(end.held) * end.blend.share(just_syrah).fraction())
    total += liters
  }

  expect is_near(total, found.entered)
}

test "following bottles back agrees with their mixture" (attempts: List<Attempt>) {
  history = History.of(book_of(possible_works(attempts)))
  for position, stop in history.stops {
    if stop.place is not :bottles(_) { continue }
    var from_syrah = 0.0
    for at, liters in Trail.through(history, position, :back).carried {
      if history.flows[at].from == 0 { from_syrah += liters }
    }

    expect is_near(
      from_syrah,
      to_float(stop.held()) * stop.latest().blend.share(just_syrah).fraction(),
    )
  }
}

fn fraction_from(origin: Origin, blend: Blend) -> F64 {
  part = blend.parts.first_where(it => it.origin == origin) else return 0.0
  share = Share(part.weight, blend.whole)
  share.fraction()
}

test "in a busy book, every harvest is found wherever the mixtures say that it is" (seed: u32) {
  history = History.of(DrawnBook.of(seed).book)
  for start, harvest in history.stops {
    :harvest(origin) = harvest.place else continue
    places = whereabouts(history, start).places
    for at, stop in history.stops {
      expect is_near(
        places.first_where(place => place.0 == at)?.1 else 0.0,
        to_float(stop.held()) * fraction_from(origin, stop.latest().blend),
      )
    }
  }
}

test "every liter that entered a stop is traced back to a harvest, and on to somewhere" (
  seed: u32,
) {
  history = History.of(DrawnBook.of(seed).book)
  for start, stop in history.stops {
    if stop.place is :harvest(_) { continue }
    entered = to_float(history.flows.filter(flow => flow.to == start).sum(flow => flow.liters))
    found = whereabouts(history, start)
    expect is_near(found.entered, entered)
    expect is_near(found.places.sum(place => place.1) + found.lost, entered)

    var harvested = 0.0
    for at, liters in Trail.through(history, start, :back).liters_by_stop(history) {
      if history.stops[at].place is :harvest(_) { harvested += liters }
    }

    expect is_near(harvested, entered)
  }
}

test "a harvest's liters in a stop are the same, whichever end it's followed from" (seed: u32) {
  history = History.of(DrawnBook.of(seed).book)
  with_top_ups = each(true, false)
  trails = List.filled_by(history.stops.size, start => {
    Trail.through(history, start, :both, with_top_ups: with_top_ups).liters_by_stop(history)
  })

  for start, stop in history.stops {
    if stop.place is not :harvest(_) { continue }
    for end, liters in trails[start] { expect is_near(liters, trails[end][start]) }
  }
}
