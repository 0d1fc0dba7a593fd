// Busy books that are drawn at random, and a plain model of the wine in them.
import big { Nat }
import random
import ./book { Book, Records }
import ./entry { Bottling, Entry, Vessel, VesselId, Work }
import ./helpers { april }
import ./origin { Facet, Origin }
import ./share { Share, natural }
import ./units { Liters }

// Any two of grape, year and field are shared by some pair, and one field is named after a grape.
pub const origins: List<Origin> = [
  Origin { grape: "Syrah", year: 2025, field: "El Alto" },
  Origin { grape: "Syrah", year: 2024, field: "El Alto" },
  Origin { grape: "Syrah", year: 2025, field: "La Vega" },
  Origin { grape: "País", year: 2025, field: "La Vega" },
  Origin { grape: "País", year: 2023, field: "Syrah" },
  Origin { grape: "Cinsault", year: 2024, field: "Syrah" },
]

const vessel_count = 5
const capacity = 500_000

// The milliliters of each origin, in units that get smaller so that every division is exact.
pub data ModelWine { milliliters: Int = 0, amounts: List<Nat> }

fn no_wine() -> ModelWine { ModelWine { amounts: List.filled(origins.size, Nat.zero()) } }

// The amount that has this name, and the amount in all.
fn ModelWine.part_and_whole(self, facet: Facet, name: Str) -> (Nat, Nat) {
  var part = Nat.zero(), whole = Nat.zero()
  for at, Origin { grape, year, field } in origins {
    names: List<Text> = [grape, "{year}", field]
    whole = whole.add(@amounts[at])
    if names[Int(facet)] == name { part = part.add(@amounts[at]) }
  }

  (part, whole)
}

// Whether exactly this share of the wine has this name.
pub fn ModelWine.has_share(self, share: Share, facet: Facet, name: Str) -> Bool {
  (part, whole) = @part_and_whole(facet, name)
  not whole.is_zero() and share.part.mul(whole) == part.mul(share.whole)
}

// A name's share in hundredths of a percent, rounded down, or none if the wine has none of it.
pub fn ModelWine.hundredths(self, facet: Facet, name: Str) -> Int? {
  (part, whole) = @part_and_whole(facet, name)
  if part.is_zero() { return none }
  Int(try (try part.mul(natural(10_000)).div_rem(whole)).quotient.to_u64())
}

// A vessel's id is its position. `moved` is the wine that the latest entry pressed or drew off.
pub data Model { wines: List<ModelWine>, moved: ModelWine, unit: Nat }

fn Model.draw(edit self, from: VesselId, milliliters: Int) {
  held = @wines[from].milliliters
  @moved = ModelWine { milliliters, amounts: scaled(@wines[from].amounts, milliliters) }
  @unit = @unit.mul(natural(held))
  for at in 0..vessel_count {
    @wines[at].amounts =
      scaled(@wines[at].amounts, if at == from { held - milliliters } else { held })
  }

  @wines[from].milliliters -= milliliters
}

fn Model.pour(edit self, into: VesselId) {
  @wines[into].milliliters += @moved.milliliters
  for at in 0..origins.size {
    @wines[into].amounts[at] = @wines[into].amounts[at].add(@moved.amounts[at])
  }
}

fn scaled(amounts: [Nat], factor: Int) -> List<Nat> {
  amounts.map(amount => amount.mul(natural(factor)))
}

fn Model.follow(edit self, work: Work, milliliters: Int) {
  match work {
    :pressing(origin, into) => {
      juice = @unit.mul(natural(milliliters))
      amounts = origins.map(other => if other == origin { juice } else { Nat.zero() })
      @moved = ModelWine { milliliters, amounts }
      @pour(into)
    }
    :transfer(from, into) | :top_up(from, into) => {
      @draw(from, milliliters)
      @pour(into)
    }
    :loss(from) | :bottling(from, _) => @draw(from, milliliters)
  }
}

// Returns some work, and the most milliliters that the model says it could be done with.
fn Model.any_work(self, edit rng: random.Rng) -> (Work, Int) {
  from = rng.below(vessel_count)
  into = (from + 1 + rng.below(vessel_count - 1)) % vessel_count
  (held, room) = (@wines[from].milliliters, capacity - @wines[into].milliliters)
  match rng.below(7) {
    0 | 1 => (:pressing(origins[rng.below(origins.size)], into), room)
    2 | 3 => (:transfer(from, into), min(held, room))
    4 => (:top_up(from, into), if room == capacity { 0 } else { min(held, room) })
    5 => (:loss(from), held)
    else => (:bottling(from, Bottling { name: "Reserva", size: :standard }), held)
  }
}

// `models[n]` is the cellar after the first n entries.
pub data DrawnBook { book: Book, models: List<Model> }

// Many entries share a day, some days have none, and a quarter take all the wine or all the room.
// The ids are out of order, as a real book's are.
pub fn DrawnBook.of(seed: u32) -> DrawnBook {
  var rng = random.new(seed), entries = List<Entry>(), day = 2
  var model = Model {
    wines: List.filled(vessel_count, no_wine()),
    moved: no_wine(),
    unit: natural(1),
  }

  var models: List<Model> = [model]
  while entries.size < 40 {
    (work, most) = model.any_work(edit rng)
    wanted = if rng.below(4) == 0 { most } else { rng.below(most / 2 + 1) }
    milliliters = if work is :bottling(_, _) { wanted / 750 * 750 } else { wanted }
    if milliliters == 0 { continue }
    if rng.below(3) == 0 { day = min(day + 1 + rng.below(2), 29) }
    id = (entries.size * 17 + 5) % 41
    entries.push(Entry { id, date: april(day), work, liters: Liters.units(milliliters) })
    model.follow(work, milliliters)
    models.push(model)
  }

  vessels = List.filled_by(vessel_count, id => {
    Vessel { id, name: "Tank {id}", kind: :tank, capacity: Liters.units(capacity) }
  })

  book = Book.of(Records { vessels, entries }) catch _ {
    panic("the model says that it's possible")
  }

  DrawnBook { book, models }
}
