// The wine in every vessel at one moment.
import ./blend { Blend, keeps_fruit, mix }
import ./entry { Entry, Vessel, VesselId, gain }
import ./levels { Levels }
import ./origin { Fruit }

// Blends are frozen, since a split wine and its history all share the same long numbers.
pub type Cellar { pub readonly levels: Levels, pub readonly blends: Map<VesselId, Frozen<Blend>> }
  // No wine is of unknown origin.
  claim every vessel: VesselId { @levels.of(vessel) == 0 or @blends.has(vessel) }

pub fn Cellar.new() -> Cellar { Cellar { levels: Levels(), blends: Map() } }

// Returns the wine that the entry pressed or drew off.
pub fn Cellar.apply(edit self, entry: Entry, vessels: [Vessel]) -> Frozen<Blend> {
  claim succeeds == (old @levels).allows(entry, vessels)
  claim if fails { identical(self, old self) }
  claim if succeeds {
    every vessel: VesselId {
      @levels.of(vessel).units == (old @levels).of(vessel).units + gain(entry, vessel)
    }
  }

  // Drawing wine off never changes the proportions left behind. Only pouring wine in does.
  claim every vessel: VesselId {
    entry.destination() == vessel or @blends.get(vessel) == (old @blends).get(vessel)
  }

  claim if succeeds and entry.source() is some(from) {
    @blends.get(from) == result and (old @blends).get(from) == result
  }

  claim if succeeds and entry.work is :pressing(origin, _) {
    every part in result.parts { part.origin == origin }
  }

  // An empty vessel keeps nothing of its last wine, and any other keeps every liter of each fruit.
  claim if succeeds and entry.destination() is some(into) {
    held = (old @levels).of(into)
    if held == 0 {
      @blends.get(into) == result
    } else {
      every fruit: Fruit {
        keeps_fruit(@blends[into], (old @blends)[into], held, result, entry.liters, fruit)
      }
    }
  }

  held_before = if entry.destination() is some(into) { @levels.of(into) } else { 0 }
  @levels.apply(entry, vessels)
  wine = match entry.work {
    :pressing(origin, _) => Frozen.of(Blend.pure(origin))
    :transfer(from, _) | :top_up(from, _) | :loss(from) | :bottling(from, _) => copy @blends[from]
  }

  if entry.destination() is some(into) {
    @blends[into] = if held_before == 0 {
      wine
    } else {
      Frozen.of(mix(@blends[into], held_before, wine, entry.liters))
    }
  }

  wine
}
