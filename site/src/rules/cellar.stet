// The wine in every vessel at one moment.
import ./blend { Blend, keeps_fruit, mix }
import ./entry { Entry, Vessel, VesselId, gain, held_after }
import ./levels { Levels }
import ./origin { Fruit }
import ./reckoning { is_wine_in, is_wine_of, pour_is_reckoned }

// Blends are frozen, since a split wine and its history all share the same long numbers.
pub type Cellar {
  pub readonly levels: Levels,
  pub readonly blends: Map<VesselId, Frozen<Blend>>,
  pub readonly done: ProofOnly<List<Entry>>,
}
  // No wine is of unknown origin.
  claim every vessel: VesselId { @levels.of(vessel) == 0 or @blends.has(vessel) }

  // Each vessel has just the liters and the mixture that the entries so far have given it.
  claim every vessel: VesselId { @levels.of(vessel).units == held_after(@done, vessel) }
  claim every vessel: VesselId {
    if @blends.get(vessel) is some(blend) { is_wine_in(blend.value, @done, vessel) }
  }

pub fn Cellar.new() -> Cellar {
  Cellar { levels: Levels(), blends: Map(), done: proof_only([]) }
}

// Starts from an empty cellar, and fails at the first entry that's impossible.
pub fn Cellar.after(entries: [Entry], vessels: [Vessel]) -> Cellar {
  claim if succeeds { identical(result.done, entries) }

  var cellar = Cellar()
  for entry in entries { _ = cellar.apply(entry, vessels) }
  cellar
}

// Returns the wine that the entry pressed or drew off.
pub fn Cellar.apply(edit self, entry: Entry, vessels: [Vessel]) -> Frozen<Blend> {
  claim succeeds == (old @levels).allows(entry, vessels)
  claim if fails { identical(self, old self) } else { identical(@done, old @done + [entry]) }
  claim if succeeds {
    every vessel: VesselId {
      @levels.of(vessel).units == (old @levels).of(vessel).units + gain(entry, vessel)
    }
  }

  claim if succeeds { is_wine_of(result, old @done, entry) }

  // Drawing wine off never changes the proportions left behind. Only pouring wine in does.
  claim every vessel: VesselId {
    entry.destination() == vessel or @blends.get(vessel) == (old @blends).get(vessel)
  }

  claim if succeeds and entry.source() is some(from) {
    @blends.get(from) == result and (old @blends).get(from) == result
  }

  claim if succeeds and entry.work is :pressing(origin, _) {
    every part in result.parts { part.origin == origin }
  }

  // An empty vessel keeps nothing of its last wine, and any other keeps every liter of each fruit.
  claim if succeeds and entry.destination() is some(into) {
    held = (old @levels).of(into)
    if held == 0 {
      @blends.get(into) == result
    } else {
      every fruit: Fruit {
        keeps_fruit(@blends[into], (old @blends)[into], held, result, entry.liters, fruit)
      }
    }
  }

  spec was = self
  held_before = if entry.destination() is some(into) { @levels.of(into) } else { 0 }
  @levels.apply(entry, vessels)
  wine = match entry.work {
    :pressing(origin, _) => Frozen.of(Blend.pure(origin))
    :transfer(from, _) | :top_up(from, _) | :loss(from) | :bottling(from, _) => copy @blends[from]
  }

  prove is_wine_of(wine, was.done, entry)
  if entry.destination() is some(into) {
    @blends[into] = if held_before == 0 {
      wine
    } else {
      Frozen.of(mix(@blends[into], held_before, wine, entry.liters))
    }
  }

  @done = proof_only(@done + [entry])
  prove identical(@done[..@done.size - 1], was.done)
  proof if entry.destination() is some(into) and held_before > 0 {
    pour_is_reckoned(was.done, entry, into, was.blends[into], held_before, wine, @blends[into])
  }

  wine
}
