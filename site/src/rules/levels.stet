// How much wine is where, and whether an entry has the wine and the room that it needs.
import time { Date }
import ./entry { Entry, Vessel, VesselId, are_in_date_order, gain, held_after, through }
import ./refusal { Problem, Refusal }
import ./units { Level, Liters }

pub type Levels {
  held: Map<VesselId, Level> = Map(),
  pub readonly pressed: Liters = 0,
  pub readonly bottled: Liters = 0,
  pub readonly lost: Liters = 0,
}
  // Every liter that was pressed is in a vessel, in bottles or written off as a loss.
  claim @pressed.units == @held.values().sum(level => level.units) + @bottled.units + @lost.units

pub fn Levels.new() -> Levels { Levels {} }

pub fn Levels.of(self, vessel: VesselId) -> Level { @held.get(vessel) else 0 }

pub fn Levels.in_vessels(self) -> Liters {
  claim result + @bottled + @lost == @pressed

  Liters.units(@held.values().sum(level => level.units))
}

// A vessel that isn't in the cellar has no room, so nothing can be poured into it.
pub fn capacity_of(vessels: [Vessel], id: VesselId) -> Level {
  claim if vessels.any(vessel => vessel.id == id) {
    any vessel in vessels { vessel.id == id and vessel.capacity == result }
  } else {
    result == 0
  }

  vessels.first_where(vessel => vessel.id == id)?.capacity else 0
}

fn Levels.problem_with(self, entry: Entry, vessels: [Vessel]) -> Problem? {
  if entry.source() == entry.destination() { return :same_vessel }
  if entry.source() is some(from) and entry.liters > @of(from) {
    return :too_little(from, @of(from))
  }

  into = try entry.destination()
  if entry.work is :top_up(_, _) and @of(into) == 0 { return :nothing_to_top_up(into) }
  room = capacity_of(vessels, into) - @of(into)
  if entry.liters > room { :too_full(into, room) } else { none }
}

pub spec fn Levels.allows(self, entry: Entry, vessels: [Vessel]) -> Bool {
  has_wine = if entry.source() is some(from) { entry.liters <= @of(from) }
  has_room = if entry.destination() is some(into) {
    @of(into) + entry.liters <= capacity_of(vessels, into)
  }

  tops_up_wine = if entry.work is :top_up(_, into) { @of(into) > 0 }
  has_wine and has_room and tops_up_wine and entry.source() != entry.destination()
}

// Whether a refusal gives a true reason, with the true figure.
pub spec fn Levels.has(self, problem: Problem, entry: Entry, vessels: [Vessel]) -> Bool {
  match problem {
    :too_little(from, held) => entry.source() == from and held == @of(from) and held < entry.liters
    :too_full(into, room) => entry.destination() == into
      and room + @of(into) == capacity_of(vessels, into)
      and room < entry.liters
    :nothing_to_top_up(into) =>
      entry.work is :top_up(_, topped) and topped == into and @of(into) == 0
    :same_vessel => entry.source() == entry.destination()
    :broken_round | :after_last_day(_, _) | :left_in_retired(_, _) => false
  }
}

pub fn Levels.apply(edit self, entry: Entry, vessels: [Vessel]) {
  claim succeeds == (old self).allows(entry, vessels)
  claim if fails { identical(self, old self) }
  claim if fails Refusal(refused) {
    refused.entry == entry and @has(refused.problem, entry, vessels)
  }

  claim if succeeds {
    every vessel: VesselId {
      @of(vessel).units == (old self).of(vessel).units + gain(entry, vessel)
    }
  }

  // This one doesn't go through `source` and `destination`, so it would catch a swap of the two.
  claim if succeeds and entry.work is :transfer(from, into) | :top_up(from, into) {
    @of(from) + entry.liters == (old self).of(from)
      and @of(into) == (old self).of(into) + entry.liters
  }

  // Nor does this one, which would catch a pressing, a loss or a bottling at the wrong vessel.
  claim if succeeds {
    match entry.work {
      :pressing(_, into) => @of(into) == (old self).of(into) + entry.liters
      :loss(from) | :bottling(from, _) => @of(from) + entry.liters == (old self).of(from)
      :transfer(_, _) | :top_up(_, _) => true
    }
  }

  if @problem_with(entry, vessels) is some(problem) { fail Refusal { entry, problem } }
  if entry.source() is some(from) { @held[from] = @of(from) - entry.liters }
  if entry.destination() is some(into) { @held.get_or_insert(into, 0) += entry.liters }
  match entry.work {
    :pressing(_, _) => @pressed += entry.liters
    :bottling(_, _) => @bottled += entry.liters
    :loss(_) => @lost += entry.liters
    :transfer(_, _) | :top_up(_, _) => {}
  }
}

// No entry takes more than its vessel held at that time.
pub spec fn never_overdraws(entries: [Entry]) -> Bool {
  every at, entry in entries {
    if entry.source() is some(from) { entry.liters.units <= held_after(entries[..at], from) }
  }
}

// No entry pours in more than its vessel had room for at that time.
pub spec fn never_overflows(entries: [Entry], vessels: [Vessel]) -> Bool {
  every at, entry in entries {
    if entry.destination() is some(into) {
      held_after(entries[..at], into) + entry.liters.units <= capacity_of(vessels, into).units
    }
  }
}

// Every entry takes wine to somewhere else, and every top-up has wine to top up.
pub spec fn makes_sense(entries: [Entry]) -> Bool {
  every at, entry in entries {
    entry.source() != entry.destination()
      and if entry.work is :top_up(_, into) { held_after(entries[..at], into) > 0 }
  }
}

// Whether all of these could have been done in this order, starting from an empty cellar.
pub spec fn are_possible(entries: [Entry], vessels: [Vessel]) -> Bool {
  never_overdraws(entries) and never_overflows(entries, vessels) and makes_sense(entries)
}

pub proof fn earlier_days_are_possible(entries: [Entry], vessels: [Vessel], day: Date) {
  require are_in_date_order(entries) and are_possible(entries, vessels)
  claim are_possible(through(entries, day), vessels)

  if entries.last() is some(last) and last.date > day {
    earlier = entries[..entries.size - 1]
    earlier_days_are_possible(earlier, vessels, day)
  } else {
    prove identical(through(entries, day), entries)
  }
}

pub spec fn Levels.has_totals_of(self, entries: [Entry]) -> Bool {
  @pressed.units == entries.sum(it => if it.work is :pressing(_, _) { it.liters.units } else { 0 })
    and @bottled.units
      == entries.sum(it => if it.work is :bottling(_, _) { it.liters.units } else { 0 })
    and @lost.units == entries.sum(it => if it.work is :loss(_) { it.liters.units } else { 0 })
}

// Starts from an empty cellar, and fails at the first entry that's impossible.
pub fn Levels.after(entries: [Entry], vessels: [Vessel]) -> Levels {
  claim succeeds == are_possible(entries, vessels)
  claim if succeeds {
    every vessel: VesselId { result.of(vessel).units == held_after(entries, vessel) }
  }

  claim if succeeds { result.has_totals_of(entries) }

  var levels = Levels()
  for entry in entries { levels.apply(entry, vessels) }
  levels
}

// The same, starting from these levels.
pub fn Levels.followed_by(self, entries: [Entry], vessels: [Vessel]) -> Levels {
  claim if succeeds {
    every id: VesselId {
      result.of(id).units == @of(id).units + held_after(entries, id)
    }
  }

  var after = copy self
  for entry in entries { after.apply(entry, vessels) }
  after
}
