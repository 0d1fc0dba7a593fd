// The vessels of a cellar, and the things that can be done with them.
import time { Date }
import ./origin { Origin }
import ./units { Liters, Volume }

pub type VesselId = Int

pub table VesselKind | title: Str | usual_capacity: Volume {
  tank               | "Tank"     | 5000
  barrel             | "Barrel"   | 225
  tinaja             | "Tinaja"   | 600
  keg                | "Keg"      | 50
}

// A vessel that has a last day is retired.
pub data Vessel {
  key id: VesselId,
  name: Text,
  kind: VesselKind,
  capacity: Volume,
  last_day: Date? = none,
}

// A `day` of none stands for now, when no retired vessel is there.
pub fn Vessel.is_there_on(self, day: Date?) -> Bool {
  last_day = @last_day else return true
  day is some(date) and date <= last_day
}

pub table BottleSize | title: Str | liters: Volume {
  half               | "375 mL"   | 0.375
  standard           | "750 mL"   | 0.75
  magnum             | "1.5 L"    | 1.5
}

// How many whole bottles this much wine fills.
pub fn BottleSize.count_in(self, liters: Liters) -> Int { liters.units / @liters.units }

pub data Bottling { name: Text, size: BottleSize, label_id: Int? = none }

pub type Work =
  | pressing(origin: Origin, into: VesselId)
  | transfer(from: VesselId, into: VesselId)
  | top_up(from: VesselId, into: VesselId)
  | loss(from: VesselId)
  | bottling(from: VesselId, bottling: Bottling)

pub table Job | title: Str {
  fill        | "Fill"
  top_up      | "Top up"
  empty       | "Empty"
}

// One job on many vessels. Each of its entries carries this, and `size` is how many there are.
pub data Round { id: Int, job: Job, size: Int }

pub data Entry {
  key id: Int,
  date: Date,
  work: Work,
  liters: Volume,
  note: Text = "",
  round: Round? = none,
}
  where if work is :bottling(_, bottling) { liters.units % bottling.size.liters.units == 0 },
    "A bottling fills whole bottles."

pub fn Entry.is_in(self, round_id: Int) -> Bool { @round is some(round) and round.id == round_id }

// What's recorded, corrected or deleted in one go: a single entry, or a whole round.
pub type Item = entry(id: Int) | round(id: Int)

pub fn Item.has(self, entry: Entry) -> Bool {
  match self {
    :entry(id) => entry.id == id
    :round(id) => entry.is_in(id)
  }
}

pub fn Item.entry_id(self) -> Int? {
  if self is :entry(id) { id } else { none }
}

// The vessel that wine is drawn from.
pub fn Entry.source(self) -> VesselId? {
  match @work {
    :pressing(_, _) => none
    :transfer(from, _) | :top_up(from, _) | :loss(from) | :bottling(from, _) => from
  }
}

// The vessel that wine is poured into.
pub fn Entry.destination(self) -> VesselId? {
  match @work {
    :pressing(_, into) | :transfer(_, into) | :top_up(_, into) => into
    :loss(_) | :bottling(_, _) => none
  }
}

pub fn Entry.names(self, vessel: VesselId) -> Bool {
  @source() == vessel or @destination() == vessel
}

// How many milliliters an entry adds to a vessel, which is negative if it takes some away.
pub spec fn gain(entry: Entry, vessel: VesselId) -> Int {
  poured = if entry.destination() == vessel { entry.liters.units } else { 0 }
  drawn = if entry.source() == vessel { entry.liters.units } else { 0 }
  poured - drawn
}

// The milliliters that a vessel holds after these entries.
pub spec fn held_after(entries: [Entry], vessel: VesselId) -> Int {
  entries.sum(entry => gain(entry, vessel))
}

pub spec fn are_in_date_order(entries: [Entry]) -> Bool {
  every later in 0..entries.size {
    every earlier in 0..later { entries[earlier].date <= entries[later].date }
  }
}

// The entries up to the end of a day.
pub spec fn through(entries: [Entry], day: Date) -> [Entry] {
  entries.filter(entry => entry.date <= day)
}
