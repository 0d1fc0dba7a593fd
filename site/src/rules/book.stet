// The cellar book, which is all that's saved. Everything else is worked out from it.
import json { Json }
import time { Date }
import ./entry { Entry, Vessel, VesselId }
import ./label { Label }
import ./levels { Levels, never_overdraws, never_overflows }
import ./origin { Facet }

// A book's contents, before they've been checked.
pub data Records { vessels: List<Vessel> = [], entries: List<Entry> = [], labels: List<Label> = [] }

pub type Book {
  pub readonly vessels: List<Vessel>,
  pub readonly entries: List<Entry>,
  pub readonly labels: List<Label>,
}
  // These hold after every change, including one to an entry that later ones depend on.
  claim every at in 1..@entries.size {
    @entries[at - 1].date.day_number() <= @entries[at].date.day_number()
  }
  claim never_overdraws(@entries)
  claim never_overflows(@entries, @vessels)

pub fn Book.empty() -> Book { Book { vessels: [], entries: [], labels: [] } }

// Fails with the first entry that's impossible. Entries of the same day keep their order.
pub fn Book.of(records: Records) -> Book {
  claim if succeeds { is_permutation(result.entries, records.entries) }

  entries = records.entries.sorted_by(entry => entry.date.day_number())
  _ = Levels.after(entries, records.vessels)
  Book { vessels: records.vessels, entries, labels: records.labels }
}

// A change is tried on a copy, so that one that's refused leaves the book as it was.
fn Book.records(self) -> Records {
  Records { vessels: copy @vessels, entries: copy @entries, labels: copy @labels }
}

pub fn Book.vessel(self, id: VesselId) -> Vessel? {
  @vessels.first_where(vessel => vessel.id == id)
}

pub fn Book.entry(self, id: Int) -> Entry? { @entries.first_where(entry => entry.id == id) }

pub fn Book.label(self, id: Int?) -> Label? { @labels.first_where(label => label.id == id) }

// The levels at the end of a day.
pub fn Book.levels_on(self, day: Date) -> Levels {
  Levels.after(@entries.filter(entry => entry.date <= day), @vessels) catch _ {
    panic("a book's entries are possible")
  }
}

// Adds an entry, or replaces the one that has its id. `turn` is how many of that day's other
// entries come before it.
pub fn Book.put_entry(edit self, entry: Entry, turn: Size) {
  claim if fails { identical(self, old self) } else { @entries.has(entry) }
  claim every other in old @entries { other.id == entry.id or @entries.has(other) }

  var entries = @entries.filter(other => other.id != entry.id)
  earlier_days = entries.count(other => other.date < entry.date)
  entries.insert(min(earlier_days + turn, entries.size), entry)
  self = Book.of(Records { ..@records(), entries })
}

pub fn Book.remove_entry(edit self, id: Int) {
  claim if fails { identical(self, old self) }
  claim every other in old @entries { other.id == id or @entries.has(other) }

  self = Book.of(Records { ..@records(), entries: @entries.filter(entry => entry.id != id) })
}

// Fails if the vessel would be too small for what it has held.
pub fn Book.put_vessel(edit self, vessel: Vessel) {
  var records = @records()
  match @vessels.find_where(other => other.id == vessel.id) {
    some(at) => records.vessels[at] = vessel
    none => records.vessels.push(vessel)
  }

  self = Book.of(records)
}

pub fn Book.put_label(edit self, label: Label) {
  match @labels.find_where(other => other.id == label.id) {
    some(at) => @labels[at] = label
    none => @labels.push(label)
  }
}

// Renames a grape or a field in every pressing and every claim.
pub fn Book.rename(edit self, facet: Facet, name: Str, new_name: Str) {
  var records = @records()
  for edit entry in records.entries {
    if entry.work is :pressing(origin, into) and origin.name_by(facet) == name {
      entry.work = :pressing(origin.renamed(facet, new_name), into)
    }
  }

  for edit label in records.labels {
    for edit stated in label.claims {
      if stated.fruit.facet != facet { continue }
      for edit claimed in stated.fruit.names {
        if claimed == name { claimed = new_name }
      }
    }
  }

  self = Book.of(records)
}

// A vessel or a label that an entry names can't be removed.
pub data InUse {}

pub fn Book.uses_vessel(self, id: VesselId) -> Bool {
  @entries.any(entry => entry.source() == id or entry.destination() == id)
}

pub fn Book.uses_label(self, id: Int) -> Bool {
  @entries.any(entry => entry.work is :bottling(_, bottling) and bottling.label_id == id)
}

pub fn Book.remove_vessel(edit self, id: VesselId) {
  if @uses_vessel(id) { fail InUse {} }
  self = Book.of(Records { ..@records(), vessels: @vessels.filter(vessel => vessel.id != id) })
}

pub fn Book.remove_label(edit self, id: Int) {
  if @uses_label(id) { fail InUse {} }
  @labels.retain(label => label.id != id)
}

fn are_distinct(ids: [Int]) -> Bool { Set.of(ids).size == ids.size }

// A book that's read from storage or from a file is checked as one that's typed in is.
pub Book is StandIn {
  fn stand_in(self) -> Records { @records() }

  fn from_stand_in(take records: Records) -> Book? {
    has_distinct_ids = are_distinct(records.vessels.map(vessel => vessel.id))
      and are_distinct(records.entries.map(entry => entry.id))
      and are_distinct(records.labels.map(label => label.id))
    if not has_distinct_ids { return none }
    Book.of(records) catch _ { return none }
  }
}

pub Book is Json
