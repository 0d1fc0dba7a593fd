// The cellar book, which is all that's saved. Everything else is worked out from it.
import json { Json }
import time { Date }
import ./entry { Entry, Item, Vessel, VesselId, are_in_date_order, held_after, through }
import ./label { Label }
import ./levels {
  Levels, are_possible, earlier_days_are_possible, makes_sense, never_overdraws, never_overflows,
}
import ./placing { all_but, days_are_runs, place_in, round_goes_in, with_added, without }
import ./refusal { Refusal }
import ./retirement { are_retired_empty, check_last_days, check_retired_empty, keeps_last_days }
import ./whole_rounds { are_rounds_whole, first_broken, of_round, outside_round }

part book_file

// A book's contents, before they've been checked.
pub data Records { vessels: List<Vessel> = [], entries: List<Entry> = [], labels: List<Label> = [] }

pub type Book {
  pub readonly vessels: List<Vessel>,
  pub readonly entries: List<Entry>,
  pub readonly labels: List<Label>,
}
  // These hold after every change, including one to an entry that later ones depend on.
  claim are_in_date_order(@entries)
  claim never_overdraws(@entries)
  claim never_overflows(@entries, @vessels)
  claim makes_sense(@entries)
  claim are_rounds_whole(@entries)
  claim keeps_last_days(@entries, @vessels)
  claim are_retired_empty(@entries, @vessels)

pub fn Book.empty() -> Book { Book { vessels: [], entries: [], labels: [] } }

// A saved book that repeats an id can't be opened again, so no change may make one.
pub spec fn Book.has_distinct_ids(self) -> Bool {
  @entries.all_distinct(entry => entry.id)
    and @vessels.all_distinct(vessel => vessel.id)
    and @labels.all_distinct(label => label.id)
}

spec fn is_earlier(a: Entry, b: Entry) -> Bool { a.date.day_number() < b.date.day_number() }

// Whether these are the same entries, by date, and each day's are in the order that they had.
pub spec fn is_dated_order_of(ordered: [Entry], entries: [Entry]) -> Bool {
  ordered.sorted(is_earlier) and keeps_ties(ordered, entries, is_earlier)
}

// Whether a book can have these entries, in this order.
spec fn are_allowed(entries: [Entry], vessels: [Vessel]) -> Bool {
  are_possible(entries, vessels)
    and are_rounds_whole(entries)
    and keeps_last_days(entries, vessels)
    and are_retired_empty(entries, vessels)
}

// Fails with an entry of a round that isn't whole, one that's after a vessel's last day, the first
// that's impossible, or one that leaves wine in a retired vessel. A day's entries keep their order.
pub fn Book.of(records: Records) -> Book {
  claim if succeeds { is_permutation(result.entries, records.entries) }
  claim if succeeds { is_dated_order_of(result.entries, records.entries) }
  claim if succeeds {
    identical(result.vessels, records.vessels) and identical(result.labels, records.labels)
  }

  // A possible book is never refused.
  claim every ordered: List<Entry> {
    if is_dated_order_of(ordered, records.entries) {
      succeeds == are_allowed(ordered, records.vessels)
    }
  }

  claim if are_in_date_order(records.entries) {
    succeeds == are_allowed(records.entries, records.vessels)
      and if succeeds { identical(result.entries, records.entries) }
  }

  entries = records.entries.sorted_by(entry => entry.date.day_number())
  prove every ordered: List<Entry> {
    if is_dated_order_of(ordered, records.entries) { identical(ordered, entries) }
  } by {
    stable_sorts_agree(ordered, entries, records.entries, is_earlier)
  }

  if first_broken(entries) is some(entry) { fail Refusal { entry, problem: :broken_round } }
  check_last_days(entries, records.vessels)
  check_retired_empty(entries, records.vessels, Levels.after(entries, records.vessels))
  Book { vessels: records.vessels, entries, labels: records.labels }
}

// A change is tried on a copy, so that one that's refused leaves the book as it was.
fn Book.records(self) -> Records {
  Records { vessels: copy @vessels, entries: copy @entries, labels: copy @labels }
}

pub fn Book.vessel(self, id: VesselId) -> Vessel? {
  @vessels.first_where(vessel => vessel.id == id)
}

// In the order that Cellar shows them, and that a round works them.
pub fn Book.vessels_as_shown(self) -> List<Vessel> { @vessels.sorted_by(it => Int(it.kind)) }

// Those of them that are there on a day, or now if that's none.
pub fn Book.vessels_on(self, day: Date?) -> List<Vessel> {
  claim every vessel: Vessel {
    spec is_gone = vessel.last_day is some(last_day) and if day is some(date) { date > last_day }
    result.has(vessel) == (@vessels.has(vessel) and not is_gone)
  }

  // No wine goes out of sight with a vessel that's left out.
  spec done = if day is some(date) { through(@entries, date) } else { @entries }
  claim every vessel in @vessels { result.has(vessel) or held_after(done, vessel.id) == 0 }

  @vessels_as_shown().filter(vessel => vessel.is_there_on(day))
}

pub fn Book.entry(self, id: Int) -> Entry? { @entries.first_where(entry => entry.id == id) }

// A round's entries, of which there are none if it isn't in the book.
pub fn Book.round(self, id: Int) -> List<Entry> { @entries.filter(entry => entry.is_in(id)) }

pub fn Book.label(self, id: Int?) -> Label? { @labels.first_where(label => label.id == id) }

// The levels at the end of a day.
pub fn Book.levels_on(self, day: Date) -> Levels {
  claim every vessel: VesselId {
    result.of(vessel).units == held_after(through(@entries, day), vessel)
  }

  claim result.has_totals_of(through(@entries, day))

  // So the panic below is never reached.
  prove are_possible(through(@entries, day), @vessels) by {
    earlier_days_are_possible(@entries, @vessels, day)
  }

  Levels.after(@entries.filter(entry => entry.date <= day), @vessels) catch _ {
    panic("a book's entries are possible")
  }
}

// Adds an entry, or replaces the one that has its id. `turn` is how many of that day's other
// entries come before it.
pub fn Book.put_entry(edit self, entry: Entry, turn: Size) {
  claim if (old self).has_distinct_ids() { @has_distinct_ids() }
  claim if fails { identical(self, old self) } else { @entries.has(entry) }
  claim every other in old @entries { other.id == entry.id or @entries.has(other) }

  // The entry goes at its turn, the others keep their order, and it's refused only if that's
  // impossible, or would change a round.
  spec wanted = with_added(all_but(old @entries, entry.id), [entry], entry.date, turn)
  spec is_single = entry.round is none
    and every other in old @entries { other.id != entry.id or other.round is none }

  claim succeeds == (is_single and are_allowed(wanted, old @vessels))
  claim if succeeds { identical(@entries, wanted) }
  claim identical(@vessels, old @vessels) and identical(@labels, old @labels)

  // A correction never leaves the old entry behind, to be counted twice.
  claim if succeeds { @entries.count(other => other.id == entry.id) == 1 }

  // Changing other entries never changes a round's.
  claim every other in old @entries { other.round is none or @entries.has(other) }

  is_replacing_part = @entries.any(other => other.id == entry.id and other.round is not none)
  if entry.round is not none or is_replacing_part { fail Refusal { entry, problem: :broken_round } }

  var entries = @entries.filter(other => other.id != entry.id)
  prove are_in_date_order(entries)
  proof days_are_runs(entries, entry.date)
  entries.insert(place_in(entries, entry.date, turn), entry)
  prove are_in_date_order(entries)
  prove if @has_distinct_ids() { entries.all_distinct(other => other.id) }
  self = Book.of(Records { ..@records(), entries })
}

pub fn Book.remove_entry(edit self, id: Int) {
  claim if (old self).has_distinct_ids() { @has_distinct_ids() }
  claim if fails { identical(self, old self) }
  claim every other in old @entries { other.id == id or @entries.has(other) }
  claim succeeds == are_allowed(all_but(old @entries, id), old @vessels)
  claim if succeeds {
    identical(@entries, all_but(old @entries, id)) and @entry(id) is none
  }

  claim identical(@vessels, old @vessels) and identical(@labels, old @labels)

  entries = @entries.filter(entry => entry.id != id)

  // So `Book.of` leaves their order as it is.
  prove are_in_date_order(entries)
  self = Book.of(Records { ..@records(), entries })
}

// Adds a round, or replaces the one that has its id. `turn` is as for an entry.
pub fn Book.put_round(edit self, id: Int, date: Date, added: [Entry], turn: Size) {
  require added.all(entry => entry.is_in(id) and entry.date == date)
  claim if (old self).has_distinct_ids() { @has_distinct_ids() }
  claim if fails { identical(self, old self) } else { identical(of_round(@entries, id), added) }
  claim identical(outside_round(@entries, id), outside_round(old @entries, id))

  spec wanted = with_added(outside_round(old @entries, id), added, date, turn)
  claim succeeds == are_allowed(wanted, old @vessels)
  claim if succeeds { identical(@entries, wanted) }
  claim identical(@vessels, old @vessels) and identical(@labels, old @labels)

  others = @entries.filter(other => not other.is_in(id))
  place = place_in(others, date, turn)
  entries = others[..place] + added + others[place..]
  if not are_distinct(entries.map(entry => entry.id)) { panic("new entries have new ids") }
  prove entries.all_distinct(entry => entry.id)
  prove identical(entries, wanted)
  proof round_goes_in(others, added, id, date, turn)
  self = Book.of(Records { ..@records(), entries })
}

pub fn Book.remove_round(edit self, id: Int) {
  claim if (old self).has_distinct_ids() { @has_distinct_ids() }
  claim succeeds == are_allowed(outside_round(old @entries, id), old @vessels)
  claim if fails {
    identical(self, old self)
  } else {
    identical(@entries, outside_round(old @entries, id))
  }

  claim identical(@vessels, old @vessels) and identical(@labels, old @labels)

  entries = @entries.filter(entry => not entry.is_in(id))

  // So `Book.of` leaves their order as it is.
  prove are_in_date_order(entries)
  self = Book.of(Records { ..@records(), entries })
}

pub fn Book.remove(edit self, item: Item) {
  spec rest = without(old @entries, item)
  claim succeeds == are_allowed(rest, old @vessels)
  claim if fails { identical(self, old self) } else { identical(@entries, rest) }

  match item {
    :entry(id) => @remove_entry(id)
    :round(id) => @remove_round(id)
  }
}

// Fails if the vessel would be too small for what it has held, or its entries rule out its last
// day.
pub fn Book.put_vessel(edit self, vessel: Vessel) {
  claim if (old self).has_distinct_ids() { @has_distinct_ids() }
  claim if fails { identical(self, old self) } else { @vessel(vessel.id) == vessel }
  claim identical(@entries, old @entries) and identical(@labels, old @labels)
  claim every id: VesselId { id == vessel.id or @vessel(id) == (old self).vessel(id) }

  spec is_large_enough = every at, entry in old @entries {
    if entry.destination() == vessel.id {
      held_after((old @entries)[..at], vessel.id) + entry.liters.units <= vessel.capacity.units
    }
  }

  spec may_retire =
    keeps_last_days(old @entries, [vessel]) and are_retired_empty(old @entries, [vessel])
  claim succeeds == (is_large_enough and may_retire)

  var records = @records()
  match @vessels.find_where(other => other.id == vessel.id) {
    some(at) => records.vessels[at] = vessel
    none => records.vessels.push(vessel)
  }

  self = Book.of(records)
}

// This is quicker than putting them one by one, which would go through the entries for each.
pub fn Book.add_vessels(edit self, added: [Vessel]) {
  require added.all(vessel => vessel.last_day is none)
  claim if (old self).has_distinct_ids() { @has_distinct_ids() }
  claim identical(@vessels, old @vessels + added)
  claim identical(@entries, old @entries) and identical(@labels, old @labels)

  vessels = @vessels + added
  if not are_distinct(vessels.map(vessel => vessel.id)) { panic("new vessels have new ids") }
  @vessels = vessels
}

pub fn Book.put_label(edit self, label: Label) {
  claim if (old self).has_distinct_ids() { @has_distinct_ids() }
  claim @label(label.id) == label
  claim every id: Int { id == label.id or @label(id) == (old self).label(id) }
  claim identical(@entries, old @entries) and identical(@vessels, old @vessels)

  match @labels.find_where(other => other.id == label.id) {
    some(at) => @labels[at] = label
    none => @labels.push(label)
  }
}

// A vessel or a label that an entry names can't be removed.
pub data InUse {}

pub fn Book.uses_vessel(self, id: VesselId) -> Bool { @entries.any(entry => entry.names(id)) }

pub fn Book.uses_label(self, id: Int) -> Bool {
  @entries.any(entry => entry.work is :bottling(_, bottling) and bottling.label_id == id)
}

pub fn Book.remove_vessel(edit self, id: VesselId) {
  claim if (old self).has_distinct_ids() { @has_distinct_ids() }
  claim fails == any entry in old @entries { entry.source() == id or entry.destination() == id }
  claim if fails { identical(self, old self) } else { @vessel(id) is none }
  claim every other in old @vessels { other.id == id or @vessels.has(other) }
  claim identical(@entries, old @entries) and identical(@labels, old @labels)

  if @uses_vessel(id) { fail InUse {} }
  self = Book.of(Records { ..@records(), vessels: @vessels.filter(vessel => vessel.id != id) })
}

pub fn Book.remove_label(edit self, id: Int) {
  claim if (old self).has_distinct_ids() { @has_distinct_ids() }
  claim fails == any entry in old @entries {
    entry.work is :bottling(_, bottling) and bottling.label_id == id
  }

  claim if fails { identical(self, old self) } else { @label(id) is none }
  claim every other in old @labels { other.id == id or @labels.has(other) }
  claim identical(@entries, old @entries) and identical(@vessels, old @vessels)

  if @uses_label(id) { fail InUse {} }
  @labels.retain(label => label.id != id)
}

fn are_distinct(ids: [Int]) -> Bool { Set.of(ids).size == ids.size }
