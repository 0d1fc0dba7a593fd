// Where an entry or a round goes among a book's other entries. Its turn is how many of its own
// day's come before it.
import time { Date }
import ./entry { Entry, Item, are_in_date_order }
import ./whole_rounds { of_round, outside_round }

pub spec fn all_but(entries: [Entry], id: Int) -> [Entry] {
  entries.filter(entry => entry.id != id)
}

pub spec fn without(entries: [Entry], item: Item) -> [Entry] {
  match item {
    :entry(id) => all_but(entries, id)
    :round(id) => outside_round(entries, id)
  }
}

spec fn on_day(entries: [Entry], day: Date) -> [Entry] {
  entries.filter(entry => entry.date == day)
}

// How many entries are on earlier days, or among the first `turn` of this one.
pub spec fn count_before(entries: [Entry], day: Date, turn: Size) -> Int {
  claim 0 <= result <= entries.size

  entries.count(other => other.date < day) + min(turn, on_day(entries, day).size)
}

pub spec fn with_added(entries: [Entry], added: [Entry], day: Date, turn: Size) -> [Entry] {
  place = count_before(entries, day, turn)
  entries[..place] + added + entries[place..]
}

pub fn place_in(entries: [Entry], day: Date, turn: Size) -> Size {
  claim result == count_before(entries, day, turn)

  same_day = entries.count(entry => entry.date == day)
  entries.count(entry => entry.date < day) + min(turn, same_day)
}

// The entries that would come before an item, were it put at this turn of this day.
pub fn entries_before(entries: [Entry], item: Item, day: Date, turn: Size) -> List<Entry> {
  spec outside = without(entries, item)
  claim identical(result, outside[..count_before(outside, day, turn)])

  others = entries.filter(other => not item.has(other))
  others[..place_in(others, day, turn)]
}

pub fn entries_after(entries: [Entry], item: Item, day: Date, turn: Size) -> List<Entry> {
  spec outside = without(entries, item)
  claim identical(result, outside[count_before(outside, day, turn)..])

  others = entries.filter(other => not item.has(other))
  others[place_in(others, day, turn)..]
}

// In date order, the earlier days come first, then this one, and then the later ones.
pub proof fn days_are_runs(entries: [Entry], day: Date) {
  require are_in_date_order(entries)

  spec start = entries.count(entry => entry.date < day)
  spec end = start + entries.count(entry => entry.date == day)
  claim end <= entries.size
  claim every at, entry in entries {
    (entry.date < day) == (at < start) and (entry.date <= day) == (at < end)
  }

  if entries.size > 0 { days_are_runs(entries[..entries.size - 1], day) }
}

pub proof fn round_goes_in(others: [Entry], added: [Entry], id: Int, day: Date, turn: Size) {
  require are_in_date_order(others) and every other in others { not other.is_in(id) }
  require every entry in added { entry.is_in(id) and entry.date == day }

  spec joined = with_added(others, added, day, turn)
  claim are_in_date_order(joined)
  claim identical(of_round(joined, id), added) and identical(outside_round(joined, id), others)

  days_are_runs(others, day)
  place = count_before(others, day, turn)
  prove every other in others[..place] { other.date <= day }
  prove every other in others[place..] { other.date >= day }
  prove of_round(others[..place], id).size == 0 and of_round(others[place..], id).size == 0
  prove identical(of_round(added, id), added) and outside_round(added, id).size == 0
  prove identical(outside_round(others[..place], id), others[..place])
  prove identical(outside_round(others[place..], id), others[place..])
}
