// The book, retold as the stops that wine made and the flows between them.
//
// A vessel's stop begins when it's filled, and a new one begins if more is poured in after some
// has moved on. So all the wine that moves on from a stop has the same mixture, nothing is traced
// to wine that arrived after it left, and no trail goes round in a circle. A loss doesn't count as
// moving on, so a barrel that's topped up every month is still one stop.
import time { Date }
import ./blend { Blend }
import ./book { Book }
import ./cellar { Cellar }
import ./entry { Bottling, Entry, Vessel, VesselId, are_in_date_order, held_after, through }
import ./origin { Origin }
import ./reckoning { is_wine_in, is_wine_of }
import ./units { Liters, Volume, max_volume }

part proofs/history

pub type Place = harvest(Origin) | vessel(Vessel) | bottles(Bottling)

// `from` and `to` are positions in the list of stops, and a loss goes to none. The two levels are
// those of the source just before and the destination just after.
pub data Flow {
  entry: Entry,
  from: Size,
  to: Size?,
  liters: Liters,
  source_level: Liters,
  destination_level: Liters,
  // True for wine that stayed in its vessel while the entry began a new stop there.
  has_stayed: Bool,
}

// What a stop held just after a flow, which is given by its position in the list of flows.
pub data Step { flow: Size, date: Date, held: Liters, blend: Frozen<Blend> }

// A stop's id comes from the entry that began it, so a link to it outlasts other changes.
pub data Stop { key id: Text, place: Place, steps: List<Step> = [], has_moved_on: Bool = false }

pub type History { pub readonly stops: List<Stop> = [], pub readonly flows: List<Flow> = [] }

pub fn bottles_id(entry_id: Int) -> Text { "bottles-{entry_id}" }

pub fn Stop.latest(self) -> Step { @steps.last() else panic("a stop begins with a flow") }

pub fn Stop.held(self) -> Liters { @steps.last()?.held else 0 }

// What it held at the end of a day, or none if it hadn't begun.
pub fn Stop.on(self, day: Date) -> Step? { @steps.last_where(step => step.date <= day) }

pub fn Stop.is_in(self, vessel: VesselId) -> Bool { @place is :vessel(own) and own.id == vessel }

pub fn History.position_of(self, id: Str) -> Size? { @stops.find_where(stop => stop.id == id) }

// A vessel's latest stop at the end of a day, even if it had been emptied by then.
pub fn History.stop_in(self, vessel: VesselId, day: Date) -> Stop? {
  @stops.last_where(stop => stop.is_in(vessel) and stop.on(day) is not none)
}

// The stop that took over this one's wine, when more was poured into its vessel.
pub fn History.next_lot(self, stop: Stop) -> Stop? {
  flow = @flows[stop.latest().flow]
  if flow.has_stayed { @stops[try flow.to] } else { none }
}

// Whether a step has just the liters and the mixture that these entries leave in a vessel.
pub spec fn shows(step: Step?, entries: [Entry], vessel: VesselId) -> Bool {
  if step is some(shown) {
    shown.held.units == held_after(entries, vessel) and is_wine_in(shown.blend, entries, vessel)
  } else {
    held_after(entries, vessel) == 0
  }
}

// Whether a stop is the bottles of the entry at this position, with the wine that it drew off.
pub spec fn is_bottled_by(stop: Stop, entries: [Entry], at: Int) -> Bool {
  entries.get(at) is some(entry) and is_bottling(stop, entries[..at], entry)
}

pub spec fn is_bottling(stop: Stop, earlier: [Entry], entry: Entry) -> Bool {
  :bottling(_, bottling) = entry.work else return false
  [step] = stop.steps else return false
  stop.place == :bottles(bottling)
    and stop.id == bottles_id(entry.id)
    and step.date == entry.date
    and step.held == entry.liters
    and is_wine_of(step.blend, earlier, entry)
}

pub fn History.of(book: Book) -> History {
  // The lookup that the cellar's screen makes is right about every vessel on every day.
  claim every vessel: VesselId {
    every day: Date {
      shows(result.stop_in(vessel, day)?.on(day), through(book.entries, day), vessel)
    }
  }

  // Each bottling has a stop with just the wine that its vessel then held, and there are no other
  // bottles.
  claim every at, entry in book.entries {
    if entry.work is :bottling(_, _) {
      any stop in result.stops { is_bottled_by(stop, book.entries, at) }
    }
  }

  claim every stop in result.stops {
    if stop.place is :bottles(_) {
      any at in 0..book.entries.size { is_bottled_by(stop, book.entries, at) }
    }
  }

  // The wines that the bench and the labels' screen offer are those in the cellar now.
  claim if result.wines() returns wines { are_cellars_wines(wines, book.entries) }

  var history = History {}, cellar = Cellar()
  for at, entry in book.entries {
    invariant identical(cellar.done, book.entries[..at])
    invariant retells(history.stops, book.entries, at)

    spec was = history.stops
    history.add_entry(entry, edit cellar, book)
    proof entry_is_retold(was, history.stops, book.entries, at)
  }

  proof lookups_are_right(history, book.entries)
  history
}

fn History.add_entry(edit self, entry: Entry, edit cellar: Cellar, book: Book) {
  // These rule out the panics that are written here and in `source_of`.
  proved require cellar.levels.allows(entry, book.vessels)
  proved require shows_all(@stops, cellar.done)
  claim identical(cellar.done, old cellar.done + [entry])
  claim adds_entry(old @stops, @stops, old cellar.done, entry)

  wine = cellar.apply(entry, book.vessels) catch _ { panic("a book's entries are possible") }

  // It had room, so it exists.
  prove if entry.destination() is some(into) { book.vessel(into) is not none }
  proof if entry.source() is some(source) { last_lot_has_last_step(@stops, source) }
  from = @source_of(entry)
  prove are_lots_in_turn(@stops)
  proof if entry.source() is some(source) { last_lot_has_last_step(@stops, source) }
  match entry.work {
    :loss(_) => @add_flow(entry, from, none, wine, wine)
    :bottling(_, bottling) => {
      to = @add_stop(bottles_id(entry.id), :bottles(bottling))
      @add_flow(entry, from, to, wine, wine)
    }
    :pressing(_, into) | :transfer(_, into) | :top_up(_, into) => {
      to = @stop_to_fill(book.vessel(into) else panic("it had room, so it exists"), entry)
      @add_flow(entry, from, to, wine, cellar.blends[into])
    }
  }
}

fn History.add_stop(edit self, id: Str, place: Place) -> Size {
  claim result == (old @stops).size
    and adds_stop(old @stops, @stops, place)
    and @stops[result].id == id

  @stops.push(Stop { id, place })
  @stops.size - 1
}

// All the pressings of one origin come from the same stop.
fn History.source_of(edit self, entry: Entry) -> Size {
  proved require if entry.source() is some(from) { @stops.any(stop => stop.is_in(from)) }
  claim finds_source(old @stops, @stops, entry, result)

  match entry.work {
    :pressing(origin, _) => {
      place = Place.harvest(origin)
      @stops.find_where(stop => stop.place == place) else @add_stop("harvest-{entry.id}", place)
    }
    :transfer(from, _) | :top_up(from, _) | :loss(from) | :bottling(from, _) => {
      @stops.find_last_where(stop => stop.is_in(from)) else panic("it held wine, so it has a stop")
    }
  }
}

fn History.stop_to_fill(edit self, vessel: Vessel, entry: Entry) -> Size {
  proved require are_lots_in_turn(@stops) and held_by(steps_in(@stops, vessel.id)) >= 0
  claim readies_lot(old @stops, @stops, vessel.id, entry.date, result)

  proof last_lot_has_last_step(@stops, vessel.id)
  current = @stops.find_last_where(stop => stop.is_in(vessel.id) and stop.held() > 0)
  if current is some(at) and not @stops[at].has_moved_on { return at }

  next = @add_stop("lot-{entry.id}", :vessel(vessel))
  if current is some(at) {
    wine = copy @stops[at].latest().blend
    @add_flow(entry, at, next, wine, wine, has_stayed: true)
  }

  next
}

// `wine` is what flows, and `mixed` is what the destination then holds.
fn History.add_flow(
  edit self,
  entry: Entry,
  from: Size,
  to: Size?,
  wine: Frozen<Blend>,
  mixed: Frozen<Blend>,
  has_stayed: Bool = false,
) {
  proved require can_flow(@stops, from, to)
  spec was = old @stops
  spec moved = if has_stayed { was[from].held() } else { entry.liters }
  claim adds_steps(was, @stops, from, to, entry.date)
  claim identical(@stops[from].latest().blend, wine)
  claim was[from].place is :harvest(_) or @stops[from].held() == was[from].held() - moved
  claim if to is some(at) {
    identical(@stops[at].latest().blend, mixed) and @stops[at].held() == was[at].held() + moved
  }

  (flow, date) = (@flows.size, entry.date)
  liters: Liters = if has_stayed { @stops[from].held() } else { entry.liters }

  // A harvest gives up its juice as it's pressed, and keeps none.
  source_level = if @stops[from].place is :harvest(_) { liters } else { @stops[from].held() }
  @stops[from].steps.push(Step { flow, date, held: source_level - liters, blend: wine })
  if to is not none { @stops[from].has_moved_on = true }
  proof step_goes_last(was, @stops, from)

  var destination_level = liters
  if to is some(at) {
    destination_level += @stops[at].held()
    spec drawn = @stops
    @stops[at].steps.push(Step { flow, date, held: destination_level, blend: mixed })
    proof step_goes_last(drawn, @stops, at)
  }

  @flows.push(Flow { entry, from, to, liters, source_level, destination_level, has_stayed })
}

// A wine that's in the cellar after the last entry.
pub data Wine { key stop_id: Text, vessel: Vessel, held: Volume, blend: Frozen<Blend> }

// Whether these are all the vessels that have wine, each with just its liters and its mixture.
pub spec fn are_cellars_wines(wines: [Wine], entries: [Entry]) -> Bool {
  (every wine in wines {
    wine.held.units == held_after(entries, wine.vessel.id)
      and is_wine_in(wine.blend, entries, wine.vessel.id)
  })
    and every vessel: VesselId {
      held_after(entries, vessel) <= 0 or any wine in wines { wine.vessel.id == vessel }
    }
}

// The largest comes first.
pub fn History.wines(self) -> List<Wine> {
  claim are_wines_of(result, @stops)

  var wines = List<Wine>()
  for stop in @stops {
    if stop.place is :vessel(vessel) and Volume.of(stop.held()) is some(held) {
      wines.push(Wine { stop_id: stop.id, vessel, held, blend: stop.latest().blend })
    }
  }

  wines.sorted_by(wine => -wine.held.units)
}
