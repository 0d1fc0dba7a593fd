// The book, retold as the stops that wine made and the flows between them.
//
// A vessel's stop begins when it's filled, and a new one begins if more is poured in after some
// has moved on. So all the wine that moves on from a stop has the same mixture, nothing is traced
// to wine that arrived after it left, and no trail goes round in a circle. A loss doesn't count as
// moving on, so a barrel that's topped up every month is still one stop.
import time { Date }
import ./blend { Blend }
import ./book { Book }
import ./cellar { Cellar }
import ./entry { Bottling, Entry, Vessel, VesselId }
import ./origin { Origin }
import ./units { Liters, Volume }

pub type Place = harvest(Origin) | vessel(Vessel) | bottles(Bottling)

// `from` and `to` are positions in the list of stops, and a loss goes to none. The two levels are
// those of the source just before and the destination just after.
pub data Flow {
  entry: Entry,
  from: Size,
  to: Size?,
  liters: Liters,
  source_level: Liters,
  destination_level: Liters,
  // True for wine that stayed in its vessel while the entry began a new stop there.
  has_stayed: Bool,
}

// What a stop held just after a flow, which is given by its position in the list of flows.
pub data Step { flow: Size, date: Date, held: Liters, blend: Frozen<Blend> }

// A stop's id comes from the entry that began it, so a link to it outlasts other changes.
pub data Stop { key id: Text, place: Place, steps: List<Step> = [], has_moved_on: Bool = false }

pub type History { pub readonly stops: List<Stop> = [], pub readonly flows: List<Flow> = [] }

pub fn Stop.latest(self) -> Step { @steps.last() else panic("a stop begins with a flow") }

pub fn Stop.held(self) -> Liters { @steps.last()?.held else 0 }

// What it held at the end of a day, or none if it hadn't begun.
pub fn Stop.on(self, day: Date) -> Step? { @steps.last_where(step => step.date <= day) }

pub fn Stop.is_in(self, vessel: VesselId) -> Bool { @place is :vessel(own) and own.id == vessel }

pub fn History.position_of(self, id: Str) -> Size? { @stops.find_where(stop => stop.id == id) }

// A vessel's latest stop at the end of a day, even if it had been emptied by then.
pub fn History.stop_in(self, vessel: VesselId, day: Date) -> Stop? {
  @stops.last_where(stop => stop.is_in(vessel) and stop.steps[0].date <= day)
}

// The stop that took over this one's wine, when more was poured into its vessel.
pub fn History.next_lot(self, stop: Stop) -> Stop? {
  flow = @flows[stop.latest().flow]
  if flow.has_stayed { @stops[try flow.to] } else { none }
}

pub fn History.of(book: Book) -> History {
  var history = History {}, cellar = Cellar()
  for entry in book.entries {
    wine = cellar.apply(entry, book.vessels) catch _ { panic("a book's entries are possible") }
    from = history.source_of(entry)
    match entry.work {
      :loss(_) => history.add_flow(entry, from, none, wine, wine)
      :bottling(_, bottling) => {
        to = history.add_stop("bottles-{entry.id}", :bottles(bottling))
        history.add_flow(entry, from, to, wine, wine)
      }
      :pressing(_, into) | :transfer(_, into) | :top_up(_, into) => {
        to = history.stop_to_fill(book.vessel(into) else panic("it had room, so it exists"), entry)
        history.add_flow(entry, from, to, wine, cellar.blends[into])
      }
    }
  }

  history
}

fn History.add_stop(edit self, id: Str, place: Place) -> Size {
  @stops.push(Stop { id, place })
  @stops.size - 1
}

// All the pressings of one origin come from the same stop.
fn History.source_of(edit self, entry: Entry) -> Size {
  match entry.work {
    :pressing(origin, _) => {
      place = Place.harvest(origin)
      @stops.find_where(stop => stop.place == place) else @add_stop("harvest-{entry.id}", place)
    }
    :transfer(from, _) | :top_up(from, _) | :loss(from) | :bottling(from, _) => {
      @stops.find_last_where(stop => stop.is_in(from)) else panic("it held wine, so it has a stop")
    }
  }
}

fn History.stop_to_fill(edit self, vessel: Vessel, entry: Entry) -> Size {
  current = @stops.find_last_where(stop => stop.is_in(vessel.id) and stop.held() > 0)
  if current is some(at) and not @stops[at].has_moved_on { return at }

  next = @add_stop("lot-{entry.id}", :vessel(vessel))
  if current is some(at) {
    wine = copy @stops[at].latest().blend
    @add_flow(entry, at, next, wine, wine, has_stayed: true)
  }

  next
}

// `wine` is what flows, and `mixed` is what the destination then holds.
fn History.add_flow(
  edit self,
  entry: Entry,
  from: Size,
  to: Size?,
  wine: Frozen<Blend>,
  mixed: Frozen<Blend>,
  has_stayed: Bool = false,
) {
  (flow, date) = (@flows.size, entry.date)
  liters: Liters = if has_stayed { @stops[from].held() } else { entry.liters }

  // A harvest gives up its juice as it's pressed, and keeps none.
  source_level = if @stops[from].place is :harvest(_) { liters } else { @stops[from].held() }
  @stops[from].steps.push(Step { flow, date, held: source_level - liters, blend: wine })

  var destination_level = liters
  if to is some(at) {
    destination_level += @stops[at].held()
    @stops[at].steps.push(Step { flow, date, held: destination_level, blend: mixed })
    @stops[from].has_moved_on = true
  }

  @flows.push(Flow { entry, from, to, liters, source_level, destination_level, has_stayed })
}

// A wine that's in the cellar after the last entry.
pub data Wine { key stop_id: Text, vessel: Vessel, held: Volume, blend: Frozen<Blend> }

// The largest comes first.
pub fn History.wines(self) -> List<Wine> {
  var wines = List<Wine>()
  for stop in @stops {
    if stop.place is :vessel(vessel) and Volume.of(stop.held()) is some(held) {
      wines.push(Wine { stop_id: stop.id, vessel, held, blend: stop.latest().blend })
    }
  }

  wines.sorted_by(wine => -wine.held.units)
}
