// Why the history is right. A vessel's lots, read one after another, make a single list of steps,
// and each entry only adds to the end of that.
part of history

spec fn steps_in(stops: [Stop], vessel: VesselId) -> [Step] {
  last = stops.last() else return []
  earlier = steps_in(stops[..stops.size - 1], vessel)
  if last.is_in(vessel) { earlier + last.steps } else { earlier }
}

spec fn step_on(steps: [Step], day: Date) -> Step? {
  last = steps.last() else return none
  if last.date <= day { last } else { step_on(steps[..steps.size - 1], day) }
}

spec fn held_by(steps: [Step]) -> Liters { steps.last()?.held else 0 }

// What's true of the stops once the first `count` entries have been added.
spec fn retells(stops: [Stop], entries: [Entry], count: Int) -> Bool {
  0 <= count <= entries.size
    and are_lots_in_turn(stops)
    and has_bottlings(stops, entries, count)
    and every vessel: VesselId { tells(steps_in(stops, vessel), entries[..count], vessel) }
}

// Whether a vessel's steps are right about it now, and at the end of every day.
spec fn tells(steps: [Step], done: [Entry], vessel: VesselId) -> Bool {
  shows(steps.last(), done, vessel)
    and every day: Date { shows(step_on(steps, day), through(done, day), vessel) }
}

spec fn shows_all(stops: [Stop], done: [Entry]) -> Bool {
  are_lots_in_turn(stops)
    and every vessel: VesselId { shows(steps_in(stops, vessel).last(), done, vessel) }
}

// Each lot has a step, and only a vessel's last lot has wine.
spec fn are_lots_in_turn(stops: [Stop]) -> Bool { are_lots_ready(stops, stops.size) }

// The same, but for one lot that may be waiting for its first step.
spec fn are_lots_ready(stops: [Stop], just_begun: Int) -> Bool {
  every at, stop in stops {
    if stop.place is :vessel(vessel) {
      (stop.steps.size > 0 or at == just_begun)
        and (stop.held() == 0 or is_last_in(stops, at, vessel.id))
    }
  }
}

spec fn is_last_in(stops: [Stop], at: Int, vessel: VesselId) -> Bool {
  0 <= at < stops.size
    and stops[at].is_in(vessel)
    and every later in at + 1..stops.size { not stops[later].is_in(vessel) }
}

spec fn has_bottlings(stops: [Stop], entries: [Entry], count: Int) -> Bool {
  (every at in 0..count {
    if entries.get(at)?.work is some(:bottling(_, _)) {
      any stop in stops { is_bottled_by(stop, entries, at) }
    }
  })
    and every stop in stops {
      if stop.place is :bottles(_) {
        any at in 0..count { is_bottled_by(stop, entries, at) }
      }
    }
}

spec fn are_wines_of(wines: [Wine], stops: [Stop]) -> Bool {
  (every wine in wines {
    any stop in stops { is_wine_at(wine, stop) }
  })
    and every stop in stops {
      if stop.place is :vessel(_) and 0 < stop.held() <= max_volume {
        any wine in wines { is_wine_at(wine, stop) }
      }
    }
}

spec fn is_wine_at(wine: Wine, stop: Stop) -> Bool {
  stop.place == :vessel(wine.vessel)
    and stop.id == wine.stop_id
    and stop.steps.last() is some(step)
    and step.held == wine.held
    and identical(step.blend, wine.blend)
}

// What History's helpers do to the stops.

spec fn adds_entry(was: [Stop], now: [Stop], done: [Entry], entry: Entry) -> Bool {
  are_lots_in_turn(now) and keeps_bottles(was, now, done, entry) and every vessel: VesselId {
    follows(steps_in(was, vessel), steps_in(now, vessel), done, entry, vessel)
  }
}

// What an entry has to do to a vessel's steps.
spec fn follows(was: [Step], now: [Step], done: [Entry], entry: Entry, vessel: VesselId) -> Bool {
  if entry.source() == vessel or entry.destination() == vessel {
    was.size < now.size
      and adds_on(was, now, entry.date)
      and shows(now.last(), done + [entry], vessel)
  } else {
    identical(now, was)
  }
}

spec fn adds_on(was: [Step], now: [Step], day: Date) -> Bool {
  was.size <= now.size
    and identical(now[..was.size], was)
    and every at in was.size..now.size { now[at].date == day }
}

// An entry leaves the bottles that there are alone, and a bottling adds its own at the end.
spec fn keeps_bottles(was: [Stop], now: [Stop], done: [Entry], entry: Entry) -> Bool {
  was.size <= now.size
    and (every at, stop in was { stop.place is not :bottles(_) or identical(now[at], stop) })
    and (every at, stop in now {
      stop.place is not :bottles(_)
        or (at < was.size and identical(was[at], stop))
        or (at == now.size - 1 and entry.work is :bottling(_, _))
    })
    and if entry.work is :bottling(_, _) {
      now.last() is some(stop) and is_bottling(stop, done, entry)
    }
}

spec fn adds_stop(was: [Stop], now: [Stop], place: Place) -> Bool {
  now.size == was.size + 1
    and identical(now[..was.size], was)
    and has_same_steps(was, now)
    and now[was.size].place == place
    and now[was.size].steps.is_empty()
}

spec fn has_same_steps(was: [Stop], now: [Stop]) -> Bool {
  every vessel: VesselId { identical(steps_in(now, vessel), steps_in(was, vessel)) }
}

spec fn finds_source(was: [Stop], now: [Stop], entry: Entry, found: Size) -> Bool {
  has_only_new_harvests = every at, stop in now {
    if at < was.size { identical(stop, was[at]) } else { stop.place is :harvest(_) }
  }

  was.size <= now.size
    and found < now.size
    and has_only_new_harvests
    and has_same_steps(was, now)
    and if entry.source() is some(from) {
      is_last_in(now, found, from)
    } else {
      now[found].place is :harvest(_)
    }
}

// The lot has all of its vessel's wine, and no other vessel is touched.
spec fn readies_lot(was: [Stop], now: [Stop], vessel: VesselId, day: Date, lot: Size) -> Bool {
  keeps_other_steps = every other: VesselId {
    other == vessel or identical(steps_in(now, other), steps_in(was, other))
  }

  keeps_other_stops = every at, stop in now {
    if at < was.size {
      stop.place == was[at].place and (stop.is_in(vessel) or identical(stop, was[at]))
    } else {
      stop.is_in(vessel)
    }
  }

  was.size <= now.size
    and keeps_other_steps
    and keeps_other_stops
    and is_last_in(now, lot, vessel)
    and are_lots_ready(now, lot)
    and now[lot].held() == held_by(steps_in(was, vessel))
    and adds_on(steps_in(was, vessel), steps_in(now, vessel), day)
}

spec fn can_flow(stops: [Stop], from: Size, to: Size?) -> Bool {
  is_open(stops, from)
    and if to is some(at) {
      at != from
        and at < stops.size
        and if stops[at].place is :vessel(vessel) { is_last_in(stops, at, vessel.id) }
    }
}

// Whether no later lot in this stop's vessel has a step yet.
spec fn is_open(stops: [Stop], at: Int) -> Bool {
  0 <= at < stops.size
    and if stops[at].place is :vessel(vessel) {
      every later in at + 1..stops.size {
        not stops[later].is_in(vessel.id) or stops[later].steps.is_empty()
      }
    }
}

// Each end of a flow gets one more step, which is then its vessel's last.
spec fn adds_steps(was: [Stop], now: [Stop], from: Size, to: Size?, day: Date) -> Bool {
  if now.size != was.size { return false }
  changes_just_ends = every at, stop in now {
    if at == from or at == to {
      stop.place == was[at].place
        and stop.id == was[at].id
        and stop.steps.size == was[at].steps.size + 1
        and stop.steps.last()?.date == day
    } else {
      identical(stop, was[at])
    }
  }

  changes_just_ends and every vessel: VesselId {
    arrived = if to is some(at) { latest_if_in(now, at, vessel) } else { [] }
    identical(
      steps_in(now, vessel),
      steps_in(was, vessel) + latest_if_in(now, from, vessel) + arrived,
    )
  }
}

spec fn latest_if_in(stops: [Stop], at: Int, vessel: VesselId) -> [Step] {
  if stops.get(at) is some(stop) and stop.is_in(vessel) and stop.steps.last() is some(step) {
    [step]
  } else {
    []
  }
}

proof fn step_goes_last(was: [Stop], now: [Stop], at: Int) {
  require is_open(was, at) and now.size == was.size
  require every other in 0..was.size { other == at or identical(now[other], was[other]) }
  require now[at].place == was[at].place and now[at].steps.size > 0
  require identical(now[at].steps[..now[at].steps.size - 1], was[at].steps)
  claim every vessel: VesselId {
    identical(steps_in(now, vessel), steps_in(was, vessel) + latest_if_in(now, at, vessel))
  }

  last = was.size - 1
  if at < last { step_goes_last(was[..last], now[..last], at) }
}

proof fn last_lot_has_last_step(stops: [Stop], vessel: VesselId) {
  claim every at, stop in stops {
    if is_last_in(stops, at, vessel) and stop.steps.size > 0 {
      identical(steps_in(stops, vessel).last(), stop.steps.last())
    }
  }

  claim steps_in(stops, vessel).is_empty()
    or any at in 0..stops.size { is_last_in(stops, at, vessel) }

  if stops.size > 0 { last_lot_has_last_step(stops[..stops.size - 1], vessel) }
}

// Each entry keeps the history right.

proof fn entry_is_retold(was: [Stop], now: [Stop], entries: [Entry], at: Int) {
  require 0 <= at < entries.size and are_in_date_order(entries) and retells(was, entries, at)
  require adds_entry(was, now, entries[..at], entries[at])
  claim retells(now, entries, at + 1)

  prove every vessel: VesselId { tells(steps_in(now, vessel), entries[..at + 1], vessel) } by {
    tells_next(steps_in(was, vessel), steps_in(now, vessel), entries[..at], entries[at], vessel)
  }
}

proof fn tells_next(was: [Step], now: [Step], done: [Entry], entry: Entry, vessel: VesselId) {
  require tells(was, done, vessel) and follows(was, now, done, entry, vessel)
  require every earlier in done { earlier.date <= entry.date }
  claim tells(now, done + [entry], vessel)

  bystander_is_unchanged(was.last(), done, entry, vessel)
  prove every day: Date {
    shows(step_on(now, day), through(done + [entry], day), vessel)
  } by {
    if entry.date <= day {
      prove identical(through(done, day), done)
    } else {
      later_steps_are_unseen(was, now, entry.date, day)
    }
  }
}

proof fn bystander_is_unchanged(step: Step?, done: [Entry], entry: Entry, vessel: VesselId) {
  claim if entry.source() != vessel
      and entry.destination() != vessel
      and shows(step, done, vessel) {
    shows(step, done + [entry], vessel)
  }
}

proof fn later_steps_are_unseen(was: [Step], now: [Step], date: Date, day: Date) {
  require adds_on(was, now, date) and day < date
  claim identical(step_on(now, day), step_on(was, day))

  if was.size < now.size { later_steps_are_unseen(was, now[..now.size - 1], date, day) }
}

// The screens find what the history holds.

proof fn lookups_are_right(history: History, entries: [Entry]) {
  require retells(history.stops, entries, entries.size)
  require every vessel: VesselId { held_after(entries, vessel) <= max_volume.units }
  claim every vessel: VesselId {
    every day: Date {
      shows(history.stop_in(vessel, day)?.on(day), through(entries, day), vessel)
    }
  } by {
    lookup_finds_step(history.stops, vessel)
  }

  claim every wines: List<Wine> {
    if are_wines_of(wines, history.stops) { are_cellars_wines(wines, entries) }
  } by {
    last_lots_are_wines(history.stops, entries, wines)
  }
}

proof fn lookup_finds_step(stops: [Stop], vessel: VesselId) {
  claim every day: Date {
    identical(
      stops.last_where(stop => stop.is_in(vessel) and stop.on(day) is not none)?.on(day),
      step_on(steps_in(stops, vessel), day),
    )
  }

  if stops.last() is some(last) {
    earlier = stops[..stops.size - 1]
    lookup_finds_step(earlier, vessel)
    prove every day: Date {
      identical(
        step_on(steps_in(earlier, vessel) + last.steps, day),
        if last.on(day) is some(step) {
          some(step)
        } else {
          step_on(steps_in(earlier, vessel), day)
        },
      )
    } by {
      step_on_joined(steps_in(earlier, vessel), last.steps, day)
    }
  }
}

proof fn step_on_joined(first: [Step], second: [Step], day: Date) {
  claim identical(
    step_on(first + second, day),
    if second.last_where(step => step.date <= day) is some(step) {
      some(step)
    } else {
      step_on(first, day)
    },
  )

  if second.size > 0 { step_on_joined(first, second[..second.size - 1], day) }
}

proof fn last_lots_are_wines(stops: [Stop], entries: [Entry], wines: [Wine]) {
  require are_lots_in_turn(stops) and are_wines_of(wines, stops)
  require every vessel: VesselId {
    shows(steps_in(stops, vessel).last(), entries, vessel)
      and held_after(entries, vessel) <= max_volume.units
  }

  claim are_cellars_wines(wines, entries)

  prove every wine in wines {
    wine.held.units == held_after(entries, wine.vessel.id)
      and is_wine_in(wine.blend, entries, wine.vessel.id)
  } by {
    last_lot_has_last_step(stops, wine.vessel.id)
  }

  prove every vessel: VesselId {
    held_after(entries, vessel) <= 0 or any wine in wines { wine.vessel.id == vessel }
  } by {
    last_lot_has_last_step(stops, vessel)
  }
}
