// Why the history is right. A vessel's lots, read one after another, make a single list of steps,
// and each entry only adds to the end of that.
part of history

spec fn steps_in(stops: [Stop], vessel: VesselId) -> [Step] {
  last = stops.last() else return []
  earlier = steps_in(stops[..stops.size - 1], vessel)
  if last.is_in(vessel) { earlier + last.steps } else { earlier }
}

spec fn step_on(steps: [Step], day: Date) -> Step? {
  last = steps.last() else return none
  if last.date <= day { last } else { step_on(steps[..steps.size - 1], day) }
}

// Whether a vessel's steps are right about it now, and at the end of every day.
spec fn tells(steps: [Step], done: [Entry], vessel: VesselId) -> Bool {
  shows(steps.last(), done, vessel)
    and every day: Date { shows(step_on(steps, day), through(done, day), vessel) }
}

spec fn adds_on(was: [Step], now: [Step], day: Date) -> Bool {
  was.size <= now.size
    and identical(now[..was.size], was)
    and every at in was.size..now.size { now[at].date == day }
}

// What an entry has to do to a vessel's steps.
spec fn follows(was: [Step], now: [Step], done: [Entry], entry: Entry, vessel: VesselId) -> Bool {
  if entry.source() == vessel or entry.destination() == vessel {
    was.size < now.size
      and adds_on(was, now, entry.date)
      and shows(now.last(), done + [entry], vessel)
  } else {
    identical(now, was)
  }
}

// Each lot has a step, and only a vessel's last lot has wine.
spec fn are_lots_in_turn(stops: [Stop]) -> Bool { are_lots_ready(stops, stops.size) }

// The same, but for one lot that may be waiting for its first step.
spec fn are_lots_ready(stops: [Stop], just_begun: Int) -> Bool {
  every at, stop in stops {
    if stop.place is :vessel(vessel) {
      (stop.steps.size > 0 or at == just_begun)
        and (stop.held() == 0 or is_last_in(stops, at, vessel.id))
    }
  }
}

spec fn is_last_in(stops: [Stop], at: Int, vessel: VesselId) -> Bool {
  0 <= at < stops.size
    and stops[at].is_in(vessel)
    and every later in at + 1..stops.size { not stops[later].is_in(vessel) }
}

proof fn tells_next(was: [Step], now: [Step], done: [Entry], entry: Entry, vessel: VesselId) {
  require tells(was, done, vessel) and follows(was, now, done, entry, vessel)
  require every earlier in done { earlier.date <= entry.date }
  claim tells(now, done + [entry], vessel)

  bystander_is_unchanged(was.last(), done, entry, vessel)
  prove every day: Date {
    shows(step_on(now, day), through(done + [entry], day), vessel)
  } by {
    if entry.date <= day {
      prove identical(through(done, day), done)
      prove identical(through(done + [entry], day), done + [entry])
      bystander_is_unchanged(step_on(was, day), done, entry, vessel)
    } else {
      prove identical(through(done + [entry], day), through(done, day))
      later_steps_are_unseen(was, now, entry.date, day)
    }
  }
}

proof fn bystander_is_unchanged(step: Step?, done: [Entry], entry: Entry, vessel: VesselId) {
  claim if entry.source() != vessel
      and entry.destination() != vessel
      and shows(step, done, vessel) {
    shows(step, done + [entry], vessel)
  }

  prove identical((done + [entry])[..done.size], done)
}

proof fn later_steps_are_unseen(was: [Step], now: [Step], date: Date, day: Date) {
  require adds_on(was, now, date) and day < date
  claim identical(step_on(now, day), step_on(was, day))

  if was.size < now.size { later_steps_are_unseen(was, now[..now.size - 1], date, day) }
}

proof fn lookup_finds_step(stops: [Stop], vessel: VesselId) {
  claim every day: Date {
    identical(
      stops.last_where(stop => stop.is_in(vessel) and stop.on(day) is not none)?.on(day),
      step_on(steps_in(stops, vessel), day),
    )
  }

  if stops.last() is some(last) {
    earlier = stops[..stops.size - 1]
    lookup_finds_step(earlier, vessel)
    prove every day: Date {
      identical(
        step_on(steps_in(earlier, vessel) + last.steps, day),
        if last.on(day) is some(step) {
          some(step)
        } else {
          step_on(steps_in(earlier, vessel), day)
        },
      )
    } by {
      step_on_joined(steps_in(earlier, vessel), last.steps, day)
    }
  }
}

proof fn step_on_joined(first: [Step], second: [Step], day: Date) {
  claim identical(
    step_on(first + second, day),
    if second.last_where(step => step.date <= day) is some(step) {
      some(step)
    } else {
      step_on(first, day)
    },
  )

  if second.size > 0 { step_on_joined(first, second[..second.size - 1], day) }
}

spec fn has_same_steps(was: [Stop], now: [Stop]) -> Bool {
  every vessel: VesselId { identical(steps_in(now, vessel), steps_in(was, vessel)) }
}

spec fn held_by(steps: [Step]) -> Liters { steps.last()?.held else 0 }

// Whether no later lot in this stop's vessel has a step yet.
spec fn is_open(stops: [Stop], at: Int) -> Bool {
  0 <= at < stops.size
    and if stops[at].place is :vessel(vessel) {
      every later in at + 1..stops.size {
        not stops[later].is_in(vessel.id) or stops[later].steps.is_empty()
      }
    }
}

spec fn latest_if_in(stops: [Stop], at: Int, vessel: VesselId) -> [Step] {
  if stops.get(at) is some(stop) and stop.is_in(vessel) and stop.steps.last() is some(step) {
    [step]
  } else {
    []
  }
}

proof fn step_goes_last(was: [Stop], now: [Stop], at: Int) {
  require is_open(was, at) and now.size == was.size
  require every other in 0..was.size { other == at or identical(now[other], was[other]) }
  require now[at].place == was[at].place and now[at].steps.size > 0
  require identical(now[at].steps[..now[at].steps.size - 1], was[at].steps)
  claim every vessel: VesselId {
    identical(steps_in(now, vessel), steps_in(was, vessel) + latest_if_in(now, at, vessel))
  }

  last = was.size - 1
  if at < last {
    step_goes_last(was[..last], now[..last], at)
  } else {
    prove identical(now[..last], was[..last])
  }
}

proof fn last_lot_has_last_step(stops: [Stop], vessel: VesselId) {
  claim every at, stop in stops {
    if is_last_in(stops, at, vessel) and stop.steps.size > 0 {
      identical(steps_in(stops, vessel).last(), stop.steps.last())
    }
  }

  claim steps_in(stops, vessel).is_empty()
    or any at in 0..stops.size { is_last_in(stops, at, vessel) }

  if stops.size > 0 { last_lot_has_last_step(stops[..stops.size - 1], vessel) }
}
