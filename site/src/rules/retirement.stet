// What a vessel's last day asks of a book's entries.
import time { Date }
import ./entry { Entry, Vessel, VesselId, are_in_date_order, held_after }
import ./levels { Levels }
import ./refusal { Refusal }
import ./units { Level }

// No entry names a vessel after its last day.
pub spec fn keeps_last_days(entries: [Entry], vessels: [Vessel]) -> Bool {
  every vessel in vessels {
    if vessel.last_day is some(last_day) {
      every entry in entries {
        if entry.source() == vessel.id or entry.destination() == vessel.id {
          entry.date <= last_day
        }
      }
    }
  }
}

spec fn is_latest_of(latest: Entry, entries: [Entry], id: VesselId) -> Bool {
  entries.has(latest) and latest.names(id) and every entry in entries {
    if entry.names(id) { entry.date <= latest.date }
  }
}

// Fails with a vessel's latest entry, if that's after its last day.
pub fn check_last_days(entries: [Entry], vessels: [Vessel]) {
  claim succeeds == keeps_last_days(entries, vessels)
  claim if fails Refusal(refused) and are_in_date_order(entries) {
    refused.problem is :after_last_day(id, _) and is_latest_of(refused.entry, entries, id)
  }

  for vessel in vessels {
    last_day = vessel.last_day else continue
    if entries.last_where(it => it.names(vessel.id) and it.date > last_day) is some(entry) {
      fail Refusal { entry, problem: :after_last_day(vessel.id, last_day) }
    }
  }
}

// Cellar doesn't count a retired vessel, and no later entry could draw from it. So any wine that
// was left in one would be unaccounted for.
pub spec fn are_retired_empty(entries: [Entry], vessels: [Vessel]) -> Bool {
  every vessel in vessels {
    vessel.last_day is none or held_after(entries, vessel.id) == 0
  }
}

// Fails with the latest entry of a retired vessel that has wine. `levels` are those after the
// entries.
pub fn check_retired_empty(entries: [Entry], vessels: [Vessel], levels: Levels) {
  proved require every id: VesselId { levels.of(id).units == held_after(entries, id) }
  claim succeeds == are_retired_empty(entries, vessels)

  for vessel in vessels {
    held = levels.of(vessel.id)
    if vessel.last_day is none or held == 0 { continue }
    entry = entries.last_where(it => it.names(vessel.id)) else panic("an entry poured its wine in")
    fail Refusal { entry, problem: :left_in_retired(vessel.id, held) }
  }
}

// Wine that would stay in a retired vessel for good.
pub data Leftover { vessel: Vessel, last_day: Date, held: Level, was_empty: Bool }

// What `entries` would leave in each retired vessel that none of `later` names, if they start from
// these levels. Fails if one of them is impossible.
pub fn leftovers(
  before: Levels,
  entries: [Entry],
  later: [Entry],
  vessels: [Vessel],
) -> List<Leftover> {
  claim if succeeds {
    every left: Leftover {
      spec id = left.vessel.id
      spec held = before.of(id).units + held_after(entries, id)
      spec is_named = any entry in later { entry.source() == id or entry.destination() == id }
      result.has(left)
        == (vessels.has(left.vessel)
          and left.vessel.last_day == left.last_day
          and held > 0
          and not is_named
          and left.held.units == held
          and left.was_empty == (before.of(id) == 0))
    }
  }

  after = before.followed_by(entries, vessels)
  var found = List<Leftover>()
  for vessel in vessels {
    last_day = vessel.last_day else continue
    held = after.of(vessel.id)
    if held == 0 or later.any(entry => entry.names(vessel.id)) { continue }
    found.push(Leftover { vessel, last_day, held, was_empty: before.of(vessel.id) == 0 })
  }

  found
}
