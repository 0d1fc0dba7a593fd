// What a vessel's last day asks of a book's entries.
import ./entry { Entry, Vessel, VesselId, are_in_date_order, held_after }
import ./levels { Levels, Refusal }

// No entry names a vessel after its last day.
pub spec fn keeps_last_days(entries: [Entry], vessels: [Vessel]) -> Bool {
  every vessel in vessels {
    if vessel.last_day is some(last_day) {
      every entry in entries {
        if entry.source() == vessel.id or entry.destination() == vessel.id {
          entry.date <= last_day
        }
      }
    }
  }
}

spec fn is_latest_of(latest: Entry, entries: [Entry], id: VesselId) -> Bool {
  entries.has(latest) and latest.names(id) and every entry in entries {
    if entry.names(id) { entry.date <= latest.date }
  }
}

// Fails with a vessel's latest entry, if that's after its last day.
pub fn check_last_days(entries: [Entry], vessels: [Vessel]) {
  claim succeeds == keeps_last_days(entries, vessels)
  claim if fails Refusal(refused) and are_in_date_order(entries) {
    refused.problem is :after_last_day(id, _) and is_latest_of(refused.entry, entries, id)
  }

  for vessel in vessels {
    last_day = vessel.last_day else continue
    if entries.last_where(it => it.names(vessel.id) and it.date > last_day) is some(entry) {
      fail Refusal { entry, problem: :after_last_day(vessel.id, last_day) }
    }
  }
}

// Cellar doesn't count a retired vessel, and no later entry could draw from it. So any wine that
// was left in one would be unaccounted for.
pub spec fn are_retired_empty(entries: [Entry], vessels: [Vessel]) -> Bool {
  every vessel in vessels {
    vessel.last_day is none or held_after(entries, vessel.id) == 0
  }
}

// Fails with the latest entry of a retired vessel that has wine. `levels` are those after the
// entries.
pub fn check_retired_empty(entries: [Entry], vessels: [Vessel], levels: Levels) {
  proved require every id: VesselId { levels.of(id).units == held_after(entries, id) }
  claim succeeds == are_retired_empty(entries, vessels)

  for vessel in vessels {
    held = levels.of(vessel.id)
    if vessel.last_day is none or held == 0 { continue }
    entry = entries.last_where(it => it.names(vessel.id)) else panic("an entry poured its wine in")
    fail Refusal { entry, problem: :left_in_retired(vessel.id, held) }
  }
}
