// What a vessel's last day asks of a book's entries.
import ./entry { Entry, Vessel }
import ./levels { Refusal }

// No entry names a vessel after its last day.
pub spec fn keeps_last_days(entries: [Entry], vessels: [Vessel]) -> Bool {
  every vessel in vessels {
    if vessel.last_day is some(last_day) {
      every entry in entries {
        if entry.source() == vessel.id or entry.destination() == vessel.id {
          entry.date <= last_day
        }
      }
    }
  }
}

// Fails with a vessel's latest entry, if that's after its last day.
pub fn check_last_days(entries: [Entry], vessels: [Vessel]) {
  claim succeeds == keeps_last_days(entries, vessels)

  for vessel in vessels {
    last_day = vessel.last_day else continue
    if entries.last_where(it => it.names(vessel.id) and it.date > last_day) is some(entry) {
      fail Refusal { entry, problem: :after_last_day(vessel.id, last_day) }
    }
  }
}
