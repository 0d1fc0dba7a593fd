// Why a book refuses a change. `Book.of` asks each of the modules that are named below.
import time { Date }
import ./entry { Entry, VesselId }
import ./units { Liters }

pub type Problem =
  // levels.stet decides these.
  | too_little(vessel: VesselId, held: Liters)
  | too_full(vessel: VesselId, room: Liters)
  | nothing_to_top_up(vessel: VesselId)
  | same_vessel
  // whole_rounds.stet decides this one, and so does `Book.put_entry` for an entry of a round.
  | broken_round
  // retirement.stet decides these.
  | after_last_day(vessel: VesselId, last_day: Date)
  | left_in_retired(vessel: VesselId, held: Liters)

pub data Refusal { entry: Entry, problem: Problem }
