// What the form shows of a round. It's read from the very entries that would be saved.
import ./entry { Entry, Job, Vessel, held_after }
import ./levels { Levels }
import ./summary { lost_in, moved_in }
import ./units { Level, Liters }

pub table Outcome | remark: Str {
  done            | ""
  part_filled     | "Part filled"
  was_full        | "Skipped: full"
  was_empty       | "Skipped: empty"
  wine_ran_out    | "Skipped: no wine left"
}

// `held` is what the vessel holds afterward.
pub data Line { vessel: Vessel, moved: Liters, lost: Liters, held: Level }

pub data Sheet { job: Job, entries: List<Entry>, main: Line, lines: List<Line> }

pub fn Line.outcome(self, job: Job) -> Outcome {
  is_full = @held == @vessel.capacity
  if @moved > 0 or @lost > 0 {
    return if job == :fill and not is_full { :part_filled } else { :done }
  }

  if is_full { :was_full } else if job == :fill { :wine_ran_out } else { :was_empty }
}

// Whether a line has its vessel's own liters moved and lost in these entries.
pub spec fn Line.adds_up(self, entries: [Entry]) -> Bool {
  id = @vessel.id
  @lost.units == entries.sum(it => if it.work == :loss(id) { it.liters.units } else { 0 })
    and @moved.units == entries.sum(it => {
      is_own = it.work is :transfer(from, into) | :top_up(from, into) and (from == id or into == id)
      if is_own { it.liters.units } else { 0 }
    })
}

// The same, and what the vessel then holds, if the entries start from these levels.
pub spec fn Line.is_true_of(self, entries: [Entry], before: Levels) -> Bool {
  @adds_up(entries) and @held.units == before.of(@vessel.id).units + held_after(entries, @vessel.id)
}

// Whether every line is true of its entries, if they come straight after these.
pub spec fn Sheet.follows(self, earlier: [Entry]) -> Bool {
  every line in [@main] + @lines {
    line.adds_up(@entries)
      and line.held.units
        == held_after(earlier, line.vessel.id) + held_after(@entries, line.vessel.id)
  }
}

fn line_for(vessel: Vessel, entries: [Entry], after: Levels) -> Line {
  claim result.vessel == vessel and result.adds_up(entries) and result.held == after.of(vessel.id)

  own = entries.filter(entry => entry.source() == vessel.id or entry.destination() == vessel.id)
  Line { vessel, moved: moved_in(own), lost: lost_in(own), held: after.of(vessel.id) }
}

// Fails with the first entry that's impossible.
pub fn Sheet.of(
  job: Job,
  entries: [Entry],
  main: Vessel,
  ticked: [Vessel],
  before: Levels,
  vessels: [Vessel],
) -> Sheet {
  claim if succeeds {
    identical(result.entries, entries)
      and result.main.vessel == main
      and result.lines.map(line => line.vessel) == ticked
  }

  claim if succeeds {
    result.main.is_true_of(entries, before)
      and every line in result.lines { line.is_true_of(entries, before) }
  }

  after = before.followed_by(entries, vessels)
  lines = ticked.map(vessel => line_for(vessel, entries, after))
  Sheet { job, entries, main: line_for(main, entries, after), lines }
}
