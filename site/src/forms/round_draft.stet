// A round while it's being typed. Each job keeps its own total, so a top-up's is never taken for
// lees.
import time { Date }
import ../rules/book { Book }
import ../rules/cellar { Cellar }
import ../rules/entry { Entry, Job, Round, Vessel, VesselId }
import ../rules/levels { Levels }
import ../rules/sheet { Sheet }
import ../rules/units { Level }
import ../rules/workings { Move, work_out }
import ./figure { Figure }
import ./timing
import ./typed { Mistake, needed }

pub data RoundDraft {
  id: Int,
  // New entries get ids that count up from this one.
  first_entry_id: Int,
  job: Job,
  date: Date?,
  // How many of the day's other entries come first, once that has been chosen.
  turn: Size? = none,
  main: VesselId? = none,
  ticks: Set<VesselId> = Set(),
  used: Figure = Figure.blank(),
  lees: Figure = Figure.blank(),
  note: Text = "",
}

pub fn RoundDraft.others_that_day(self, book: Book) -> List<Entry> {
  book.entries.filter(other => not other.is_in(@id) and other.date == @date)
}

fn RoundDraft.own_turn(self, book: Book) -> Size? {
  book.entries.filter(entry => entry.date == @date).find_where(entry => entry.is_in(@id))
}

// Until a turn is chosen, a round keeps its place in its own day, and goes last in any other.
pub fn RoundDraft.turn_in(self, book: Book) -> Size {
  timing.turn_among(@others_that_day(book), @turn else @own_turn(book))
}

// There's none if it has no date, or has been moved past an entry that needs it.
pub fn RoundDraft.cellar_before(self, book: Book) -> Cellar? {
  Cellar.after(book.before_round(@id, try @date, @turn_in(book)), book.vessels) catch _ { return none }
}

// In the order that they're worked. A tick on the main vessel doesn't count.
pub fn RoundDraft.ticked(self, book: Book) -> List<Vessel> {
  book.vessels_as_shown().filter(vessel => @ticks.has(vessel.id) and vessel.id != @main)
}

fn RoundDraft.total(self) -> Level {
  match @job {
    :fill => 0
    :top_up if @used.is_blank() => fail Mistake { message: "Enter the total liters used." }
    :top_up => @used.level()
    :empty => if @lees.is_blank() { 0 } else { @lees.level() }
  }
}

// Fails with a Mistake in the form, an Objection, or the Refusal of an entry in or before the
// round.
pub fn RoundDraft.sheet(self, book: Book) -> Sheet {
  date = needed(@date, "Enter the date.")
  main = needed(book.vessels.first_where(vessel => vessel.id == @main), "Choose the main vessel.")
  ticked = @ticked(book)
  if ticked.is_empty() { fail Mistake { message: "Tick the vessels to work on." } }

  before = Levels.after(book.before_round(@id, date, @turn_in(book)), book.vessels)
  entries = @entries_for(work_out(@job, main, ticked, @total(), before), date)
  Sheet.of(@job, entries, main, ticked, before, book.vessels)
}

fn RoundDraft.entries_for(self, moves: [Move], date: Date) -> List<Entry> {
  round = Round { id: @id, job: @job, size: moves.size }
  List.filled_by(moves.size, at => {
    Move { work, liters } = moves[at]
    Entry { id: @first_entry_id + at, date, work, liters, note: @note.trim(), round }
  })
}

// `shown` is what the form showed. Fails as `sheet` does, or with the Refusal of a later entry.
pub fn RoundDraft.save_in(self, edit book: Book, shown: Sheet) {
  claim if fails { identical(book, old book) }

  sheet = @sheet(book)
  if sheet != shown {
    fail Mistake {
      message: "Another tab has changed this round's figures. Check them, and save again.",
    }
  }

  book.put_round(@id, needed(@date, "Enter the date."), sheet.entries, @turn_in(book))
}
