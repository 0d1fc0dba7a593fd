// A round while it's being typed. Each job keeps its own total, so a top-up's is never taken for
// lees.
import time { Date }
import ../rules/book { Book }
import ../rules/entry { Entry, Job, Round, Vessel, VesselId, Work }
import ../rules/levels { Levels }
import ../rules/placing { count_before, entries_before }
import ../rules/sheet { Sheet }
import ../rules/summary { Summary, ticked_vessel, total_of }
import ../rules/units { Level }
import ../rules/whole_rounds { of_round, outside_round }
import ../rules/workings { Move, check_main, lost_by, topped_up_by, work_out }
import ./entry_draft { Kind }
import ./figure { Figure, Notation }
import ./timing { Timing }
import ./typed { Mistake, check_unchanged, needed }

pub data RoundDraft {
  id: Int,
  // New entries get ids that count up from this one.
  first_entry_id: Int,
  // The entries of the round that it corrects, as they were when the form opened.
  original: List<Entry> = [],
  job: Job,
  date: Date?,
  turn: Size? = none,
  main: VesselId? = none,
  ticks: Set<VesselId> = Set(),
  used: Figure = Figure.blank(),
  lees: Figure = Figure.blank(),
  note: Text = "",
}

// Returns none if the book has no such round.
pub fn RoundDraft.of(book: Book, id: Int, first_entry_id: Int, notation: Notation) -> RoundDraft? {
  original = book.round(id)
  saved = try Summary.of(original)
  total = Level.of(total_of(saved.job, original)).map(liters => Figure.of(liters, notation))
    else Figure.blank()
  RoundDraft {
    id,
    first_entry_id,
    original,
    job: saved.job,
    date: saved.date,
    main: saved.main,
    ticks: Set.of(saved.ticked),
    used: if saved.job == :top_up { total } else { Figure.blank() },
    lees: if saved.job == :empty { total } else { Figure.blank() },
    note: saved.note,
  }
}

pub fn RoundDraft.timing(self) -> Timing {
  claim result.date == @date and result.saved_date == @original.first()?.date

  Timing { item: :round(@id), date: @date, turn: @turn, saved_date: @original.first()?.date }
}

// In the order that they're worked. A tick doesn't count on the main vessel, or on one that's
// retired by the round's date.
pub fn RoundDraft.ticked(self, book: Book) -> List<Vessel> {
  claim every vessel: Vessel {
    spec is_offered = book.vessels.has(vessel) and vessel.is_there_on(@date) and vessel.id != @main
    result.has(vessel) == (is_offered and @ticks.has(vessel.id))
  }

  book.vessels_on(@date).filter(vessel => @ticks.has(vessel.id) and vessel.id != @main)
}

spec fn topped_up_in(entries: [Entry]) -> Int {
  entries.sum(entry => if entry.work is :top_up(_, _) { entry.liters.units } else { 0 })
}

spec fn written_off_in(entries: [Entry]) -> Int {
  entries.sum(entry => if entry.work is :loss(_) { entry.liters.units } else { 0 })
}

// Whether the top-ups add up to exactly the total in its field, or an emptying's losses to the
// lees.
spec fn RoundDraft.is_met_by(self, entries: [Entry]) -> Bool {
  match @job {
    :fill => true
    :top_up => @used.amount() is some(used) and used.units == topped_up_in(entries)
    :empty if @lees.is_blank() => written_off_in(entries) == 0
    :empty => @lees.amount() is some(lees) and lees.units == written_off_in(entries)
  }
}

fn RoundDraft.total(self) -> Level {
  match @job {
    :fill => 0
    :top_up if @used.is_blank() => fail Mistake { message: "Enter the total liters used." }
    :top_up => @used.level()
    :empty => if @lees.is_blank() { 0 } else { @lees.level() }
  }
}

// Whether it corrects nothing but a round's note.
pub fn RoundDraft.keeps_liters(self, book: Book) -> Bool {
  claim if result { @is_met_by(@original) }

  saved = Summary.of(@original) else return false
  total = @total() catch _ { return false }
  (@job, @date, @main) == (saved.job, some(saved.date), saved.main)
    and total == total_of(@job, @original)
    and @timing().saved_turn(book) == @timing().turn_in(book)
    and @ticked(book).map(vessel => vessel.id).sorted() == saved.ticked.sorted()
}

spec fn earlier_entries(book: Book, id: Int, date: Date, turn: Size) -> [Entry] {
  others = outside_round(book.entries, id)
  others[..count_before(others, date, turn)]
}

// The note plays no part in this. Fails with a Mistake in the form, an Objection, or the Refusal of
// an entry in or before the round.
pub fn RoundDraft.sheet(self, book: Book) -> Sheet {
  claim if succeeds { @is_met_by(result.entries) }
  claim if succeeds and @keeps_liters(book) {
    identical(result.entries, of_round(book.entries, @id))
  }

  // Each line has the liters that the entries give its vessel, at the round's place in the book.
  claim if succeeds {
    @date is some(date)
      and result.follows(earlier_entries(book, @id, date, @timing().turn_in(book)))
  }

  check_unchanged(unless_empty(@original), unless_empty(book.round(@id)), "round")
  date = needed(@date, "Enter the date.")
  main = needed(book.vessels.first_where(vessel => vessel.id == @main), "Choose the main vessel.")
  check_main(main, date)
  ticked = @ticked(book)
  if ticked.is_empty() { fail Mistake { message: "Tick the vessels to work on." } }

  earlier = entries_before(book.entries, :round(@id), date, @timing().turn_in(book))
  before = Levels.after(earlier, book.vessels)
  entries = if @keeps_liters(book) {
    copy @original
  } else {
    @entries_for(work_out(@job, main, ticked, @total(), before), date)
  }

  Sheet.of(@job, entries, main, ticked, before, book.vessels)
}

fn unless_empty(entries: [Entry]) -> List<Entry>? {
  if entries.is_empty() { none } else { entries }
}

fn RoundDraft.entries_for(self, moves: [Move], date: Date) -> List<Entry> {
  claim topped_up_in(result) == topped_up_by(moves) and written_off_in(result) == lost_by(moves)

  round = Round { id: @id, job: @job, size: moves.size }
  List.filled_by(moves.size, at => {
    Move { work, liters } = moves[at]
    Entry { id: @kept_id(work) else (@first_entry_id + at), date, work, liters, round }
  })
}

// A lot's address comes from its first entry's id, so each vessel's keep theirs through a
// correction.
fn RoundDraft.kept_id(self, work: Work) -> Int? {
  @original.first_where(entry => {
    ticked_vessel(@job, entry.work) == ticked_vessel(@job, work)
      and Kind.of(entry.work) == Kind.of(work)
  })?.id
}

spec fn RoundDraft.are_noted(self, shown: [Entry], saved: [Entry]) -> Bool {
  saved.size == shown.size and every at, entry in saved {
    was = shown[at]
    (entry.id, entry.date, entry.work, entry.liters) == (was.id, was.date, was.work, was.liters)
      and entry.note == @note.trim()
  }
}

// `shown` is what the form showed. Fails as `sheet` does, or with the Refusal of a later entry.
pub fn RoundDraft.save_in(self, edit book: Book, shown: Sheet) {
  claim if fails { identical(book, old book) }
  claim identical(outside_round(book.entries, @id), outside_round((old book).entries, @id))

  claim if succeeds { @is_met_by(of_round(book.entries, @id)) }

  // What's saved is what was shown, with the note, and it leaves each vessel with what was shown.
  claim if succeeds { @are_noted(shown.entries, of_round(book.entries, @id)) }
  claim if succeeds {
    any start in 0..=book.entries.size {
      book.entries[start..].starts_with(of_round(book.entries, @id))
        and shown.follows(book.entries[..start])
    }
  }

  sheet = @sheet(book)
  if sheet != shown {
    fail Mistake {
      message: "Another tab has changed this round's figures. Check them, and save again.",
    }
  }

  entries = sheet.entries.map(entry => Entry { ..entry, note: @note.trim() })
  book.put_round(@id, needed(@date, "Enter the date."), entries, @timing().turn_in(book))
}
