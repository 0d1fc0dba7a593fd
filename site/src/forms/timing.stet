// When something was done, as the forms for an entry and for a round both take it.
import time { Date }
import ../rules/book { Book }
import ../rules/cellar { Cellar }
import ../rules/entry { Entry, Item }
import ../rules/levels { Levels }
import ../rules/placing { entries_after, entries_before }

pub data Timing {
  item: Item,
  date: Date?,
  // How many of the day's other entries come first, once that has been chosen.
  turn: Size?,
  // The date that it had when the form opened, if this is a correction.
  saved_date: Date?,
}

pub fn Timing.others_that_day(self, book: Book) -> List<Entry> {
  book.entries.filter(other => not @item.has(other) and other.date == @date)
}

// The turn that it has in the book, if it's there on this date.
pub fn Timing.saved_turn(self, book: Book) -> Size? {
  book.entries.filter(entry => entry.date == @date).find_where(entry => @item.has(entry))
}

// Until a turn is chosen, it keeps its place in its own day, and goes last in any other.
pub fn Timing.turn_in(self, book: Book) -> Size {
  turn_among(@others_that_day(book), @turn else @saved_turn(book))
}

// Whether something that came after this many of a day's entries would be inside a round.
fn is_inside_round(others: [Entry], turn: Size) -> Bool {
  0 < turn < others.size and others[turn].round is some(round) and others[turn - 1].is_in(round.id)
}

// How many of the day's other entries come first, which is all of them if no turn is wanted.
// Another tab may have put a round over the one that was chosen, and then it's the turn after that
// round.
fn turn_among(others: [Entry], wanted: Size?) -> Size {
  claim result <= others.size and not is_inside_round(others, result)
  claim if wanted is some(turn) and turn <= others.size and not is_inside_round(others, turn) {
    result == turn
  }

  var turn = min(wanted else others.size, others.size)
  while is_inside_round(others, turn) { turn += 1 }
  turn
}

fn Timing.earlier_entries(self, book: Book) -> List<Entry>? {
  entries_before(book.entries, @item, try @date, @turn_in(book))
}

// There are none if it has no date.
pub fn Timing.later_entries(self, book: Book) -> List<Entry> {
  date = @date else return []
  entries_after(book.entries, @item, date, @turn_in(book))
}

// There are none if it has no date, or has been moved past an entry that needs it.
pub fn Timing.levels_before(self, book: Book) -> Levels? {
  Levels.after(try @earlier_entries(book), book.vessels) catch _ { return none }
}

// The same, with the wines, which take much longer to work out.
pub fn Timing.cellar_before(self, book: Book) -> Cellar? {
  Cellar.after(try @earlier_entries(book), book.vessels) catch _ { return none }
}

// The date, if that's after today and so may be a slip. One that a correction leaves alone has been
// accepted already. `today` is none if the browser can't tell.
pub fn Timing.date_to_confirm(self, today: Date?) -> Date? {
  claim result is none or result == @date
  claim if @date is some(date) and today is some(day) {
    (result is not none) == (date > day and @saved_date != date)
  }

  date = try @date
  if @saved_date == date or (today is some(day) and date <= day) { none } else { date }
}
