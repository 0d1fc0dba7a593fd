// When something was done, as the forms for an entry and for a round both take it.
import time { Date }
import ../rules/entry { Entry }

// Whether something that came after this many of a day's entries would be inside a round.
pub fn is_inside_round(others: [Entry], turn: Size) -> Bool {
  0 < turn < others.size and others[turn].round is some(round) and others[turn - 1].is_in(round.id)
}

// How many of the day's other entries come first, which is all of them if no turn is wanted.
// Another tab may have put a round over the one that was chosen, and then it's the turn after that
// round.
pub fn turn_among(others: [Entry], wanted: Size?) -> Size {
  claim result <= others.size and not is_inside_round(others, result)
  claim if wanted is some(turn) and turn <= others.size and not is_inside_round(others, turn) {
    result == turn
  }

  var turn = min(wanted else others.size, others.size)
  while is_inside_round(others, turn) { turn += 1 }
  turn
}

// The date, if that's after today and so may be a slip. One that a correction leaves alone has been
// accepted already. `today` is none if the browser can't tell.
pub fn date_to_confirm(typed: Date?, saved: Date?, today: Date?) -> Date? {
  claim result is none or result == typed
  claim if typed is some(date) and today is some(day) {
    (result is not none) == (date > day and saved != date)
  }

  date = try typed
  if saved == date or (today is some(day) and date <= day) { none } else { date }
}
