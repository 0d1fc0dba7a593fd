// A round is in the book whole or not at all.
import ./entry { Entry }

pub spec fn of_round(entries: [Entry], id: Int) -> [Entry] {
  entries.filter(entry => entry.is_in(id))
}

pub spec fn outside_round(entries: [Entry], id: Int) -> [Entry] {
  entries.filter(entry => not entry.is_in(id))
}

// Each round has all of its entries, one straight after another, with one job, date and note.
pub spec fn are_rounds_whole(entries: [Entry]) -> Bool {
  every at, entry in entries {
    if entry.round is some(round) {
      entries.count(other => other.is_in(round.id)) == round.size and every earlier in 0..at {
        if entries[earlier].is_in(round.id) {
          entries[at - 1].round == round
            and entries[at - 1].date == entry.date
            and entries[at - 1].note == entry.note
        }
      }
    }
  }
}

// An entry of a round that isn't whole, if there is one.
pub fn first_broken(entries: [Entry]) -> Entry? {
  claim (result is none) == are_rounds_whole(entries)

  for at, entry in entries {
    round = entry.round else continue
    if at > 0 and carries_on(entries[at - 1], entry) { continue }
    has_begun = entries[..at].any(other => other.is_in(round.id))
    if has_begun or entries.count(other => other.is_in(round.id)) != round.size { return entry }
  }

  none
}

fn carries_on(previous: Entry, entry: Entry) -> Bool {
  previous.round == entry.round and previous.date == entry.date and previous.note == entry.note
}
