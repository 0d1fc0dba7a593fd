// Whether a round can be saved, and if not, why.
import ../rules/book { Book }
import ../rules/entry { Entry }
import ../rules/levels { Levels }
import ../rules/refusal { Refusal }
import ../rules/retirement { Leftover, leftovers }
import ../rules/sheet { Sheet }
import ../rules/workings { Objection }
import ../words
import ./round_draft { RoundDraft }
import ./typed { Mistake }

// Only saving tries a round against the later entries, so one that's ready may still meet those.
pub type Outlook = ready(Sheet) | blocked(Obstacle)

pub type Obstacle =
  | unfinished(Mistake)
  | unworkable(Objection)
  | refused(Refusal)
  // It can be worked out, but would leave wine in at least one retired vessel.
  | leaves_wine(Sheet, List<Leftover>)

// `before` and `later` are the levels and the entries on either side of the round.
pub fn Outlook.of(draft: RoundDraft, book: Book, before: Levels?, later: [Entry]) -> Outlook {
  sheet = attempt(() => draft.sheet(book)) catch obstacle { return :blocked(obstacle) }
  levels = before else panic("a round that has a sheet has levels before it")
  found = leftovers(levels, sheet.entries, later, book.vessels) catch _ {
    panic("a sheet's entries are possible")
  }

  if found.is_empty() { :ready(sheet) } else { :blocked(:leaves_wine(sheet, found)) }
}

// Works out a round or saves it, and turns any failure into an Obstacle.
pub fn attempt<T: Owned>(step: fn() -> T fails Mistake | Objection | Refusal) -> T fails Obstacle {
  step() catch failure {
    fail match failure {
      Mistake(mistake) => Obstacle.unfinished(mistake)
      Objection(objection) => Obstacle.unworkable(objection)
      Refusal(refused) => Obstacle.refused(refused)
    }
  }
}

// What Save says. Of several retired vessels, it names the first.
pub fn Obstacle.sentence(self, book: Book) -> Text {
  match self {
    :unfinished(mistake) => mistake.message
    :unworkable(objection) => words.objection(objection)
    :refused(refused) => words.refusal(book, refused)
    :leaves_wine(_, found) => words.leftover(found[0])
  }
}
