// Each bottling's verdict under its own label, and which of those a change has to warn of.
import ./book { Book }
import ./history { History, Stop, bottles_id }
import ./label { is_true_of }

// A bottling keeps its stop's id through any change, even to its name, date or label.
pub data Judgment { stop_id: Text, bottling: Text, label: Text, holds: Bool }

spec fn is_judgment_of(judgment: Judgment, stop: Stop, book: Book) -> Bool {
  :bottles(bottling) = stop.place else return false
  label = book.label(bottling.label_id) else return false
  step = stop.steps.last() else return false
  judgment.stop_id == stop.id
    and judgment.bottling == bottling.name
    and judgment.label == label.name
    and judgment.holds == every stated in label.claims { is_true_of(stated, step.blend) }
}

// A bottling that has no label has no verdict.
pub fn judgments_of(book: Book, history: History) -> List<Judgment> {
  claim every judgment in result {
    any stop in history.stops { is_judgment_of(judgment, stop, book) }
  }

  claim every stop in history.stops {
    if stop.place is :bottles(bottling) and book.label(bottling.label_id) is not none {
      any judgment in result { is_judgment_of(judgment, stop, book) }
    }
  }

  var judgments = List<Judgment>()
  for stop in history.stops {
    if stop.place is :bottles(bottling) and book.label(bottling.label_id) is some(label) {
      holds = label.holds_for(stop.latest().blend)
      judgments.push(Judgment {
        stop_id: stop.id,
        bottling: bottling.name,
        label: label.name,
        holds,
      })
    }
  }

  judgments
}

// `own_id` is the entry that the change saved. If that's a bottling, it's warned of whenever it
// fails.
pub fn to_warn_of(before: [Judgment], after: [Judgment], own_id: Int?) -> List<Judgment> {
  // A bottling is named just if it fails, and either held before or is the one that was saved.
  claim every now: Judgment {
    spec has_held = any was in before { was.stop_id == now.stop_id and was.holds }
    spec is_own = own_id is some(id) and now.stop_id == bottles_id(id)
    result.has(now) == (after.has(now) and not now.holds and (has_held or is_own))
  }

  own_stop_id = own_id.map(id => bottles_id(id))
  after.filter(now => {
    has_held = before.any(was => was.stop_id == now.stop_id and was.holds)
    not now.holds and (has_held or now.stop_id == own_stop_id)
  })
}
