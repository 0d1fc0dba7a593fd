// Each bottling's verdict under its own label, and which of those a change has to warn of.
import ./blend { Blend }
import ./book { Book }
import ./entry { Entry }
import ./history { History, Stop, bottles_id, is_bottled_by }
import ./label { Claim, is_true_of }
import ./reckoning { is_true_in, is_wine_in, verdict_is_reckoned }

// A bottling keeps its stop's id through any change, even to its name, date or label.
pub data Judgment { stop_id: Text, bottling: Text, label: Text, holds: Bool }

spec fn is_judgment_of(judgment: Judgment, stop: Stop, book: Book) -> Bool {
  :bottles(bottling) = stop.place else return false
  label = book.label(bottling.label_id) else return false
  step = stop.steps.last() else return false
  judgment.stop_id == stop.id
    and judgment.bottling == bottling.name
    and judgment.label == label.name
    and judgment.holds == every stated in label.claims { is_true_of(stated, step.blend) }
}

// A bottling that has no label has no verdict.
pub fn judgments_of(book: Book, history: History) -> List<Judgment> {
  claim every judgment in result {
    any stop in history.stops { is_judgment_of(judgment, stop, book) }
  }

  claim every stop in history.stops {
    if stop.place is :bottles(bottling) and book.label(bottling.label_id) is not none {
      any judgment in result { is_judgment_of(judgment, stop, book) }
    }
  }

  var judgments = List<Judgment>()
  for stop in history.stops {
    if stop.place is :bottles(bottling) and book.label(bottling.label_id) is some(label) {
      holds = label.holds_for(stop.latest().blend)
      judgments.push(Judgment {
        stop_id: stop.id,
        bottling: bottling.name,
        label: label.name,
        holds,
      })
    }
  }

  judgments
}

// `own_id` is the entry that the change saved. If that's a bottling, it's warned of whenever it
// fails.
pub fn to_warn_of(before: [Judgment], after: [Judgment], own_id: Int?) -> List<Judgment> {
  // A bottling is named just if it fails, and either held before or is the one that was saved.
  claim every now: Judgment {
    spec has_held = any was in before { was.stop_id == now.stop_id and was.holds }
    spec is_own = own_id is some(id) and now.stop_id == bottles_id(id)
    result.has(now) == (after.has(now) and not now.holds and (has_held or is_own))
  }

  own_stop_id = own_id.map(id => bottles_id(id))
  after.filter(now => {
    has_held = before.any(was => was.stop_id == now.stop_id and was.holds)
    not now.holds and (has_held or now.stop_id == own_stop_id)
  })
}

// Whether the entry at this position is a bottling with a label, and that label's verdict on the
// wine that the entries give is `holds`.
spec fn has_verdict(book: Book, at: Int, holds: Bool) -> Bool {
  entry = book.entries.get(at) else return false
  :bottling(from, bottling) = entry.work else return false
  label = book.label(bottling.label_id) else return false
  holds == every stated in label.claims { is_true_in(stated, book.entries[..at], from) }
}

spec fn names(judgment: Judgment, book: Book, at: Int) -> Bool {
  entry = book.entries.get(at) else return false
  :bottling(_, bottling) = entry.work else return false
  judgment.stop_id == bottles_id(entry.id)
    and judgment.bottling == bottling.name
    and judgment.label == book.label(bottling.label_id)?.name
}

// Whatever the change, a bottling that held and now fails is named, along with its label.
pub proof fn no_label_is_lost_in_silence(was: Book, was_at: Int, now: Book, at: Int, own_id: Int?) {
  require has_verdict(was, was_at, true) and has_verdict(now, at, false)
  require was.entries[was_at].id == now.entries[at].id
  claim if judgments_of(was, History.of(was)) returns before
      and judgments_of(now, History.of(now)) returns after {
    any warned in to_warn_of(before, after, own_id) { names(warned, now, at) }
  }

  bottling_is_judged(was, was_at, true)
  bottling_is_judged(now, at, false)
}

// `Book.put_vessel` keeps the entries and the labels. So retiring a vessel, or bringing it back,
// leaves each bottling with the very wine and the verdict that it had.
pub proof fn vessels_change_no_bottling(was: Book, now: Book) {
  require identical(now.entries, was.entries) and identical(now.labels, was.labels)
  claim if History.of(was) returns before and History.of(now) returns after {
    every stop in before.stops {
      if stop.place is :bottles(_) {
        any kept in after.stops { are_same_bottles(stop, kept, was.entries) }
      }
    }
  }

  claim if judgments_of(was, History.of(was)) returns before
      and judgments_of(now, History.of(now)) returns after {
    every judgment in before { after.has(judgment) }
  }

  if History.of(was) returns history
      and judgments_of(was, history) returns before
      and History.of(now) returns new_history
      and judgments_of(now, new_history) returns after {
    prove every judgment in before {
      every at in 0..was.entries.size {
        if names(judgment, was, at) and has_verdict(was, at, judgment.holds) { after.has(judgment) }
      }
    } by {
      bottling_is_judged(now, at, judgment.holds)
    }

    prove every judgment in before { after.has(judgment) } by {
      judgment_is_reckoned(was, judgment)
    }
  }
}

proof fn judgment_is_reckoned(book: Book, judgment: Judgment) {
  claim if judgments_of(book, History.of(book)) returns judgments and judgments.has(judgment) {
    any at in 0..book.entries.size {
      names(judgment, book, at) and has_verdict(book, at, judgment.holds)
    }
  }

  prove every stop: Stop {
    every at in 0..book.entries.size {
      if is_bottled_by(stop, book.entries, at) and is_judgment_of(judgment, stop, book) {
        names(judgment, book, at) and has_verdict(book, at, judgment.holds)
      }
    }
  } by {
    stop_is_reckoned(book, at, stop, judgment)
  }
}

proof fn stop_is_reckoned(book: Book, at: Int, stop: Stop, judgment: Judgment) {
  require is_bottled_by(stop, book.entries, at) and is_judgment_of(judgment, stop, book)
  claim names(judgment, book, at) and has_verdict(book, at, judgment.holds)

  if book.entries[at].source() is some(from) {
    blend = stop.steps[0].blend
    prove every stated: Claim {
      is_true_of(stated, blend) == is_true_in(stated, book.entries[..at], from)
    } by {
      verdict_is_reckoned(stated, blend, book.entries[..at], from)
    }
  }
}

// Whether both are the bottles of one entry, with exactly the mixture that it drew off.
spec fn are_same_bottles(a: Stop, b: Stop, entries: [Entry]) -> Bool {
  any at in 0..entries.size {
    is_bottled_by(a, entries, at) and is_bottled_by(b, entries, at)
  }
}

proof fn bottling_is_judged(book: Book, at: Int, holds: Bool) {
  require has_verdict(book, at, holds)
  claim if judgments_of(book, History.of(book)) returns judgments {
    any judgment in judgments { names(judgment, book, at) and judgment.holds == holds }
  }

  if book.entries[at].source() is some(from) {
    prove every blend: Blend {
      every stated: Claim {
        if is_wine_in(blend, book.entries[..at], from) {
          is_true_of(stated, blend) == is_true_in(stated, book.entries[..at], from)
        }
      }
    } by {
      verdict_is_reckoned(stated, blend, book.entries[..at], from)
    }
  }

  if History.of(book) returns history and judgments_of(book, history) returns judgments {
    prove any stop in history.stops { is_bottled_by(stop, book.entries, at) }
    prove every stop in history.stops {
      if is_bottled_by(stop, book.entries, at) {
        any judgment in judgments { is_judgment_of(judgment, stop, book) }
      }
    }

    prove every stop: Stop {
      every judgment: Judgment {
        if is_bottled_by(stop, book.entries, at) and is_judgment_of(judgment, stop, book) {
          names(judgment, book, at) and judgment.holds == holds
        }
      }
    }
  }
}
