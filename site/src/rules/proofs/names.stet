// What it means to rename a grape or a field throughout a book, and why that changes no wine.
part of names

pub spec data Respelling { facet: Facet, name: Str, new_name: Str }

pub spec fn Respelling.turns_name(self, facet: Facet, was: Str, now: Str) -> Bool {
  now == if facet == @facet and was == @name { @new_name } else { was }
}

pub spec fn Respelling.turns_origin(self, was: Origin, now: Origin) -> Bool {
  @turns_name(:grape, was.grape, now.grape)
    and @turns_name(:field, was.field, now.field)
    and now.year == was.year
}

pub spec fn Respelling.turns_fruit(self, was: Fruit, now: Fruit) -> Bool {
  now.facet == was.facet
    and now.names.size == was.names.size
    and every at, name in was.names { @turns_name(was.facet, name, now.names[at]) }
}

// Only a pressing's origin changes.
pub spec fn Respelling.turns_entry(self, was: Entry, now: Entry) -> Bool {
  :pressing(origin, into) = was.work else return identical(now, was)
  :pressing(new_origin, new_into) = now.work else return false
  @turns_origin(origin, new_origin)
    and new_into == into
    and (now.id, now.date, now.liters, now.note) == (was.id, was.date, was.liters, was.note)
    and now.round == was.round
}

pub spec fn Respelling.turns_entries(self, was: [Entry], now: [Entry]) -> Bool {
  now.size == was.size and every at, entry in was { @turns_entry(entry, now[at]) }
}

pub spec fn Respelling.turns_label(self, was: Label, now: Label) -> Bool {
  now.id == was.id
    and now.name == was.name
    and now.claims.size == was.claims.size
    and every at, stated in was.claims {
      now.claims[at].minimum == stated.minimum and @turns_fruit(stated.fruit, now.claims[at].fruit)
    }
}

pub spec fn Respelling.turns_labels(self, was: [Label], now: [Label]) -> Bool {
  now.size == was.size and every at, label in was { @turns_label(label, now[at]) }
}

pub spec fn Respelling.is_named_by(self, fruit: Fruit) -> Bool {
  fruit.facet == @facet and any name in fruit.names { name == @new_name }
}

// If the book has the new name already, two grapes or two fields become one.
pub spec fn Respelling.is_new_to(self, entries: [Entry], labels: [Label]) -> Bool {
  @is_unpressed_in(entries) and every label in labels {
    every stated in label.claims { not @is_named_by(stated.fruit) }
  }
}

pub spec fn Respelling.is_unpressed_in(self, entries: [Entry]) -> Bool {
  every entry in entries {
    if entry.work is :pressing(origin, _) { not origin.is_called(@facet, @new_name) }
  }
}

// After any number of entries, any fruit has the share under its new names that it had before.
pub spec fn Respelling.keeps_shares(self, was: [Entry], now: [Entry]) -> Bool {
  now.size == was.size and every fruit: Fruit {
    every renamed: Fruit {
      if @turns_fruit(fruit, renamed) and not @is_named_by(fruit) {
        have_same_shares(was, fruit, now, renamed)
      }
    }
  }
}

pub spec fn have_same_shares(was: [Entry], fruit: Fruit, now: [Entry], renamed: Fruit) -> Bool {
  now.size == was.size and every count in 0..=was.size {
    every vessel: VesselId {
      fraction_in(now[..count], vessel, renamed) == fraction_in(was[..count], vessel, fruit)
    }
  }
}

pub spec fn keeps_verdicts(
  was: [Entry],
  labels: [Label],
  now: [Entry],
  new_labels: [Label],
) -> Bool {
  now.size == was.size and every at, label in labels {
    every nth, stated in label.claims {
      new_labels.get(at)?.claims.get(nth) is some(restated) and every count in 0..=was.size {
        every vessel: VesselId {
          is_true_in(restated, now[..count], vessel) == is_true_in(stated, was[..count], vessel)
        }
      }
    }
  }
}

pub proof fn stays_possible(change: Respelling, was: [Entry], now: [Entry], vessels: [Vessel]) {
  require change.turns_entries(was, now) and are_in_date_order(was) and are_possible(was, vessels)
  claim are_in_date_order(now) and are_possible(now, vessels)
  claim if keeps_last_days(was, vessels) { keeps_last_days(now, vessels) }
  claim if are_retired_empty(was, vessels) { are_retired_empty(now, vessels) }

  levels_are_kept(change, was, now, was.size)
}

pub proof fn changes_nothing(
  change: Respelling,
  was: [Entry],
  labels: [Label],
  now: [Entry],
  new_labels: [Label],
) {
  require change.facet != :year
  require change.turns_entries(was, now) and change.turns_labels(labels, new_labels)
  claim if change.is_new_to(was, labels) {
    change.keeps_shares(was, now) and keeps_verdicts(was, labels, now, new_labels)
  }

  if change.is_new_to(was, labels) {
    prove every fruit: Fruit {
      every renamed: Fruit {
        if change.turns_fruit(fruit, renamed) and not change.is_named_by(fruit) {
          have_same_shares(was, fruit, now, renamed)
        }
      }
    } by {
      shares_are_kept(change, was, fruit, now, renamed, was.size)
    }
  }
}

proof fn levels_are_kept(change: Respelling, was: [Entry], now: [Entry], limit: Int) {
  require change.turns_entries(was, now) and 0 <= limit <= was.size
  claim every count in 0..=limit {
    every vessel: VesselId {
      held_after(now[..count], vessel) == held_after(was[..count], vessel)
    }
  }

  if limit > 0 { levels_are_kept(change, was, now, limit - 1) }
}

proof fn shares_are_kept(
  change: Respelling,
  was: [Entry],
  fruit: Fruit,
  now: [Entry],
  renamed: Fruit,
  limit: Int,
) {
  require change.facet != :year and change.turns_entries(was, now) and change.is_unpressed_in(was)
  require change.turns_fruit(fruit, renamed)
    and not change.is_named_by(fruit)
    and 0 <= limit <= was.size
  claim every count in 0..=limit {
    every vessel: VesselId {
      fraction_in(now[..count], vessel, renamed) == fraction_in(was[..count], vessel, fruit)
    }
  }

  if limit > 0 {
    last = limit - 1
    shares_are_kept(change, was, fruit, now, renamed, last)
    levels_are_kept(change, was, now, last)
  }
}

// Unless either had the new name already, a claim counts a pressing just if it did before.
pub proof fn fruit_is_kept(
  change: Respelling,
  fruit: Fruit,
  origin: Origin,
  renamed: Fruit,
  new_origin: Origin,
) {
  require change.facet != :year
    and change.turns_fruit(fruit, renamed)
    and change.turns_origin(origin, new_origin)
  require not change.is_named_by(fruit) and not origin.is_called(change.facet, change.new_name)
  claim renamed.includes(new_origin) == fruit.includes(origin)
}
