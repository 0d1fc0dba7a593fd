// How figures and records are put into words.
import locale
import time { Date }
import ./forms/figure { Notation }
import ./language
import ./rules/blend { Blend }
import ./rules/book { Book }
import ./rules/entry { BottleSize, Entry, Item, Vessel, VesselId }
import ./rules/history { Place }
import ./rules/levels { Levels }
import ./rules/mixture { portions }
import ./rules/origin { Facet, Fruit, Origin }
import ./rules/refusal { Refusal }
import ./rules/retirement { Leftover }
import ./rules/share { Share }
import ./rules/summary { Summary }
import ./rules/units { Liters }
import ./rules/workings { Objection }

// Where a comma marks decimals, English figures would read a thousand times wrong.
pub fn figure_in(notation: Notation, amount: Liters) -> Text {
  if notation.has_decimal_comma { notation.write(amount) } else { locale.number(amount) }
}

pub fn liters_in(notation: Notation, amount: Liters) -> Text { "{figure_in(notation, amount)} L" }

pub fn liters(amount: Liters) -> Text { liters_in(language.notation, amount) }

// As in "218 of 225 L".
pub fn fullness(levels: Levels, vessel: Vessel) -> Text {
  "{figure_in(language.notation, levels.of(vessel.id))} of {liters(vessel.capacity)}"
}

pub fn percent(share: Share) -> Text {
  shown = share.percent()
  if shown == 0 and not share.part.is_zero() { return "<{locale.number(0.01)}%" }
  "{locale.number(shown)}%"
}

// A wine's largest portion, as in "92.72% Carménère".
pub fn main_portion(blend: Blend, facet: Facet) -> Text {
  all = portions(blend, facet)
  "{percent(all[0].share)} {if facet == :year { "from " } else { "" }}{all[0].name}"
}

pub fn harvest(origin: Origin) -> Text { "{origin.field} {origin.grape} {origin.year}" }

pub fn vessel_name(book: Book, id: VesselId) -> Text {
  book.vessel(id)?.name else "A removed vessel"
}

// An entry as a phrase, as in "transfer of 225 L from Tank 1 to Barrel 2".
pub fn entry(book: Book, of: Entry) -> Text {
  amount = liters(of.liters)
  match of.work {
    :pressing(origin, into) =>
      "pressing of {amount} of {origin.grape} into {vessel_name(book, into)}"
    :transfer(from, into) =>
      "transfer of {amount} from {vessel_name(book, from)} to {vessel_name(book, into)}"
    :top_up(from, into) =>
      "top-up of {vessel_name(book, into)} with {amount} from {vessel_name(book, from)}"
    :loss(from) => "loss of {amount} from {vessel_name(book, from)}"
    :bottling(from, _) => "bottling of {amount} from {vessel_name(book, from)}"
  }
}

// One vessel by its name, or several by their number.
pub fn vessels(book: Book, ids: [VesselId]) -> Text {
  if ids is [id] { vessel_name(book, id) } else { "{ids.size} vessels" }
}

// A round as a phrase, as in "filling of 3 vessels from Tank 1".
pub fn round(book: Book, summary: Summary) -> Text {
  ticked = vessels(book, summary.ticked)
  main = summary.main.map(id => vessel_name(book, id)) else "no vessel"
  match summary.job {
    :fill => "filling of {ticked} from {main}"
    :top_up => "topping up of {ticked} from {main}"
    :empty => "emptying of {ticked} into {main}"
  }
}

// Returns none if it isn't in the book.
pub fn item(book: Book, of: Item) -> Text? {
  match of {
    :entry(id) => entry(book, try book.entry(id))
    :round(id) => round(book, try Summary.of(book.round(id)))
  }
}

pub table noun(of: Item) -> Str {
  :entry(_) => "entry"
  :round(_) => "round"
}

// For liters that were followed through blends, and so aren't round figures.
pub fn rough_liters(amount: F64) -> Text {
  if 0.0 < amount < 0.05 { return "<{liters(0.1)}" }
  tenths = (amount * 10.0).round().to_int() else panic("a book's liters are finite")
  liters(Liters.units(tenths * 100))
}

pub fn place(of: Place) -> Text {
  match of {
    :harvest(origin) => harvest(origin)
    :vessel(vessel) => vessel.name
    :bottles(bottling) => bottling.name
  }
}

pub fn bottles(size: BottleSize, amount: Liters) -> Text {
  count = size.count_in(amount)
  shown = if language.notation.has_decimal_comma { "{count}" } else { locale.number(count) }
  "{shown} {if count == 1 { "bottle" } else { "bottles" }} of {size.title}"
}

pub fn fruit(of: Fruit) -> Text { of.names.join(" + ") }

fn retired(name: Str, last_day: Date) -> Text {
  "{name} is retired, so it can't be used after its last day, {locale.date(last_day)}."
}

// Why a change was refused. `own_id` is the entry that was being saved, if there was one.
pub fn refusal(book: Book, refused: Refusal, own_id: Int? = none) -> Text {
  is_own = refused.entry.id == own_id
  (held, had, was) = if is_own {
    ("held", "had", "was")
  } else {
    ("would hold", "would have", "would be")
  }

  reason = match refused.problem {
    :too_little(id, level) if level == 0 => "{vessel_name(book, id)} {was} empty at that time."
    :too_little(id, level) => "{vessel_name(book, id)} {held} only {liters(level)} at that time."
    :too_full(id, room) if room == 0 => "{vessel_name(book, id)} {was} full at that time."
    :too_full(id, room) => "{vessel_name(book, id)} {had} room for only {liters(room)}."
    :nothing_to_top_up(id) => "{vessel_name(book, id)} {was} empty, with nothing to top up."
    :same_vessel => "Choose two different vessels."
    :broken_round => return "A round changes only as a whole, and no entry can go inside it."
    :after_last_day(id, last_day) => return retired(vessel_name(book, id), last_day)
    :left_in_retired(id, level) =>
      return "That would leave {liters(level)} in {vessel_name(book, id)}, which is retired."
        + " Clear its last day first."
  }

  if not is_own {
    day = locale.date(refused.entry.date)
    "That would make the {entry(book, refused.entry)} on {day} impossible. {reason}"
  } else if refused.problem is :too_full(_, _) and refused.entry.work is :top_up(_, _) {
    "{reason} If some has evaporated, record that as a loss first."
  } else {
    reason
  }
}

// Why a round can't be worked out.
pub fn objection(of: Objection) -> Text {
  match of {
    :total_too_small(least) => "That's less than the room that the book shows in these vessels."
      + " Enter at least {language.notation.write(least)} L."
    :loses_too_much(vessel, held, lost) => "{vessel.name} held only {liters(held)} at that time,"
      + " and its share of the loss would be {liters(lost)}."
    :main_runs_dry(main, held, needed) =>
      "{main.name} held only {liters(held)} at that time, and this round takes {liters(needed)}."
    :main_overflows(main, room, needed) => "{main.name} would overflow."
      + " It had room for only {liters(room)}, and this round pours in {liters(needed)}."
    :main_is_retired(main, last_day) => retired(main.name, last_day)
    :moves_no_wine => "This round would move no wine between vessels."
  }
}

// Leaving a vessel out of a round is no help if it has wine already.
pub fn leftover(left: Leftover) -> Text {
  remedy = if left.was_empty { "Leave it out of this round" } else { "Have this round empty it" }
  "That would leave {liters(left.held)} in {left.vessel.name},"
    + " whose last day is {locale.date(left.last_day)}. {remedy}, or clear its last day."
}
