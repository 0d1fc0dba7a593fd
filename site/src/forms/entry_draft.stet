// An entry while it's being typed. It keeps the fields of every kind, so changing kind loses none.
import time { Date }
import ../rules/book { Book }
import ../rules/entry { BottleSize, Bottling, Entry, VesselId, Work }
import ../rules/levels { Levels, capacity_of }
import ../rules/names { is_same_name, known_names, known_spelling, rename }
import ../rules/origin { Facet, Origin }
import ../rules/units { Volume, max_volume }
import ./figure { Figure, Notation }
import ./timing { Timing }
import ./typed { Mistake, check_unchanged, needed, tidy_name }

pub table Kind | title: Str | draws: Bool | pours: Bool {
  pressing     | "Pressing" | false       | true
  transfer     | "Transfer" | true        | true
  top_up       | "Top-up"   | true        | true
  loss         | "Loss"     | true        | false
  bottling     | "Bottling" | true        | false
}

pub fn Kind.of(work: Work) -> Kind {
  match work {
    :pressing(_, _) => :pressing
    :transfer(_, _) => :transfer
    :top_up(_, _) => :top_up
    :loss(_) => :loss
    :bottling(_, _) => :bottling
  }
}

// A year that's left blank is saved as that of the date too, but isn't filled in.
pub type HarvestYear = follows_date | written(Text)

pub data EntryDraft {
  id: Int,
  // The entry that it corrects, as that was when the form opened.
  original: Entry? = none,
  kind: Kind,
  date: Date?,
  turn: Size? = none,
  from: VesselId? = none,
  into: VesselId? = none,
  liters: Figure = Figure.blank(),
  note: Text = "",
  grape: Text = "",
  field: Text = "",
  year: HarvestYear = :written(""),
  name: Text = "",
  size: BottleSize = :standard,
  bottles: Int? = none,
  label_id: Int? = none,
}

pub fn EntryDraft.of(entry: Entry, notation: Notation) -> EntryDraft {
  draft = EntryDraft {
    id: entry.id,
    original: entry,
    kind: Kind.of(entry.work),
    date: entry.date,
    from: entry.source(),
    into: entry.destination(),
    liters: Figure.of(entry.liters, notation),
    note: entry.note,
  }

  match entry.work {
    :pressing(Origin { grape, year, field }, _) => EntryDraft {
      ..draft,
      grape,
      year: if year == entry.date.year { :follows_date } else { :written("{year}") },
      field,
    }
    :bottling(_, Bottling { name, size, label_id }) => EntryDraft {
      ..draft,
      name,
      size,
      label_id,
      bottles: size.count_in(entry.liters),
    }
    else => draft
  }
}

pub fn EntryDraft.shown_year(self) -> Text {
  match @year {
    :follows_date => @date.map(date => "{date.year}") else ""
    :written(year) => year
  }
}

pub fn EntryDraft.timing(self) -> Timing {
  claim result.date == @date and result.saved_date == @original?.date

  Timing { item: :entry(@id), date: @date, turn: @turn, saved_date: @original?.date }
}

// The most that the source has and the destination can take, or none if that's nothing.
pub fn EntryDraft.most_possible(self, book: Book, levels: Levels) -> Volume? {
  held = if @kind.draws { levels.of(try @from) } else { max_volume }
  if @kind == :bottling { return Volume.of(@size.liters * @size.count_in(held)) }
  if not @kind.pours { return Volume.of(held) }
  into = try @into
  Volume.of(min(held, capacity_of(book.vessels, into) - levels.of(into)))
}

// Fails with a Mistake in the form, or with the book's Refusal.
pub fn EntryDraft.save_in(self, edit book: Book) {
  check_unchanged(@original, book.entry(@id), "entry")
  var changed = copy book
  if @original?.work is some(:pressing(was, _)) {
    respell(edit changed, :grape, was.grape, @grape)
    respell(edit changed, :field, was.field, @field)
  }

  changed.put_entry(@to_entry(changed), @timing().turn_in(changed))
  book = changed
}

// A name has one spelling, so a correction to its accents or capitals has to reach the whole book.
fn respell(edit book: Book, facet: Facet, name: Str, typed_name: Str) {
  corrected = tidy_name(typed_name) else return
  if corrected != name and is_same_name(corrected, name) {
    rename(edit book, facet, name, corrected)
  }
}

// Fails with the first Mistake. Whether the entry is possible is for the book to say.
fn EntryDraft.to_entry(self, book: Book) -> Entry {
  // No bottling goes unjudged because its label isn't in the book.
  claim if succeeds and result.work is :bottling(_, bottling) {
    bottling.label_id == @label_id and (@label_id is none or book.label(@label_id) is not none)
  }

  date = needed(@date, "Enter the date.")
  work: Work = match @kind {
    :pressing => :pressing(@origin(book, date), @destination())
    :transfer => :transfer(@source(), @destination())
    :top_up => :top_up(@source(), @destination())
    :loss => :loss(@source())
    :bottling => :bottling(@source(), @bottling(book))
  }

  Entry { id: @id, date, work, liters: @volume(), note: @note.trim() }
}

fn EntryDraft.source(self) -> VesselId { needed(@from, "Choose the vessel that it came from.") }

fn EntryDraft.destination(self) -> VesselId {
  needed(@into, "Choose the vessel that it went into.")
}

fn EntryDraft.origin(self, book: Book, date: Date) -> Origin {
  field = name_to_press(book, :field, @field)
  grape = name_to_press(book, :grape, @grape)
  Origin { grape, year: @harvest_year(date), field }
}

fn EntryDraft.harvest_year(self, date: Date) -> Int {
  shown = @shown_year()
  written = if shown.is_blank() { date.year } else { shown.trim().to_int() }
  if written is some(year) and 1000 <= year <= date.year { return year }
  fail Mistake { message: "Enter the harvest year in full. It can't be after the pressing." }
}

fn name_to_press(book: Book, facet: Facet, typed_name: Str) -> Text {
  known = known_names(book, facet)
  name = known_spelling(needed(tidy_name(typed_name), "Name the {facet.name}."), known)
  if (name.has(',') or name.has(';')) and not known.has(name) {
    fail Mistake {
      message: "A new {facet.name}'s name can't have a comma or a semicolon,"
        + " since those separate the names in a label.",
    }
  }

  name
}

fn EntryDraft.bottling(self, book: Book) -> Bottling {
  if @label_id is not none and book.label(@label_id) is none {
    fail Mistake { message: "Its label has been removed. Choose another, or none." }
  }

  Bottling {
    name: needed(tidy_name(@name), "Name the bottling."),
    size: @size,
    label_id: @label_id,
  }
}

fn EntryDraft.volume(self) -> Volume {
  if @kind != :bottling {
    if @liters.is_blank() { fail Mistake { message: "Enter the liters." } }
    return @liters.volume()
  }

  count = needed(@bottles, "Enter the number of bottles.")
  if count < 1 { fail Mistake { message: "Enter at least one bottle." } }
  if count > @size.count_in(max_volume) { fail Mistake { message: "No vessel holds that many." } }
  @size.liters * count
}
