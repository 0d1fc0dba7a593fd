// The rows of the book's table, in which a round takes only one.
import fields
import time { Date }
import ../forms/entry_draft { Kind }
import ../language
import ../rules/book { Book }
import ../rules/entry { Item, Job }
import ../rules/history { Flow, History }
import ../rules/summary { Summary, round_ending_at }
import ../rules/units { Liters }
import ../words

pub data Row {
  item: Item,
  // Its place in the book, so sorting by this keeps each day's work in order.
  number: Int,
  date: Date,
  kind: Text,
  from: Text,
  // A loss goes nowhere.
  to: Text?,
  // The stops that those two link to. A round has many, so it links to none.
  from_stop: Text? = none,
  to_stop: Text? = none,
  liters: Liters,
  figure: Text,
  note: Text,
  // All of a round's vessels, for the search to find.
  vessels: Text? = none,
}

pub Row is fields.Fields

pub fn rows_of(book: Book, history: History) -> List<Row> {
  // Each entry has one of these.
  flows = history.flows.filter(flow => not flow.has_stayed)
  var rows = List<Row>()
  for at, flow in flows {
    if flow.entry.round is none {
      rows.push(entry_row(history, flow, rows.size + 1))
    } else if round_ending_at(book.entries, at) is some(round) {
      rows.push(round_row(book, round, rows.size + 1))
    }
  }

  rows
}

pub fn rows_in_round(history: History, id: Int) -> List<Row> {
  flows = history.flows.filter(flow => not flow.has_stayed and flow.entry.is_in(id))
  List.filled_by(flows.size, at => entry_row(history, flows[at], at + 1))
}

fn entry_row(history: History, flow: Flow, number: Int) -> Row {
  (from, to) = (history.stops[flow.from], flow.to.map(at => history.stops[at]))
  Row {
    item: :entry(flow.entry.id),
    number,
    date: flow.entry.date,
    kind: Kind.of(flow.entry.work).title,
    from: words.place(from.place),
    to: to.map(stop => words.place(stop.place)),
    from_stop: from.id,
    to_stop: to?.id,
    liters: flow.liters,
    figure: words.figure_in(language.notation, flow.liters),
    note: flow.entry.note,
  }
}

table kind_of(job: Job) -> Str {
  :fill   => "Fill round"
  :top_up => "Top-up round"
  :empty  => "Emptying round"
}

fn round_row(book: Book, round: Summary, number: Int) -> Row {
  main = round.main.map(id => words.vessel_name(book, id)) else ""
  ticked = words.vessels(book, round.ticked)
  (from, to) = if round.job == :empty { (ticked, main) } else { (main, ticked) }
  Row {
    item: :round(round.id),
    number,
    date: round.date,
    kind: kind_of(round.job),
    from,
    to,
    liters: round.moved,
    figure: words.figure_in(language.notation, round.moved),
    note: round.note,
    vessels: round.ticked.map(id => words.vessel_name(book, id)).join(" "),
  }
}
