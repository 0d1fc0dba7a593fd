// The rows of the book's table, in which a round takes only one.
import fields
import time { Date }
import ../forms/entry_draft { Kind }
import ../language
import ../rules/book { Book }
import ../rules/entry { Job }
import ../rules/history { Flow, History }
import ../rules/summary { Summary, round_ending_at }
import ../rules/units { Liters }
import ../words

// `number` is the row's place in the book, so sorting by it keeps each day's work in order.
pub data Row {
  id: Int,
  number: Int,
  date: Date,
  kind: Text,
  from: Text,
  from_stop: Text,
  to: Text,
  to_stop: Text,
  liters: Liters,
  figure: Text,
  note: Text,
  is_round: Bool = false,
  // All of a round's vessels, for the search to find.
  vessels: Text = "",
}

pub Row is fields.Fields

pub fn rows_of(book: Book, history: History) -> List<Row> {
  // Each entry has one of these.
  flows = history.flows.filter(flow => not flow.has_stayed)
  var rows = List<Row>()
  for at, flow in flows {
    if flow.entry.round is none {
      rows.push(entry_row(history, flow, rows.size + 1))
    } else if round_ending_at(book.entries, at) is some(round) {
      rows.push(round_row(book, round, rows.size + 1))
    }
  }

  rows
}

pub fn rows_in_round(history: History, id: Int) -> List<Row> {
  flows = history.flows.filter(flow => not flow.has_stayed and flow.entry.is_in(id))
  List.filled_by(flows.size, at => entry_row(history, flows[at], at + 1))
}

fn entry_row(history: History, flow: Flow, number: Int) -> Row {
  (from, to) = (history.stops[flow.from], flow.to.map(at => history.stops[at]))
  Row {
    id: flow.entry.id,
    number,
    date: flow.entry.date,
    kind: Kind.of(flow.entry.work).title,
    from: words.place(from.place),
    from_stop: from.id,
    to: to.map(stop => words.place(stop.place)) else "",
    to_stop: to?.id else "",
    liters: flow.liters,
    figure: words.figure_in(language.notation, flow.liters),
    note: flow.entry.note,
  }
}

table kind_of(job: Job) -> Str {
  :fill   => "Fill round"
  :top_up => "Top-up round"
  :empty  => "Emptying round"
}

fn round_row(book: Book, round: Summary, number: Int) -> Row {
  main = round.main.map(id => words.vessel_name(book, id)) else ""
  ticked = words.vessels(book, round.ticked)
  (from, to) = if round.job == :empty { (ticked, main) } else { (main, ticked) }
  Row {
    id: round.id,
    number,
    date: round.date,
    kind: kind_of(round.job),
    from,
    from_stop: "",
    to,
    to_stop: "",
    liters: round.moved,
    figure: words.figure_in(language.notation, round.moved),
    note: round.note,
    is_round: true,
    vessels: round.ticked.map(id => words.vessel_name(book, id)).join(" "),
  }
}
