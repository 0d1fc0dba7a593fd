// Every entry, to search, correct or delete.
import fields
import icons { Icon }
import locale
import time { Date }
import extra/data_table { DataTable, column }
import widgets/toasts
import ../forms/entry_draft { EntryDraft, Kind }
import ../forms/entry_form
import ../language
import ../layout { Layout }
import ../rules/entry { Entry }
import ../rules/history { History }
import ../rules/units { Liters }
import ../store
import ../words
import ./backups { BackupButtons }

// `number` is the entry's place in the book, so sorting by it keeps each day's entries in order.
data Row {
  id: Int,
  number: Int,
  date: Date,
  kind: Text,
  from: Text,
  from_stop: Text,
  to: Text,
  to_stop: Text,
  liters: Liters,
  figure: Text,
  note: Text,
}

Row is fields.Fields

fn rows_of(history: History) -> List<Row> {
  var rows = List<Row>()
  for flow in history.flows {
    if flow.has_stayed { continue }
    (from, to) = (history.stops[flow.from], flow.to.map(at => history.stops[at]))
    rows.push(Row {
      id: flow.entry.id,
      number: rows.size + 1,
      date: flow.entry.date,
      kind: Kind.of(flow.entry.work).title,
      from: words.place(from.place),
      from_stop: from.id,
      to: to.map(stop => words.place(stop.place)) else "",
      to_stop: to?.id else "",
      liters: flow.liters,
      figure: words.figure_in(language.notation, flow.liters),
      note: flow.entry.note,
    })
  }

  rows
}

pub view BookScreen() at "/book" in Layout {
  live rows = rows_of(store.history)
  live columns = [
    column("number", "No.", searchable: false),
    column("date", "Date"),
    column("kind", "Work", filter: true),
    column("from", "From", cell_class: "wrap"),
    column("to", "To", cell_class: "wrap"),
    column("liters", "Volume", also_shows: ["figure"]),
    column("note", "Notes", cell_class: "wrap"),
    data_table.actions_column("Changes", width: 96),
  ]
  live table = data_table.table(@rows, row => "{row.id}", @columns, default_sort: "-number")

  <title>"Book · What Is in This Barrel"</title>
  <header>
    <hgroup>
      <h1>"The cellar book"</h1>
      <p>"It's kept only in this browser, so download a copy now and then."</p>
    </hgroup>
    <BackupButtons/>
  </header>
  <section class="panel">
    <DataTable table={@table} label="Entries" empty="Nothing has been recorded yet.">
      view cell(row, field) {
        match field {
          "date" => "{locale.date(row.date)}"
          "from" => <a href="/stops/{row.from_stop}">{row.from}</a>
          "to" if not row.to_stop.is_empty() => <a href="/stops/{row.to_stop}">{row.to}</a>
          "liters" => "{words.liters(row.liters)}"
          "actions" => <RowButtons id={row.id} number={row.number}/>
          else => "{@table.cell_text(row, field)}"
        }
      }
    </DataTable>
  </section>
}

view RowButtons(id: Int, number: Int) {
  entry = store.book.entry(id) else return

  <div class="changes">
    <button
      class="ghost icon small"
      aria-label="Correct entry {number}"
      on.click={entry_form.open(EntryDraft.of(entry, language.notation))}
    >
      <Icon name={icons.pencil}/>
    </button>
    <button class="ghost icon small" aria-label="Delete entry {number}" on.click={delete(entry)}>
      <Icon name={icons.trash_2}/>
    </button>
  </div>
}

fn delete(entry: Entry) {
  store.change(book => book.remove_entry(entry.id)) catch refused {
    toasts.show(words.refusal(store.book, refused), kind: :error, duration: 15s)
    return
  }

  toasts.show("Deleted the {words.job(store.book, entry)}. Undo brings it back.")
}
