// Every entry and round, to search, correct or delete.
import icons { Icon }
import locale
import extra/data_table { column }
import widgets/toasts
import ../forms/entry_draft { EntryDraft }
import ../forms/entry_form
import ../forms/round_form
import ../language
import ../layout { Layout }
import ../rules/summary { Summary }
import ../store
import ../words
import ./backups { BackupButtons }
import ./rows { Row, rows_in_round, rows_of }

pub view BookScreen() at "/book" in Layout {
  live rows = rows_of(store.book, store.history)
  live columns = [
    column("number", "No.", searchable: false),
    column("date", "Date"),
    column("kind", "Work", filter: true),
    column("from", "From", cell_class: "wrap"),
    column("to", "To", cell_class: "wrap", also_shows: ["vessels"]),
    column("liters", "Volume", also_shows: ["figure"]),
    column("note", "Notes", cell_class: "wrap"),
    data_table.actions_column("Changes", width: 96),
  ]
  live table = data_table.table(
    @rows,
    row => if row.is_round { "round-{row.id}" } else { "{row.id}" },
    @columns,
    default_sort: "-number",
  )

  <title>"Book · What Is in This Barrel"</title>
  <header>
    <hgroup>
      <h1>"The cellar book"</h1>
      <p>
        "It's kept only in this browser, so download a copy now and then. "
        "If it's ever too slow to open, go straight to " <a href="/download">"/download"</a> "."
      </p>
    </hgroup>
    <BackupButtons/>
  </header>
  <section class="panel">
    <data_table.Toolbar table={@table}/>
    <data_table.Table table={@table} label="Entries" empty="Nothing has been recorded yet.">
      view row(index, shown) { <BookRow table={@table} index={index} shown={shown}/> }
    </data_table.Table>
    <data_table.Footer table={@table}/>
  </section>
}

view BookRow(table: data_table.table<Row>, index: Size, shown: data_table.Row<Row>) {
  var is_open = false

  <data_table.TableRow table={table} index={index} row={shown}>
    view cell(row, field) {
      match field {
        "date" => "{locale.date(row.date)}"
        "kind" if row.is_round => {
          <button class="link opener" aria-expanded={@is_open} on.click={@is_open = not @is_open}>
            {row.kind}<Icon name={if @is_open { icons.chevron_down } else { icons.chevron_right }}/>
          </button>
        }
        "from" if not row.from_stop.is_empty() => <a href="/stops/{row.from_stop}">{row.from}</a>
        "to" if not row.to_stop.is_empty() => <a href="/stops/{row.to_stop}">{row.to}</a>
        "liters" => "{words.liters(row.liters)}"
        "actions" => <RowButtons row={row}/>
        else => "{table.cell_text(row, field)}"
      }
    }
  </data_table.TableRow>
  if @is_open {
    <tr class="opened">
      <td colspan={table.visible_columns.size}><RoundEntries id={shown.record.id}/></td>
    </tr>
  }
}

view RoundEntries(id: Int) {
  live rows = rows_in_round(store.history, id)

  <div class="round-entries" role="group" aria-label="The round's entries" tabindex="0">
    <small class="muted">{@rows.size.with_noun("entry", "entries")}</small>
    <ol>
      for row in @rows key row.id {
        <li>
          "{row.kind} of {words.liters(row.liters)} from "
          <a href="/stops/{row.from_stop}">{row.from}</a>
          if not row.to_stop.is_empty() { " to " <a href="/stops/{row.to_stop}">{row.to}</a> }
        </li>
      }
    </ol>
  </div>
}

view RowButtons(row: Row) {
  name = "{if row.is_round { "round" } else { "entry" }} {row.number}"

  <div class="changes">
    <button class="ghost icon small" aria-label="Correct {name}" on.click={correct(row)}>
      <Icon name={icons.pencil}/>
    </button>
    <button class="ghost icon small" aria-label="Delete {name}" on.click={delete(row)}>
      <Icon name={icons.trash_2}/>
    </button>
  </div>
}

fn correct(row: Row) {
  if row.is_round {
    round_form.open_saved(row.id)
  } else if store.book.entry(row.id) is some(entry) {
    entry_form.open(EntryDraft.of(entry, language.notation))
  }
}

fn delete(row: Row) {
  id = row.id
  deleted = if row.is_round {
    words.round(store.book, Summary.of(store.book.round(id)) else return)
  } else {
    words.job(store.book, store.book.entry(id) else return)
  }

  is_round = row.is_round
  store.change(book => if is_round {
    book.remove_round(id)
  } else {
    book.remove_entry(id)
  }) catch refused {
    toasts.show(words.refusal(store.book, refused), kind: :error, duration: 15s)
    return
  }

  toasts.show("Deleted the {deleted}. Undo brings it back.")
}
