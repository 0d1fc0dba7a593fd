// Every entry and round, to search, correct or delete.
import icons { Icon }
import locale
import extra/data_table { column }
import widgets/toasts
import ../forms/entry_form
import ../forms/round_form
import ../layout { Layout }
import ../rules/entry { Item }
import ../store
import ../words
import ./backups { BackupButtons }
import ./rows { Row, rows_in_round, rows_of }

pub view BookScreen() at "/book" in Layout {
  live rows = rows_of(store.book, store.history)
  live columns = [
    column("number", "No.", searchable: false),
    column("date", "Date"),
    column("kind", "Work", filter: true),
    column("from", "From", cell_class: "wrap"),
    column("to", "To", cell_class: "wrap", also_shows: ["vessels"]),
    column("liters", "Volume", also_shows: ["figure"]),
    column("note", "Notes", cell_class: "wrap"),
    data_table.actions_column("Changes", width: 96),
  ]
  live table = data_table.table(@rows, row => key_of(row.item), @columns, default_sort: "-number")

  <title>"Book · What Is in This Barrel"</title>
  <header>
    <hgroup>
      <h1>"The cellar book"</h1>
      <p>
        "It's kept only in this browser, so download a copy now and then. "
        "If it's ever too slow to open, go straight to " <a href="/download">"/download"</a> "."
      </p>
    </hgroup>
    <BackupButtons/>
  </header>
  <section class="panel">
    <data_table.Toolbar table={@table}/>
    <data_table.Table table={@table} label="Entries" empty="Nothing has been recorded yet.">
      view row(index, shown) { <BookRow table={@table} index={index} shown={shown}/> }
    </data_table.Table>
    <data_table.Footer table={@table}/>
  </section>
}

// An entry and a round may have the same id.
fn key_of(item: Item) -> Text {
  match item {
    :entry(id) => "{id}"
    :round(id) => "round-{id}"
  }
}

view BookRow(table: data_table.table<Row>, index: Size, shown: data_table.Row<Row>) {
  var is_open = false

  <data_table.TableRow table={table} index={index} row={shown}>
    view cell(row, field) {
      match field {
        "date" => "{locale.date(row.date)}"
        "kind" if row.item is :round(_) => {
          <button class="link opener" aria-expanded={@is_open} on.click={@is_open = not @is_open}>
            {row.kind}<Icon name={if @is_open { icons.chevron_down } else { icons.chevron_right }}/>
          </button>
        }
        "from" => <PlaceName name={row.from} stop_id={row.from_stop}/>
        "to" => if row.to is some(name) { <PlaceName name={name} stop_id={row.to_stop}/> }
        "liters" => "{words.liters(row.liters)}"
        "actions" => <RowButtons row={row}/>
        else => "{table.cell_text(row, field)}"
      }
    }
  </data_table.TableRow>
  if @is_open and shown.record.item is :round(id) {
    <tr class="opened">
      <td colspan={table.visible_columns.size}><RoundEntries id={id}/></td>
    </tr>
  }
}

view PlaceName(name: Str, stop_id: Text?) {
  if stop_id is some(id) { <a href="/stops/{id}">{name}</a> } else { {name} }
}

view RoundEntries(id: Int) {
  live rows = rows_in_round(store.history, id)

  <div class="round-entries" role="group" aria-label="The round's entries" tabindex="0">
    <small class="muted">{@rows.size.with_noun("entry", "entries")}</small>
    <ol>
      for row in @rows key key_of(row.item) {
        <li>
          "{row.kind} of {words.liters(row.liters)} from "
          <PlaceName name={row.from} stop_id={row.from_stop}/>
          if row.to is some(name) { " to " <PlaceName name={name} stop_id={row.to_stop}/> }
        </li>
      }
    </ol>
  </div>
}

view RowButtons(row: Row) {
  name = "{words.noun(row.item)} {row.number}"

  <div class="changes">
    <button class="ghost icon small" aria-label="Correct {name}" on.click={correct(row.item)}>
      <Icon name={icons.pencil}/>
    </button>
    <button class="ghost icon small" aria-label="Delete {name}" on.click={delete(row.item)}>
      <Icon name={icons.trash_2}/>
    </button>
  </div>
}

fn correct(item: Item) {
  match item {
    :entry(id) => entry_form.open_saved(id)
    :round(id) => round_form.open_saved(id)
  }
}

fn delete(item: Item) {
  deleted = words.item(store.book, item) else return
  store.change(book => book.remove(item)) catch refused {
    toasts.show(words.refusal(store.book, refused), kind: :error, duration: 15s)
    return
  }

  toasts.show("Deleted the {deleted}. Undo brings it back.")
}
