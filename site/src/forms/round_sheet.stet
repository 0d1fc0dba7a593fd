// Each vessel's liters in a round, before it's saved.
import fields
import extra/data_table { Query, column }
import ../rules/cellar { Cellar }
import ../rules/entry { Entry }
import ../rules/lost_labels { lost_labels }
import ../rules/sheet { Sheet }
import ../rules/units { Liters }
import ../store
import ../words

data Row { id: Int, name: Text, moved: Liters, lost: Liters, held: Liters, remark: Text }

Row is fields.Fields

fn rows_of(sheet: Sheet) -> List<Row> {
  sheet.lines.map(line => Row {
    id: line.vessel.id,
    name: line.vessel.name,
    moved: line.moved,
    lost: line.lost,
    held: line.held,
    remark: line.outcome(sheet.job).remark,
  })
}

pub view RoundSheet(sheet: Sheet) {
  live rows = rows_of(sheet)

  // They stay in the order that they're worked.
  live columns = [
    column("name", "Vessel", sortable: false, cell_class: "wrap"),
    column("moved", "Moved", sortable: false),
    column("lost", "Lost", sortable: false),
    column("held", "Then holds", sortable: false),
    column("remark", "Remark", sortable: false, cell_class: "wrap"),
  ]

  // One page holds them all. A table with no pages has fixed widths, which would hide the remarks.
  live table = data_table.table(@rows, row => "{row.id}", @columns, Query { page_size: @rows.size })

  <dl class="totals" aria-label="Totals">
    <div><dt>"Moved"</dt><dd>{words.liters(@rows.sum(row => row.moved))}</dd></div>
    <div><dt>"Lost"</dt><dd>{words.liters(@rows.sum(row => row.lost))}</dd></div>
    <div><dt>"These then hold"</dt><dd>{words.liters(@rows.sum(row => row.held))}</dd></div>
    <div>
      <dt>"{sheet.main.vessel.name} then holds"</dt><dd>{words.liters(sheet.main.held)}</dd>
    </div>
  </dl>
  <p class="tally">{tally(sheet)}</p>
  <data_table.Table table={@table} label="Each vessel" style.max-height="21.5rem">
    view body() {
      // Drawing all 200 rows at each key would make typing slow.
      for index, shown in @table.page key shown.id row_height 42 {
        <data_table.TableRow table={@table} index={index} row={shown} class="line">
          view cell(row, field) {
            match field {
              "moved" => "{words.liters(row.moved)}"
              "lost" => "{words.liters(row.lost)}"
              "held" => "{words.liters(row.held)}"
              else => "{@table.cell_text(row, field)}"
            }
          }
        </data_table.TableRow>
      }
    }
  </data_table.Table>
}

// In a long table, these would be out of sight.
fn tally(sheet: Sheet) -> Text {
  skipped = sheet.lines.count(line => line.outcome(sheet.job) is not :done | :part_filled)
  var text = "{(sheet.lines.size - skipped).with_noun("vessel", "vessels")} worked"
  if skipped > 0 { text.add(", and {skipped} skipped") }
  part_filled = sheet.lines.filter(line => line.outcome(sheet.job) == :part_filled)
  if part_filled.is_empty() { return "{text}." }
  "{text}. Part filled: {part_filled.map(line => line.vessel.name).join(", ")}."
}

// `entries` are a sheet's, and `before` is the cellar that they start from.
pub view LabelWarnings(before: Cellar, entries: List<Entry>) {
  live lost = lost_labels(before, entries, store.book.vessels, store.book.labels) catch _ {
    panic("a sheet's entries are possible")
  }

  if not @lost.is_empty() {
    <div class="alert warning lost-labels" role="status" tabindex="0">
      for label in store.book.labels {
        names = @lost
          .filter(it => it.label.id == label.id)
          .map(it => words.vessel_name(store.book, it.vessel))
        if not names.is_empty() {
          <p>"{names.join(", ")} would no longer hold " <strong>{label.name}</strong> "."</p>
        }
      }
    </div>
  }
}
