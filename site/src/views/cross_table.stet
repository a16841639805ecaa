// A sheet's rows and columns under their names. The caller draws what's in each cell.
import fields
import extra/data_table
import ../rules/sheet { Place, Sheet }
import ./scrolling { reveal_target }

data NamedRow { position: Size, name: Text }
NamedRow is fields.Fields

// The sheet's own columns aren't fields of a record, so each goes by its position.
fn columns_of(sheet: Sheet) -> List<data_table.Column> {
  [data_table.column("name", "", sortable: false)] + List.filled_by(
    sheet.width(),
    at => data_table.column("{at}", sheet.label(:column, at), numeric: true, has_data: false),
  )
}

// The table scrolls to its `target`, whose entry needs the class of that name.
pub view CrossTable(id: HtmlName, sheet: Sheet, label: Str, target: Place?, entry: view(Place)) {
  live rows =
    List.filled_by(sheet.height(), at => NamedRow { position: at, name: sheet.label(:row, at) })
  live columns = columns_of(sheet)
  live table = data_table.table(@rows, row => "{row.position}", @columns, is_paged: false)

  task follow_target {
    restart on target

    if target is some(place) {
      await reveal_target(id, F64(place.row) / F64(sheet.height()))
    }
  }

  // Only the rows in view are drawn, so the totals are drawn apart, to be pinned in view.
  <data_table.Table
    id={id}
    table={@table}
    label={label}
    cards={false}
    class="cross-table pin-first"
  >
    view body() {
      <data_table.Rows table={@table}>
        view row(index, row) {
          if row.record.position != sheet.row_outline.totals() {
            <CrossRow table={@table} index={index} row={row} sheet={sheet} entry={entry}/>
          }
        }
      </data_table.Rows>
      last = Size(sheet.height() - 1)
      if @table.row_at(last) is some(totals) {
        <CrossRow table={@table} index={last} row={totals} sheet={sheet} entry={entry}/>
      }
    }
  </data_table.Table>
}

view CrossRow(
  table: data_table.table<NamedRow>,
  index: Size,
  row: data_table.Row<NamedRow>,
  sheet: Sheet,
  entry: view(Place),
) {
  <data_table.TableRow
    table={table}
    index={index}
    row={row}
    class.totals={row.record.position == sheet.row_outline.totals()}
  >
    view cell(named, field) {
      if field.to_int() is some(column) {
        place = Place { row: named.position, column: Size(column) }
        if sheet.has(place) { entry(place) }
      } else {
        <span>{named.name}</span>
      }
    }
  </data_table.TableRow>
}
