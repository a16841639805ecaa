// A sheet's rows and columns under their names. The caller draws what's in each cell.
import fields
import extra/data_table
import ../rules/marks { split_at_code }
import ../rules/sheet { Axis, Place, Sheet }
import ./scrolling { reveal_target }

// Any more would leave a phone no room for the counts.
const most_indents = 4

// These are in characters. A short name always fits, and a long one may well be cut off.
const longest_short_name = 12
const shortest_long_name = 40
const longest_code = 16

data NamedRow { position: Size, name: Text }
NamedRow is fields.Fields

// The sheet's own columns aren't fields of a record, so each goes by its position.
fn columns_of(sheet: Sheet) -> List<data_table.Column> {
  [data_table.column("name", "", sortable: false)] + List.filled_by(
    sheet.width(),
    at => data_table.column(
      "{at}",
      sheet.heading(:column, at),
      numeric: true,
      cell_class: if sheet.column_outline.is_subtotal(at) { "subtotal" } else { none },
      has_data: false,
    ),
  )
}

// The table scrolls to its `target`, whose entry needs the class of that name.
pub view CrossTable(id: HtmlName, sheet: Sheet, label: Str, target: Place?, entry: view(Place)) {
  live rows =
    List.filled_by(sheet.height(), at => NamedRow { position: at, name: sheet.heading(:row, at) })
  live columns = columns_of(sheet)
  live table = data_table.table(@rows, row => "{row.position}", @columns, is_paged: false)

  task follow_target {
    restart on target

    if target is some(place) {
      await reveal_target(id, F64(place.row) / F64(sheet.height()))
    }
  }

  // Only the rows in view are drawn, so the totals are drawn apart, to be pinned in view.
  <data_table.Table
    id={id}
    table={@table}
    label={label}
    cards={false}
    class="cross-table pin-first"
  >
    view header(index, column) {
      if column.field.to_int() is some(at) and at < sheet.width() {
        <th scope="col" class="numeric" class.subtotal={sheet.column_outline.is_subtotal(at)}>
          <Heading heading={column.label}/>
          <PartOf sheet={sheet} axis={:column} at={Size(at)}/>
        </th>
      } else {
        <data_table.Header table={@table} index={index} column={column}/>
      }
    }
    view body() {
      <data_table.Rows table={@table}>
        view row(index, row) {
          if row.record.position != sheet.row_outline.totals() {
            <CrossRow table={@table} index={index} row={row} sheet={sheet} entry={entry}/>
          }
        }
      </data_table.Rows>
      last = Size(sheet.height() - 1)
      if @table.row_at(last) is some(totals) {
        <CrossRow table={@table} index={last} row={totals} sheet={sheet} entry={entry}/>
      }
    }
  </data_table.Table>
}

view CrossRow(
  table: data_table.table<NamedRow>,
  index: Size,
  row: data_table.Row<NamedRow>,
  sheet: Sheet,
  entry: view(Place),
) {
  <data_table.TableRow
    table={table}
    index={index}
    row={row}
    class.totals={row.record.position == sheet.row_outline.totals()}
    class.subtotal={sheet.row_outline.is_subtotal(row.record.position)}
  >
    view cell(named, field) {
      if field.to_int() is some(column) {
        place = Place { row: named.position, column: Size(column) }
        if sheet.has(place) { entry(place) }
      } else {
        <RowName sheet={sheet} row={named}/>
      }
    }
  </data_table.TableRow>
}

// If a row is listed under its subtotal, an indent says it all. One with a code may be anywhere.
view RowName(sheet: Sheet, row: NamedRow) {
  live depth = sheet.row_outline.depth(row.position)
  live is_evident = @depth <= most_indents and sheet.row_outline.follows_its_whole(row.position)

  <div class="row-name" class.evident={@is_evident} style.--depth="{min(@depth, most_indents)}">
    <Heading heading={row.name}/>
    <PartOf sheet={sheet} axis={:row} at={row.position}/>
  </div>
}

// The style sheet cuts a heading's words off after a few lines. Two long ones may differ only at
// the end, so short brackets there are kept in view, whether or not they were read as a code.
view Heading(heading: Str) {
  (words, code) = split_at_code(heading)
  keeps_code = heading.char_count() >= shortest_long_name and 0 < code.char_count() <= longest_code

  <span
    class="name"
    style.--letters="{heading.char_count()}"
    data-tip={tip_for(heading)}
    data-tip-side="top"
  >
    <bdi class="words">
      {if keeps_code { words } else { heading }}
    </bdi>
    if keeps_code { <bdi>{code}</bdi> }
  </span>
}

fn tip_for(name: Str) -> Text? {
  if name.char_count() > longest_short_name { Text(name) } else { none }
}

view PartOf(sheet: Sheet, axis: Axis, at: Size) {
  live whole = sheet.outline(axis).whole_of(at)

  if sheet.outline(axis).is_subtotal(@whole) {
    text = "part of {sheet.heading(axis, @whole)}"
    <small class="part-of" data-tip={tip_for(text)} data-tip-side="top">{text}</small>
  }
}
