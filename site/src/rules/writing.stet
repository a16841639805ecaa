// Writes a table out as text.
import csv
import extra/data_table/clipboard_text
import ./sheet { Sheet }

fn text_cells(sheet: Sheet) -> List<List<Text>> {
  var rows: List<List<Text>> = [[Text("")] + sheet.column_names]
  for at, cells in sheet.cells {
    rows.push([sheet.row_names[at]] + cells.map(cell => cell.map(count => "{count}") else "x"))
  }

  rows
}

pub fn spreadsheet_text(sheet: Sheet) -> Text { clipboard_text.write(text_cells(sheet)) }

// CSV whose columns line up, to be edited by hand and read again.
pub fn editable_text(sheet: Sheet) -> Text {
  rows = text_cells(sheet)
  widths =
    List.filled_by(sheet.width() + 1, at => rows.map(row => row[at].char_count()).max() else 0)
  var writer = csv.Writer.for_programs(',', line_ending: :lf)
  for row in rows {
    for at, cell in row {
      writer.write_cell(
        if at == 0 { cell.pad_end(widths[at]) } else { cell.pad_start(widths[at] + 1) }
      )
    }

    writer.end_row()
  }

  writer.take_text()
}
