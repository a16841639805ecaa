// Turns a grid of text into a sheet, whose totals come last. The grid's first row and first column
// have the names.
part of reading

// Where a line ends up. The totals go to the end, and the lines after them close the gap.
spec fn moved(at: Int, total: Int, size: Int) -> Int {
  if at == total { size - 1 } else if at > total { at - 1 } else { at }
}

spec fn stands_for(text: Str, cell: Count?) -> Bool {
  if cell is none { is_blank_mark(text) } else { read_count(text) == cell }
}

// A line that was pasted with no name is given one.
spec fn keeps_names(pasted: [Text], names: [Text], total: Int) -> Bool {
  names.size == pasted.size and 0 <= total < names.size and every at, name in pasted {
    name.is_empty() or names[moved(at, total, names.size)] == name
  }
}

// Nothing is lost or added, and each cell goes where its row's name and its column's name go.
spec fn is_read_from(sheet: Sheet, grid: [List<Text>], total_row: Int, total_column: Int) -> Bool {
  require is_squared_up(grid)

  (height, width) = (sheet.height(), sheet.width())
  keeps_names(row_names_in(grid), sheet.row_names, total_row)
    and keeps_names(grid[0][1..], sheet.column_names, total_column)
    and every r in 0..height {
      every c in 0..width {
        stands_for(
          grid[r + 1][c + 1],
          sheet.cells[moved(r, total_row, height)][moved(c, total_column, width)],
        )
      }
    }
}

spec fn is_squared_up(grid: [List<Text>]) -> Bool {
  grid.size >= 3 and grid[0].size >= 3 and every row in grid { row.size == grid[0].size }
}

spec fn row_names_in(grid: [List<Text>]) -> [Text] { grid[1..].map(row => row[0]) }

fn read_grid(grid: [List<Text>], take notes: List<Text>) -> Reading fails Unreadable {
  proved require is_squared_up(grid)
  claim if succeeds {
    is_read_from(
      result.sheet,
      grid,
      totals_among(row_names_in(grid), :row),
      totals_among(grid[0][1..], :column),
    )
  }

  (row_cells, column_cells) = (grid[1..].map(row => row[0]), grid[0][1..])
  row_names = names_from(row_cells, :row)
  column_names = names_from(column_cells, :column)
  (total_row, total_column) = (totals_among(row_cells, :row), totals_among(column_cells, :column))
  if note_on_totals(row_names, total_row, :row) is some(note) { notes.push(note) }
  if note_on_totals(column_names, total_column, :column) is some(note) { notes.push(note) }

  plain = arrange(grid, row_names, column_names, total_row, total_column)
  Reading { sheet: with_subtotals(plain), notes }
}

fn names_from(cells: [Text], axis: Axis) -> List<Text> {
  claim if succeeds { are_names_for(cells, result) }

  // A name may be a code, such as 2111. But with no name for the totals, it's more likely a count.
  if cells.any(cell => is_entry(cell)) and not cells.any(cell => looks_like_total(cell)) {
    fail Unreadable.unnamed(axis)
  }

  List.filled_by(cells.size, at => or_stand_in(cells[at], axis, at))
}

spec fn are_names_for(cells: [Text], names: [Text]) -> Bool {
  names.size == cells.size and every at, cell in cells { cell.is_empty() or names[at] == cell }
}

fn arrange(
  grid: [List<Text>],
  row_names: [Text],
  column_names: [Text],
  total_row: Size,
  total_column: Size,
) -> Sheet {
  proved require is_squared_up(grid)
    and total_row < row_names.size
    and total_column < column_names.size
  proved require are_names_for(row_names_in(grid), row_names)
    and are_names_for(grid[0][1..], column_names)
  claim if succeeds { is_read_from(result, grid, total_row, total_column) }

  rows = totals_last(row_names.size, total_row)
  columns = totals_last(column_names.size, total_column)
  var cells = List<List<Count?>>()
  for done, r in rows {
    invariant cells.size == done and every at in 0..done {
      cells[at].size == columns.size
        and every k, c in columns { stands_for(grid[rows[at] + 1][c + 1], cells[at][k]) }
    }

    cells.push(read_row(grid[r + 1], columns, row_names[r], column_names))
  }

  Sheet.from(rows.map(r => row_names[r]), columns.map(c => column_names[c]), cells)
    else panic("the grid was squared up")
}

// The positions of the lines, with that of the totals moved to the end.
fn totals_last(size: Size, total: Size) -> List<Size> {
  require total < size
  claim result.size == size and every at in result { at < size }
  claim every at in 0..size { result[moved(at, total, size)] == at }

  List.filled_by(size, at => if at == size - 1 {
    total
  } else if at < total {
    Size(at)
  } else {
    Size(at + 1)
  })
}

fn read_row(row: [Text], columns: [Size], name: Str, column_names: [Text]) -> List<Count?> {
  require every c in columns { c + 1 < row.size }
  claim if succeeds {
    result.size == columns.size and every at, c in columns { stands_for(row[c + 1], result[at]) }
  }

  columns.map(c => read_entry(row[c + 1], name, column_names[c]))
}

fn read_entry(text: Str, row: Str, column: Str) -> Count? {
  claim if succeeds { stands_for(text, result) }

  if is_blank_mark(text) { return none }
  read_count(text) else fail Unreadable.bad_entry(row, column, text)
}
