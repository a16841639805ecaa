import ./sheet { Count, Place, Sheet }

// This stands for a blank in `sheet_of`.
pub const x = -1

// Builds a sheet whose rows are named R0, R1 and so on, and whose columns are C0, C1 and so on.
pub fn sheet_of(rows: List<List<Int>>) -> Sheet {
  Sheet.from(
    List.filled_by(rows.size, r => "R{r}"),
    List.filled_by(rows[0].size, c => "C{c}"),
    rows.map(row => row.map(number => Count.of(number))),
  ) else panic("a test's rows make a table")
}

pub fn at(row: Size, column: Size) -> Place { Place { row, column } }
