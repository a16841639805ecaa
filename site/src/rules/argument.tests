import ./helpers { at, sheet_of, x }

const square = sheet_of([[x, x, 2, 12], [x, x, 1, 4], [9, 4, 3, 16]])

test "one line is a ceiling for the blanks in it" {
  first_column = Argument { rows: [0, 0, 0], columns: [1, 0, 0, 0] }
  expect first_column.limits(square, at(0, 0), 1, 9)
  expect not first_column.limits(square, at(0, 0), 1, 8)
  expect not first_column.limits(square, at(0, 1), 1, 9)
}

test "a row whose other blanks fit in a small column is a floor" {
  column_less_row = Argument { rows: [-1, 0, 0], columns: [0, 1, 0, 0] }
  expect column_less_row.limits(square, at(0, 0), -1, -6)
  expect not column_less_row.negated().limits(square, at(0, 0), 1, 6)
  expect not column_less_row.refutes(square)
}

test "a row whose published cells pass its total is refuted" {
  first_row = Argument { rows: [1, 0], columns: [0, 0, 0] }
  expect first_row.refutes(sheet_of([[x, 6, 5], [x, x, x]]))
  expect not first_row.refutes(sheet_of([[x, 5, 5], [x, x, x]]))
  expect not first_row.refutes(sheet_of([[x, 6, x], [x, x, x]]))
}
