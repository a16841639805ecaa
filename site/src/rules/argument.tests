import ./helpers { at, by_lines, nested, on_its_side, sheet_of, x }

const square = sheet_of([[x, x, 2, 12], [x, x, 1, 4], [9, 4, 3, 16]])

test "one line is a ceiling for the blanks in it" {
  first_column = by_lines([0, 0, 0], [1, 0, 0, 0])
  expect first_column.limits(square, at(0, 0), 1, 9)
  expect not first_column.limits(square, at(0, 0), 1, 8)
  expect not first_column.limits(square, at(0, 1), 1, 9)
}

test "a row whose other blanks fit in a small column is a floor" {
  column_less_row = by_lines([-1, 0, 0], [0, 1, 0, 0])
  expect column_less_row.limits(square, at(0, 0), -1, -6)
  expect not column_less_row.negated().limits(square, at(0, 0), 1, 6)
  expect not column_less_row.refutes(square)
}

test "a row whose published cells pass its total is refuted" {
  first_row = by_lines([1, 0], [0, 0, 0])
  expect first_row.refutes(sheet_of([[x, 6, 5], [x, x, x]]))
  expect not first_row.refutes(sheet_of([[x, 5, 5], [x, x, x]]))
  expect not first_row.refutes(sheet_of([[x, 6, x], [x, x, x]]))
}

// The first row adds up the next two.
const regional = nested([4, 0, 0, 4], [[4, 8, 12], [x, x, 5], [x, x, 7], [x, x, 30], [25, 17, 42]])

test "a column has a sum for each subtotal, and one that counts those in place of their parts" {
  within = Argument.of(regional, [(Sum { axis: :column, at: 0, whole: 0 }, 1)])
  expect within.limits(regional, at(1, 0), 1, 4) and not within.limits(regional, at(3, 0), 1, 4)

  overall = Argument.of(regional, [(Sum { axis: :column, at: 0, whole: 4 }, 1)])
  expect overall.limits(regional, at(3, 0), 1, 21) and not overall.limits(regional, at(1, 0), 1, 21)
  turned = Argument { rows: overall.columns, columns: overall.rows }
  expect turned.limits(on_its_side(regional), at(0, 3), 1, 21)
}

test "a line with no parts isn't a sum of nothing" {
  empty = Argument.of(regional, [(Sum { axis: :column, at: 0, whole: 3 }, -1)])
  expect not empty.limits(regional, at(3, 0), 1, 0)
}
