import ./helpers { at, sheet_of, x }

fn extremes_of(rows: List<List<Int>>, place: Place) -> Extremes {
  sheet = sheet_of(rows)
  Extremes.find(sheet, Network.balanced(sheet), place)
}

test "a square of blanks turns until one of its corners is empty" {
  found = extremes_of([[x, x, 2, 12], [x, x, 1, 4], [9, 4, 3, 16]], at(0, 0))
  expect found.bounds == Bounds { low: 6, high: 9 }
  expect found.lowest.rows == [[6, 4, 2, 12], [3, 0, 1, 4], [9, 4, 3, 16]]
  expect found.highest.rows == [[9, 1, 2, 12], [0, 3, 1, 4], [9, 4, 3, 16]]
}

test "a cell whose three totals are blank has no ceiling" {
  rows: List<List<Int>> = [[x, 2, x], [1, 6, 7], [x, 8, x]]
  expect extremes_of(rows, at(0, 0)).bounds == Bounds { low: 0, high: none }
  expect extremes_of(rows, at(2, 2)).bounds == Bounds { low: 9, high: none }
}

test "the largest counts take no longer than small ones" {
  half = 499_999_999_999
  found = extremes_of([[x, x, half], [x, x, half + 1], [half + 1, half, 2 * half + 1]], at(1, 0))
  expect found.bounds == Bounds { low: 1, high: half + 1 }
}
