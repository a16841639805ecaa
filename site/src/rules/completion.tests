import ./helpers { sheet_of, x }

fn fits(rows: List<List<Int>>) -> Bool {
  is_completion(sheet_of([[x, x, 5], [x, x, x], [4, x, x]]), Filling { rows })
}

expect fits([[1, 4, 5], [3, 4, 7], [4, 8, 12]])

test "a filling with any one fault is refused" {
  expect not fits([[-1, 6, 5], [5, 2, 7], [4, 8, 12]])  // A number is negative.
  expect not fits([[1, 5, 6], [3, 3, 6], [4, 8, 12]])   // A published total has changed.
  expect not fits([[1, 5, 5], [3, 3, 7], [4, 8, 12]])   // The rows don't add up.
  expect not fits([[2, 3, 5], [3, 4, 7], [4, 8, 12]])   // The columns don't add up.
  expect not fits([[1, 4, 5], [3, 4, 7]])
  expect not fits([[1, 4, 5], [3, 4, 7], [4, 8]])
}

test "a 0 is refused in a blank if that's ruled out, and never in a published cell" {
  sheet = sheet_of([[x, x, 0, 5], [x, x, x, x], [4, x, x, x]]).ruling_out_zero(true)
  expect is_completion(sheet, Filling { rows: [[1, 4, 0, 5], [3, 4, 1, 8], [4, 8, 1, 13]] })
  expect not is_completion(sheet, Filling { rows: [[0, 5, 0, 5], [4, 3, 1, 8], [4, 8, 1, 13]] })
}
