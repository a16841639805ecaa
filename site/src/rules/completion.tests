import ./helpers { sheet_of, x }

fn fits(rows: List<List<Int>>) -> Bool {
  is_completion(sheet_of([[x, x, 5], [x, x, x], [4, x, x]]), Filling { rows })
}

expect fits([[1, 4, 5], [3, 4, 7], [4, 8, 12]])

test "a filling with any one fault is refused" {
  expect not fits([[-1, 6, 5], [5, 2, 7], [4, 8, 12]])  // A number is negative.
  expect not fits([[1, 5, 6], [3, 3, 6], [4, 8, 12]])   // A published total has changed.
  expect not fits([[1, 5, 5], [3, 3, 7], [4, 8, 12]])   // The rows don't add up.
  expect not fits([[2, 3, 5], [3, 4, 7], [4, 8, 12]])   // The columns don't add up.
  expect not fits([[1, 4, 5], [3, 4, 7]])
  expect not fits([[1, 4, 5], [3, 4, 7], [4, 8]])
}
