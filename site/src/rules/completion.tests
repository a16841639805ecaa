import ./helpers { nested, on_its_side, sheet_of, turned, x }

fn fits(rows: List<List<Int>>) -> Bool {
  is_completion(sheet_of([[x, x, 5], [x, x, x], [4, x, x]]), Filling { rows })
}

expect fits([[1, 4, 5], [3, 4, 7], [4, 8, 12]])

test "a filling with any one fault is refused" {
  expect not fits([[-1, 6, 5], [5, 2, 7], [4, 8, 12]])  // A number is negative.
  expect not fits([[1, 5, 6], [3, 3, 6], [4, 8, 12]])   // A published total has changed.
  expect not fits([[1, 5, 5], [3, 3, 7], [4, 8, 12]])   // The rows don't add up.
  expect not fits([[2, 3, 5], [3, 4, 7], [4, 8, 12]])   // The columns don't add up.
  expect not fits([[1, 4, 5], [3, 4, 7]])
  expect not fits([[1, 4, 5], [3, 4, 7], [4, 8]])
}

test "a 0 is refused in a blank if that's ruled out, and never in a published cell" {
  sheet = sheet_of([[x, x, 0, 5], [x, x, x, x], [4, x, x, x]]).ruling_out_zero(true)
  expect is_completion(sheet, Filling { rows: [[1, 4, 0, 5], [3, 4, 1, 8], [4, 8, 1, 13]] })
  expect not is_completion(sheet, Filling { rows: [[0, 5, 0, 5], [4, 3, 1, 8], [4, 8, 1, 13]] })
}

// The first row adds up the next two, and the totals add it to the fourth.
fn fits_nested(rows: List<List<Int>>) -> Bool {
  sheet = nested([4, 0, 0, 4], [[x, 8, x]] + List.filled(4, List.filled(3, x)))
  does_fit = is_completion(sheet, Filling { rows })
  expect is_completion(on_its_side(sheet), Filling { rows: turned(rows) }) == does_fit
  does_fit
}

test "a subtotal is kept, is the sum of its parts, and stands in for them in the totals" {
  expect fits_nested([[4, 8, 12], [1, 4, 5], [3, 4, 7], [1, 1, 2], [5, 9, 14]])
  expect not fits_nested([[4, 9, 13], [1, 5, 6], [3, 4, 7], [1, 1, 2], [5, 10, 15]])
  expect not fits_nested([[4, 8, 12], [2, 3, 5], [3, 4, 7], [1, 1, 2], [5, 9, 14]])
  expect not fits_nested([[4, 8, 12], [1, 4, 5], [3, 4, 7], [1, 1, 2], [9, 17, 26]])
}
