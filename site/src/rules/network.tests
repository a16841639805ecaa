import ./completion { is_completion }
import ./helpers { by_lines, sheet_of, x }

test "a flow fills in inner cells and totals" {
  sheet = sheet_of([[x, 2, 5], [1, x, x], [x, 8, x]])
  expect Network.balanced(sheet).filling(sheet).rows == [[3, 2, 5], [1, 6, 7], [4, 8, 12]]
}

test "flow that took a later row's only column is rerouted" {
  sheet = sheet_of([[x, x, 4], [x, 0, 4], [4, 4, 8]])
  expect is_completion(sheet, Network.balanced(sheet).filling(sheet))
}

fn signs_of(sheet: Sheet, argument: Argument) -> List<Sign> {
  sheet.sums().map(sum => argument.sign(sum))
}

fn blame(sheet: Sheet) -> List<Sign>? {
  _ = Network.balanced(sheet) catch blocked { return signs_of(sheet, blocked.argument) }
  none
}

test "a line that doesn't add up is blamed alone" {
  sheet = sheet_of([[x, x, 5], [2, 2, 5], [5, 5, 10]])
  expect blame(sheet) == signs_of(sheet, by_lines([0, -1, 0], [0, 0, 0]))
}

test "a row and a column can each look fine, and still disagree" {
  sheet = sheet_of([[x, 0, 0, 9], [x, x, x, 1], [0, x, x, 5], [5, 5, 5, 15]])
  expect blame(sheet) == signs_of(sheet, by_lines([-1, 0, 0, 0], [1, 0, 0, 0]))
}
