import ./audit { analyze }
import ./helpers { at, audit_of, nested, on_its_side, small_nested_sheet, x }
import ./ledger { ledger_of, reasons_for }

// The first row adds up the second and the last but one, and the second adds up the next two.
fn with_first_row(first: List<Int>) -> Sheet {
  nested([5, 0, 1, 1, 0], [first] + List.filled(5, List.filled(3, x)))
}

test "a subtotal's own line takes the place of those of all its parts" {
  upright = with_first_row([x, 8, 12])
  (sheet, axis) = each((upright, Axis.row), (on_its_side(upright), Axis.column))
  extremes = audit_of(sheet).extremes(at(0, 0)) else panic("it's a blank")
  expect reasons_for(extremes).map(reason => reason.ledger.sums())
    == [[Sum { axis, at: 0, whole: 2 }]]
}

test "so a subtotal's line that doesn't add up is blamed alone" {
  sheet = with_first_row([4, 8, each(11, 13)])
  :stopped(contradiction) = analyze(sheet) else panic("it doesn't add up")
  expect ledger_of(sheet, contradiction.argument).sums() == [Sum { axis: :row, at: 0, whole: 2 }]
}

test "a shortened argument counts each blank as before, comes to the same, and is no longer" (
  seed: u32,
  picks: List<Sign>,
) {
  sheet = small_nested_sheet(seed, true).ruling_out_zero(each(false, true))
  sums = sheet.sums()
  long = Argument.of(sheet, List.filled_by(min(sums.size, picks.size), i => (sums[i], picks[i])))
  short = shortened(sheet, copy long)
  expect short.remainder(sheet) == long.remainder(sheet)
  expect sums.count(sum => short.sign(sum) != 0) <= sums.count(sum => long.sign(sum) != 0)
  for place in sheet.blanks() {
    expect short.weight(sheet, place.row, place.column)
      == long.weight(sheet, place.row, place.column)
  }
}
