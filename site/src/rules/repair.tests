import ./helpers { at, audit_of, nested, on_its_side, sheet_of, sound_sheets, x }

fn allows(bounds: Bounds, number: Int) -> Bool { bounds.low <= number <= (bounds.high else number) }

fn repair_corner(rows: List<List<Int>>) -> Repair? {
  suggest_repair(try audit_of(sheet_of(rows)).extremes(at(0, 0)))
}

test "a lone blank is given the smallest square that has no zero in it" {
  repair = repair_corner([[x, 0, 5, 50, 57], [4, 1, 6, 60, 71], [6, 1, 11, 110, 128]])
  expect repair
    == Repair { places: [at(0, 2), at(1, 0), at(1, 2)], bounds: Bounds { low: 0, high: 6 } }
}

test "totals are blanked only if nothing else will do" {
  repair = repair_corner([[x, 3, 5], [2, 3, 5]])
  expect repair
    == Repair { places: [at(0, 1), at(1, 0), at(1, 1)], bounds: Bounds { low: 0, high: 5 } }
}

fn repair_with_no_zero(rows: List<List<Int>>) -> Repair? {
  suggest_repair(try audit_of(sheet_of(rows).ruling_out_zero(true)).extremes(at(0, 0)))
}

test "if no blank is 0, totals are blanked in place of a zero" {
  rows: List<List<Int>> = [[x, 0, 2], [x, 5, 8], [5, 5, 10]]
  expect repair_corner(rows)
    == Repair { places: [at(0, 1), at(1, 1)], bounds: Bounds { low: 0, high: 2 } }
  expect repair_with_no_zero(rows)
    == Repair { places: [at(0, 2), at(1, 2)], bounds: Bounds { low: 1, high: 4 } }
}

test "if no blank is 0, a published 1 has nothing to give to a blank of 1" {
  expect repair_with_no_zero([[x, 1, 6, 8], [x, 2, 3, 9], [5, 3, 9, 17]])
    == Repair { places: [at(0, 2), at(1, 2)], bounds: Bounds { low: 1, high: 4 } }
}

test "a zero is blanked in place of a subtotal, and a subtotal in place of a total" {
  sheet = nested([4, 0, 0, 4], [[2, 9, 11], [x, x, 5], [0, 6, 6], [x, x, 10], [6, 15, 21]])
  expect repair_at(sheet, at(1, 0))
    == Repair { places: [at(2, 0), at(2, 1)], bounds: Bounds { low: 0, high: 2 } }
  expect repair_at(on_its_side(sheet), at(0, 1))
    == Repair { places: [at(0, 2), at(1, 2)], bounds: Bounds { low: 0, high: 2 } }
  expect repair_at(sheet.ruling_out_zero(true), at(1, 0))
    == Repair { places: [at(0, 0), at(0, 1)], bounds: Bounds { low: 1, high: 4 } }
}

fn repair_at(sheet: Sheet, place: Place) -> Repair? {
  suggest_repair(try audit_of(sheet).extremes(place))
}

test "a repair widens its blank just as it says, and narrows no other" (seed: u32) {
  before = audit_of(each(sound_sheets(seed)))
  for place, bounds in before.blanks {
    if bounds.high is none { continue }
    repair = suggest_repair(before.extremes(place) else panic("it's a blank"))
      else panic("a loop can always go through the totals")
    after = audit_of(before.sheet.with_blanks(repair.places))
    expect after.blanks.get(place) == repair.bounds and repair.bounds != bounds
    for other, was in before.blanks {
      expect after.blanks.get(other) is some(now)
        and allows(now, was.low)
        and allows(now, was.high else was.low)
    }
  }
}
