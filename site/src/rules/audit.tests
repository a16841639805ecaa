import ./bounds { Tightness }
import ./helpers { at, sheet_of, small_nested_sheet, small_sheet, x }

fn bounds_of(sheet: Sheet) -> Map<Place, Bounds>? {
  if analyze(sheet) is :audited(audit) { audit.blanks } else { none }
}

fn exposed_in(audit: Audit) -> Int {
  audit.blanks.count((_, bounds) => bounds.tightness() == :exposed)
}

test "a blank that joins two squares is exposed, though no line has a lone blank" {
  sheet = sheet_of([
    [x, x, 1, 1, 9],
    [x, x, x, 1, 16],
    [1, 1, x, x, 12],
    [1, 1, x, x, 7],
    [9, 10, 15, 10, 44],
  ])
  :audited(audit) = analyze(sheet) else panic("the table adds up")
  expect audit.blanks.get(at(1, 2)) == Bounds { low: 7, high: 7 }
  expect exposed_in(audit) == 1 and audit.blanks.size == 9
}

test "a square of blanks is exposed if a row has nothing left to share" {
  :audited(audit) = analyze(sheet_of([[x, x, 0], [x, x, 9], [4, 5, 9]])) else panic("it adds up")
  expect exposed_in(audit) == 4
}

test "totals that disagree with the grand total stop the analysis" {
  expect bounds_of(sheet_of([[x, x, 5], [x, x, 7], [4, 8, 13]])) is none
}

fn bounds_with_no_zero(rows: List<List<Int>>) -> Text {
  found = bounds_of(sheet_of(rows).ruling_out_zero(true)) else return "stopped"
  found.map((_, bounds) => bounds.text()).join(" ")
}

test "if no blank is 0, each one leaves less for the others" {
  expect bounds_with_no_zero([[x, x, 12], [x, x, 30], [25, 17, 42]]) == "1–11 1–11 14–24 6–16"
  expect bounds_with_no_zero([[x, x, 1], [x, x, 9], [4, 6, 10]]) == "stopped"
}

test "that goes for blank totals too" {
  expect bounds_with_no_zero([[x, 0, x], [x, x, x], [x, x, x]]) == "1+ 1+ 1+ 1+ 2+ 2+ 1+ 3+"
  expect bounds_with_no_zero([[0, 0, x], [1, 2, 3], [1, 2, x]]) == "stopped"
}

// The model knows nothing of flows. It tries every number in every blank that has no parts.

// No small sheet has a published number that's this large.
const huge = 500

fn model(sheet: Sheet) -> Map<Place, Bounds>? {
  var numbers = List.filled(sheet.height(), List.filled(sheet.width(), 0)), unknown = List<Place>()
  for r in 0..sheet.height() - 1 {
    for c in 0..sheet.width() - 1 {
      if sheet.row_outline.wholes.has(r) or sheet.column_outline.wholes.has(c) { continue }
      if sheet.cells[r][c] is some(count) {
        add(sheet, edit numbers, at(r, c), count)
      } else {
        unknown.push(at(r, c))
      }
    }
  }

  var seen = Map<Place, (Int, Int)>()
  try_all(sheet, sheet.places(), unknown, edit numbers, edit seen)
  if seen.size == 0 { return none }

  var bounds = Map<Place, Bounds>()
  for place, (low, high) in seen {
    if sheet.is_blank(place) {
      bounds[place] = Bounds { low, high: if high < huge { high } else { none } }
    }
  }

  bounds
}

// A line, what it's a part of, what that's a part of, and so on up to the totals.
fn upward(wholes: [Size], line: Size) -> List<Size> {
  if wholes.get(line) is some(whole) { [line] + upward(wholes, whole) } else { [line] }
}

// Adds to an inner cell, and to every subtotal and total that counts it.
fn add(sheet: Sheet, edit numbers: List<List<Int>>, place: Place, amount: Int) {
  for r in upward(sheet.row_outline.wholes, place.row) {
    for c in upward(sheet.column_outline.wholes, place.column) { numbers[r][c] += amount }
  }
}

fn try_all(
  sheet: Sheet,
  places: [Place],
  unknown: [Place],
  edit numbers: List<List<Int>>,
  edit seen: Map<Place, (Int, Int)>,
) {
  if unknown.first() is some(place) {
    for number in candidates(sheet, numbers, place) {
      add(sheet, edit numbers, place, number)
      try_all(sheet, places, unknown[1..], edit numbers, edit seen)
      add(sheet, edit numbers, place, -number)
    }

    return
  }

  for place in places {
    if sheet.cells[place.row][place.column] is some(count)
        and count != numbers[place.row][place.column] {
      return
    }
  }

  if sheet.rules_out_zero
      and places.any(place => sheet.is_blank(place) and numbers[place.row][place.column] == 0) {
    return
  }

  for place in places {
    number = numbers[place.row][place.column]
    (low, high) = seen.get(place) else (number, number)
    seen[place] = (min(low, number), max(high, number))
  }
}

// Each number that doesn't take a published total too far.
fn candidates(sheet: Sheet, numbers: [List<Int>], place: Place) -> List<Int> {
  var rooms = List<Int>()
  for r in upward(sheet.row_outline.wholes, place.row) {
    for c in upward(sheet.column_outline.wholes, place.column) {
      if sheet.cells[r][c] is some(total) { rooms.push(total - numbers[r][c]) }
    }
  }

  room = rooms.min() else return [0, 1, huge]
  List.filled_by(max(room + 1, 0), n => Int(n))
}

test "the analysis agrees with trying every table" (seed: u32, may_be_wrong: Bool) {
  plain = each(small_sheet(seed, may_be_wrong), small_nested_sheet(seed, may_be_wrong))
  sheet = plain.ruling_out_zero(each(false, true))
  expect bounds_of(sheet) == model(sheet)
  if analyze(sheet) is :stopped(contradiction) {
    expect contradiction.needs_a_zero == (model(plain) is not none)
  }
}

test "the first 400 small sheets agree too, and have every kind of outcome" {
  (rules_out_zero, is_nested) = (each(false, true), each(false, true))
  var stopped = 0, grades = Set<Tightness>()
  for seed in 0..400 {
    plain = if is_nested {
      small_nested_sheet(u32(seed), seed % 2 == 0)
    } else {
      small_sheet(u32(seed), seed % 2 == 0)
    }

    sheet = plain.ruling_out_zero(rules_out_zero)
    found = bounds_of(sheet)
    expect found == model(sheet)
    if found is none { stopped += 1 }
    for _, bounds in found else Map() { grades.add(bounds.tightness()) }
  }

  expect stopped > 20
  expect grades.size == Tightness.all.size
}
