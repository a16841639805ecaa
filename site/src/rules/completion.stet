// What it means to fill in a sheet. Every claim about the range of a blank rests on `completes`.
import ./outline { parts_among }
import ./sheet { Place, Sheet }

// A number for every cell of a sheet, totals included.
pub data Filling { rows: List<List<Int>> }

pub fn Filling.at(self, place: Place) -> Int { @rows[place.row][place.column] }

// What a reader might suppose the cells to be. A Filling's numbers have 64 bits and these have no
// limit, so a claim about every guess leaves out no table, however large its numbers are.
pub spec data Guess { rows: List<List<Int>> }

pub spec fn Filling.as_guess(self) -> Guess { Guess { rows: @rows } }

pub spec fn Guess.at(self, place: Place) -> Int { filled(self, place.row, place.column) }

// This gives 0 outside the table, since a lemma's closures have to work on any index.
pub spec fn filled(guess: Guess, r: Int, c: Int) -> Int {
  if 0 <= r < guess.rows.size and 0 <= c < guess.rows[r].size { guess.rows[r][c] } else { 0 }
}

pub spec fn has_shape(sheet: Sheet, guess: Guess) -> Bool {
  guess.rows.size == sheet.height() and every row in guess.rows { row.size == sheet.width() }
}

// The guess meets the totals, and has no 0 in a blank if that's ruled out.
pub spec fn completes(sheet: Sheet, guess: Guess) -> Bool {
  meets_totals(sheet, guess) and if sheet.rules_out_zero { hides_no_zero(sheet, guess) }
}

pub spec fn hides_no_zero(sheet: Sheet, guess: Guess) -> Bool {
  every r in 0..sheet.height() {
    every c in 0..sheet.width() {
      if sheet.cells[r][c] is none { filled(guess, r, c) != 0 }
    }
  }
}

// The guess has no negative number, keeps every published cell, subtotal and total, and adds up
// both ways.
pub spec fn meets_totals(sheet: Sheet, guess: Guess) -> Bool {
  rows = guess.rows

  has_shape(sheet, guess)
    and (every r in 0..sheet.height() {
      every c in 0..sheet.width() {
        rows[r][c] >= 0 and if sheet.cells[r][c] is some(count) { rows[r][c] == count }
      }
    })
    and adds_up_across(sheet, guess)
    and adds_up_down(sheet, guess)
}

// In each row, the total and every subtotal is the sum of its parts.
pub spec fn adds_up_across(sheet: Sheet, guess: Guess) -> Bool {
  opaque
  every whole in 0..sheet.width() {
    every r in 0..sheet.height() {
      if sheet.column_outline.is_sum(whole) {
        sheet.column_outline.parts[whole].sum(c => filled(guess, r, c)) == filled(guess, r, whole)
      }
    }
  }
}

pub spec fn adds_up_down(sheet: Sheet, guess: Guess) -> Bool {
  opaque
  every whole in 0..sheet.height() {
    every c in 0..sheet.width() {
      if sheet.row_outline.is_sum(whole) {
        sheet.row_outline.parts[whole].sum(r => filled(guess, r, c)) == filled(guess, whole, c)
      }
    }
  }
}

// The harm would be to show a table in which a part is more than the subtotal that it's in.
pub proof fn no_part_passes_its_whole(sheet: Sheet, guess: Guess, place: Place) {
  require completes(sheet, guess) and sheet.has(place)
  claim guess.at(place) <= filled(guess, sheet.row_outline.whole_of(place.row), place.column)
  claim guess.at(place) <= filled(guess, place.row, sheet.column_outline.whole_of(place.column))

  (r, c) = (place.row, place.column)
  (rows, columns) = (sheet.row_outline, sheet.column_outline)
  if r < rows.totals() {
    counts_its_part(rows.wholes, r, rows.totals(), at => filled(guess, at, c))
  }

  if c < columns.totals() {
    counts_its_part(columns.wholes, c, columns.totals(), at => filled(guess, r, at))
  }
}

proof fn counts_its_part(wholes: [Size], part: Size, lines: Int, value: fn(Int) -> Int) {
  require part < wholes.size
    and 0 <= lines <= wholes.size
    and every at in 0..lines { value(at) >= 0 }

  spec parts = parts_among(wholes, wholes[part], lines)
  claim parts.sum(at => value(at)) >= if part < lines { value(part) } else { 0 }
  claim if part < lines { parts.size > 0 }

  if lines > 0 { counts_its_part(wholes, part, lines - 1, value) }
}

pub fn is_completion(sheet: Sheet, filling: Filling) -> Bool {
  claim result == completes(sheet, filling.as_guess())

  fits_totals(sheet, filling) and not (sheet.rules_out_zero and hides_a_zero(sheet, filling))
}

fn fits_totals(sheet: Sheet, filling: Filling) -> Bool {
  claim result == meets_totals(sheet, filling.as_guess())

  rows = filling.rows
  if rows.size != sheet.height() or rows.any(row => row.size != sheet.width()) { return false }

  for r in 0..sheet.height() {
    for c in 0..sheet.width() {
      if rows[r][c] < 0 { return false }
      if sheet.cells[r][c] is some(count) and rows[r][c] != count { return false }
    }
  }

  sums_fit_across(sheet, filling) and sums_fit_down(sheet, filling)
}

fn sums_fit_across(sheet: Sheet, filling: Filling) -> Bool {
  proved require has_shape(sheet, filling.as_guess())
  claim result == adds_up_across(sheet, filling.as_guess())

  for whole, parts in sheet.column_outline.parts {
    if not sheet.column_outline.is_sum(whole) { continue }
    for row in filling.rows {
      var sum = 0
      for c in parts { sum += row[c] }
      if sum != row[whole] { return false }
    }
  }

  true
}

fn sums_fit_down(sheet: Sheet, filling: Filling) -> Bool {
  proved require has_shape(sheet, filling.as_guess())
  claim result == adds_up_down(sheet, filling.as_guess())

  for whole, parts in sheet.row_outline.parts {
    if not sheet.row_outline.is_sum(whole) { continue }
    for c in 0..sheet.width() {
      var sum = 0
      for r in parts { sum += filling.rows[r][c] }
      if sum != filling.rows[whole][c] { return false }
    }
  }

  true
}

fn hides_a_zero(sheet: Sheet, filling: Filling) -> Bool {
  proved require has_shape(sheet, filling.as_guess())
  claim result == not hides_no_zero(sheet, filling.as_guess())

  for r in 0..sheet.height() {
    for c in 0..sheet.width() {
      if sheet.cells[r][c] is none and filling.rows[r][c] == 0 { return true }
    }
  }

  false
}
