// What it means to fill in a sheet. Every claim about the range of a blank rests on `completes`.
import ./sheet { Place, Sheet }

// A number for every cell of a sheet, totals included.
pub data Filling { rows: List<List<Int>> }

pub fn Filling.at(self, place: Place) -> Int { @rows[place.row][place.column] }

// What a reader might suppose the cells to be. A Filling's numbers have 64 bits and these have no
// limit, so a claim about every guess leaves out no table, however large its numbers are.
pub spec data Guess { rows: List<List<Int>> }

pub spec fn Filling.as_guess(self) -> Guess { Guess { rows: @rows } }

pub spec fn Guess.at(self, place: Place) -> Int { filled(self, place.row, place.column) }

// This gives 0 outside the table, since a lemma's closures have to work on any index.
pub spec fn filled(guess: Guess, r: Int, c: Int) -> Int {
  if 0 <= r < guess.rows.size and 0 <= c < guess.rows[r].size { guess.rows[r][c] } else { 0 }
}

pub spec fn has_shape(sheet: Sheet, guess: Guess) -> Bool {
  guess.rows.size == sheet.height() and every row in guess.rows { row.size == sheet.width() }
}

// The guess meets the totals, and has no 0 in a blank if that's ruled out.
pub spec fn completes(sheet: Sheet, guess: Guess) -> Bool {
  meets_totals(sheet, guess) and if sheet.rules_out_zero { hides_no_zero(sheet, guess) }
}

pub spec fn hides_no_zero(sheet: Sheet, guess: Guess) -> Bool {
  every r in 0..sheet.height() {
    every c in 0..sheet.width() {
      if sheet.cells[r][c] is none { filled(guess, r, c) != 0 }
    }
  }
}

// The guess has no negative number, keeps every published cell and total, and adds up both ways.
pub spec fn meets_totals(sheet: Sheet, guess: Guess) -> Bool {
  rows = guess.rows
  last_row = sheet.height() - 1
  last_column = sheet.width() - 1

  has_shape(sheet, guess)
    and (every r in 0..sheet.height() {
      every c in 0..sheet.width() {
        rows[r][c] >= 0 and if sheet.cells[r][c] is some(count) { rows[r][c] == count }
      }
    })
    and (every r in 0..sheet.height() {
      range_list(0, last_column).sum(c => rows[r][c]) == rows[r][last_column]
    })
    and (every c in 0..sheet.width() {
      range_list(0, last_row).sum(r => rows[r][c]) == rows[last_row][c]
    })
}

pub fn is_completion(sheet: Sheet, filling: Filling) -> Bool {
  claim result == completes(sheet, filling.as_guess())

  fits_totals(sheet, filling) and not (sheet.rules_out_zero and hides_a_zero(sheet, filling))
}

fn fits_totals(sheet: Sheet, filling: Filling) -> Bool {
  claim result == meets_totals(sheet, filling.as_guess())

  rows = filling.rows
  if rows.size != sheet.height() or rows.any(row => row.size != sheet.width()) { return false }

  for r in 0..sheet.height() {
    for c in 0..sheet.width() {
      if rows[r][c] < 0 { return false }
      if sheet.cells[r][c] is some(count) and rows[r][c] != count { return false }
    }
  }

  for r in 0..sheet.height() {
    var sum = 0
    for c in 0..sheet.width() - 1 { sum += rows[r][c] }
    if sum != rows[r][sheet.width() - 1] { return false }
  }

  for c in 0..sheet.width() {
    var sum = 0
    for r in 0..sheet.height() - 1 { sum += rows[r][c] }
    if sum != rows[sheet.height() - 1][c] { return false }
  }

  true
}

fn hides_a_zero(sheet: Sheet, filling: Filling) -> Bool {
  proved require has_shape(sheet, filling.as_guess())
  claim result == not hides_no_zero(sheet, filling.as_guess())

  for r in 0..sheet.height() {
    for c in 0..sheet.width() {
      if sheet.cells[r][c] is none and filling.rows[r][c] == 0 { return true }
    }
  }

  false
}
