// An argument adds up some of a sheet's rows and columns, and takes others away. Each line says
// what its blanks come to, so the argument says what some sum of blanks comes to, in every
// completion. That's how a limit is shown to hold without trying every table.
//
// If no blank is 0, each is sure to hold 1, and an argument is about what they hold beyond that.
import ./completion { Guess, completes, filled }
import ./sheet { Line, Place, Sheet }

part argument_proof

// A line is added, taken away or not used.
pub type Sign = Int where -1 <= it <= 1

pub data Argument { rows: List<Sign>, columns: List<Sign> }

pub fn Argument.suits(self, sheet: Sheet) -> Bool {
  @rows.size == sheet.height() and @columns.size == sheet.width()
}

pub fn Argument.negated(self) -> Argument {
  Argument { rows: @rows.map(sign => Sign(-sign)), columns: @columns.map(sign => Sign(-sign)) }
}

// How many times the argument counts a cell. A total counts against the line that it adds up.
pub fn Argument.weight(self, row: Int, column: Int) -> Int {
  across = if column == @columns.size - 1 { -@rows[row] } else { @rows[row] }
  down = if row == @rows.size - 1 { -@columns[column] } else { @columns[column] }
  across + down
}

// What a cell is sure to hold.
fn assured(sheet: Sheet, row: Int, column: Int) -> Int {
  if sheet.cells[row][column] is some(count) { count } else { sheet.least_blank() }
}

// A line's total less what its cells are sure to hold, which is what its blanks have to make up.
pub fn left_in(sheet: Sheet, line: Line) -> Int {
  match line {
    :row(row) => left_in_row(sheet, row)
    :column(column) => left_in_column(sheet, column)
  }
}

fn left_in_row(sheet: Sheet, row: Int) -> Int {
  claim result == row_gap(sheet, row)

  var parts = 0
  for column in 0..sheet.width() - 1 { parts += assured(sheet, row, column) }
  assured(sheet, row, sheet.width() - 1) - parts
}

fn left_in_column(sheet: Sheet, column: Int) -> Int {
  claim result == column_gap(sheet, column)

  var parts = 0
  for row in 0..sheet.height() - 1 { parts += assured(sheet, row, column) }
  assured(sheet, sheet.height() - 1, column) - parts
}

// What the blanks come to when each is counted as often as its weight says.
pub fn Argument.remainder(self, sheet: Sheet) -> Int {
  require @suits(sheet)
  claim result == exact_remainder(sheet, self)

  var across = 0, down = 0
  for row in 0..sheet.height() { across += @rows[row] * left_in_row(sheet, row) }
  for column in 0..sheet.width() { down += @columns[column] * left_in_column(sheet, column) }
  across + down
}

fn Argument.subtracts_no_blank_but(self, sheet: Sheet, place: Place) -> Bool {
  require @suits(sheet)
  claim if result { adds_other_blanks(sheet, self, place) }

  for row in 0..sheet.height() {
    for column in 0..sheet.width() {
      is_other = row != place.row or column != place.column
      if is_other and sheet.cells[row][column] is none and @weight(row, column) < 0 { return false }
    }
  }

  true
}

// Whether the argument shows that `weight` times the blank at `place` is at most `limit`. A weight
// of 1 gives the blank a ceiling, and a weight of -1 gives it a floor.
pub fn Argument.limits(self, sheet: Sheet, place: Place, weight: Sign, limit: Int) -> Bool {
  require sheet.is_blank(place)
  claim if result {
    every guess: Guess {
      if completes(sheet, guess) { weight * guess.at(place) <= limit }
    }
  }

  if not @suits(sheet) or not @subtracts_no_blank_but(sheet, place) { return false }
  if @weight(place.row, place.column) != weight { return false }
  prove every guess: Guess {
    if completes(sheet, guess) {
      weight * (guess.at(place) - sheet.least_blank()) <= exact_remainder(sheet, self)
    }
  } by {
    remainder_covers(sheet, self, guess, place)
  }

  @remainder(sheet) + weight * sheet.least_blank() == limit
}

// Whether the argument has some blanks adding up to less than they're sure to hold.
pub fn Argument.refutes(self, sheet: Sheet) -> Bool {
  claim if result {
    every guess: Guess { not completes(sheet, guess) }
  }

  corner = Place { row: 0, column: 0 }
  if not @suits(sheet) or not @subtracts_no_blank_but(sheet, corner) { return false }
  if sheet.is_blank(corner) and @weight(0, 0) < 0 { return false }
  prove every guess: Guess {
    if completes(sheet, guess) { exact_remainder(sheet, self) >= 0 }
  } by {
    remainder_covers(sheet, self, guess, corner)
  }

  @remainder(sheet) < 0
}
