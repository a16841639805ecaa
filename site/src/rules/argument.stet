// An argument adds up some of the sums in a sheet's lines, and takes others away. Each sum says
// what its blanks come to, so the argument says what some sum of blanks comes to, in every
// completion. That's how a limit is shown to hold without trying every table.
//
// If no blank is 0, each is sure to hold 1, and an argument is about what they hold beyond that.
import ./completion { Guess, adds_up_across, adds_up_down, completes, filled }
import ./outline { Outline, parts_among }
import ./sheet { Place, Sheet, Sum }

part argument_proof

// A sum is added, taken away or not used.
pub type Sign = Int where -1 <= it <= 1

// The signs go by each sum's `whole`, and then by its `at`. Any that are left off are 0.
pub data Argument { rows: List<List<Sign>>, columns: List<List<Sign>> }

pub fn Argument.of(sheet: Sheet, terms: [(Sum, Sign)]) -> Argument {
  var argument = Argument {
    rows: List.filled(sheet.width(), List<Sign>()),
    columns: List.filled(sheet.height(), List<Sign>()),
  }

  for (sum, sign) in terms { argument.set(sheet, sum, sign) }
  argument
}

pub fn Argument.set(edit self, sheet: Sheet, sum: Sum, sign: Sign) {
  edit signs = if sum.axis == :row { @rows[sum.whole] } else { @columns[sum.whole] }
  if signs.is_empty() { signs = List.filled(sheet.outline(sum.axis).size(), 0) }
  signs[sum.at] = sign
}

inline fn sign_in(signs: [List<Sign>], whole: Int, at: Int) -> Sign {
  if 0 <= whole < signs.size and 0 <= at < signs[whole].size { signs[whole][at] } else { 0 }
}

pub fn Argument.sign(self, sum: Sum) -> Sign {
  sign_in(if sum.axis == :row { @rows } else { @columns }, sum.whole, sum.at)
}

pub fn Argument.suits(self, sheet: Sheet) -> Bool {
  are_for_sums(@rows, sheet.column_outline) and are_for_sums(@columns, sheet.row_outline)
}

fn are_for_sums(signs: [List<Sign>], outline: Outline) -> Bool {
  if signs.size != outline.size() { return false }
  for whole, used in signs {
    if not used.is_empty() and not outline.is_sum(whole) { return false }
  }

  true
}

pub fn Argument.negated(self) -> Argument {
  Argument {
    rows: @rows.map(signs => signs.map(sign => Sign(-sign))),
    columns: @columns.map(signs => signs.map(sign => Sign(-sign))),
  }
}

// How many times the argument counts a cell.
pub fn Argument.weight(self, sheet: Sheet, row: Int, column: Int) -> Int {
  share(@rows, sheet.column_outline, row, column) + share(@columns, sheet.row_outline, column, row)
}

// A cell counts for the sum that it's a part of, and against any that it's the total of.
inline fn share(signs: [List<Sign>], outline: Outline, at: Int, crossing: Int) -> Int {
  is_part = 0 <= crossing < outline.wholes.size
  for_whole: Int = if is_part { sign_in(signs, outline.wholes[crossing], at) } else { 0 }
  for_whole - sign_in(signs, crossing, at)
}

// What a cell is sure to hold.
fn assured(sheet: Sheet, row: Int, column: Int) -> Int {
  if sheet.cells[row][column] is some(count) { count } else { sheet.least_blank() }
}

// A sum's total less what its cells are sure to hold, which is what its blanks have to make up.
pub fn left_in(sheet: Sheet, sum: Sum) -> Int {
  match sum.axis {
    :row => left_in_row(sheet, sum.at, sum.whole)
    :column => left_in_column(sheet, sum.at, sum.whole)
  }
}

fn left_in_row(sheet: Sheet, row: Int, whole: Int) -> Int {
  claim result == row_gap(sheet, row, whole)

  parts = sheet.column_outline.parts[whole].sum(column => assured(sheet, row, column))
  assured(sheet, row, whole) - parts
}

fn left_in_column(sheet: Sheet, column: Int, whole: Int) -> Int {
  claim result == column_gap(sheet, column, whole)

  parts = sheet.row_outline.parts[whole].sum(row => assured(sheet, row, column))
  assured(sheet, whole, column) - parts
}

// What the blanks come to when each is counted as often as its weight says.
pub fn Argument.remainder(self, sheet: Sheet) -> Int {
  require @suits(sheet)
  claim result == exact_remainder(sheet, self)

  var across = 0, down = 0
  for whole in 0..sheet.width() { across += left_across(sheet, @rows, whole) }
  for whole in 0..sheet.height() { down += left_down(sheet, @columns, whole) }
  proof gaps_regroup(sheet, self)
  across + down
}

fn left_across(sheet: Sheet, signs: [List<Sign>], whole: Int) -> Int {
  claim result == row_gaps_to(sheet, signs, whole)

  if signs[whole].is_empty() { return 0 }
  var left = 0
  for row in 0..sheet.height() {
    sign = sign_in(signs, whole, row)
    if sign != 0 { left += sign * left_in_row(sheet, row, whole) }
  }

  left
}

fn left_down(sheet: Sheet, signs: [List<Sign>], whole: Int) -> Int {
  claim result == column_gaps_to(sheet, signs, whole)

  if signs[whole].is_empty() { return 0 }
  var left = 0
  for column in 0..sheet.width() {
    sign = sign_in(signs, whole, column)
    if sign != 0 { left += sign * left_in_column(sheet, column, whole) }
  }

  left
}

fn Argument.subtracts_no_blank_but(self, sheet: Sheet, place: Place) -> Bool {
  require @suits(sheet)
  claim if result { adds_other_blanks(sheet, self, place) }

  for row in 0..sheet.height() {
    for column in 0..sheet.width() {
      is_other = row != place.row or column != place.column
      if is_other and sheet.cells[row][column] is none and @weight(sheet, row, column) < 0 {
        return false
      }
    }
  }

  true
}

// Whether the argument shows that `weight` times the blank at `place` is at most `limit`. A weight
// of 1 gives the blank a ceiling, and a weight of -1 gives it a floor.
pub fn Argument.limits(self, sheet: Sheet, place: Place, weight: Sign, limit: Int) -> Bool {
  require sheet.is_blank(place)
  claim if result {
    every guess: Guess {
      if completes(sheet, guess) { weight * guess.at(place) <= limit }
    }
  }

  if not @suits(sheet) or not @subtracts_no_blank_but(sheet, place) { return false }
  if @weight(sheet, place.row, place.column) != weight { return false }
  prove every guess: Guess {
    if completes(sheet, guess) {
      weight * (guess.at(place) - sheet.least_blank()) <= exact_remainder(sheet, self)
    }
  } by {
    remainder_covers(sheet, self, guess, place)
  }

  @remainder(sheet) + weight * sheet.least_blank() == limit
}

// Whether the argument has some blanks adding up to less than they're sure to hold.
pub fn Argument.refutes(self, sheet: Sheet) -> Bool {
  claim if result {
    every guess: Guess { not completes(sheet, guess) }
  }

  corner = Place { row: 0, column: 0 }
  if not @suits(sheet) or not @subtracts_no_blank_but(sheet, corner) { return false }
  if sheet.is_blank(corner) and @weight(sheet, 0, 0) < 0 { return false }
  prove every guess: Guess {
    if completes(sheet, guess) { exact_remainder(sheet, self) >= 0 }
  } by {
    remainder_covers(sheet, self, guess, corner)
  }

  @remainder(sheet) < 0
}
