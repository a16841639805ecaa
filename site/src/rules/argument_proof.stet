// Why an argument is sound: its remainder is the weighted sum of the blanks, in any completion.
part of argument

// A lemma's closures have to work on any index, so these two give 0 outside the table.
spec fn sign_at(signs: [Sign], i: Int) -> Int {
  if 0 <= i < signs.size { signs[i] } else { 0 }
}

spec fn known(sheet: Sheet, r: Int, c: Int) -> Int {
  if 0 <= r < sheet.cells.size and 0 <= c < sheet.cells[r].size {
    if sheet.cells[r][c] is some(count) { count } else { sheet.least_blank() }
  } else {
    0
  }
}

spec fn row_gap(sheet: Sheet, r: Int) -> Int {
  last = sheet.width() - 1
  known(sheet, r, last) - range_list(0, last).sum(c => known(sheet, r, c))
}

spec fn column_gap(sheet: Sheet, c: Int) -> Int {
  last = sheet.height() - 1
  known(sheet, last, c) - range_list(0, last).sum(r => known(sheet, r, c))
}

spec fn exact_remainder(sheet: Sheet, argument: Argument) -> Int {
  range_list(0, sheet.height()).sum(r => sign_at(argument.rows, r) * row_gap(sheet, r))
    + range_list(0, sheet.width()).sum(c => sign_at(argument.columns, c) * column_gap(sheet, c))
}

spec fn adds_other_blanks(sheet: Sheet, argument: Argument, place: Place) -> Bool {
  require argument.suits(sheet)

  every r in 0..sheet.height() {
    every c in 0..sheet.width() {
      if (r != place.row or c != place.column) and sheet.cells[r][c] is none {
        argument.weight(r, c) >= 0
      }
    }
  }
}

// What the guess puts in a blank beyond its least, and 0 for a published cell.
spec fn hidden(sheet: Sheet, guess: Guess, r: Int, c: Int) -> Int {
  filled(guess, r, c) - known(sheet, r, c)
}

// A line's cells count for it, and its total, which comes last, counts against it.
spec fn signed(value: Int, at: Int, size: Int) -> Int {
  if at == size - 1 { -value } else { value }
}

// In a line that adds up, the hidden parts make up the gap that the known ones leave.
proof fn line_balances(
  size: Int,
  sign: Int,
  whole: fn(Int) -> Int,
  shown: fn(Int) -> Int,
  term: fn(Int) -> Int,
) {
  require size >= 1 and range_list(0, size - 1).sum(whole) == whole(size - 1)
  require every i in 0..size { term(i) == sign * signed(whole(i) - shown(i), i, size) }
  claim range_list(0, size).sum(term)
    == sign * (shown(size - 1) - range_list(0, size - 1).sum(shown))

  parts_differ(size - 1, sign, whole, shown, term)
}

proof fn parts_differ(
  size: Int,
  sign: Int,
  whole: fn(Int) -> Int,
  shown: fn(Int) -> Int,
  term: fn(Int) -> Int,
) {
  require size >= 0 and every i in 0..size { term(i) == sign * (whole(i) - shown(i)) }
  claim range_list(0, size).sum(term)
    == sign * (range_list(0, size).sum(whole) - range_list(0, size).sum(shown))

  if size > 0 { parts_differ(size - 1, sign, whole, shown, term) }
}

spec fn row_term(sheet: Sheet, argument: Argument, guess: Guess, r: Int, c: Int) -> Int {
  sign_at(argument.rows, r) * signed(hidden(sheet, guess, r, c), c, sheet.width())
}

spec fn column_term(sheet: Sheet, argument: Argument, guess: Guess, r: Int, c: Int) -> Int {
  sign_at(argument.columns, c) * signed(hidden(sheet, guess, r, c), r, sheet.height())
}

// No other blank takes anything from the remainder, so this one's share is at most all of it.
proof fn remainder_covers(sheet: Sheet, argument: Argument, guess: Guess, place: Place) {
  require completes(sheet, guess) and argument.suits(sheet) and sheet.has(place)
  require adds_other_blanks(sheet, argument, place)
  claim argument.weight(place.row, place.column) * hidden(sheet, guess, place.row, place.column)
    <= exact_remainder(sheet, argument)

  rows = range_list(0, sheet.height())
  columns = range_list(0, sheet.width())
  prove every r in rows {
    columns.sum(c => row_term(sheet, argument, guess, r, c))
      == sign_at(argument.rows, r) * row_gap(sheet, r)
  } by {
    line_balances(
      sheet.width(),
      sign_at(argument.rows, r),
      c => filled(guess, r, c),
      c => known(sheet, r, c),
      c => row_term(sheet, argument, guess, r, c),
    )
  }

  prove every c in columns {
    rows.sum(r => column_term(sheet, argument, guess, r, c))
      == sign_at(argument.columns, c) * column_gap(sheet, c)
  } by {
    line_balances(
      sheet.height(),
      sign_at(argument.columns, c),
      r => filled(guess, r, c),
      r => known(sheet, r, c),
      r => column_term(sheet, argument, guess, r, c),
    )
  }

  grid_covers(
    sheet.height(),
    sheet.width(),
    place,
    (r, c) => row_term(sheet, argument, guess, r, c),
    (r, c) => column_term(sheet, argument, guess, r, c),
    r => sign_at(argument.rows, r) * row_gap(sheet, r),
    c => sign_at(argument.columns, c) * column_gap(sheet, c),
  )
}

// Each cell gives one term to its row and one to its column. If no other cell's two terms are
// negative together, then this cell's are at most the sum of all the rows and columns.
proof fn grid_covers(
  height: Size,
  width: Size,
  place: Place,
  across: fn(Int, Int) -> Int,
  down: fn(Int, Int) -> Int,
  row_sum: fn(Int) -> Int,
  column_sum: fn(Int) -> Int,
) {
  require place.row < height and place.column < width
  require every r in 0..height { row_sum(r) == range_list(0, width).sum(c => across(r, c)) }
  require every c in 0..width { column_sum(c) == range_list(0, height).sum(r => down(r, c)) }
  require every r in 0..height {
    every c in 0..width {
      (r == place.row and c == place.column) or across(r, c) + down(r, c) >= 0
    }
  }

  claim across(place.row, place.column) + down(place.row, place.column)
    <= range_list(0, height).sum(row_sum) + range_list(0, width).sum(column_sum)

  rows = range_list(0, height)
  columns = range_list(0, width)
  sum_by_rows_or_columns(rows, columns, down, r => along_row(width, down, r), column_sum)

  // With the columns' terms regrouped by row, each row covers its own cell in this column.
  prove every r in rows {
    across(r, place.column) + down(r, place.column) <= row_sum(r) + along_row(width, down, r)
  } by {
    line_covers(width, place.column, c => across(r, c), c => down(r, c))
  }

  line_covers(height, place.row, row_sum, r => along_row(width, down, r))
  prove across(place.row, place.column) + down(place.row, place.column)
      <= row_sum(place.row) + along_row(width, down, place.row) by {
    line_covers(width, place.column, c => across(place.row, c), c => down(place.row, c))
  }
}

spec fn along_row(width: Size, term: fn(Int, Int) -> Int, r: Int) -> Int {
  range_list(0, width).sum(c => term(r, c))
}

proof fn line_covers(size: Int, at: Size, f: fn(Int) -> Int, g: fn(Int) -> Int) {
  require size >= 0 and every i in 0..size { i == at or f(i) + g(i) >= 0 }
  claim range_list(0, size).sum(f) + range_list(0, size).sum(g)
    >= if at < size { f(at) + g(at) } else { 0 }

  if size > 0 { line_covers(size - 1, at, f, g) }
}
