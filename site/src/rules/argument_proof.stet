// Why an argument is sound: its remainder is the weighted sum of the blanks, in any completion.
part of argument

// A lemma's closures have to work on any index, so this gives 0 outside the table.
spec fn known(sheet: Sheet, r: Int, c: Int) -> Int {
  if 0 <= r < sheet.cells.size and 0 <= c < sheet.cells[r].size {
    if sheet.cells[r][c] is some(count) { count } else { sheet.least_blank() }
  } else {
    0
  }
}

// How far a total is above its parts.
spec fn gap(outline: Outline, whole: Int, value: fn(Int) -> Int) -> Int {
  if 0 <= whole < outline.parts.size {
    value(whole) - outline.parts[whole].sum(at => value(at))
  } else {
    0
  }
}

spec fn row_gap(sheet: Sheet, r: Int, whole: Int) -> Int {
  gap(sheet.column_outline, whole, c => known(sheet, r, c))
}

spec fn column_gap(sheet: Sheet, c: Int, whole: Int) -> Int {
  gap(sheet.row_outline, whole, r => known(sheet, r, c))
}

spec fn gaps_across(sheet: Sheet, signs: [List<Sign>], r: Int) -> Int {
  range_list(0, sheet.width()).sum(whole => sign_in(signs, whole, r) * row_gap(sheet, r, whole))
}

spec fn gaps_down(sheet: Sheet, signs: [List<Sign>], c: Int) -> Int {
  range_list(0, sheet.height()).sum(whole => sign_in(signs, whole, c) * column_gap(sheet, c, whole))
}

spec fn exact_remainder(sheet: Sheet, argument: Argument) -> Int {
  range_list(0, sheet.height()).sum(r => gaps_across(sheet, argument.rows, r))
    + range_list(0, sheet.width()).sum(c => gaps_down(sheet, argument.columns, c))
}

spec fn row_gaps_to(sheet: Sheet, signs: [List<Sign>], whole: Int) -> Int {
  range_list(0, sheet.height()).sum(r => sign_in(signs, whole, r) * row_gap(sheet, r, whole))
}

spec fn column_gaps_to(sheet: Sheet, signs: [List<Sign>], whole: Int) -> Int {
  range_list(0, sheet.width()).sum(c => sign_in(signs, whole, c) * column_gap(sheet, c, whole))
}

// The code adds the gaps up by their wholes, since it can skip most of those.
proof fn gaps_regroup(sheet: Sheet, argument: Argument) {
  claim exact_remainder(sheet, argument)
    == range_list(0, sheet.width()).sum(whole => row_gaps_to(sheet, argument.rows, whole))
      + range_list(0, sheet.height()).sum(whole => column_gaps_to(sheet, argument.columns, whole))

  sum_by_rows_or_columns(
    range_list(0, sheet.height()),
    range_list(0, sheet.width()),
    (r, whole) => sign_in(argument.rows, whole, r) * row_gap(sheet, r, whole),
    r => gaps_across(sheet, argument.rows, r),
    whole => row_gaps_to(sheet, argument.rows, whole),
  )
  sum_by_rows_or_columns(
    range_list(0, sheet.width()),
    range_list(0, sheet.height()),
    (c, whole) => sign_in(argument.columns, whole, c) * column_gap(sheet, c, whole),
    c => gaps_down(sheet, argument.columns, c),
    whole => column_gaps_to(sheet, argument.columns, whole),
  )
}

spec fn adds_other_blanks(sheet: Sheet, argument: Argument, place: Place) -> Bool {
  require argument.suits(sheet)

  every r in 0..sheet.height() {
    every c in 0..sheet.width() {
      if (r != place.row or c != place.column) and sheet.cells[r][c] is none {
        argument.weight(sheet, r, c) >= 0
      }
    }
  }
}

// What the guess puts in a blank beyond its least, and 0 for a published cell.
spec fn hidden(sheet: Sheet, guess: Guess, r: Int, c: Int) -> Int {
  filled(guess, r, c) - known(sheet, r, c)
}

// In a line that adds up, the hidden parts make up the gaps that the known ones leave.
proof fn line_balances(
  outline: Outline,
  signs: [List<Sign>],
  at: Int,
  all: fn(Int) -> Int,
  shown: fn(Int) -> Int,
  term: fn(Int) -> Int,
  signed_gap: fn(Int) -> Int,
) {
  require every i in 0..outline.size() { sign_in(signs, i, at) == 0 or gap(outline, i, all) == 0 }
  require every i in 0..outline.size() {
    term(i) == share(signs, outline, at, i) * (all(i) - shown(i))
  }

  require every i in 0..outline.size() {
    signed_gap(i) == sign_in(signs, i, at) * gap(outline, i, shown)
  }

  claim range_list(0, outline.size()).sum(term) == range_list(0, outline.size()).sum(signed_gap)

  lines = range_list(0, outline.size())
  prove every whole in lines {
    lines.sum(part => as_part(outline, signs, at, whole, part, all(part) - shown(part)))
      == signed_gap(whole) + sign_in(signs, whole, at) * (all(whole) - shown(whole))
  } by {
    parts_counted(
      outline,
      signs,
      at,
      whole,
      all,
      shown,
      part => as_part(outline, signs, at, whole, part, all(part) - shown(part)),
    )
  }

  prove every part in lines {
    lines.sum(whole => as_part(outline, signs, at, whole, part, all(part) - shown(part)))
      == term(part) + sign_in(signs, part, at) * (all(part) - shown(part))
  } by {
    counted_once(outline, signs, at, part, all(part) - shown(part), outline.size())
  }

  sum_by_rows_or_columns(
    lines,
    lines,
    (whole, part) => as_part(outline, signs, at, whole, part, all(part) - shown(part)),
    whole => signed_gap(whole) + sign_in(signs, whole, at) * (all(whole) - shown(whole)),
    part => term(part) + sign_in(signs, part, at) * (all(part) - shown(part)),
  )
  same_difference(
    outline.size(),
    signed_gap,
    term,
    whole => signed_gap(whole) + sign_in(signs, whole, at) * (all(whole) - shown(whole)),
    part => term(part) + sign_in(signs, part, at) * (all(part) - shown(part)),
  )
}

// What a cell with this value gives to one sum, which is nothing unless it's a part of that.
spec fn as_part(
  outline: Outline,
  signs: [List<Sign>],
  at: Int,
  whole: Int,
  part: Int,
  value: Int,
) -> Int {
  is_part = 0 <= part < outline.wholes.size and outline.wholes[part] == whole
  if is_part { sign_in(signs, whole, at) * value } else { 0 }
}

proof fn parts_counted(
  outline: Outline,
  signs: [List<Sign>],
  at: Int,
  whole: Int,
  all: fn(Int) -> Int,
  shown: fn(Int) -> Int,
  given: fn(Int) -> Int,
) {
  require 0 <= whole < outline.size()
  require every part in 0..outline.size() {
    given(part) == as_part(outline, signs, at, whole, part, all(part) - shown(part))
  }

  claim range_list(0, outline.size()).sum(given)
    == sign_in(signs, whole, at)
      * (outline.parts[whole].sum(i => all(i)) - outline.parts[whole].sum(i => shown(i)))

  first_parts_counted(outline, signs, at, whole, all, shown, given, outline.wholes.size)
}

proof fn first_parts_counted(
  outline: Outline,
  signs: [List<Sign>],
  at: Int,
  whole: Int,
  all: fn(Int) -> Int,
  shown: fn(Int) -> Int,
  given: fn(Int) -> Int,
  size: Int,
) {
  require 0 <= size <= outline.wholes.size
  require every part in 0..size {
    given(part) == as_part(outline, signs, at, whole, part, all(part) - shown(part))
  }

  spec parts = parts_among(outline.wholes, whole, size)
  claim range_list(0, size).sum(given)
    == sign_in(signs, whole, at) * (parts.sum(i => all(i)) - parts.sum(i => shown(i)))

  if size > 0 {
    first_parts_counted(outline, signs, at, whole, all, shown, given, size - 1)
  }
}

proof fn counted_once(
  outline: Outline,
  signs: [List<Sign>],
  at: Int,
  part: Int,
  value: Int,
  size: Int,
) {
  require size >= 0
  claim range_list(0, size).sum(whole => as_part(outline, signs, at, whole, part, value))
    == if 0 <= part < outline.wholes.size and outline.wholes[part] < size {
      sign_in(signs, outline.wholes[part], at) * value
    } else {
      0
    }

  if size > 0 { counted_once(outline, signs, at, part, value, size - 1) }
}

proof fn same_difference(
  size: Int,
  f: fn(Int) -> Int,
  g: fn(Int) -> Int,
  more_f: fn(Int) -> Int,
  more_g: fn(Int) -> Int,
) {
  require size >= 0 and every i in 0..size { more_f(i) - f(i) == more_g(i) - g(i) }
  claim range_list(0, size).sum(more_f) - range_list(0, size).sum(f)
    == range_list(0, size).sum(more_g) - range_list(0, size).sum(g)

  if size > 0 { same_difference(size - 1, f, g, more_f, more_g) }
}

spec fn row_term(sheet: Sheet, argument: Argument, guess: Guess, r: Int, c: Int) -> Int {
  share(argument.rows, sheet.column_outline, r, c) * hidden(sheet, guess, r, c)
}

spec fn column_term(sheet: Sheet, argument: Argument, guess: Guess, r: Int, c: Int) -> Int {
  share(argument.columns, sheet.row_outline, c, r) * hidden(sheet, guess, r, c)
}

proof fn row_balances(sheet: Sheet, argument: Argument, guess: Guess, r: Int) {
  require adds_up_across(sheet, guess) and argument.suits(sheet) and 0 <= r < sheet.height()
  claim range_list(0, sheet.width()).sum(c => row_term(sheet, argument, guess, r, c))
    == gaps_across(sheet, argument.rows, r)

  line_balances(
    sheet.column_outline,
    argument.rows,
    r,
    c => filled(guess, r, c),
    c => known(sheet, r, c),
    c => row_term(sheet, argument, guess, r, c),
    whole => sign_in(argument.rows, whole, r) * row_gap(sheet, r, whole),
  )
}

proof fn column_balances(sheet: Sheet, argument: Argument, guess: Guess, c: Int) {
  require adds_up_down(sheet, guess) and argument.suits(sheet) and 0 <= c < sheet.width()
  claim range_list(0, sheet.height()).sum(r => column_term(sheet, argument, guess, r, c))
    == gaps_down(sheet, argument.columns, c)

  line_balances(
    sheet.row_outline,
    argument.columns,
    c,
    r => filled(guess, r, c),
    r => known(sheet, r, c),
    r => column_term(sheet, argument, guess, r, c),
    whole => sign_in(argument.columns, whole, c) * column_gap(sheet, c, whole),
  )
}

// No other blank takes anything from the remainder, so this one's share is at most all of it.
proof fn remainder_covers(sheet: Sheet, argument: Argument, guess: Guess, place: Place) {
  require completes(sheet, guess) and argument.suits(sheet) and sheet.has(place)
  require adds_other_blanks(sheet, argument, place)
  claim argument.weight(sheet, place.row, place.column)
      * hidden(sheet, guess, place.row, place.column)
    <= exact_remainder(sheet, argument)

  rows = range_list(0, sheet.height())
  columns = range_list(0, sheet.width())
  prove every r in rows {
    columns.sum(c => row_term(sheet, argument, guess, r, c)) == gaps_across(sheet, argument.rows, r)
  } by {
    row_balances(sheet, argument, guess, r)
  }

  prove every c in columns {
    rows.sum(r => column_term(sheet, argument, guess, r, c))
      == gaps_down(sheet, argument.columns, c)
  } by {
    column_balances(sheet, argument, guess, c)
  }

  grid_covers(
    sheet.height(),
    sheet.width(),
    place,
    (r, c) => row_term(sheet, argument, guess, r, c),
    (r, c) => column_term(sheet, argument, guess, r, c),
    r => gaps_across(sheet, argument.rows, r),
    c => gaps_down(sheet, argument.columns, c),
  )
}

// Each cell gives one term to its row and one to its column. If no other cell's two terms are
// negative together, then this cell's are at most the sum of all the rows and columns.
proof fn grid_covers(
  height: Size,
  width: Size,
  place: Place,
  across: fn(Int, Int) -> Int,
  down: fn(Int, Int) -> Int,
  row_sum: fn(Int) -> Int,
  column_sum: fn(Int) -> Int,
) {
  require place.row < height and place.column < width
  require every r in 0..height { row_sum(r) == range_list(0, width).sum(c => across(r, c)) }
  require every c in 0..width { column_sum(c) == range_list(0, height).sum(r => down(r, c)) }
  require every r in 0..height {
    every c in 0..width {
      (r == place.row and c == place.column) or across(r, c) + down(r, c) >= 0
    }
  }

  claim across(place.row, place.column) + down(place.row, place.column)
    <= range_list(0, height).sum(row_sum) + range_list(0, width).sum(column_sum)

  rows = range_list(0, height)
  columns = range_list(0, width)
  sum_by_rows_or_columns(rows, columns, down, r => along_row(width, down, r), column_sum)

  // With the columns' terms regrouped by row, each row covers its own cell in this column.
  prove every r in rows {
    across(r, place.column) + down(r, place.column) <= row_sum(r) + along_row(width, down, r)
  } by {
    line_covers(width, place.column, c => across(r, c), c => down(r, c))
  }

  line_covers(height, place.row, row_sum, r => along_row(width, down, r))
  prove across(place.row, place.column) + down(place.row, place.column)
      <= row_sum(place.row) + along_row(width, down, place.row) by {
    line_covers(width, place.column, c => across(place.row, c), c => down(place.row, c))
  }
}

spec fn along_row(width: Size, term: fn(Int, Int) -> Int, r: Int) -> Int {
  range_list(0, width).sum(c => term(r, c))
}

proof fn line_covers(size: Int, at: Size, f: fn(Int) -> Int, g: fn(Int) -> Int) {
  require size >= 0 and every i in 0..size { i == at or f(i) + g(i) >= 0 }
  claim range_list(0, size).sum(f) + range_list(0, size).sum(g)
    >= if at < size { f(at) + g(at) } else { 0 }

  if size > 0 { line_covers(size - 1, at, f, g) }
}
