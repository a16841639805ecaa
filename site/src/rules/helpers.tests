import random
import ./argument { Argument, Sign }
import ./audit { Audit, analyze }
import ./outline { Outline }
import ./sheet { Count, Place, Sheet }

// This stands for a blank in `sheet_of`.
pub const x = -1

// Builds a sheet whose rows are named R0, R1 and so on, and whose columns are C0, C1 and so on.
pub fn sheet_of(rows: List<List<Int>>) -> Sheet {
  Sheet.from(
    List.filled_by(rows.size, r => "R{r}"),
    List.filled_by(rows[0].size, c => "C{c}"),
    rows.map(row => row.map(number => Count.of(number))),
  ) else panic("a test's rows make a table")
}

// `wholes` has the row that each is a part of, for all but the last.
pub fn nested(wholes: List<Size>, rows: List<List<Int>>) -> Sheet {
  sheet_of(rows).outlined(Outline.of(wholes), Outline.flat(rows[0].size))
    else panic("the columns have no subtotals")
}

pub fn turned<T: Copy + Owned>(rows: [List<T>]) -> List<List<T>> {
  List.filled_by(rows[0].size, c => rows.map(row => row[c]))
}

// The same table, with its rows as columns.
pub fn on_its_side(sheet: Sheet) -> Sheet {
  plain = Sheet.from(sheet.column_names, sheet.row_names, turned(sheet.cells))
  plain?.outlined(sheet.column_outline, sheet.row_outline)?.ruling_out_zero(sheet.rules_out_zero)
    else panic("it's still a table")
}

// An argument about whole rows and columns, for a sheet with no subtotals.
pub fn by_lines(rows: List<Sign>, columns: List<Sign>) -> Argument {
  Argument {
    rows: List.filled(columns.size - 1, List<Sign>()) + [rows],
    columns: List.filled(rows.size - 1, List<Sign>()) + [columns],
  }
}

pub fn audit_of(sheet: Sheet) -> Audit {
  :audited(audit) = analyze(sheet) else panic("the table adds up")
  audit
}

pub fn at(row: Size, column: Size) -> Place { Place { row, column } }

// A table of up to 4 by 4 small counts, with blanks among its cells and at times its totals. If
// `may_be_wrong`, one number may have been changed. If it `rules_out_zero`, no 0 is blanked, and
// the switch is on.
pub fn small_sheet(seed: u32, may_be_wrong: Bool, rules_out_zero: Bool = false) -> Sheet {
  var rng = random.new(seed)
  (height, width) = (1 + rng.below(4), 1 + rng.below(4))
  var rows = List.filled(height + 1, List.filled(width + 1, 0))
  for r in 0..height {
    for c in 0..width {
      count = rng.below(if height * width <= 4 { 12 } else { 3 })
      for row in [r, height] {
        for column in [c, width] { rows[row][column] += count }
      }
    }
  }

  if may_be_wrong { mistype(edit rows, edit rng) }

  // Blank totals leave many more tables to try, so only the smaller sheets have them.
  hides_totals = height * width <= 6 and rng.below(2) == 0
  blank_some(edit rows, hides_totals, rules_out_zero, edit rng)
  sheet_of(rows).ruling_out_zero(rules_out_zero)
}

// Such a table with subtotals among its rows or its columns, in any order and at times nested.
pub fn small_nested_sheet(seed: u32, may_be_wrong: Bool, rules_out_zero: Bool = false) -> Sheet {
  var rng = random.new(seed)
  (leaves, subtotals, width) = (1 + rng.below(3), 1 + rng.below(3), 1 + rng.below(2))
  height = leaves + subtotals

  // In this order, a line can only be a part of a later one. Those that get no parts hold counts.
  var order = List.filled_by(height, at => Size(at)), wholes = List.filled(height, Size(height))
  rng.shuffle(edit order)
  for rank, row in order {
    first = max(rank + 1, leaves)
    pick = first + rng.below(height + 1 - first)
    if pick < height { wholes[row] = order[pick] }
  }

  var rows = List.filled(height + 1, List.filled(width + 1, 0))
  for row in order {
    if not wholes.has(row) {
      for c in 0..width {
        rows[row][c] = rng.below(if height * width <= 6 { 7 } else { 3 })
      }

      rows[row][width] = rows[row].sum()
    }

    for c in 0..=width { rows[wholes[row]][c] += rows[row][c] }
  }

  if may_be_wrong { mistype(edit rows, edit rng) }
  hides_totals = rng.below(2) == 0
  blank_some(edit rows, hides_totals, rules_out_zero, edit rng)
  sheet = nested(wholes, rows).ruling_out_zero(rules_out_zero)
  if rng.below(2) == 0 { sheet } else { on_its_side(sheet) }
}

fn mistype(edit rows: List<List<Int>>, edit rng: random.Rng) {
  (height, width) = (rows.size, rows[0].size)
  rows[rng.below(height)][rng.below(width)] += rng.below(4)
}

fn blank_some(
  edit rows: List<List<Int>>,
  hides_totals: Bool,
  keeps_zeros: Bool,
  edit rng: random.Rng,
) {
  (last_row, last_column) = (rows.size - 1, rows[0].size - 1)
  for r in 0..=last_row {
    for c in 0..=last_column {
      if (r == last_row or c == last_column) and not hides_totals { continue }
      if rows[r][c] == 0 and keeps_zeros { continue }
      if rng.below(10) < 6 { rows[r][c] = x }
    }
  }
}

// Small tables that add up, with subtotals and without, and with the switch off and on.
pub fn sound_sheets(seed: u32) -> List<Sheet> {
  [
    small_sheet(seed, false),
    small_sheet(seed, false, rules_out_zero: true),
    small_nested_sheet(seed, false),
    small_nested_sheet(seed, false, rules_out_zero: true),
  ]
}
