// Reads a table that was pasted from a spreadsheet or saved as CSV.
import csv
import unicode
import ./labels { or_stand_in }
import ./marks { codes_above, codes_in, dots_in, has_dots }
import ./outline { Outline }
import ./sheet { Axis, Count, Sheet }
import ./spelling {
  is_blank_mark, is_entry, looks_like_total, names_the_whole, read_count, says_subtotal, says_total,
}

part layout
part nesting
part totals

// That's room for every six-digit industry in every province and territory.
pub const max_cells = 20_000

// `notes` tells the analyst about each guess that was made.
pub type Reading { pub readonly sheet: Sheet, pub readonly notes: List<Text> }
  // No line is taken as the totals unless its name stands for the whole.
  claim names_the_whole(@sheet.row_names[@sheet.height() - 1])
  claim names_the_whole(@sheet.column_names[@sheet.width() - 1])
  // The names alone say what adds up to what.
  claim is_outlined_by(@sheet.row_outline, @sheet.row_names)
  claim is_outlined_by(@sheet.column_outline, @sheet.column_names)

pub type Unreadable =
  | no_table
  | too_large
  | bad_quotes(line: Int)
  | uneven(row: Text, cells: Int, expected: Int)
  | unnamed(Axis)
  | no_totals(Axis)
  | subtotal(axis: Axis, name: Text)
  | unclear_total(axis: Axis, name: Text)
  | two_totals(axis: Axis, first: Text, second: Text)
  | stray_part(axis: Axis, name: Text)
  | part_of_totals(axis: Axis, name: Text, totals: Text)
  | totals_as_part(axis: Axis, name: Text)
  | same_code(axis: Axis, first: Text, second: Text, code: Text)
  | subtotals_both_ways
  | bad_entry(row: Text, column: Text, text: Text)

pub const how_to_mark_parts = "put them after it with a dot before each name, as in “.Nova Scotia”, or else end the names in codes, so that “Food [311]” is a part of “Manufacturing [31-33]”"

const subtotal_advice =
  "To mark a subtotal's parts, {how_to_mark_parts}. Call the overall total “Total”."

pub fn Unreadable.message(self) -> Text {
  match self {
    :no_table => "That isn't a table yet. It needs a row and a column besides its totals, with tabs, commas or semicolons between the cells."
    :too_large => "This page takes tables of up to {max_cells.with_commas()} cells."
    :bad_quotes(line) => "Line {line} has a stray quotation mark or line break."
    :uneven(row, cells, expected) => "The row that begins “{row}” has {cells.with_noun("cell", "cells")}, but the first row has {expected}."
    :unnamed(axis) => "Give each {axis.name} a name, and call the one with the totals “Total”."
    :no_totals(axis) => "No {axis.name} is named as the totals. Call the overall one “Total”."
    :subtotal(axis, name) =>
      "The {axis.name} “{name}” looks like a subtotal, but has no parts. {subtotal_advice}"
    :unclear_total(axis, name) =>
      "The {axis.name} “{name}” may be the total of just a part. {subtotal_advice}"
    :two_totals(axis, first, second) => "The {axis.name}s “{first}” and “{second}” both look like totals. {subtotal_advice} If one of them isn't a total at all, rename it."
    :stray_part(axis, name) => "The {axis.name} “{name}” begins with dots, so it's a part of the nearest {axis.name} before it with fewer. There has to be one, with just one dot fewer."
    :part_of_totals(axis, name, totals) => "The {axis.name} “{name}” is marked as a part of “{totals}”, which is a name for the totals. They add up the {axis.name}s that have no dots. If “{totals}” is a subtotal, rename it."
    :totals_as_part(axis, name) => "The {axis.name} “{name}” has a name for the totals, which can't be a part of anything. Take off its dots, or rename it."
    :same_code(axis, first, second, code) =>
      "The {axis.name}s “{first}” and “{second}” both have the code {code}. Give each its own."
    :subtotals_both_ways => "This table has subtotals in both its rows and its columns, and this page can follow them only one way. A check without some of them can give a wrong “Yes”, since a reader has them all."
    :bad_entry(row, column, "") =>
      "The cell for {row}, {column} is empty. Write 0 for none, or x for a blank."
    :bad_entry(row, column, text) => "The cell for {row}, {column} says “{text}”. It has to be x, or a whole number from 0 to 999,999,999,999."
  }
}

const separators: List<csv.Separator> = ['\t', ',', ';']

pub fn read_table(text: Str) -> Reading fails Unreadable {
  // A spreadsheet's tabs win, however many commas its names and numbers have.
  has_tabs = text.lines().count(line => line.has('\t')) > 1
  likeliest: csv.Separator = if has_tabs { '\t' } else { csv.guess_separator(text) }
  read_with(text, likeliest) catch problem {
    // Marks in the names can mislead that guess. The wrong one leaves no grid of counts.
    for separator in separators {
      if separator == likeliest { continue }
      return read_with(text, separator) catch _ { continue }
    }

    fail problem
  }
}

fn read_with(text: Str, separator: csv.Separator) -> Reading fails Unreadable {
  var notes = List<Text>()
  var grid = without_captions(split_cells(text, separator), edit notes)
  if grid.size < 2 { fail Unreadable.no_table }
  square_up(edit grid, edit notes)
  if grid.all(row => row.all(cell => is_entry(cell))) { add_names(edit grid, edit notes) }
  if grid.size < 3 or grid[0].size < 3 { fail Unreadable.no_table }
  if (grid.size - 1) * (grid[0].size - 1) > max_cells { fail Unreadable.too_large }

  read_grid(grid, notes)
}

// Splits the text into trimmed cells, leaving out empty rows.
fn split_cells(text: Str, separator: csv.Separator) -> List<List<Text>> {
  leniency = csv.Leniency { quotes: :allow_stray, trim_around_quotes: true }
  rows = csv.rows(csv.repair(text, separator, leniency), separator) catch error {
    fail Unreadable.bad_quotes(error.line)
  }

  rows.map(row => row.map(cell => as_written(cell, separator))).filter(row => used_size(row) > 0)
}

// Copy writes tabs, and puts a ' before whatever a spreadsheet would run as a formula.
fn as_written(cell: Str, separator: csv.Separator) -> Text {
  unmarked = if separator == '\t' { csv.unescape_formula(cell) } else { Text(cell) }
  unicode.trim(unmarked)
}

// How many cells a row has, up to the last one that isn't empty.
fn used_size(row: [Text]) -> Size {
  last = row.find_last_where(cell => not cell.is_empty()) else return 0
  last + 1
}

// A title above the table, or a footnote below it, has just one cell.
fn without_captions(rows: [List<Text>], edit notes: List<Text>) -> List<List<Text>> {
  first = rows.find_where(row => used_size(row) > 1) else return []
  last = rows.find_last_where(row => used_size(row) > 1) else return []
  left_out = rows.size - (last + 1 - first)
  if left_out > 0 {
    notes.push("Left out {left_out.with_noun("line", "lines")} of text above or below the table.")
  }

  rows[first..last + 1]
}

// Makes every row as long as the first. A spreadsheet may add empty cells at the end of a row, and
// the empty corner is easily lost from the start of a paste.
fn square_up(edit grid: List<List<Text>>, edit notes: List<Text>) {
  has_names = not grid[0].all(cell => is_entry(cell))

  // If the first row has as many cells as the next, it's the last column that lacks a name.
  is_one_short =
    grid[0].size < grid[1].size and grid[1..].all(row => used_size(row) == used_size(grid[0]) + 1)
  if has_names and is_one_short and not grid[0][0].is_empty() {
    notes.push(
      "The first row is a cell short, so “{grid[0][0]}” is taken to head the first column of counts."
    )
    grid[0].insert(0, "")
  }

  width = used_size(grid[0])
  for edit row in grid {
    if row.size < width or used_size(row) > width {
      fail Unreadable.uneven(row[0], used_size(row), width)
    }

    row.truncate(width)
  }
}

// Names the rows and columns of a grid that has only numbers and blanks.
fn add_names(edit grid: List<List<Text>>, edit notes: List<Text>) {
  (height, width) = (grid.size, grid[0].size)
  for r in 0..height {
    grid[r].insert(0, if r == height - 1 { "Total" } else { "" })
  }

  grid.insert(0, List.filled(width, Text("")) + ["Total"])
  notes.push("The table has no names, so its last row and column are taken as the totals.")
}
