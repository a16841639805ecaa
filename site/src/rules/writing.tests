import ./helpers { on_its_side, sheet_of, small_nested_sheet, small_sheet, x }
import ./outline { Outline }
import ./reading { read_table }
import ./sheet { Sheet }

expect editable_text(sheet_of([[x, 1200], [7, 9]])) == "  , C0,   C1\nR0,  x, 1200\nR1,  7,    9\n"

test "a table that's written for editing reads back the same" (seed: u32) {
  sheet = named_sheet(seed, [], [])
  expect read_table(editable_text(sheet)).sheet == sheet
}

test "so does one whose names have separators and quotes in them" {
  sheet = read_table(
    "\tOil, gas, coal, peat; 6\" pipe\tTotal, all\nQuébec, QC\tx\t1,000\nTotal, Canada\t1,000\tx"
  ).sheet
  expect sheet.column_names[0] == "Oil, gas, coal, peat; 6\" pipe"
  expect read_table(editable_text(sheet)).sheet == sheet
}

test "so does one with another separator in every row's name" {
  sheet =
    read_table("\tOil; gas; coal; peat\tTotal\nQuebec; Québec\tx\t3\nTotal; Canada\t3\t3").sheet
  expect read_table(editable_text(sheet)).sheet == sheet
}

type Mark =
  | comma
  | semicolon
  | bar
  | tab
  | quote
  | line_break
  | accent
  | apostrophe
  | equals
  | minus
  | plus
  | at_sign
  | space
  | digit

table spelling(mark: Mark) -> Str {
  :comma      => ","
  :semicolon  => ";"
  :bar        => "|"
  :tab        => "\t"
  :quote      => "\""
  :line_break => "\n"
  :accent     => "é"
  :apostrophe => "'"
  :equals     => "="
  :minus      => "-"
  :plus       => "+"
  :at_sign    => "@"
  :space      => " "
  :digit      => "5"
}

// The marks come at the start of some names, and after a letter in the others.
fn names_with(marks: [Mark], size: Int) -> List<Text> {
  (run, spaced) = (marks.map(spelling).join(""), marks.map(mark => "{spelling(mark)}a").join(""))

  // Any more letters or digits would make it the name of a part.
  signs = marks.filter(mark => mark is not :accent | :digit | :plus).map(spelling).join("")
  List.filled_by(size, at => if at == size - 1 {
    "Total {signs}général"
  } else if at % 2 == 0 {
    Text("{run}N{at}".trim())
  } else {
    "N{at}{spaced}"
  })
}

fn named_sheet(seed: u32, in_rows: [Mark], in_columns: [Mark]) -> Sheet {
  counts = small_sheet(seed, true)
  Sheet.from(
    names_with(in_rows, counts.height()),
    names_with(in_columns, counts.width()),
    counts.cells,
  ) else panic("there's a name for each line")
}

test "whatever is in its names, a table reads back the same from Edit and from Copy" (
  seed: u32,
  in_rows: List<Mark>,
  in_columns: List<Mark>,
) {
  sheet = named_sheet(seed, in_rows, in_columns)
  expect read_table(each(editable_text(sheet), spreadsheet_text(sheet))).sheet == sheet
}

test "however a name begins, it's copied so that it reads back, and can't run as a formula" {
  name = Text("{spelling(each(Mark.all))}{spelling(each(Mark.all))}=a".trim())
  sheet =
    Sheet.from([name, "Total"], [name, "Total"], [[none, 1], [1, 1]]) else panic("that's a table")
  expect read_table(each(editable_text(sheet), spreadsheet_text(sheet))).sheet == sheet
  expect csv.rows(spreadsheet_text(sheet), '\t')
    .all(row => row.all(cell => cell.bytes.first() is not some('=' | '-' | '+' | '@')))
}

// A line's code is its whole's, and one more digit.
fn code_for(outline: Outline, at: Size) -> Text {
  if at == outline.totals() { "1" } else { "{code_for(outline, outline.wholes[at])}{at}" }
}

fn coded_names(outline: Outline) -> List<Text> {
  List.filled_by(outline.totals(), at => "N{at} [{code_for(outline, at)}]") + ["Total"]
}

test "a table whose parts have codes reads back with the same subtotals and parts" (seed: u32) {
  counts = small_nested_sheet(seed, true)
  (rows, columns) = (counts.row_outline, counts.column_outline)
  sheet = Sheet.from(coded_names(rows), coded_names(columns), counts.cells)?.outlined(rows, columns)
    else panic("there's a name for each line")
  expect read_table(each(editable_text(sheet), spreadsheet_text(sheet))).sheet == sheet
}

test "so does one with dots, whatever follows them" (steps: [u8; 6], marks: [Mark; 3]) {
  var dots = -1, wholes = List<Size>(), latest = List<Size>()
  var names = names_with(marks, steps.size + 1)
  for at, step in steps {
    dots = Int(step) % (dots + 2)
    latest.truncate(dots)
    wholes.push(latest.last() else Size(steps.size))
    latest.push(at)
    names[at] = ".".repeat(dots) + names[at]
  }

  upright = Sheet.from(names, ["A", "Total"], List.filled(names.size, [none, 1]))
      ?.outlined(Outline.of(wholes), Outline.flat(2))
    else panic("there's a name for each line")
  sheet = each(upright, on_its_side(upright))
  expect read_table(each(editable_text(sheet), spreadsheet_text(sheet))).sheet == sheet
}
