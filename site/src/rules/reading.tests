import ./helpers { sheet_of, x }

const small = sheet_of([[x, 1200, 1203], [4, x, 9], [7, 1205, 1212]]).cells

test "a table is read with tabs, commas or semicolons" {
  reading = read_table(
    each(
      "\tMines\tFarms\tTotal\nYukon\tx\t1,200\t1,203\nNunavut\t4\tX\t9\nTotal\t7\t1,205\t1,212\n",
      "Place, Mines, Farms, Total,\r\nYukon, x, \"1,200\", 1203,\r\n,,,,\r\nNunavut,4,x,9,\r\nTotal,7,1205,1212,",
      ";Mines;Farms;Total\nYukon;x;1 200;1 203\nNunavut;4;×;9\nTotal;7;1 205;1 212",
    )
  )
  expect reading.sheet.cells == small and reading.notes.is_empty()
  expect reading.sheet.row_names == ["Yukon", "Nunavut", "Total"]
  expect reading.sheet.column_names == ["Mines", "Farms", "Total"]
}

test "totals that come first are moved to the end, and captions are left out" {
  reading = read_table("""
    Business counts
    Geography,"Total, all industries",Mines,Farms
    Canada,1212,7,1205
    Yukon,1203,x,1200
    Nunavut,9,4,x
    x suppressed to meet confidentiality requirements
    """)
  expect reading.sheet.cells == small
  expect reading.sheet.row_names == ["Yukon", "Nunavut", "Canada"]
  expect reading.notes == [
    "Left out 2 lines of text above or below the table.",
    "“Canada” is taken as the row of totals.",
  ]
}

test "two lines that could be the totals are refused, in either order" {
  other = each("Total", "Atlantic total", "All provinces")
  (first, second) = each(("Canada", other), (other, "Canada"))
  expect read_table(",A,Total\n{first},3,3\nP,1,1\n{second},2,2") fails Unreadable.two_totals(
    :row, first, second,
  )
  expect read_table(",{first},A,{second}\nP,3,1,2\nTotal,3,1,2") fails Unreadable.two_totals(
    :column, first, second,
  )
}

test "a subtotal is refused, whatever the overall total is called" {
  name = each("Subtotal", "Subtotals", "Sub-total", "Sous-total")
  overall = each("Canada", "Total", "Country")
  expect read_table(",A,Total\nP,1,1\n{name},1,1\n{overall},1,1") fails Unreadable.subtotal(
    :row, name,
  )
  expect read_table(",A,{name},{overall}\nP,1,1,1\nTotal,1,1,1") fails Unreadable.subtotal(
    :column, name,
  )
}

test "a total that may be a part's is refused, wherever it stands" {
  rows = each(
    "Atlantic total,1,1\nP,1,1\nCountry,1,1",
    "P,1,1\nAtlantic total,1,1\nCountry,1,1",
    "National,40,70\nON,40,x\nNS,x,x\nNB,x,x\nAtlantic total,x,x",
  )
  expect read_table(",A,Total\n{rows}") fails Unreadable.unclear_total(:row, "Atlantic total")
}

test "the last column isn't taken for the totals without a name that says so" {
  expect read_table("Geo,A,B,C\nMB,x,x,12\nAB,x,x,30\nTotal,25,17,42") fails Unreadable.no_totals(
    :column
  )
}

test "a last column with no name isn't mistaken for a lost corner, which would shift every name" {
  text = "Province,Mines,Farms,\nP,1,x,3\nTotal,1,2,3"
  expect read_table(text) fails Unreadable.uneven("P", 4, 3)
}

test "a lost corner is supplied" {
  reading =
    read_table("Mines\tFarms\tTotal\nYukon\tx\t1200\t1203\nNunavut\t4\tx\t9\nTotal\t7\t1205\t1212")
  expect reading.sheet.cells == small and reading.notes.size == 1
  expect reading.sheet.row_names == ["Yukon", "Nunavut", "Total"]
  expect reading.sheet.column_names == ["Mines", "Farms", "Total"]
}

test "a first row that's a cell short is pointed out, since any of its names may be the lost one" {
  expect read_table("Province,Farms,Total\nP,1,x,3\nTotal,1,2,3").notes
    == ["The first row is a cell short, so “Province” is taken to head the first column of counts."]
}

test "a row or a column of counts isn't taken for the names because one of its cells is odd" {
  expect read_table("Yukon,x,..,3\nP,x,x,9\nQ,x,x,9\nTotal,x,x,x") fails Unreadable.unnamed(:column)
  expect read_table("A,B,C,Total\n..,x,x,9\nx,x,x,9\n2,9,9,18") fails Unreadable.unnamed(:row)
}

test "bare numbers are given names" {
  reading = read_table("x,1200,1203\n4,x,9\n7,1205,1212")
  expect reading.sheet.cells == small and reading.notes.size == 1
  expect reading.sheet.column_names == ["Column 1", "Column 2", "Total"]
}

test "each mistake is named" {
  expect read_table(each("", "hello", "a,b", ",Total\nTotal,4")) fails Unreadable.no_table
  expect read_table(",A,Total\nP,1,1\nQ,1\nTotal,2,2") fails Unreadable.uneven("Q", 2, 3)
  expect read_table(",A,Total\nP,1,1,1\nTotal,1,1") fails Unreadable.uneven("P", 4, 3)
  expect read_table(",A,Total\nP,,1\nTotal,1,1") fails Unreadable.bad_entry("P", "A", "")
  expect read_table(",A,Total\nP,1,-1\nTotal,1,1") fails Unreadable.bad_entry("P", "Total", "-1")
  expect read_table(",A,Total\nP,\"1,1\nTotal,1,1") fails Unreadable.bad_quotes(2)
  expect read_table("P,1,1\nQ,x,2\nTotal,3,3") fails Unreadable.unnamed(:column)
  expect read_table("A,B,Total\n1,x,3\n1,2,3") fails Unreadable.unnamed(:row)
  expect read_table(",A,Total\nP,1,1\nEast total,1,1\nTotal,1,1") fails Unreadable.two_totals(
    :row,
    "East total",
    "Total",
  )
}

test "the largest table is read, and one more row is refused" {
  row = "0,".repeat(99) + "0\n"
  expect read_table(row.repeat(200)).sheet.height() == 200
  expect read_table(row.repeat(201)) fails Unreadable.too_large
}

test "no jumble of cells makes the reader panic" (picks: List<u8>) {
  pieces = [
    "x", "1", ",", ",", "\n", "\t", "Total", "\"", "é", " ", ".", "[11]", "[111]", "1,1\n",
    ",A,B\n",
  ]
  text = picks.map(pick => pieces[pick % pieces.size]).join("")
  _ = read_table(text) catch problem { expect not problem.message().is_empty() }
}

// A paste is written out from these choices, with no help from the code that reads it.

type Separator = tab | comma | semicolon
type Lines = Int where 1 <= it <= 4

// `total_at` wraps round, so the totals may come first, last or among the other lines.
type Side { lines: Lines, total_at: u8, says_total: Bool }

type Paste {
  rows: Side,
  columns: Side,
  separator: Separator,
  corner: Corner,
  has_captions: Bool,
  has_spare_column: Bool,
  ends_lines_in_cr_lf: Bool,
  groups_digits: Bool,
  blanks: u32,
}

type Corner = titled | empty | lost

const row_pool: List<Text> = ["Yukon", "Québec, QC", "Atlantic Canada", "All other regions"]
const column_pool: List<Text> = ["Oil; gas", "2111", "6\" pipe", "Totalisators"]

fn Side.total(self) -> Size { Size(@total_at % (@lines + 1)) }

fn Side.names(self, pool: [Text], other_name: Str) -> List<Text> {
  var names = List.filled_by(Size(@lines), at => pool[at])
  names.insert(@total(), if @says_total { "Total" } else { other_name })
  names
}

// No two cells have the same number, so one that strays is noticed.
fn Paste.cell(self, row: Size, column: Size) -> Int? {
  if (@blanks >> (5 * row + column)) % 2 == 1 { none } else { 1000 * (row + 1) + column }
}

fn Paste.counts(self, height: Int, width: Int) -> List<List<Text>> {
  List.filled_by(height, r => List.filled_by(width, c => match @cell(r, c) {
    some(count) => if @groups_digits { count.with_commas() } else { "{count}" }
    none => "x"
  }))
}

fn Paste.text(self, row_names: [Text], column_names: [Text]) -> Text {
  corner: List<Text> = match @corner {
    :titled => ["Geography"]
    :empty => [""]
    :lost => []
  }

  var grid = @counts(row_names.size, column_names.size)
  for r, name in row_names { grid[r].insert(0, name) }
  grid.insert(0, corner + column_names)
  @joined(grid)
}

fn Paste.joined(self, grid: [List<Text>]) -> Text {
  separator = match @separator {
    :tab => "\t"
    :comma => ","
    :semicolon => ";"
  }

  var lines = grid.map(
    row => row.map(cell => quoted(cell, separator)).join(separator)
      + if @has_spare_column { separator } else { "" }
  )
  if @has_captions { lines = [Text("Business counts")] + lines + ["x suppressed"] }
  lines.join(if @ends_lines_in_cr_lf { "\r\n" } else { "\n" })
}

fn quoted(cell: Str, separator: Str) -> Text {
  if cell.contains(separator) or cell.has('"') { "\"{cell.replace("\"", "\"\"")}\"" } else { cell }
}

test "however a table is pasted, each cell is found under its own two names" (paste: Paste) {
  row_names = paste.rows.names(row_pool, "Canada")
  column_names = paste.columns.names(column_pool, "All industries")
  reading = read_table(paste.text(row_names, column_names))
  sheet = reading.sheet

  (total_row, total_column) = (row_names[paste.rows.total()], column_names[paste.columns.total()])
  expect sheet.row_names == row_names.filter(name => name != total_row) + [total_row]
  expect sheet.column_names == column_names.filter(name => name != total_column) + [total_column]
  for r, row_name in sheet.row_names {
    for c, column_name in sheet.column_names {
      row = row_names.find(row_name) else panic("the names were compared")
      column = column_names.find(column_name) else panic("the names were compared")
      expect sheet.cells[r][c].map(count => Int(count)) == paste.cell(row, column)
    }
  }

  notes = reading.notes.join(" ")
  expect paste.rows.says_total or notes.contains("“Canada” is taken as the row of totals.")
  expect paste.columns.says_total
    or notes.contains("“All industries” is taken as the column of totals.")
}

type Missing = nothing | row_names | column_names | both

test "one cell that isn't a count stops any verdict, whichever names are left out" (
  paste: Paste,
  missing: Missing,
  row: u8,
  column: u8,
) {
  var grid = paste.counts(paste.rows.lines + 1, paste.columns.lines + 1)
  grid[row % grid.size][column % grid[0].size] = each("..", "F", "12E", "1.5")
  if missing is :nothing | :column_names {
    for r, name in paste.rows.names(row_pool, "Canada") { grid[r].insert(0, name) }
  }

  if missing is :nothing | :row_names {
    corner: List<Text> = if missing == :nothing { ["Geography"] } else { [] }
    grid.insert(0, corner + paste.columns.names(column_pool, "All industries"))
  }

  expect read_table(paste.joined(grid)) fails _
}

test "whichever heading is left out, no count goes under another's name without a note" (
  paste: Paste,
  lost: u8,
) {
  names = paste.columns.names(column_pool, "All industries")
  var grid = paste.counts(2, names.size)
  for r, name in ["Yukon", "Total"] { grid[r].insert(0, name) }
  grid.insert(0, [Text("Geography")] + names)
  whole = read_table(paste.joined(grid))

  _ = grid[0].remove(lost % grid[0].size)
  short = read_table(paste.joined(grid)) catch _ { return }
  expect short.sheet == whole.sheet or short.notes.any(note => note.contains("first row"))
}

table Name    | text: Str         | is_whole: Bool | is_ordinary: Bool {
  province    | "Manitoba"        | false          | true
  unknown     | "National"        | false          | true
  unnamed     | ""                | false          | true
  total       | "Total"           | true           | false
  country     | "Canada"          | true           | false
  industries  | "All industries"  | true           | false
  region      | "Atlantic total"  | false          | false
  territories | "All territories" | false          | false
  sector      | "Total 31-33"     | false          | false
  subtotal    | "Subtotal"        | false          | false
}

test "a table is read just when one line is named for the whole, and the rest are ordinary" {
  names: List<Name> = [each(Name.all), each(Name.all), each(Name.all)]
  (axis, other) = each((Axis.row, "column"), (Axis.column, "row"))
  texts = names.map(name => Text(name.text))
  text = match axis {
    :row => "Geo,A,Total\n" + texts.map(name => "{name},x,x\n").join("")
    :column => "Geo,{texts.join(",")},B\nP,x,x,x,x\nTotal,x,x,x,x"
  }

  is_plain = names.count(name => name.is_whole) == 1 and names.count(name => name.is_ordinary) == 2
  reading = read_table(text) catch problem {
    message = problem.message()
    expect not is_plain and message.contains("“Total”")
    expect message.contains(" {axis.name}") and not message.contains(" {other}")
    return
  }

  taken = reading.sheet.names(axis)
  expect is_plain and names.any(name => name.is_whole and taken.last() == name.text)
}

// A table of blanks, with these names on one side.
fn with_names(axis: Axis, names: [Text]) -> Text {
  if axis == :row {
    return "Geo\tA\tTotal\n" + names.map(name => "{name}\tx\tx\n").join("")
  }

  blanks = "\tx".repeat(names.size)
  "Geo\t{names.join("\t")}\nA{blanks}\nTotal{blanks}"
}

// Each subtotal with its parts, and then the totals with theirs.
fn sums(axis: Axis, names: List<Text>) -> List<Text> {
  sheet = read_table(with_names(axis, names)).sheet
  (outline, kept) = (sheet.outline(axis), sheet.names(axis))
  expect not sheet.crossing(axis).has_subtotals()
  var found = List<Text>()
  for whole, parts in outline.parts {
    if not parts.is_empty() {
      found.push("{kept[whole]} = {parts.map(at => kept[at]).join(" + ")}")
    }
  }

  found
}

fn refusal(axis: Axis, names: List<Text>) -> Unreadable? {
  _ = read_table(with_names(axis, names)) catch problem { return problem }
  none
}

test "a name with dots is a part of the nearest line before it with fewer, wherever the totals are" {
  var names: List<Text> = [
    "West", ".Prairies total", "..MB", "..SK", ".BC", "ON", "Subtotal", ".NS",
  ]
  names.insert(each(0, 5, 6, 8), "Canada")
  expect sums(each(Axis.all), names) == [
    "West = .Prairies total + .BC",
    ".Prairies total = ..MB + ..SK",
    "Subtotal = .NS",
    "Canada = West + ON + Subtotal",
  ]
}

test "a part with no subtotal just above it is refused by name" {
  axis = each(Axis.all)
  expect refusal(axis, [".NS", "ON", "Total"]) == :stray_part(axis, ".NS")
  expect refusal(axis, ["West", "..MB", "Total"]) == :stray_part(axis, "..MB")
  expect refusal(axis, ["A", ".B", "..C", "West", "..MB", "Total"]) == :stray_part(axis, "..MB")
}

test "a name for the whole is never a subtotal or a part" {
  axis = each(Axis.all)
  under_canada = Unreadable.part_of_totals(axis, ".NS", "Canada")
  expect refusal(axis, ["Canada", ".NS", ".NB"]) == under_canada
  expect refusal(axis, ["Canada", ".NS", ".NB", "Total"]) == under_canada
  expect refusal(axis, ["Atlantic", ".NB", "Canada", ".NS"]) == under_canada
  expect refusal(axis, ["West", ".MB", ".Total"]) == :totals_as_part(axis, ".Total")
}

test "a name for a subtotal is refused unless it has parts, with advice on marking them" {
  (axis, name) = (each(Axis.all), each("Atlantic total", "Subtotal", "All provinces"))
  expect sums(axis, [name, ".NS", ".NB", "Total"])[0] == "{name} = .NS + .NB"
  sides: List<List<Text>> = [["NS", "NB", name, "Total"], ["East", ".NS", ".{name}", "Total"]]
  for names in sides {
    message = refusal(axis, names)?.message() else ""
    expect message.contains("{name}”") and message.contains("To mark a subtotal's parts")
  }

  expect refusal(axis, [name, ".NS", ".NB"]) == :no_totals(axis)
}

test "subtotals both ways are refused, with a warning against leaving some out" {
  text = "Geo,{each("Goods,.Food", "Food [311],Goods [31-33]")},Total\nAtlantic,1,1,1\n.NS,1,1,1\nTotal,1,1,1"
  expect read_table(text) fails Unreadable.subtotals_both_ways
  expect Unreadable.subtotals_both_ways.message().contains("can give a wrong “Yes”")
}

test "a name with a code is a part of the longest shorter code that begins it, wherever that is" {
  names: List<Text> = [
    "Bread [31181]", "Food [311]", "Total", "Paper [322]", "Total [31-33]", "Mining [21]", "Other",
    "Shops [445]",
  ]
  expect sums(each(Axis.all), names) == [
    "Food [311] = Bread [31181]",
    "Total [31-33] = Food [311] + Paper [322]",
    "Total = Total [31-33] + Mining [21] + Other + Shops [445]",
  ]
}

test "codes mean nothing on a side that has dots" {
  expect sums(each(Axis.all), ["A [31]", ".B [21]", "C [311]", "D [31]", "Total"])
    == ["A [31] = .B [21]", "Total = A [31] + C [311] + D [31]"]
}

test "two lines with the same code are refused by name" {
  (axis, second) = (each(Axis.all), each("Manufacturing [31-33]", "Drink [31]", "Food [31] 2"))
  expect refusal(axis, ["Food [31]", second, "Total"])
    == :same_code(axis, "Food [31]", second, "31")
}
