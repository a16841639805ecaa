// A table as it would be published, with some of its cells blanked out.
import ./outline { Outline }

// The limit keeps the sum of a whole table far inside an Int.
pub const max_count = 999_999_999_999

pub type Count = Int where 0 <= it <= max_count

pub data Place { row: Size, column: Size }
pub type Line = row(Size) | column(Size)

pub fn Place.is_on_any(self, lines: [Line]) -> Bool {
  lines.has(:row(@row)) or lines.has(:column(@column))
}

// The last row and the last column hold the totals. A blank is none, and a total may be blank too.
pub type Sheet {
  pub readonly row_names: List<Text>,
  pub readonly column_names: List<Text>,
  pub readonly cells: List<List<Count?>>,
  pub readonly row_outline: Outline,
  pub readonly column_outline: Outline,
  // Whether readers know that no blank is 0.
  pub readonly rules_out_zero: Bool = false,
}
  claim @row_names.size >= 2 and @column_names.size >= 2
  claim @cells.size == @row_names.size
  claim every row in @cells { row.size == @column_names.size }
  claim @row_outline.size() == @row_names.size and @column_outline.size() == @column_names.size
  // With subtotals both ways, a table isn't a flow network.
  claim not (@row_outline.has_subtotals() and @column_outline.has_subtotals())

// Returns none unless the cells fill the named rows and columns, of which there are two or more.
pub fn Sheet.from(
  take row_names: List<Text>,
  take column_names: List<Text>,
  take cells: List<List<Count?>>,
) -> Sheet? {
  if row_names.size < 2 or column_names.size < 2 or cells.size != row_names.size { return none }
  if cells.any(row => row.size != column_names.size) { return none }
  (row_outline, column_outline) = (Outline.flat(row_names.size), Outline.flat(column_names.size))
  Sheet { row_names, column_names, cells, row_outline, column_outline }
}

// Returns none if that would give it subtotals both ways.
pub fn Sheet.outlined(self, take row_outline: Outline, take column_outline: Outline) -> Sheet? {
  require row_outline.size() == @height() and column_outline.size() == @width()

  if row_outline.has_subtotals() and column_outline.has_subtotals() { return none }
  Sheet { ..self, row_outline, column_outline }
}

pub fn Sheet.height(self) -> Size { @row_names.size }
pub fn Sheet.width(self) -> Size { @column_names.size }

pub fn Sheet.has(self, place: Place) -> Bool { place.row < @height() and place.column < @width() }

pub fn Sheet.at(self, place: Place) -> Count? { @cells[place.row][place.column] }

// The least that any blank can hold.
pub fn Sheet.least_blank(self) -> Int {
  if @rules_out_zero { 1 } else { 0 }
}

pub fn Sheet.is_blank(self, place: Place) -> Bool {
  @has(place) and @cells[place.row][place.column] is none
}

// A 0 can't be hidden where readers know that no blank is 0.
pub fn Sheet.can_blank(self, place: Place) -> Bool {
  not (@rules_out_zero and @has(place) and @at(place) == 0)
}

// Every place, in reading order.
pub fn Sheet.places(self) -> List<Place> {
  var places = List<Place>()
  for row in 0..@height() {
    for column in 0..@width() { places.push(Place { row, column }) }
  }

  places
}

pub fn Sheet.blanks(self) -> List<Place> { @places().filter(place => @is_blank(place)) }

// The rows, and then the columns.
pub fn Sheet.lines(self) -> List<Line> {
  List.filled_by(@height(), row => Line.row(row))
    + List.filled_by(@width(), column => Line.column(column))
}

pub fn Sheet.holds_totals(self, line: Line) -> Bool {
  line == :row(@height() - 1) or line == :column(@width() - 1)
}

pub fn Sheet.is_total(self, place: Place) -> Bool {
  @holds_totals(:row(place.row)) or @holds_totals(:column(place.column))
}

pub fn Sheet.name_of(self, place: Place) -> Text {
  if place.row == @height() - 1 and place.column == @width() - 1 { return "Grand total" }
  "{@row_names[place.row]}, {@column_names[place.column]}"
}

// Such as "the Manitoba row".
pub fn Sheet.describe(self, line: Line) -> Text {
  match line {
    :row(row) => "the {@row_names[row]} row"
    :column(column) => "the {@column_names[column]} column"
  }
}

pub fn Sheet.total_of(self, line: Line) -> Place {
  match line {
    :row(row) => Place { row, column: @width() - 1 }
    :column(column) => Place { row: @height() - 1, column }
  }
}

pub fn Sheet.with_blanks(self, places: [Place]) -> Sheet {
  claim result.row_names == @row_names and result.column_names == @column_names
  claim result.row_outline == @row_outline and result.column_outline == @column_outline
  claim result.rules_out_zero == @rules_out_zero
  claim every place: Place {
    if @has(place) {
      result.at(place) == if places.has(place) { none } else { @at(place) }
    }
  }

  var cells = @cells
  for place in places { cells[place.row][place.column] = none }
  Sheet {
    row_names: @row_names,
    column_names: @column_names,
    cells,
    row_outline: @row_outline,
    column_outline: @column_outline,
    rules_out_zero: @rules_out_zero,
  }
}

pub fn Sheet.ruling_out_zero(self, rules_out_zero: Bool) -> Sheet {
  Sheet { ..self, rules_out_zero }
}
