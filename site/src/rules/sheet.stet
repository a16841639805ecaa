// A table as it would be published, with some of its cells blanked out.
import ./labels { heading, keeps_plain_names, labels_for }
import ./outline { Outline }

// The limit keeps the sum of a whole table far inside an Int.
pub const max_count = 999_999_999_999

pub type Count = Int where 0 <= it <= max_count

pub data Place { row: Size, column: Size }
pub type Axis = row | column

pub fn Axis.other(self) -> Axis {
  if self == :row { :column } else { :row }
}

// Where the line `at` on this axis meets one on the other.
pub fn Axis.place(self, at: Size, crossing: Size) -> Place {
  match self {
    :row => Place { row: at, column: crossing }
    :column => Place { row: crossing, column: at }
  }
}

// A line is a row or a column. This is one sum in the line `at`, whose total is where that crosses
// `whole`. Without subtotals, it's all of that line.
pub data Sum { axis: Axis, at: Size, whole: Size }

pub fn Sum.place(self, crossing: Size) -> Place { @axis.place(@at, crossing) }

pub fn Sum.total(self) -> Place { @place(@whole) }

// The last row and the last column hold the totals. A blank is none, and a total may be blank too.
pub type Sheet {
  // labels.stet says how a name, a heading and a label differ.
  pub readonly row_names: List<Text>,
  pub readonly column_names: List<Text>,
  pub readonly cells: List<List<Count?>>,
  pub readonly row_outline: Outline,
  pub readonly column_outline: Outline,
  pub readonly row_labels: List<Text>,
  pub readonly column_labels: List<Text>,
  // Whether readers know that no blank is 0.
  pub readonly rules_out_zero: Bool = false,
}
  claim @row_names.size >= 2 and @column_names.size >= 2
  claim @cells.size == @row_names.size
  claim every row in @cells { row.size == @column_names.size }
  claim @row_outline.size() == @row_names.size and @column_outline.size() == @column_names.size
  claim @row_labels.size == @row_names.size and @column_labels.size == @column_names.size
  claim keeps_plain_names(@row_labels, @row_names, :row)
  claim keeps_plain_names(@column_labels, @column_names, :column)
  // With subtotals both ways, a table isn't a flow network.
  claim not (@row_outline.has_subtotals() and @column_outline.has_subtotals())

// Returns none unless the cells fill the named rows and columns, of which there are two or more.
pub fn Sheet.from(
  take row_names: List<Text>,
  take column_names: List<Text>,
  take cells: List<List<Count?>>,
) -> Sheet? {
  if row_names.size < 2 or column_names.size < 2 or cells.size != row_names.size { return none }
  if cells.any(row => row.size != column_names.size) { return none }
  (row_outline, column_outline) = (Outline.flat(row_names.size), Outline.flat(column_names.size))
  row_labels = labels_for(row_names, row_outline, :row)
  column_labels = labels_for(column_names, column_outline, :column)
  Sheet { row_names, column_names, cells, row_outline, column_outline, row_labels, column_labels }
}

// Returns none if that would give it subtotals both ways.
pub fn Sheet.outlined(self, take row_outline: Outline, take column_outline: Outline) -> Sheet? {
  require row_outline.size() == @height() and column_outline.size() == @width()
  claim (result is none) == (old row_outline.has_subtotals() and old column_outline.has_subtotals())
  claim if result is some(sheet) {
    sheet.row_names == @row_names
      and sheet.column_names == @column_names
      and sheet.cells == @cells
      and sheet.row_outline == old row_outline
      and sheet.column_outline == old column_outline
  }

  if row_outline.has_subtotals() and column_outline.has_subtotals() { return none }
  row_labels = labels_for(@row_names, row_outline, :row)
  column_labels = labels_for(@column_names, column_outline, :column)
  Sheet { ..self, row_outline, column_outline, row_labels, column_labels }
}

pub fn Sheet.height(self) -> Size { @row_names.size }
pub fn Sheet.width(self) -> Size { @column_names.size }

pub fn Sheet.has(self, place: Place) -> Bool { place.row < @height() and place.column < @width() }

pub fn Sheet.at(self, place: Place) -> Count? { @cells[place.row][place.column] }

// The least that any blank can hold.
pub fn Sheet.least_blank(self) -> Int {
  if @rules_out_zero { 1 } else { 0 }
}

pub fn Sheet.is_blank(self, place: Place) -> Bool {
  @has(place) and @cells[place.row][place.column] is none
}

// A 0 can't be hidden where readers know that no blank is 0.
pub fn Sheet.can_blank(self, place: Place) -> Bool {
  not (@rules_out_zero and @has(place) and @at(place) == 0)
}

// Every place, in reading order.
pub fn Sheet.places(self) -> List<Place> {
  var places = List<Place>()
  for row in 0..@height() {
    for column in 0..@width() { places.push(Place { row, column }) }
  }

  places
}

pub fn Sheet.blanks(self) -> List<Place> { @places().filter(place => @is_blank(place)) }

pub fn Sheet.has_blanks(self) -> Bool {
  claim result == any place: Place { @is_blank(place) }

  for row in 0..@height() {
    for column in 0..@width() {
      if @is_blank(Place { row, column }) { return true }
    }
  }

  false
}

pub fn Sheet.outline(self, axis: Axis) -> read Outline {
  if axis == :row { @row_outline } else { @column_outline }
}

// The outline of the columns that cross a row, or of the rows that cross a column.
pub fn Sheet.crossing(self, axis: Axis) -> read Outline { @outline(axis.other()) }

pub fn Sheet.subtotal_count(self) -> Int {
  @row_outline.subtotals().size + @column_outline.subtotals().size
}

// The sums in the rows, and then those in the columns.
pub fn Sheet.sums(self) -> List<Sum> {
  var sums = List<Sum>()
  for axis in Axis.all {
    for whole in 0..@crossing(axis).size() {
      if not @crossing(axis).is_sum(whole) { continue }
      for at in 0..@outline(axis).size() { sums.push(Sum { axis, at, whole }) }
    }
  }

  sums
}

pub fn Sheet.is_within_subtotal(self, sum: Sum) -> Bool {
  @crossing(sum.axis).is_subtotal(sum.whole)
}

// A sum's parts, and then its total.
pub fn Sheet.cells_of(self, sum: Sum) -> List<Place> {
  @crossing(sum.axis).parts[sum.whole].map(at => sum.place(at)) + [sum.total()]
}

pub fn Sheet.is_on_any(self, place: Place, sums: [Sum]) -> Bool {
  sums.any(sum => {
    (at, crossing) = if sum.axis == :row {
      (place.row, place.column)
    } else {
      (place.column, place.row)
    }

    at == sum.at and (sum.whole == crossing or sum.whole == @crossing(sum.axis).whole_of(crossing))
  })
}

pub fn Sheet.is_total(self, place: Place) -> Bool {
  place.row == @row_outline.totals() or place.column == @column_outline.totals()
}

pub fn Sheet.is_subtotal(self, place: Place) -> Bool {
  @row_outline.is_subtotal(place.row) or @column_outline.is_subtotal(place.column)
}

pub fn Sheet.names(self, axis: Axis) -> read List<Text> {
  if axis == :row { @row_names } else { @column_names }
}

pub fn Sheet.heading(self, axis: Axis, at: Size) -> Text { heading(@names(axis), axis, at) }

pub fn Sheet.labels(self, axis: Axis) -> read List<Text> {
  if axis == :row { @row_labels } else { @column_labels }
}

pub fn Sheet.label(self, axis: Axis, at: Size) -> Text { @labels(axis)[at] }

pub fn Sheet.name_of(self, place: Place) -> Text {
  if place.row == @height() - 1 and place.column == @width() - 1 { return "Grand total" }
  "{@label(:row, place.row)}, {@label(:column, place.column)}"
}

// Such as "the Manitoba row", or "the Mining column within Atlantic".
pub fn Sheet.describe(self, sum: Sum) -> Text {
  name = "the {@label(sum.axis, sum.at)} {sum.axis.name}"
  if @is_within_subtotal(sum) {
    "{name} within {@label(sum.axis.other(), sum.whole)}"
  } else {
    name
  }
}

pub fn Sheet.with_blanks(self, places: [Place]) -> Sheet {
  claim result.row_names == @row_names and result.column_names == @column_names
  claim result.row_outline == @row_outline and result.column_outline == @column_outline
  claim result.row_labels == @row_labels and result.column_labels == @column_labels
  claim result.rules_out_zero == @rules_out_zero
  claim every place: Place {
    if @has(place) {
      result.at(place) == if places.has(place) { none } else { @at(place) }
    }
  }

  var cells = @cells
  for place in places { cells[place.row][place.column] = none }
  Sheet { ..self, cells }
}

pub fn Sheet.ruling_out_zero(self, rules_out_zero: Bool) -> Sheet {
  Sheet { ..self, rules_out_zero }
}
