// Recognizes a sheet's lines after an edit, which may have added, moved or renamed them. A line's
// name here is its label, so dots don't change it.
import ./marks { without_brackets }
import ./sheet { Axis, Place, Sheet }

pub type Revision {
  // Where each of the old lines is now, or none if it isn't recognized.
  rows: List<Size?>,
  columns: List<Size?>,
  // The row and the column of each blank in the edited sheet. A line that isn't recognized could
  // have become any other that isn't, so those are all none here too.
  blanks: Set<(Size?, Size?)>,
}

pub fn Revision.new(before: Sheet, after: Sheet) -> Revision {
  (rows, columns) = (recognize(before, after, :row), recognize(before, after, :column))
  (known_rows, known_columns) = (Set.of(rows), Set.of(columns))
  blanks = after.blanks().map(place => {
    row: Size? = if known_rows.has(place.row) { place.row } else { none }
    column: Size? = if known_columns.has(place.column) { place.column } else { none }
    (row, column)
  })

  Revision { rows, columns, blanks: Set.of(blanks) }
}

// Where a cell of the old sheet is now, if its row and its column are both recognized.
pub fn Revision.place_of(self, was: Place) -> Place? {
  Place { row: try @rows[was.row], column: try @columns[was.column] }
}

// Whether any blank in the edited sheet could be this cell of the old one.
pub fn Revision.could_be_blank(self, was: Place) -> Bool {
  @blanks.has((@rows[was.row], @columns[was.column]))
}

// A line is recognized if it has kept its name and its numbers. The totals always are.
fn recognize(before: Sheet, after: Sheet, axis: Axis) -> List<Size?> {
  (old_names, new_names) = (before.labels(axis), after.labels(axis))
  crossings = match_names(before.labels(axis.other()), after.labels(axis.other()))

  // While all the names stay as they were, a line with a name of its own may be corrected.
  correctable = if old_names == new_names { sole_names(old_names) } else { Map() }

  var lines = match_names(old_names, new_names)
  for was in 0..before.outline(axis).totals() {
    now = lines[was] else continue
    if correctable.has(old_names[was]) { continue }
    if not keeps_numbers(before, after, axis, was, now, crossings) { lines[was] = none }
  }

  lines
}

// Only the `crossings` that kept their names are compared, and an x typed over a number keeps it.
fn keeps_numbers(
  before: Sheet,
  after: Sheet,
  axis: Axis,
  was: Size,
  now: Size,
  crossings: [Size?],
) -> Bool {
  for old_crossing, matched in crossings {
    new_crossing = matched else continue
    number = after.at(axis.place(now, new_crossing)) else continue
    if before.at(axis.place(was, old_crossing)) != number { return false }
  }

  true
}

// Where each of the old names is now. The totals are always last, whatever they're called.
fn match_names(before: [Text], after: [Text]) -> List<Size?> {
  // A repeated name counts only while all the names stay as they were.
  if before == after { return List.filled_by(before.size, at => Size(at)) }

  old_names = without_changed_codes(before[..before.size - 1], after)
  new_names = without_changed_codes(after[..after.size - 1], before)
  (was_at, is_at) = (sole_names(old_names), sole_names(new_names))
  old_names.map(name => if was_at.has(name) { is_at.get(name) } else { none })
    + [Size(after.size - 1)]
}

// A code that's added or dropped doesn't change a name. So any name that isn't among the `others`
// just as it stands is compared without its code.
fn without_changed_codes(names: [Text], others: [Text]) -> List<Text> {
  unchanged = Set.of(others)
  names.map(name => Text(if unchanged.has(name) { name } else { without_brackets(name) }))
}

// The names that aren't empty or repeated, and where each is.
fn sole_names(names: [Text]) -> Map<Text, Size> {
  var places = Map<Text, Size>(), repeated = Set<Text>()
  for at, name in names {
    if places.has(name) { repeated.add(name) }
    places[name] = at
  }

  places.retain((name, _) => not name.is_empty() and not repeated.has(name))
  places
}
