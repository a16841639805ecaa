// Follows 0s from a sheet to an edited one, whose lines may have been added, moved or renamed.
import ./marks { without_brackets }
import ./sheet { Axis, Place, Sheet }

// `blanked` has the blanks in the edited sheet that were 0s. `lost` has the old names of the 0s
// that couldn't be followed, and may be among its other blanks.
pub data Followed { blanked: List<Place> = [], lost: List<Text> = [] }

pub fn follow(zeros: [Place], before: Sheet, after: Sheet) -> Followed {
  (rows, columns) = (recognize(before, after, :row), recognize(before, after, :column))

  // A line that isn't recognized could have become any other that isn't, so those are all none.
  (known_rows, known_columns) = (Set.of(rows), Set.of(columns))
  blanks =
    Set.of(after.blanks().map(at => (known(at.row, known_rows), known(at.column, known_columns))))

  has_same_cells = before.cells == after.cells
  var followed = Followed {}
  for zero in zeros {
    now = (rows[zero.row], columns[zero.column])
    if not blanks.has(now) { continue }
    if now is (some(row), some(column)) {
      followed.blanked.push(Place { row, column })
    } else if before.is_blank(zero) or not has_same_cells {
      followed.lost.push(before.name_of(zero))
    }
  }

  followed
}

fn known(line: Size, recognized: Set<Size?>) -> Size? {
  if recognized.has(line) { line } else { none }
}

// Where each line is now, if it has kept its name and its numbers.
fn recognize(before: Sheet, after: Sheet, axis: Axis) -> List<Size?> {
  (old_names, new_names) = (before.labels(axis), after.labels(axis))
  crossings = positions(before.labels(axis.other()), after.labels(axis.other()))

  // If no name has come, gone or moved, a new number under a line's own name is a correction.
  correctable = if old_names == new_names { sole_names(old_names) } else { Map() }
  var lines = positions(old_names, new_names)
  for at in 0..lines.size - 1 {
    now = lines[at] else continue
    if correctable.has(old_names[at]) { continue }
    for crossing, matched in crossings {
      number = after.at(axis.place(now, matched else continue)) else continue
      if before.at(axis.place(at, crossing)) != number { lines[at] = none }
    }
  }

  lines
}

// Where each line's name is now. The totals are always last, whatever they're called.
fn positions(before: [Text], after: [Text]) -> List<Size?> {
  if before == after { return List.filled_by(before.size, at => Size(at)) }
  (old_names, new_names) = (comparable(before, after), comparable(after, before))
  (was_at, is_at) = (sole_names(old_names), sole_names(new_names))
  old_names.map(name => if was_at.has(name) { is_at.get(name) } else { none })
    + [Size(after.size - 1)]
}

// All but the totals' name. One that isn't among the `others` may just have gained or lost a code.
fn comparable(names: [Text], others: [Text]) -> List<Text> {
  kept = Set.of(others)
  names[..names.size - 1].map(
    name => Text(if kept.has(name) { name } else { without_brackets(name) })
  )
}

// The names that aren't empty or repeated, and where each is.
fn sole_names(names: [Text]) -> Map<Text, Size> {
  var places = Map<Text, Size>(), repeated = Set<Text>()
  for at, name in names {
    if places.has(name) { repeated.add(name) }
    places[name] = at
  }

  places.retain((name, _) => not name.is_empty() and not repeated.has(name))
  places
}
