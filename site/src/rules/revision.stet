// Follows cells from a sheet to an edited one, whose lines may have been added, moved or renamed.
import ./sheet { Place, Sheet }

// Where those `places` are in the edited sheet, if they're still there.
pub fn follow(places: [Place], before: Sheet, after: Sheet) -> List<Place> {
  rows = positions(before.row_labels, after.row_labels)
  columns = positions(before.column_labels, after.column_labels)
  places.filter_map(place => Place { row: try rows[place.row], column: try columns[place.column] })
}

// A line goes by its name. If that's gone, and a new one stands in its place, it has been renamed.
fn positions(before: [Text], after: [Text]) -> List<Size?> {
  old_names = Set.of(before)
  var named = Map<Text, Size>()
  for at, name in after { named[name] = at }
  List.filled_by(before.size, at => {
    if after.get(at) == before[at] { return at }
    if named.get(before[at]) is some(moved) { return moved }
    if old_names.has(try after.get(at)) { none } else { at }
  })
}
