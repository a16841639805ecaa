// What the page calls each row and column.
import ./marks { without_dots }
import ./outline { Outline }
import ./sheet { Axis }

pub fn stand_in_name(axis: Axis, at: Int) -> Text {
  if axis == :row { "Row {at + 1}" } else { "Column {at + 1}" }
}

// A line's name as it's shown in the table.
pub fn heading(names: [Text], axis: Axis, at: Size) -> Text {
  name = without_dots(names[at])
  if name.is_empty() { stand_in_name(axis, at) } else { name }
}

// Away from the table, a part whose name is repeated needs its subtotal's too, as in "Small
// (West)".
pub fn labels_for(names: [Text], outline: Outline, axis: Axis) -> List<Text> {
  headings = List.filled_by(names.size, at => heading(names, axis, at))
  var uses = Map<Text, Int>()
  for name in headings { uses.get_or_insert(name, 0) += 1 }
  List.filled_by(names.size, at => {
    var line = at, above = List<Text>()
    while uses[headings[line]] > 1 and outline.is_subtotal(outline.whole_of(line)) {
      line = outline.whole_of(line)
      above.push(headings[line])
    }

    if above.is_empty() { headings[at] } else { "{headings[at]} ({above.join(", ")})" }
  })
}
