// What the page calls each row and column.
import ./marks { without_dots }
import ./outline { Outline }
import ./sheet { Axis }

pub fn stand_in_name(axis: Axis, at: Int) -> Text {
  if axis == :row { "Row {at + 1}" } else { "Column {at + 1}" }
}

spec fn has_no_dots(name: Str) -> Bool { not name.starts_with(".") and not name.starts_with("…") }

// A line's name as it was pasted, or what stands in for one that's missing.
pub spec fn own_name(names: [Text], axis: Axis, at: Int) -> Text {
  require 0 <= at < names.size

  if names[at].is_empty() { stand_in_name(axis, at) } else { names[at] }
}

// Its name has no dots, and no other line is shown under it.
pub spec fn is_plainly_named(names: [Text], axis: Axis, at: Int) -> Bool {
  0 <= at < names.size and has_no_dots(names[at]) and every other in 0..names.size {
    other == at or heading(names, axis, other) != own_name(names, axis, at)
  }
}

pub spec fn keeps_plain_names(labels: [Text], names: [Text], axis: Axis) -> Bool {
  every at, label in labels {
    if is_plainly_named(names, axis, at) { label == own_name(names, axis, at) }
  }
}

// A line's name as it's shown in the table.
pub fn heading(names: [Text], axis: Axis, at: Size) -> Text {
  claim if has_no_dots(names[at]) { result == own_name(names, axis, at) }

  name = without_dots(names[at])
  if name.is_empty() { stand_in_name(axis, at) } else { name }
}

// Away from the table, a part whose name is repeated needs its subtotal's too, as in "Small
// (West)".
pub fn labels_for(names: [Text], outline: Outline, axis: Axis) -> List<Text> {
  claim result.size == names.size and keeps_plain_names(result, names, axis)

  headings = List.filled_by(names.size, at => heading(names, axis, at))
  var uses = Map<Text, Int>()
  for done, name in headings {
    invariant every at, shown in headings {
      if is_plainly_named(names, axis, at) { (uses.get(shown) else 0) == Int(at < done) }
    }

    uses.get_or_insert(name, 0) += 1
  }

  List.filled_by(names.size, at => {
    var line = at, above = List<Text>()
    while uses[headings[line]] > 1 and outline.is_subtotal(outline.whole_of(line)) {
      invariant if is_plainly_named(names, axis, at) { line == at and above.is_empty() }

      line = outline.whole_of(line)
      above.push(headings[line])
    }

    if above.is_empty() { headings[at] } else { "{headings[at]} ({above.join(", ")})" }
  })
}
